import course { Course }
import lessons { Released, Volume }
import ./sample {
  book_course, book_size, book_text, long_audio, pairs, plenty, requested, sample_course,
  with_answer, withdraw_unit,
}

with Course = sample_course()

test "releasing a finished unit makes room for the next" {
  var volume = Volume.new(7 * 4096)
  (first, second) = (volume.open("unit-1"), volume.open("unit-2"))
  volume.pin(first)
  expect volume.pin(second) fails :no_space(4096)
  expect volume.release(first) == Released { freed: 0, kept_files: 3 }
  expect volume.status(first).is_ready_offline

  volume.unpin(first)
  expect volume.release(first) == Released { freed: 7 * 4096, kept_files: 0 }
  volume.pin(second)
  expect volume.list(first).size == 3 and volume.status(first).present == 0
}

test "a release keeps the notes, and the rest is fetched again around them" {
  var volume = Volume.new(plenty)
  file = volume.open("unit-1/audio.ogg")
  volume.fetch(file, 0, long_audio.size)
  volume.write(file, 5000, "note")
  expect volume.release(file).freed == 4 * 4096
  expect pairs(volume.present(file)) == [(5000, 5004)]
  expect volume.read_offline(file, 4999, 2) fails :not_present

  expect volume.read(file, 0, long_audio.size)
    == concat([long_audio[..5000], "note", long_audio[5004..]])
  expect requested()[1..] == [(0, 5000), (5004, long_audio.size)]
}

test "a lesson that's larger than the volume can be played by releasing what's been heard" {
  var volume = Volume.new(4096), heard = List<u8>()
  file = volume.open("unit-1/audio.ogg")
  while heard.size < long_audio.size {
    heard.append(volume.read(file, heard.size, 4096))
    _ = volume.release(file)
  }

  expect heard == long_audio and Course.bytes_sent == long_audio.size
}

test "releasing a unit spares a workbook that can't be fetched again" {
  var volume = Volume.new(plenty)
  (unit, workbook) = (volume.open("unit-1"), volume.open("unit-1/workbook.txt"))
  volume.fetch(workbook, 0, 99)
  volume.write(workbook, 3, "suis")
  Course.publish("unit-1/workbook.txt", "Tu __ Anna ?")
  volume.refresh(unit)
  expect volume.release(unit).kept_files == 1
  expect volume.read_offline(workbook, 0, 99) == "Je suis Anna."

  expect volume.release(workbook).kept_files == 0
  expect pairs(volume.present(workbook)) == [(3, 7)]
}

test "releasing a unit spares a workbook before it's known to be the last copy"
    with Course = book_course() {
  var volume = with_answer()
  (unit, book) = (volume.open("u"), volume.open("u/book"))
  volume.pin(unit)
  volume.unpin(unit)
  withdraw_unit()
  expect volume.release(unit) == Released { freed: 8192, kept_files: 1 }

  volume.refresh(volume.open(""))
  expect volume.read_offline(book, 0, book_size)
    == concat([book_text[..100], "suis", book_text[104..]])
  expect volume.release(book) == Released { freed: 16_384, kept_files: 0 }
  expect pairs(volume.present(book)) == [(100, 104)]
}

test "a workbook that's pinned is counted once, and even its own release spares it"
    with Course = book_course() {
  var volume = with_answer()
  book = volume.open("u/book")
  volume.pin(book)
  expect volume.release(volume.open(each("", "u", "u/book")))
    == Released { freed: 0, kept_files: 1 }
}
