import course { Course }
import lessons { Volume }
import ./sample { one_unit, pairs, plenty, requested, sample_course }

with Course = sample_course()

test "a note needs no connection, and the bytes under it are never downloaded" {
  var volume = Volume.new(plenty)
  workbook = volume.open("unit-1/workbook.txt")
  Course.is_online = false
  volume.write(workbook, 3, "suis")
  expect volume.read(workbook, 3, 4) == "suis"

  Course.is_online = true
  expect volume.read(workbook, 0, 99) == "Je suis Anna."
  expect requested() == [(0, 3), (7, 13)]
  expect pairs(volume.notes(workbook)) == [(3, 7)]
}

test "a note can replace fetched bytes or another note, and can be added at the end" {
  var volume = Volume.new(4096)
  workbook = volume.open("unit-1/workbook.txt")
  volume.fetch(workbook, 0, 99)
  volume.write(workbook, 3, "sius")
  volume.write(workbook, 4, "ui")
  volume.write(workbook, 13, " Et toi ?")
  expect volume.read(workbook, 0, 99) == "Je suis Anna. Et toi ?"
  expect volume.list(volume.open("unit-1"))[1].size == 22
  expect requested() == [(0, 13)]
}

test "a note that doesn't all fit isn't written at all" {
  var volume = Volume.new(4096)
  audio = volume.open("unit-1/audio.ogg")
  expect volume.write(audio, 4094, "note") fails :no_space(4096)
  expect volume.present(audio).is_empty() and volume.free_space() == 4096
}

test "a write of no bytes needs no space, and makes no note" with Course = one_unit() {
  var volume = Volume.new(0)
  book = volume.open("u/book")
  for at in [100, 20_000] { expect volume.write(book, at, "") succeeds }
  expect volume.write(book, 20_001, "") fails :past_end
  expect volume.present(book).is_empty()
  expect volume.set_aside(volume.open("u"), "book", "mine") fails :no_notes
}
