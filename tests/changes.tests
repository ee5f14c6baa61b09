// Appends a volume's changes to its save, and restores from them.

import course { Course, Edition, Piece }
import lessons { Restored, Volume }
import ./sample {
  after_a_day, book_course, book_size, edition_in, names_in, one_mib, one_unit, pairs, pattern,
  restored, revise_book, revised_book_text, short_audio, with_answer, withdraw_unit,
}

with Course = book_course()

fn notes_in(edit volume: Volume) -> List<(Size, Size)> {
  pairs(volume.notes(volume.open("u/book")))
}

fn is_ready(edit volume: Volume, path: Str) -> Bool {
  volume.status(volume.open(path)).is_ready_offline
}

test "the first changes are a whole save, and there are none straight after a save or a restore" {
  var volume = after_a_day()
  var bytes = volume.save_changes()
  expect volume.save_changes().is_empty()

  volume.write(volume.open("u/book"), 200, "es")
  bytes += volume.save_changes()
  expect volume.save_changes().is_empty()

  var again = restored(bytes)
  expect again.save_changes().is_empty() and notes_in(edit again) == [(100, 104), (200, 202)]

  volume.write(volume.open("u/book"), 300, "est")
  _ = volume.save()
  expect volume.save_changes().is_empty()
}

test "a workbook that's been set aside comes back beside its new edition" {
  var volume = after_a_day()
  first = volume.save()
  revise_book()
  volume.refresh(volume.open(""))
  volume.set_aside(volume.open("u"), "book", "mine")
  volume.pin(volume.open("u"))

  var again = restored(first + volume.save_changes())
  (book, mine) = (again.open("u/book"), again.open("u/mine"))
  unit = again.status(again.open("u"))
  expect unit.is_ready_offline
  expect (unit.size, unit.present, unit.outdated_files) == (48_192, 33_192, 1)
  expect names_in(edit again, "u") == ["book", "audio", "mine"]
  expect again.read_offline(book, 0, book_size) == revised_book_text
  expect again.notes(book).is_empty() and again.read_offline(mine, 100, 4) == "suis"
  expect again.pin(mine) fails :gone("u/book")
}

test "a withdrawn unit comes back half lost, and as a leftover" {
  var volume = after_a_day()
  volume.pin(volume.open("u"))
  volume.unpin(volume.open("u/audio"))
  _ = volume.release(volume.open("u/audio"))
  first = volume.save()
  withdraw_unit()
  volume.refresh(volume.open(""))

  var again = restored(first + volume.save_changes())
  expect names_in(edit again, "u") == ["book"]
  expect is_ready(edit again, "u/book") and not is_ready(edit again, "u")
  expect again.pin(again.open("u")) fails :gone("u")

  requests = Course.requests
  again.pin(again.open(""))
  expect Course.requests == requests + 2 and is_ready(edit again, "")
}

// Returns a whole save, the changes for a second note, and those for releasing the unit.
fn three_parts() -> (List<u8>, List<u8>, List<u8>) {
  var volume = after_a_day()
  a = volume.save()
  volume.write(volume.open("u/book"), 200, "es")
  b = volume.save_changes()
  volume.unpin(volume.open("u"))
  _ = volume.release(volume.open("u"))
  (a, b, volume.save_changes())
}

// Restores a volume, and returns the changes for a third note.
fn third_note(bytes: [u8]) -> List<u8> {
  var volume = restored(bytes)
  volume.write(volume.open("u/book"), 300, "est")
  volume.save_changes()
}

test "a part that's cut short is ignored, and I can go on from the one before it" {
  (a, b, c) = three_parts()
  var whole = restored(a + b + c)
  expect notes_in(edit whole) == [(100, 104), (200, 202)]
  expect whole.present(whole.open("u/audio")).is_empty()

  for end in 0..c.size {
    cut = concat([a, b, c[..end]])
    var Restored { volume, used, lost } = Volume.restore(cut, one_mib)
    expect used == a.size + b.size and lost == 0
    expect notes_in(edit volume) == [(100, 104), (200, 202)] and is_ready(edit volume, "u/audio")

    var later = restored(a + b + third_note(cut))
    expect notes_in(edit later) == [(100, 104), (200, 202), (300, 303)]
    expect is_ready(edit later, "u/audio")
  }
}

test "a part that isn't the one that followed is refused, where it starts" {
  (a, b, c) = three_parts()
  d = third_note(a + b)
  for (good, bad) in [(a, c), (a + b, b), (a + b + d, c), (List<u8>(), b)] {
    expect Volume.restore(good + bad, one_mib) fails :bad_save(at) and at == good.size
  }
}

test "changes only follow the last whole save, even if that was stored somewhere else"
    with Course = one_unit() {
  var volume = Volume.new(one_mib)
  a = volume.save()
  volume.write(volume.open("u/book"), 100, "suis")
  b = volume.save()
  volume.write(volume.open("u/book"), 200, "es")
  c = volume.save_changes()

  expect Volume.restore(a + c, one_mib) fails :bad_save(at) and at == a.size
  var again = restored(each(b + c, a + b + c))
  expect notes_in(edit again) == [(100, 104), (200, 202)]
}

test "changes don't fit a save that differs in just one downloaded byte" {
  (a, b, _) = three_parts()
  var other = with_answer(), bytes = copy short_audio
  bytes[5000] = 0
  edition = edition_in(book_course(), "u", "audio")
  Course.fetch.answer_next(:sent(Piece { edition, start: 0, bytes }))
  other.pin(other.open("u/audio"))
  expect Volume.restore(other.save() + b, one_mib) fails :bad_save(at) and at == a.size
}

test "only the final contents have to fit" {
  (a, b, c) = three_parts()
  expect Volume.restore(a, 16_383) fails :no_space(1)
  expect Volume.restore(a + b + c, 8192).volume.free_space() == 0
}

test "a saved note that's erased comes back neither as a note nor as the text that was under it" {
  var volume = with_answer()
  book = volume.open("u/book")
  var bytes = volume.save()
  volume.write(book, 200, "es")
  if each(true, false) { bytes += volume.save_changes() }
  _ = volume.erase(book, 102, 99)

  var again = restored(bytes + volume.save_changes())
  expect notes_in(edit again) == [(100, 102), (201, 202)]
  expect pairs(again.present(again.open("u/book"))) == [(0, 102), (104, 200), (201, 5000)]
}

test "what's fetched or written where a note was erased is saved in the same part" {
  var volume = with_answer()
  book = volume.open("u/book")
  volume.write(book, book_size, "Et toi, Anna?")
  first = volume.save()
  _ = volume.erase(book, 0, 1 << 56)
  volume.fetch(book, 100, 4)
  volume.write(book, book_size, "Et vous?")
  _ = volume.erase(book, book_size + 7, 1)

  var again = restored(first + volume.save_changes())
  file = again.open("u/book")
  expect notes_in(edit again) == [(book_size, book_size + 7)]
  expect again.read_offline(file, 0, 5000) == pattern(5000)
  expect again.read_offline(file, book_size, 99) == "Et vous"
}

test "a note that a later part erased needs no space" {
  var volume = Volume.new(one_mib)
  book = volume.open("u/book")
  volume.write(book, 0, pattern(book_size + 5000))
  first = volume.save()
  _ = volume.erase(book, 1, 1 << 56)
  expect Volume.restore(first + volume.save_changes(), 4096).volume.free_space() == 0
}
