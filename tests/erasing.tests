import course { Course }
import lessons { Handle, Released, Volume }
import ./sample {
  book_course, book_size, book_text, names_in, one_mib, one_unit, pairs, requested, revise_book,
  revised_book_text, with_answer,
}

with Course = book_course()

// Returns a volume that has read 0..5,000 of u/book, and has "suis" at 100 and "es" at 200.
fn with_two_answers(room: Size = one_mib) -> (Volume, Handle) {
  var volume = with_answer(room)
  book = volume.open("u/book")
  volume.write(book, 200, "es")
  (volume, book)
}

test "erasing needs no server or space, and the tutor's text is fetched on the next read" {
  var (volume, book) = with_two_answers(each(one_mib, 8192))
  Course.is_online = false
  expect volume.erase(book, 100, 4) == 4
  expect pairs(volume.notes(book)) == [(200, 202)]
  expect pairs(volume.present(book)) == [(0, 100), (104, 5000)]
  expect volume.read_offline(book, 100, 1) fails :not_present

  Course.is_online = true
  expect volume.read(book, 0, 5000) == concat([book_text[..200], "es", book_text[202..5000]])
  expect requested() == [(0, 5000), (100, 104)]
}

test "a range may cover parts of several notes, or none" {
  var (volume, book) = with_two_answers()
  expect volume.erase(book, 102, 99) == 3
  expect volume.erase(book, 102, 99) == 0
  expect volume.erase(book, 100, 0) == 0 and volume.erase(book, 30_000, 5) == 0
  expect volume.erase(volume.open("u"), 0, 5) fails :not_a_file

  expect pairs(volume.notes(book)) == [(100, 102), (201, 202)]
  expect volume.read_offline(book, 100, 2) == "su" and volume.read_offline(book, 201, 1) == "s"
  expect pairs(volume.present(book)) == [(0, 102), (104, 200), (201, 5000)]
}

test "a block that's left with nothing is free at once" {
  var (volume, book) = with_two_answers()
  volume.write(book, 8190, "note")
  expect volume.status(book).space == 12_288
  free_space = volume.free_space()

  expect volume.erase(book, 8190, 4) == 4
  expect volume.status(book).space == 8192 and volume.free_space() == free_space + 4096
}

test "erasing what I added makes a file shorter, but never shorter than the tutor's" {
  var (volume, book) = with_two_answers()
  volume.write(book, 19_998, "Et toi, Anna?")
  expect volume.status(book).size == 20_011
  expect volume.erase(book, 20_004, 100) == 7
  expect volume.list(volume.open("u")).first_where(item => item.name == "book")?.size == 20_004

  expect volume.erase(book, 19_999, 5) == 5 and volume.status(book).size == 20_000
  expect volume.write(book, 20_001, "x") fails :past_end
  expect volume.read(book, 19_998, 100) == concat(["E", book_text[19_999..]])
  expect requested() == [(0, 5000), (19_999, 20_000)]
}

test "an erase that would leave a hole in what I added changes nothing" {
  var (volume, book) = with_two_answers()
  volume.write(book, 19_998, "Et toi, Anna?")
  _ = volume.save()
  (at, size) = each((20_004, 2), (20_000, 10), (0, 20_001))
  expect volume.erase(book, at, size) fails :leaves_hole
  expect volume.read_offline(book, 19_998, 100) == "Et toi, Anna?"
  expect volume.status(book).notes == 19 and volume.save_changes().is_empty()

  expect volume.erase(book, 0, 20_000) == 8
  expect volume.read(book, 19_998, 100) == concat([book_text[19_998..], " toi, Anna?"])
}

test "a workbook with no notes left can't be set aside, and is released with its unit" {
  var (volume, book) = with_two_answers()
  unit = volume.open("u")
  expect volume.erase(book, 0, 1 << 56) == 6
  expect volume.set_aside(unit, "book", "mine") fails :no_notes
  expect volume.release(unit) == Released { freed: 8192, kept_files: 0 }
}

test "a leftover with no notes left goes at the next refresh" {
  var (volume, _) = with_two_answers()
  top = volume.open("")
  revise_book()
  volume.refresh(top)
  volume.set_aside(volume.open("u"), "book", "mine")
  mine = volume.open("u/mine")
  expect volume.erase(mine, 0, 20_000) == 6 and names_in(edit volume, "u").has("mine")

  volume.refresh(top)
  expect names_in(edit volume, "u").sorted() == ["audio", "book"]
  expect volume.free_space() == one_mib
  expect volume.erase(mine, 0, 20_000) fails :stale_handle
}

test "a pinned workbook keeps its pin, and is ready offline again once the text is fetched" {
  var (volume, book) = with_two_answers()
  unit = volume.open("u")
  volume.pin(unit)
  expect volume.erase(book, 100, 4) == 4
  for handle in [book, unit] {
    expect volume.status(handle).is_pinned and not volume.status(handle).is_ready_offline
  }

  volume.pin(unit)
  expect requested().last() == (100, 104) and volume.status(unit).is_ready_offline
}

test "an outdated workbook gets nothing from the new edition, until its last note is erased" {
  var (volume, book) = with_two_answers()
  volume.pin(book)
  revise_book()
  expect volume.erase(book, 100, 4) == 4
  volume.refresh(volume.open(""))
  expect volume.read(book, 100, 4) fails :gone("u/book")

  expect volume.erase(book, 200, 2) == 2
  volume.refresh(volume.open(""))
  latest = volume.open("u/book")
  expect volume.status(latest).is_pinned
  expect volume.read(latest, 0, book_size) == revised_book_text
}

test "an empty file stays ready offline while a note is added and erased" with Course = one_unit() {
  Course.publish("u/blank", "")
  var volume = Volume.new(one_mib)
  blank = volume.open("u/blank")
  volume.pin(blank)
  empty = volume.status(blank)
  expect Course.fetch never called
  expect empty.is_ready_offline and empty.size == 0 and empty.space == 0

  volume.write(blank, 0, "oui")
  written = volume.status(blank)
  expect written.is_ready_offline and written.size == 3 and written.space == 4096

  expect volume.erase(blank, 0, 1) fails :leaves_hole
  expect volume.erase(blank, 0, 3) == 3 and volume.status(blank) == empty
}
