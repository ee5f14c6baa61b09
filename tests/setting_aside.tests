// Renames a workbook or a unit that has notes, so that its new edition can have the name.

import course { Course }
import lessons { Status, Volume }
import ./sample {
  after_listening, book_course, book_size, fetched_paths, names_in, one_mib, one_unit, plenty,
  refresh_top, revise_book, sample_course, short_audio, text_at, welcome_edition, with_answer,
}

with Course = sample_course()

test "a workbook with notes keeps its edition, and can be set aside for the new one" {
  var volume = Volume.new(plenty)
  (unit, workbook) = (volume.open("unit-1"), volume.open("unit-1/workbook.txt"))
  volume.fetch(workbook, 0, 99)
  volume.write(workbook, 3, "suis")
  Course.publish("unit-1/workbook.txt", "Bonjour, tu __ Anna ?")
  volume.refresh(unit)
  expect text_at(edit volume, "unit-1/workbook.txt") == "Je suis Anna."

  volume.set_aside(unit, "workbook.txt", "mine.txt")
  volume.refresh(unit)
  expect text_at(edit volume, "unit-1/workbook.txt") == "Bonjour, tu __ Anna ?"
  expect text_at(edit volume, "unit-1/mine.txt") == "Je suis Anna."
  expect volume.open("unit-1/mine.txt") == workbook and volume.status(workbook).outdated_files == 1
}

test "the new edition takes the place of a workbook that's set aside, which goes last" {
  var volume = Volume.new(plenty)
  volume.write(volume.open("unit-1/workbook.txt"), 3, "suis")
  volume.set_aside(volume.open("unit-1"), "workbook.txt", "mine.txt")
  expect names_in(edit volume, "unit-1") == ["audio.ogg", "workbook.txt", "extra", "mine.txt"]
}

test "a dropped folder that holds notes can be set aside too" {
  var volume = Volume.new(plenty)
  volume.write(volume.open("unit-2/words.txt"), 0, "CHAT")
  Course.withdraw("unit-2/words.txt")
  volume.set_aside(volume.open(""), "unit-2", "old")
  expect names_in(edit volume, "") == ["welcome.txt", "unit-1", "old"]
  expect volume.read(volume.open("old/words.txt"), 0, 4) == "CHAT"
}

test "setting something aside never takes another's name" {
  var volume = Volume.new(plenty)
  unit = volume.open("unit-1")
  volume.write(volume.open("unit-1/workbook.txt"), 3, "suis")
  Course.publish("unit-1/new.txt", "neuf")
  expect volume.set_aside(unit, "workbook.txt", each("extra", "new.txt")) fails :name_taken
  expect volume.set_aside(unit, "workbook.txt", "../a") fails :bad_name
  expect volume.set_aside(unit, "audio.ogg", "a") fails :no_notes
  expect volume.set_aside(unit, "nothing", "a") fails :not_found
  expect names_in(edit volume, "unit-1") == ["audio.ogg", "workbook.txt", "extra"]
}

test "a second workbook can't be set aside under the name of an earlier one" {
  var volume = Volume.new(plenty)
  unit = volume.open("unit-1")
  volume.write(volume.open("unit-1/workbook.txt"), 3, "suis")
  volume.set_aside(unit, "workbook.txt", "mine.txt")
  volume.write(volume.open("unit-1/workbook.txt"), 3, "vois")

  // The server doesn't list this name, so only the folder itself knows that it's in use.
  expect volume.set_aside(unit, "workbook.txt", "mine.txt") fails :name_taken
  expect text_at(edit volume, "unit-1/mine.txt") == "Je suis Anna."
  expect text_at(edit volume, "unit-1/workbook.txt") == "Je vois Anna."
}

test "a lesson in an unvisited folder is refused for having no notes, and not for being missing" {
  var volume = Volume.new(plenty)
  expect volume.set_aside(volume.open("unit-2"), "words.txt", "mine.txt") fails :no_notes
}

test "a file that was set aside doesn't pass for one that's published under its new name" {
  var volume = Volume.new(plenty)
  (top, welcome) = (volume.open(""), volume.open("welcome.txt"))
  volume.write(welcome, 0, "b")
  volume.set_aside(top, "welcome.txt", "mine.txt")

  // A tag only tells the editions of one file apart, so another file may have the same one.
  Course.list.answer_next(:listed([:file("mine.txt", welcome_edition())]))
  volume.refresh(top)
  expect volume.open("mine.txt") == welcome and volume.status(welcome).outdated_files == 1
}

test "a folder that was set aside doesn't pass for one that's published under its new name" {
  var volume = Volume.new(plenty)
  (top, words) = (volume.open(""), volume.open("unit-2/words.txt"))
  volume.write(words, 0, "CHAT")
  volume.set_aside(top, "unit-2", "old")
  Course.publish("old/other.txt", "autre")
  volume.refresh(top)
  expect volume.open("old/words.txt") == words and volume.status(words).outdated_files == 1

  volume.set_aside(top, "old", "older")
  expect names_in(edit volume, "old") == ["other.txt"]
}

test "a workbook that's set aside takes no part in its unit's pin" with Course = book_course() {
  var volume = with_answer(40_960)
  (top, unit) = (volume.open(""), volume.open("u"))
  revise_book()
  volume.refresh(top)
  volume.set_aside(unit, "book", "mine")

  requests = Course.requests
  volume.pin(unit)
  expect Course.requests == requests + 2 and fetched_paths()[1..] == ["u/book", "u/audio"]
  expect volume.status(unit) == Status {
    size: 48_192,
    present: 33_192,
    notes: 4,
    space: 36_864,
    unvisited_folders: 0,
    outdated_files: 1,
    is_pinned: true,
    is_ready_offline: true,
  }

  mine = volume.open("u/mine")
  expect not volume.status(mine).is_pinned and not volume.status(mine).is_ready_offline
  expect volume.pin(mine) fails :no_space(8192)
}

test "a unit that's set aside keeps a complete lesson, whatever comes to have its new name"
    with Course = one_unit() {
  var volume = after_listening()
  volume.write(volume.open("u/book"), 100, "suis")
  volume.set_aside(volume.open(""), "u", "old")
  kept = volume.open("old/audio")
  expect volume.status(kept).outdated_files == 1

  Course.publish(each("other", "old", "old/other"), "autre")
  refresh_top(edit volume)
  expect volume.read_offline(kept, 0, 8192) == short_audio
}

test "a unit that's set aside gets its lessons back by its own refresh, until one of the top"
    with Course = one_unit() {
  var volume = Volume.new(one_mib)
  volume.write(volume.open("u/book"), 100, "suis")
  volume.set_aside(volume.open(""), "u", "old")
  aside = volume.open("old")
  expect names_in(edit volume, "old") == ["book"] and volume.status(aside).outdated_files == 1

  volume.refresh(aside)
  expect names_in(edit volume, "old") == ["book", "audio"]
  expect volume.present(volume.open("old/audio")).is_empty()
  expect volume.status(aside).outdated_files == 0

  refresh_top(edit volume)
  expect names_in(edit volume, "old") == ["book"] and volume.status(aside).outdated_files == 1
  expect volume.read_offline(volume.open("old/book"), 100, 4) == "suis"
}

test "a file that's set aside and has no notes left gives way to one under its new name"
    with Course = one_unit() {
  var volume = with_answer()
  volume.set_aside(volume.open("u"), "book", "mine")
  mine = volume.open("u/mine")
  _ = volume.erase(mine, 100, 4)
  volume.fetch(mine, 0, book_size)
  refresh_top(edit volume)
  expect volume.status(mine).present == book_size

  Course.publish("u/mine", "neuf")
  refresh_top(edit volume)
  expect text_at(edit volume, "u/mine") == "neuf"
}
