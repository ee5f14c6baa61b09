// A leftover is an entry that was set aside, or that a refresh kept though the server no longer
// lists its name. These tests are of how one affects the folders above it.

import course { Course }
import ./sample { book_course, fetched_paths, names_in, revise_book, with_answer, withdraw_unit }

with Course = book_course()

test "an outdated workbook counts for as long as the server lists its name" {
  var volume = with_answer()
  (top, unit) = (volume.open(""), volume.open("u"))
  revise_book()
  volume.refresh(top)
  expect volume.pin(top) fails :gone("u/book")
  for path in ["u/audio", "v/audio"] { expect volume.status(volume.open(path)).is_ready_offline }
  expect not volume.status(unit).is_ready_offline and not volume.status(top).is_ready_offline

  volume.set_aside(unit, "book", "mine")
  requests = Course.requests
  volume.pin(top)
  expect Course.requests == requests + 1 and volume.status(top).is_ready_offline

  Course.publish("u/mine", "neuf")
  volume.refresh(top)
  expect not volume.status(unit).is_ready_offline
  expect volume.pin(unit) fails :gone("u/book")
}

test "a withdrawn unit doesn't keep the course from being ready, though it isn't ready itself" {
  var volume = with_answer()
  (top, unit) = (volume.open(""), volume.open("u"))
  withdraw_unit()
  volume.refresh(top)

  requests = Course.requests
  volume.pin(top)
  expect Course.requests == requests + 2
  expect Course.list.calls.last()?.args.path == "v" and fetched_paths()[1..] == ["v/audio"]
  status = volume.status(top)
  expect status.is_ready_offline and status.outdated_files == 1
  expect status.size == 24_096 and status.present == 9096
  expect names_in(edit volume, "") == ["v", "u"]

  expect not volume.status(unit).is_ready_offline
  expect volume.pin(unit) fails :gone("u/book")
}

test "a pin doesn't visit the folders inside a leftover" {
  var volume = with_answer()
  (top, unit) = (volume.open(""), volume.open("u"))
  volume.set_aside(top, "u", "old")
  Course.publish("u/extra/song", "Frere Jacques")
  volume.refresh(unit)

  volume.pin(top)
  expect Course.list("u/extra").calls.size == 1  // That's for the new unit.
  status = volume.status(top)
  expect status.unvisited_folders == 1 and status.is_pinned and status.is_ready_offline
  expect volume.status(unit).present == 5000

  volume.pin(unit)
  expect volume.status(unit).is_ready_offline
}

test "a withdrawn unit is half lost even if it only loses a leftover" {
  var volume = with_answer()
  (top, unit) = (volume.open(""), volume.open("u"))
  volume.pin(top)
  Course.withdraw("u/audio")
  volume.refresh(top)
  volume.unpin(volume.open("u/audio"))
  _ = volume.release(volume.open("u/audio"))
  expect volume.status(unit).is_ready_offline

  Course.withdraw("u/book")
  volume.refresh(top)
  expect not volume.status(unit).is_ready_offline and volume.status(top).is_ready_offline
  expect volume.pin(unit) fails :gone("u")
}
