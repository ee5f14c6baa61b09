// A leftover is an entry that was set aside, or that a refresh kept though the server no longer
// lists its name.

import course { Course }
import lessons { Status, Volume }
import ./sample { book_course, fetched_paths, names_in, revise_book, with_answer, withdraw_unit }

with Course = book_course()

test "a workbook that's set aside takes no part in its unit's pin" {
  var volume = with_answer(40_960)
  (top, unit) = (volume.open(""), volume.open("u"))
  revise_book()
  volume.refresh(top)
  volume.set_aside(unit, "book", "mine")

  requests = Course.requests
  volume.pin(unit)
  expect Course.requests == requests + 2 and fetched_paths()[1..] == ["u/book", "u/audio"]
  expect volume.status(unit) == Status {
    size: 48_192,
    present: 33_192,
    notes: 4,
    space: 36_864,
    unvisited_folders: 0,
    outdated_files: 1,
    is_pinned: true,
    is_ready_offline: true,
  }

  mine = volume.open("u/mine")
  expect not volume.status(mine).is_pinned and not volume.status(mine).is_ready_offline
  expect volume.pin(mine) fails :no_space(8192)
}

test "an outdated workbook counts for as long as the server lists its name" {
  var volume = with_answer()
  (top, unit) = (volume.open(""), volume.open("u"))
  revise_book()
  volume.refresh(top)
  expect volume.pin(top) fails :gone("u/book")
  for path in ["u/audio", "v/audio"] { expect volume.status(volume.open(path)).is_ready_offline }
  expect not volume.status(unit).is_ready_offline and not volume.status(top).is_ready_offline

  volume.set_aside(unit, "book", "mine")
  requests = Course.requests
  volume.pin(top)
  expect Course.requests == requests + 1 and volume.status(top).is_ready_offline

  Course.publish("u/mine", "neuf")
  volume.refresh(top)
  expect not volume.status(unit).is_ready_offline
  expect volume.pin(unit) fails :gone("u/book")
}

test "a withdrawn unit doesn't keep the course from being ready, though it isn't ready itself" {
  var volume = with_answer()
  (top, unit) = (volume.open(""), volume.open("u"))
  withdraw_unit()
  volume.refresh(top)

  requests = Course.requests
  volume.pin(top)
  expect Course.requests == requests + 2
  expect Course.list.calls.last()?.args.path == "v" and fetched_paths()[1..] == ["v/audio"]
  status = volume.status(top)
  expect status.is_ready_offline and status.outdated_files == 1
  expect status.size == 24_096 and status.present == 9096
  expect names_in(edit volume, "") == ["v", "u"]

  expect not volume.status(unit).is_ready_offline
  expect volume.pin(unit) fails :gone("u/book")
}

test "a pin doesn't visit the folders inside a leftover" {
  var volume = with_answer()
  (top, unit) = (volume.open(""), volume.open("u"))
  volume.set_aside(top, "u", "old")
  Course.publish("u/extra/song", "Frere Jacques")
  volume.refresh(unit)

  volume.pin(top)
  expect Course.list("u/extra").calls.size == 1  // That's for the new unit.
  status = volume.status(top)
  expect status.unvisited_folders == 1 and status.is_pinned and status.is_ready_offline
  expect volume.status(unit).present == 5000

  volume.pin(unit)
  expect volume.status(unit).is_ready_offline
}

test "a withdrawn unit is half lost even if it only loses a leftover" {
  var volume = with_answer()
  (top, unit) = (volume.open(""), volume.open("u"))
  volume.pin(top)
  Course.withdraw("u/audio")
  volume.refresh(top)
  volume.unpin(volume.open("u/audio"))
  _ = volume.release(volume.open("u/audio"))
  expect volume.status(unit).is_ready_offline

  Course.withdraw("u/book")
  volume.refresh(top)
  expect not volume.status(unit).is_ready_offline and volume.status(top).is_ready_offline
  expect volume.pin(unit) fails :gone("u")
}
