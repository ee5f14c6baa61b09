// Saves a whole volume, and restores it.

import course { Course, Edition }
import lessons { Link, Volume }
import ./sample { book_course, names_in, plenty, requested }

with Course = book_course()

fn restored(bytes: [u8]) -> Volume { Volume.restore(bytes, 1 << 20).volume }

test "a volume that has visited nothing restores as one, without the server" {
  var volume = Volume.new(0)
  var again = restored(volume.save())
  expect again.status(again.open("")).unvisited_folders == 1 and Course.list never called
  expect names_in(edit again, "") == ["u", "v"]
}

test "listings come back in their order, with their editions and their unfinished pins" {
  var volume = Volume.new(plenty)
  Course.publish("u/answers", "oui")
  Course.fetch.answer_next(:unreachable)
  expect volume.pin(volume.open("u/book")) fails :unreachable

  var again = restored(volume.save())
  expect names_in(edit again, "u") == ["book", "audio", "answers"] and Course.list.calls.size == 2
  expect again.status(again.open("")) == volume.status(volume.open(""))
  expect again.status(again.open("u/book")).is_pinned

  Course.publish("u/answers", "non")
  expect again.read(again.open("u/answers"), 0, 3) fails :gone("u/answers")
}

test "a restored volume plans by the link that it's given" {
  var volume = Volume.new(plenty, Link { max_request: 10 })
  var again = Volume.restore(volume.save(), plenty, Link { max_request: 3000 }).volume
  again.pin(again.open("v"))
  expect requested() == [(0, 3000), (3000, 4096)]
}

test "a placeholder's size costs nothing" {
  var volume = Volume.new(plenty)
  Course.list.answer_next(:listed([:file("huge", Edition { tag: "1", size: 1 << 56 })]))
  _ = volume.open("huge")
  bytes = volume.save()
  var again = restored(bytes)
  expect bytes.size < 1000 and again.status(again.open("huge")).size == 1 << 56
}
