// Saves a whole volume, and restores it.

import course { Course, Edition, Piece }
import lessons { Link, Restored, Volume }
import ./sample {
  after_a_day, book_course, fetched_paths, names_in, one_mib, pairs, pattern, plenty, requested,
  restored, short_audio, with_answer,
}

with Course = book_course()

test "notes, downloads and pins come back with no server, and only the rest is fetched later" {
  var volume = after_a_day()
  bytes = volume.save()
  Course.is_online = false
  var Restored { volume: again, used, lost } = Volume.restore(bytes, one_mib)
  expect used == bytes.size and lost == 0

  (book, audio) = (again.open("u/book"), again.open("u/audio"))
  expect again.status(audio).is_ready_offline and again.read(audio, 0, plenty) == short_audio
  expect pairs(again.present(book)) == [(0, 5000)] and pairs(again.notes(book)) == [(100, 104)]
  expect again.read(book, 0, 5000) == concat([pattern(100), "suis", pattern(5000)[104..]])
  expect again.read_offline(book, 5000, 1) fails :not_present

  top = again.status(again.open(""))
  expect (top.size, top.present, top.space, top.unvisited_folders) == (28_192, 13_192, 16_384, 1)

  Course.is_online = true
  requests = Course.requests
  again.pin(again.open("u"))
  expect Course.requests == requests + 1
  expect requested().last() == (5000, 20_000) and fetched_paths().last() == "u/book"
}

test "a restore needs just the space that the contents take" {
  var volume = after_a_day()
  bytes = volume.save()
  expect Volume.restore(bytes, 16_383) fails :no_space(1)
  expect Volume.restore(bytes, 0) fails :no_space(16_384)
  expect Volume.restore(bytes, 16_384).volume.free_space() == 0
}

test "a workbook that my notes have made longer stays that long" {
  var volume = after_a_day()
  volume.write(volume.open("u/book"), 19_998, "fini")
  volume.write(volume.open("u/book"), 20_002, "!")
  var again = restored(volume.save())
  expect again.read_offline(again.open("u/book"), 19_998, 99) == "fini!"
}

test "a whole save has none of the bytes that were released, even from a note's block" {
  var volume = with_answer(plenty)
  _ = volume.release(volume.open("u/book"))
  expect not volume.save().contains(pattern(100)[..8])
}

test "a volume that has visited nothing restores as one, without the server" {
  var volume = Volume.new(0)
  var again = restored(volume.save())
  expect again.status(again.open("")).unvisited_folders == 1 and Course.list never called
  expect names_in(edit again, "") == ["u", "v"]
}

test "listings come back in their order, with their editions and their unfinished pins" {
  var volume = Volume.new(plenty)
  Course.publish("u/answers", "oui")
  Course.fetch.answer_next(:unreachable)
  expect volume.pin(volume.open("u/book")) fails :unreachable

  var again = restored(volume.save())
  expect names_in(edit again, "u") == ["book", "audio", "answers"] and Course.list.calls.size == 2
  expect again.status(again.open("")) == volume.status(volume.open(""))
  expect again.status(again.open("u/book")).is_pinned

  Course.publish("u/answers", "non")
  expect again.read(again.open("u/answers"), 0, 3) fails :gone("u/answers")
}

test "a restored volume plans by the link that it's given" {
  var volume = Volume.new(plenty, Link { max_request: 10 })
  var again = Volume.restore(volume.save(), plenty, Link { max_request: 3000 }).volume
  again.pin(again.open("v"))
  expect requested() == [(0, 3000), (3000, 4096)]
}

test "the last byte of the largest file takes a small save" {
  var volume = Volume.new(1 << 30)
  (size, last) = (1 << 56, (1 << 56) - 1)
  edition = Edition { tag: "1", size }
  Course.list.answer_next(:listed([:file("huge", edition)]))
  Course.fetch.answer_next(:sent(Piece { edition, start: last, bytes: [7] }))
  _ = volume.read(volume.open("huge"), last, 1)

  bytes = volume.save()
  var again = restored(bytes)
  huge = again.open("huge")
  expect bytes.size < 16 << 10 and pairs(again.present(huge)) == [(last, size)]
  expect again.read_offline(huge, last, 9) == [7]
}
