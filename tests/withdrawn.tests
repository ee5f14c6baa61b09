// A file is withdrawn when a refresh finds that the server doesn't list its name, or that of a
// folder above it. The student's copy may then be the last one.

import course { Course }
import lessons { Released, Volume }
import ./sample {
  after_listening, book_size, book_text, damaged, names_in, one_mib, one_unit, pairs, pattern,
  refresh_top, restored, revise_book, short_audio, withdraw_unit,
}

with Course = one_unit()

fn with_unit_pinned() -> Volume {
  var volume = Volume.new(one_mib)
  volume.pin(volume.open("u"))
  volume
}

test "a withdrawn lesson outlives the updating of its unit, until it's released" {
  var volume = with_unit_pinned()
  unit = volume.open("u")
  Course.withdraw("u/audio")
  revise_book()
  refresh_top(edit volume)
  volume.unpin(unit)
  refresh_top(edit volume)

  requests = Course.requests
  volume.pin(unit)
  expect Course.requests == requests + 1
  status = volume.status(unit)
  expect status.is_ready_offline and status.size == 28_192 and status.outdated_files == 1
  kept = volume.open("u/audio")
  expect not volume.status(kept).is_pinned and volume.read_offline(kept, 0, 8192) == short_audio

  expect volume.release(unit) == Released { freed: 8192, kept_files: 1 }
  refresh_top(edit volume)
  expect volume.open("u/audio") fails :not_found
}

test "a withdrawn lesson that's pinned outlives an erased keystroke" {
  var volume = with_unit_pinned()
  book = volume.open("u/book")
  Course.withdraw("u/book")
  refresh_top(edit volume)
  volume.write(book, 100, "x")
  expect volume.erase(book, 100, 1) == 1
  refresh_top(edit volume)

  expect pairs(volume.present(volume.open("u/book"))) == [(0, 100), (101, 20_000)]
  expect volume.status(book).is_pinned and not volume.status(book).is_ready_offline
  expect volume.pin(book) fails :gone("u/book")
  expect volume.status(volume.open("u")).is_ready_offline
}

test "a withdrawn lesson that's pinned outlives a damaged byte" {
  var volume = with_unit_pinned()
  Course.withdraw("u/book")
  refresh_top(edit volume)

  // The book is saved before the audio, which starts with the same bytes.
  var again = restored(damaged(volume.save(), near: book_text[..100]))
  refresh_top(edit again)
  expect pairs(again.present(again.open("u/book"))) == [(4096, 20_000)]
}

test "a withdrawn unit keeps a complete lesson that was never pinned" {
  var volume = after_listening()
  withdraw_unit()
  refresh_top(edit volume)
  expect names_in(edit volume, "u") == ["audio"]
  expect volume.read_offline(volume.open("u/audio"), 0, 8192) == short_audio
  status = volume.status(volume.open(""))
  expect status.space == 8192 and status.outdated_files == 1
}

test "a complete lesson that isn't pinned gives way to a new edition" {
  var volume = after_listening()
  Course.publish("u/audio", pattern(8192, seed: 1))
  revise_book()
  refresh_top(edit volume)
  expect names_in(edit volume, "u") == ["book", "audio"] and volume.free_space() == one_mib
}

test "a complete lesson that isn't pinned gives way when a file and a folder are swapped" {
  var volume = after_listening()
  withdraw_unit()
  if each(false, true) { refresh_top(edit volume) }
  Course.publish(each("u", "u/audio/part-1"), "neuf")
  refresh_top(edit volume)
  expect volume.free_space() == one_mib
}

test "a withdrawn file with no byte here goes, unless it's ready offline" {
  for name in ["empty", "pinned-empty"] { Course.publish("u/{name}", "") }
  var volume = Volume.new(one_mib)
  volume.pin(volume.open("u/pinned-empty"))
  withdraw_unit()
  for name in ["empty", "pinned-empty"] { Course.withdraw("u/{name}") }
  book = volume.open("u/book")
  expect volume.pin(book) fails :gone("u/book")
  expect volume.status(book).is_pinned

  refresh_top(edit volume)
  expect names_in(edit volume, "u") == ["pinned-empty"]
}

test "a withdrawn lesson is current again if the same edition comes back" {
  var volume = Volume.new(one_mib)
  (unit, audio) = (volume.open("u"), volume.open("u/audio"))
  _ = volume.read(audio, 0, 8192)
  Course.withdraw("u/audio")
  refresh_top(edit volume)
  expect volume.status(unit).outdated_files == 1

  Course.publish("u/audio", short_audio)
  refresh_top(edit volume)
  expect volume.status(unit).outdated_files == 0 and volume.status(unit).present == 8192

  requests = Course.requests
  volume.pin(unit)
  expect Course.requests == requests + 1
  expect volume.status(audio).is_pinned and volume.status(audio).is_ready_offline
}

test "a file that takes its folder's name is a swap, even for a lesson that was already withdrawn" {
  var volume = with_unit_pinned()
  (top, book) = (volume.open(""), volume.open("u/book"))
  withdraw_unit()
  volume.refresh(top)
  volume.unpin(book)
  volume.refresh(top)
  expect volume.read_offline(book, 0, book_size) == book_text

  Course.publish("u", "neuf")
  volume.refresh(top)
  expect volume.open("u/book") fails :not_found
  expect volume.status(volume.open("u/audio")).is_ready_offline
  for path in ["u", ""] { expect not volume.status(volume.open(path)).is_ready_offline }

  requests = Course.requests
  expect volume.pin(top) fails :gone("u")
  expect Course.requests == requests
}
