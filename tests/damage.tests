// Restores from copies that are cut short, damaged or out of order.

import course { Course }
import lessons { Restored, Volume }
import ./sample { after_a_day, book_course, pairs, pattern, requested, restored }

with Course = book_course()

// Changes one byte, which is this far past where a copy first has some others.
fn damaged(bytes: [u8], near: [u8], offset: Size = 0) -> List<u8> {
  var result = copy bytes
  result[offset + (bytes.find_bytes(near) else panic("the save doesn't have those bytes"))] ^= 1
  result
}

test "bytes that don't begin with a complete whole save are refused" {
  var volume = after_a_day()
  bytes = volume.save()
  for end in 0..bytes.size {
    expect Volume.restore(bytes[..end], 1 << 20) fails :bad_save(0)
  }

  expect Volume.restore("Je suis Anna.", 1 << 20) fails :bad_save(0)
}

test "a whole save may be appended, but only to the part that it followed" {
  var volume = after_a_day()
  first = volume.save()
  volume.write(volume.open("u/book"), 200, "es")
  second = volume.save()
  third = volume.save()

  for bytes in [first + second, second, second + third] {
    var again = restored(bytes)
    expect pairs(again.notes(again.open("u/book"))) == [(100, 104), (200, 202)]
  }

  expect Volume.restore(first + second[..second.size - 1], 1 << 20).used == first.size
  expect Volume.restore(first + first, 1 << 20) fails :bad_save(at) and at == first.size
  expect Volume.restore(first + third, 1 << 20) fails :bad_save(at) and at == first.size
  expect Volume.restore(second + first, 1 << 20) fails :bad_save(at) and at == second.size
}

test "a damaged byte of a lesson costs the downloaded bytes of its block, and not the note there" {
  var volume = after_a_day()
  volume.pin(volume.open("u"))

  // The book is saved first, and its byte 200 is 96 past the note.
  bytes = damaged(volume.save(), near: pattern(4096)[104..], offset: 96)
  var Restored { volume: again, used, lost } = Volume.restore(bytes, 1 << 20)
  expect used == bytes.size and lost == 4092

  (unit, book) = (again.open("u"), again.open("u/book"))
  expect pairs(again.present(book)) == [(100, 104), (4096, 20_000)]
  expect again.read_offline(book, 100, 4) == "suis" and again.status(book).is_pinned
  expect not again.status(book).is_ready_offline and not again.status(unit).is_ready_offline
  expect again.status(again.open("u/audio")).is_ready_offline

  requests = requested().size
  again.pin(unit)
  expect requested()[requests..] == [(0, 100), (104, 4096)]
}

test "a block that's lost needs no space" {
  var volume = after_a_day()
  bytes = damaged(volume.save(), near: pattern(4096)[104..], offset: 4000)
  expect Volume.restore(bytes, 12_287) fails :no_space(1)
  expect Volume.restore(bytes, 12_288).lost == 5000 - 4096
}

test "a damaged note or name is refused, even if the save is also too large" {
  var volume = after_a_day()
  volume.pin(volume.open("u"))
  bytes = damaged(volume.save(), near: each("suis", "audio"))
  expect Volume.restore(bytes, each(0, 1 << 20)) fails :bad_save(0)
}
