// Restores from copies that are cut short, damaged or out of order.

import course { Course }
import lessons { Handle, Restored, Volume }
import ./sample { after_a_day, book_course, damaged, one_mib, pairs, pattern, requested, restored }

with Course = book_course()

test "bytes that don't begin with a complete whole save are refused" {
  var volume = after_a_day()
  bytes = volume.save()
  for end in 0..bytes.size {
    expect Volume.restore(bytes[..end], one_mib) fails :bad_save(0)
  }

  expect Volume.restore("Je suis Anna.", one_mib) fails :bad_save(0)
}

test "a whole save may be appended, but only to the part that it followed" {
  var volume = after_a_day()
  first = volume.save()
  volume.write(volume.open("u/book"), 200, "es")
  second = volume.save()
  third = volume.save()

  for bytes in [first + second, second, second + third] {
    var again = restored(bytes)
    expect pairs(again.notes(again.open("u/book"))) == [(100, 104), (200, 202)]
  }

  expect Volume.restore(first + second[..second.size - 1], one_mib).used == first.size
  expect Volume.restore(first + first, one_mib) fails :bad_save(at) and at == first.size
  expect Volume.restore(first + third, one_mib) fails :bad_save(at) and at == first.size
  expect Volume.restore(second + first, one_mib) fails :bad_save(at) and at == second.size
}

test "a damaged byte of a lesson costs the downloaded bytes of its block, and not the note there" {
  var volume = after_a_day()
  volume.pin(volume.open("u"))

  // The book is saved first, and its byte 200 is 96 past the note.
  bytes = damaged(volume.save(), near: pattern(4096)[104..], offset: 96)
  var Restored { volume: again, used, lost } = Volume.restore(bytes, one_mib)
  expect used == bytes.size and lost == 4092

  (unit, book) = (again.open("u"), again.open("u/book"))
  expect pairs(again.present(book)) == [(100, 104), (4096, 20_000)]
  expect again.read_offline(book, 100, 4) == "suis" and again.status(book).is_pinned
  expect not again.status(book).is_ready_offline and not again.status(unit).is_ready_offline
  expect again.status(again.open("u/audio")).is_ready_offline

  requests = requested().size
  again.pin(unit)
  expect requested()[requests..] == [(0, 100), (104, 4096)]

  var Restored { volume: mended, lost: still_lost, .. } =
    Volume.restore(bytes + again.save_changes(), one_mib)
  expect still_lost == 0 and mended.status(mended.open("u")).is_ready_offline
  expect mended.read_offline(mended.open("u/book"), 104, 3992) == pattern(4096)[104..]
}

test "a loss is only counted until it's been appended, and stands even if the damage goes away" {
  var volume = after_a_day()
  good = volume.save()
  bad = damaged(good, near: pattern(4096)[104..])
  var again = restored(bad)
  changes = again.save_changes()

  var Restored { volume: later, lost, .. } = Volume.restore(each(good, bad) + changes, one_mib)
  expect lost == 0 and pairs(later.present(later.open("u/book"))) == [(100, 104), (4096, 5000)]
  expect later.save_changes().is_empty()
}

test "damaged bytes aren't counted as lost if a later part did away with them" {
  var volume = after_a_day()
  var bytes = damaged(volume.save(), near: pattern(4096)[104..])
  book = volume.open("u/book")
  volume.write(book, 4090, "0123456789")
  bytes += volume.save_changes()
  expect Volume.restore(bytes, one_mib).lost == 4092 - 6

  _ = volume.release(book)
  volume.fetch(book, 0, 10)
  var Restored { volume: again, lost, .. } = Volume.restore(bytes + volume.save_changes(), one_mib)
  expect lost == 0 and pairs(again.present(again.open("u/book"))) == pairs(volume.present(book))
}

test "a block that's lost needs no space" {
  var volume = after_a_day()
  bytes = damaged(volume.save(), near: pattern(4096)[104..], offset: 4000)
  expect Volume.restore(bytes, 12_287) fails :no_space(1)
  expect Volume.restore(bytes, 12_288).lost == 5000 - 4096
}

test "a damaged note or name is refused, even if the save is also too large" {
  var volume = after_a_day()
  volume.pin(volume.open("u"))
  bytes = damaged(volume.save(), near: each("suis", "audio"))
  expect Volume.restore(bytes, each(0, one_mib)) fails :bad_save(0)
}

fn bytes_in(volume: Volume, file: Handle) -> List<u8?> {
  List.filled_by(volume.status(file).size, at => volume.read_offline(file, at, 1).first() catch _ {
    none
  })
}

test "no changed byte in any part passes for good data" {
  Course.publish("w/book", pattern(40))
  var volume = Volume.new(one_mib), bytes = List<u8>(), starts = List<Size>()
  book = volume.open("w/book")
  for at in [0, 10, 20] {
    volume.write(book, at + 3, "es")
    volume.fetch(book, at, 10)
    starts.push(bytes.size)
    bytes += volume.save_changes()
  }

  flipped = each(u8(1), 0x80, 0xff)
  var losses = 0
  for at in 0..bytes.size {
    var bad = copy bytes
    bad[at] ^= flipped
    var Restored { volume: again, used, lost } = Volume.restore(bad, one_mib) catch problem {
      expect problem is :bad_save(start) and start == starts.last_where(each => each <= at)
      continue
    }

    losses += 1
    file = again.open("w/book")
    expect used == bytes.size and lost == 8 and again.notes(file) == volume.notes(book)
    (was, now) = (bytes_in(volume, book), bytes_in(again, file))
    for offset, byte in now { expect byte is none or byte == was[offset] }
    expect now.count(byte => byte is none) == was.count(byte => byte is none) + lost
  }

  expect losses == 3 * 8  // That's each downloaded byte, and no other.
}
