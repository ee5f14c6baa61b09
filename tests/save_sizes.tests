// The size of the changes follows what has changed, and not the size of the volume.

import course { Course, Edition, Entry, Piece, Request }
import lessons { Volume }
import ./sample { plenty }

// Has one folder, and sends ones for any file.
shared type FlatServer { entries: List<Entry> = [] }

FlatServer is Course {
  fn list(self, _path: Str) -> Course.list { :listed(@entries) }

  fn fetch(self, request: Request) -> Course.fetch {
    bytes = List.filled(request.end - request.start, u8(1))
    :sent(Piece { edition: request.edition, start: request.start, bytes })
  }
}

with Course = FlatServer {}

fn lesson(name: Str, size: Size, tag: Str = "1") -> Entry { :file(name, Edition { tag, size }) }

// Returns a volume that has pinned the first of many lessons, and has notes all through it.
fn large_volume(lessons: Size, book_size: Size, notes: Size) -> Volume {
  Course.entries = List.filled_by(lessons, n => lesson("lesson-{n}", book_size))
  var volume = Volume.new(plenty)
  book = volume.open("lesson-0")
  volume.pin(book)
  for n in 0..notes { volume.write(book, n * (book_size / notes), "note") }
  volume
}

test "one more note in a large workbook on a large volume is a small part" {
  set_time_limit(120s)
  var volume = large_volume(lessons: 100_000, book_size: 64 << 20, notes: 50_000)
  var bytes = volume.save()
  volume.write(volume.open("lesson-0"), 4094, "suis")
  changes = volume.save_changes()
  expect 0 < changes.size < 16 << 10 and volume.save_changes().is_empty()

  bytes += changes
  var again = Volume.restore(bytes, plenty).volume
  expect again.status(again.open("")) == volume.status(volume.open(""))
  expect again.read_offline(again.open("lesson-0"), 4093, 6) == concat([[1], "suis", [1]])
}

test "a note is a small part, however long its file's name and tag, or crowded its blocks" {
  name = "n".repeat(20_000)
  Course.entries = [lesson(name, 8192, tag: name)]
  var volume = Volume.new(plenty)
  book = volume.open(name)
  volume.pin(book)
  for at in 0..8192 by 2 { volume.write(book, at, "n") }
  _ = volume.save()

  for _ in 0..1000 { volume.write(book, 4094, "suis") }
  expect volume.save_changes().size < 100
}

type Change = unpin | release | read | erase | revise | insert | withdraw | move | set_aside

test "any other small change is a small part too" {
  var volume = large_volume(lessons: 2000, book_size: 1 << 20, notes: 2000)
  first = volume.save()
  (top, book) = (volume.open(""), volume.open("lesson-0"))
  match each(Change.all) {
    :unpin => volume.unpin(top)
    :release => {
      volume.unpin(top)
      _ = volume.release(top)
      _ = volume.release(book)
    }
    :read => volume.fetch(volume.open("lesson-1"), 5000, 10)
    :erase => _ = volume.erase(book, 5000, 2000)
    :revise => Course.entries[1000] = lesson("lesson-1000", 5)
    :insert => Course.entries.insert(0, :folder("new"))
    :withdraw => _ = Course.entries.remove(1000)
    :move => Course.entries.swap(10, 1500)
    :set_aside => volume.set_aside(top, "lesson-0", "mine")
  }

  volume.refresh(top)
  changes = volume.save_changes()
  expect 0 < changes.size < 500

  var again = Volume.restore(first + changes, plenty).volume
  expect again.status(again.open("")) == volume.status(top)
  expect again.list(again.open("")).map(item => item.name)
    == volume.list(top).map(item => item.name)
}

test "calls that leave a volume as it was make no part" {
  var volume = large_volume(lessons: 10, book_size: 10_000, notes: 10)
  _ = volume.save()
  (top, book) = (volume.open(""), volume.open("lesson-0"))
  volume.refresh(top)
  _ = volume.release(top)
  volume.unpin(top)
  volume.pin(book)
  _ = volume.read(book, 0, 10_000)
  expect volume.save_changes().is_empty()
}
