// Tries pins of very many folders.

import course { Course, Edition, Entry, Piece, Request }
import lessons { Volume }
import ./sample { one_mib, restored }

// Each folder at a depth lists that many folders, named d0, d1 and so on. Those that are deeper
// than the widths go are gone. The one file is d0/f.
shared type WideServer { widths: List<Size> = [], listings: Int = 0 }

WideServer is Course {
  fn list(edit self, path: Str) -> Course.list {
    // This makes a pin that would run on and on fail its test, and not use up the memory.
    @listings += 1
    if @listings > 25_000 { return :unreachable }

    width = @widths.get(path.count("d")) else return :gone
    var entries = List.filled_by(width, n => Entry.folder("d{n}"))
    if path == "d0" { entries.push(:file("f", Edition { tag: "1", size: 5 })) }
    :listed(entries)
  }

  fn fetch(self, request: Request) -> Course.fetch {
    bytes = "salut".bytes[request.start..request.end]
    :sent(Piece { edition: request.edition, start: request.start, bytes })
  }
}

with Course = WideServer {}

test "a pin ends where folders link to each other, though they're gone before they're too deep" {
  Course.widths = List.filled(41, 2)
  var volume = Volume.new(one_mib)
  expect volume.pin(volume.open("")) fails :too_many_folders
  listings = Course.listings
  expect listings <= 10_000

  expect volume.pin(volume.open("")) fails :too_many_folders
  var again = restored(volume.save())
  expect again.pin(again.open("")) fails :too_many_folders
  expect Course.listings == listings and Course.fetch never called
}

test "a pin may cover 10,000 folders" {
  Course.widths = [9999, 0]
  var volume = Volume.new(one_mib)
  volume.pin(volume.open(""))
  expect Course.listings == 10_000 and Course.fetch.calls.size == 1
  expect volume.pin(volume.open("")) succeeds
}

test "with one more it fails at once, but no other call does" {
  Course.widths = [10_000, 0]
  var volume = Volume.new(one_mib)
  top = volume.open("")
  expect volume.pin(top) fails :too_many_folders
  expect Course.listings == 1 and volume.list(top).size == 10_000

  file = volume.open("d0/f")
  expect volume.pin(top) fails :too_many_folders
  expect not volume.status(file).is_pinned and Course.fetch never called

  volume.pin(volume.open("d0"))
  volume.refresh(top)
  expect volume.status(top).present == 5
  volume.unpin(top)
  expect volume.release(top).freed == 4096
}

test "a leftover and the folders inside it only count for its own pin" {
  Course.widths = [1, 0]
  var volume = Volume.new(one_mib)
  top = volume.open("")
  volume.write(volume.open("d0/f"), 0, "S")
  volume.set_aside(top, "d0", "mine")
  Course.widths = [1, 10_000, 0]
  volume.refresh(volume.open("mine"))

  Course.widths = [1, 9998, 0]
  expect volume.pin(top) succeeds
  expect volume.pin(volume.open("mine")) fails :too_many_folders
}

test "a pin stops at whichever comes first, too many folders or one that's too deep" {
  var volume = Volume.new(one_mib), other = Volume.new(one_mib)

  // It goes straight down, and lists 65 folders before it meets one that's too deep.
  Course.widths = List.filled(70, 153)
  expect volume.pin(volume.open("")) fails :too_deep(_)
  Course.widths = List.filled(70, 154)
  expect other.pin(other.open("")) fails :too_many_folders
}
