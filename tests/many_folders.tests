// Tries pins of very many folders.

import course { Course }
import lessons { Volume }
import ./maze_server { MazeServer }
import ./sample { one_mib, restored }

with Course = MazeServer { max_listings: 25_000 }

test "a pin ends where folders link to each other, though they're gone before they're too deep" {
  Course.maze = :widths(List.filled(41, 2))
  var volume = Volume.new(one_mib)
  expect volume.pin(volume.open("")) fails :too_many_folders
  listings = Course.listings
  expect listings <= 10_000

  expect volume.pin(volume.open("")) fails :too_many_folders
  var again = restored(volume.save())
  expect again.pin(again.open("")) fails :too_many_folders
  expect Course.listings == listings and Course.fetch never called
}

test "a pin may cover 10,000 folders" {
  Course.maze = :widths([9999, 0])
  var volume = Volume.new(one_mib)
  volume.pin(volume.open(""))
  expect Course.listings == 10_000 and Course.fetch.calls.size == 1
  expect volume.pin(volume.open("")) succeeds
}

test "with one more it fails at once, but no other call does" {
  Course.maze = :widths([10_000, 0])
  var volume = Volume.new(one_mib)
  top = volume.open("")
  expect volume.pin(top) fails :too_many_folders
  expect Course.listings == 1 and volume.list(top).size == 10_000

  file = volume.open("d0/f")
  expect volume.pin(top) fails :too_many_folders
  expect not volume.status(file).is_pinned and Course.fetch never called

  volume.pin(volume.open("d0"))
  volume.refresh(top)
  expect volume.status(top).present == 5
  volume.unpin(top)
  expect volume.release(top).freed == 4096
}

test "a leftover and the folders inside it only count for its own pin" {
  Course.maze = :widths([1, 0])
  var volume = Volume.new(one_mib)
  top = volume.open("")
  volume.write(volume.open("d0/f"), 0, "S")
  volume.set_aside(top, "d0", "mine")
  Course.maze = :widths([1, 10_000, 0])
  volume.refresh(volume.open("mine"))

  Course.maze = :widths([1, 9998, 0])
  expect volume.pin(top) succeeds
  expect volume.pin(volume.open("mine")) fails :too_many_folders
}

test "a pin stops at whichever comes first, too many folders or one that's too deep" {
  var volume = Volume.new(one_mib), other = Volume.new(one_mib)

  // It goes straight down, and lists 65 folders before it meets one that's too deep.
  Course.maze = :widths(List.filled(70, 153))
  expect volume.pin(volume.open("")) fails :too_deep(_)
  Course.maze = :widths(List.filled(70, 154))
  expect other.pin(other.open("")) fails :too_many_folders
}
