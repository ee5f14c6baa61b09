// Tries folders that nest deeply, or forever.

import course { Course }
import lessons { Volume }
import memory_course { MemoryCourse }
import ./maze_server { MazeServer }
import ./sample { names_in, one_mib, text_at }

with Course = MazeServer { max_listings: 1000 }

fn nested(name: Str, depth: Size) -> Text { List.filled(depth, name).join("/") }

test "a pin ends at a folder that links to its parent, and the rest of the volume still works" {
  Course.maze = :links(Map.of_pairs([("a", ["a"])]))
  var volume = Volume.new(one_mib)
  (top, file) = (volume.open(""), volume.open("f"))
  for _ in 0..2 {
    expect volume.pin(top) fails :too_deep(path) and path == nested("a", 65)
    expect Course.list.calls.size == 65 and Course.fetch never called
    expect not volume.status(file).is_pinned
  }

  expect text_at(edit volume, "f") == "salut"
}

test "a pin stops at the first folder that's too deep, though there are 2^65 of them" {
  Course.maze = :links(Map.of_pairs([("a", ["a", "b"]), ("b", ["a", "b"])]))
  var volume = Volume.new(one_mib)
  expect volume.pin(volume.open("")) fails :too_deep(_)
  expect Course.list.calls.size <= 200 and Course.fetch never called
}

test "a path of 64 names is listed, and one of 65 is only shown" with Course = MemoryCourse.new() {
  for folder in [nested("d", 64), nested("e", 65)] { Course.publish("{folder}/f", "salut") }
  var volume = Volume.new(one_mib)
  volume.pin(volume.open("d"))
  expect volume.status(volume.open("d")).is_ready_offline
  expect names_in(edit volume, nested("e", 64)) == ["e"]

  deepest = nested("e", 65)
  folder = volume.open(deepest)
  requests = Course.requests
  expect volume.list(folder) fails :too_deep(path) and path == deepest
  expect volume.refresh(folder) fails :too_deep(path) and path == deepest
  expect volume.open("{deepest}/f") fails :too_deep(path) and path == deepest
  expect volume.set_aside(folder, "f", "mine") fails :too_deep(path) and path == deepest
  expect volume.pin(folder) fails :too_deep(path) and path == deepest
  expect Course.requests == requests
  expect volume.refresh(volume.open("")) succeeds
}

type Letter = a | b | c | d

// Whether a folder has others nested this far inside it.
fn nests(links: Map<Text, List<Text>>, letter: Str, depth: Size) -> Bool {
  depth == 0 or links[letter].any(inside => nests(links, inside, depth - 1))
}

test "however the server's folders link to each other, a pin ends and the notes stay" (
  arrows: List<(Letter, Letter)>,
) {
  var links = Map<Text, List<Text>>()
  for letter in Letter.all { links[letter.name] = [] }
  for (from, to) in arrows { links[from.name].push_unique(to.name) }
  Course.maze = :links(links)
  var volume = Volume.new(one_mib)
  (top, file) = (volume.open(""), volume.open("f"))
  volume.write(file, 0, "S")

  // With only four letters, a way that long has to go through a loop.
  if nests(links, "a", 4) {
    expect volume.pin(top) fails :too_deep(path) and path.split('/').count() == 65
    expect Course.fetch never called and not volume.status(file).is_pinned
    expect not volume.status(top).is_ready_offline
  } else {
    volume.pin(top)
    expect volume.status(top).is_ready_offline
  }

  volume.refresh(top)
  expect Course.list.calls.all(call => call.args.path.split('/').count() <= 64)
  expect text_at(edit volume, "f") == "Salut"
}
