// A server with few names and few editions, so that random changes often collide. Unlike a
// MemoryCourse, it has empty folders, and gives different files the same tags.

import course { Course, Edition, Entry, Piece, Request }

// A file's edition is also its size.
pub type Kind = folder | file(Version)
pub type Version = Int where 0 <= it <= 3

// Returns bytes that depend on both the path and the edition.
pub fn contents(path: Str, version: Version) -> List<u8> {
  mix = path.bytes.sum(byte => Int(byte) * path.size)
  List.filled_by(version, at => u8(1 + (mix + 7 * version + at) % 90))
}

pub fn joined(folder: Str, name: Str) -> Text { "{folder}/{name}".trim_prefix("/") }

// Returns a path's folder and its last name.
pub fn parts_of(path: Str) -> (Text, Text) {
  (folder, name) = path.cut_last('/')
  if name is some(last) { (folder, last) } else { ("", path) }
}

pub fn is_within(path: Str, top: Str) -> Bool {
  top.is_empty() or path == top or path.starts_with("{top}/")
}

pub fn is_child(path: Str, folder: Str) -> Bool {
  not path.is_empty() and parts_of(path).0 == folder
}

pub shared type ChangingServer { pub readonly kinds: Map<Text, Kind> }

pub fn ChangingServer.new() -> ChangingServer {
  ChangingServer { kinds: Map.of_pairs([("", Kind.folder)]) }
}

// Whatever is in the way is withdrawn.
pub fn ChangingServer.publish(edit self, path: Str, kind: Kind) {
  if @kinds.get(path) == kind { return }
  @publish(parts_of(path).0, :folder)
  @withdraw(path)
  @kinds[path] = kind
}

pub fn ChangingServer.withdraw(edit self, path: Str) {
  @kinds.retain((other, _) => not is_within(other, path))
}

pub ChangingServer is Course {
  fn list(self, path: Str) -> Course.list {
    if @kinds.get(path) is not :folder { return :gone }
    :listed(@kinds.filter((other, _) => is_child(other, path)).map((other, kind) => match kind {
      :folder => Entry.folder(parts_of(other).1)
      :file(version) => :file(parts_of(other).1, Edition { tag: "{version}", size: version })
    }))
  }

  fn fetch(self, request: Request) -> Course.fetch {
    some(:file(version)) = @kinds.get(request.path) else return :gone
    if request.edition.tag != "{version}" { return :gone }
    bytes = contents(request.path, version)[request.start..request.end]
    :sent(Piece { edition: request.edition, start: request.start, bytes })
  }
}
