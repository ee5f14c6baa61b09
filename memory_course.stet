// A course that's held in memory, for demos and tests. It only keeps each file's latest edition.

pub module

must only panic explicitly

import codec
import sha256
import ./course { Course, Edition, Entry, Piece, Request }
import ./volume/problem
import ./volume/remote

pub type Problem = problem.Problem

type Published { edition: Edition, bytes: List<u8> }

pub shared type MemoryCourse {
  files: Map<Text, Published> = Map(),
  pub is_online: Bool = true,
  pub readonly requests: Int = 0,
  pub readonly bytes_sent: Int = 0,
}

pub fn MemoryCourse.new() -> MemoryCourse { MemoryCourse {} }

// Adds a file, or a new edition of one if its bytes differ. A folder exists for as long as it has a
// file, and hides any file of the same name.
pub fn MemoryCourse.publish(edit self, path: Str, bytes: [u8]) fails Problem {
  tidy_path = without_extra_slashes(path)
  if not tidy_path.split('/').all(name => remote.is_name(name)) { fail :bad_name }

  // Saves outlive a MemoryCourse, so a tag has to mean the same bytes in every run.
  edition = Edition { tag: codec.hex(sha256.sha256(bytes)), size: bytes.size }
  @files[tidy_path] = Published { edition, bytes }
}

pub fn MemoryCourse.withdraw(edit self, path: Str) {
  @files.swap_remove(without_extra_slashes(path))
}

fn without_extra_slashes(path: Str) -> Text {
  path.split('/').filter(name => not name.is_empty()).join("/")
}

pub MemoryCourse is Course {
  fn list(edit self, path: Str) -> Course.list {
    if not @is_online { return :unreachable }
    @requests += 1

    prefix = if path.is_empty() { "" } else { "{path}/" }
    var entries = Map<Text, Entry>()
    for file_path, file in @files {
      (name, rest) = (file_path.strip_prefix(prefix) else continue).cut('/')
      if rest is not none {
        entries[name] = :folder(name)
      } else if not entries.has(name) {
        entries[name] = :file(name, file.edition)
      }
    }

    if entries.is_empty() and not path.is_empty() { :gone } else { :listed(entries.values()) }
  }

  fn fetch(edit self, request: Request) -> Course.fetch {
    if not @is_online { return :unreachable }
    @requests += 1

    file = @files.get(request.path) else return :gone
    if file.edition != request.edition { return :gone }

    // A caller can make up a request, and no edition has bytes that are outside it.
    bytes = file.bytes.slice(request.start, request.end) else return :gone
    @bytes_sent = @bytes_sent.checked_add(bytes.size) else panic("it never sends 2^63 bytes")
    :sent(Piece { edition: file.edition, start: request.start, bytes })
  }
}
