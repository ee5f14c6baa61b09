// A server that makes up its folders as they're listed, so that there can be any number of them.

import course { Course, Edition, Entry, Piece, Request }

pub type Maze =
  // Each folder has a file named f, and links to folders, which may be above it. A folder is named
  // by its letter, wherever it's seen, and the top is a.
  | links(Map<Text, List<Text>>)

  // Each folder at a depth lists that many folders, named d0, d1 and so on. Those that are deeper
  // than the widths go are gone. The one file is d0/f.
  | widths(List<Size>)

// Returns none if the folder is gone.
fn Maze.entries(self, path: Str) -> List<Entry>? {
  file = Entry.file("f", Edition { tag: "1", size: 5 })
  match self {
    :links(links) => {
      letter = if path.is_empty() { "a" } else { path.last_bytes(1) }
      [file] + links[letter].map(name => Entry.folder(name))
    }
    :widths(widths) => {
      var entries = List.filled_by(try widths.get(path.count("d")), n => Entry.folder("d{n}"))
      if path == "d0" { entries.push(file) }
      entries
    }
  }
}

pub shared type MazeServer {
  pub max_listings: Size,
  pub maze: Maze = :widths([]),
  pub listings: Int = 0,
}

pub MazeServer is Course {
  fn list(edit self, path: Str) -> Course.list {
    // This makes a pin that would run on and on fail its test, and not use up the memory.
    @listings += 1
    if @listings > @max_listings { return :unreachable }

    entries = @maze.entries(path) else return :gone
    :listed(entries)
  }

  fn fetch(self, request: Request) -> Course.fetch {
    bytes = "salut".bytes[request.start..request.end]
    :sent(Piece { edition: request.edition, start: request.start, bytes })
  }
}
