// What a volume needs from the tutor's server.

pub module

// A path has names with "/" between them, and the top folder's is "". No name is "." or "..". Only
// the provider knows how slow is too slow, so it sets its own time limits.
pub port Course {
  list(path: Str) within forever -> listed(List<Entry>) | gone | unreachable

  // Answers :gone if the server no longer has the edition that was asked for.
  fetch(request: Request) within forever -> sent(Piece) | gone | unreachable
}

pub type Entry = folder(Text) | file(Text, Edition)

pub fn Entry.name(self) -> Str {
  match self {
    :folder(name) | :file(name, _) => name
  }
}

// One version of a file. The tag has to change whenever the file's bytes do, as an ETag does.
pub data Edition { tag: Text, size: Size }

// Asks for the bytes of one edition from start up to, but not including, end.
pub data Request { path: Text, edition: Edition, start: Size, end: Size }

// What came back for a request. Its edition and start are the ones that the server reported, as by
// ETag and Content-Range. It may have fewer bytes than were asked for.
pub data Piece { edition: Edition, start: Size, bytes: List<u8> }
