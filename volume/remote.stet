// Calls the server, and checks what it says.

import ../course { Course, Entry, Piece, Request }
import ./problem { Problem }

// A folder on the server may link to its parent, and only its depth gives that away.
const max_names = 64

pub fn list(path: Str) -> List<Entry> fails Problem {
  claim if succeeds { has_distinct_names(result) }
  claim Course.list.calls.size <= 1

  // A path with 64 slashes has 65 names. Such a one is refused unasked, and no other is.
  claim before Course.list(asked) { asked == path and asked.count("/") < 64 }
  claim (fails :too_deep(_)) == (path.count("/") >= 64)

  // A folder is only gone if the server says so.
  claim (fails :gone(_)) == (Course.list returned :gone)

  if path.count("/") + 1 > max_names { fail :too_deep(path) }
  entries = match take Course.list(path) {
    :listed(entries) => entries
    :gone => fail :gone(path)
    :unreachable => fail :unreachable
    :timed_out | :canceled => fail :interrupted
    :malformed => fail :bad_reply
  }

  // A name that's used twice, or isn't a name, would make a path lead to the wrong file.
  var names = Set<Str>()
  for entry in entries {
    if not is_name(entry.name()) or not names.add(entry.name()) { fail :bad_reply }
  }

  entries
}

// Whether no listing so far has failed, apart from those of folders that are gone.
pub spec fn only_gone_so_far() -> Bool {
  every list(_) failed problem { problem is :gone(_) }
}

pub spec fn has_distinct_names(listing: [Entry]) -> Bool {
  every j in 0..listing.size {
    every i in 0..j { listing[i].name() != listing[j].name() }
  }
}

pub fn is_name(text: Str) -> Bool { not (text is "" | "." | ".." or text.has('/')) }

pub fn fetch(request: Request) -> Piece fails Problem {
  piece = match take Course.fetch(request) {
    :sent(sent) => sent
    :gone => fail :gone(request.path)
    :unreachable => fail :unreachable
    :timed_out | :canceled => fail :interrupted
    :malformed => fail :bad_reply
  }

  check_reply(request, piece)
  piece
}

pub fn check_reply(request: Request, piece: Piece) fails Problem {
  // A piece of another edition says that ours is gone, whatever bytes it has. File.fill reports
  // that.
  if piece.edition == request.edition and not answers(piece, request) { fail :bad_reply }
}

// A piece may stop short. But it has to have the first byte, or we could be asking forever.
fn answers(piece: Piece, request: Request) -> Bool {
  piece.start == request.start and 1 <= piece.bytes.size <= request.end - request.start
}
