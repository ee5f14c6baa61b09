// Works out which of a file's bytes a save holds. It only borrows the downloaded ones, so no blocks
// are made for what a later part released, or before it's known that the rest will fit.

import crc
import cursor { Cursor }
import ../course { Piece }
import ./blocks
import ./file { size_after_erasing }
import ./problem { Problem }
import ./spans { Span, SpanSet }
import ./store { FileId, Store }

data Note { span: Span, bytes: List<u8> } where bytes.size == span.size()

type Edit = wrote(Note) | erased(Span)

// What became of the downloaded bytes in a span.
data SavedSpan { span: Span, fate: Fate }
  where if fate is :intact(bytes) { bytes.size == span.size() }

type Fate = intact([u8]) | damaged | dropped

// The byte of a note that these edits leave at an offset, if any. The oldest edit comes first.
spec fn left_at(edits: [Edit], at: Int) -> u8? {
  match try edits.last() {
    :wrote(note) if note.span.has(at) => note.bytes[at - note.span.start]
    :erased(span) if span.has(at) => none
    else => left_at(edits[..edits.size - 1], at)
  }
}

// The byte at an offset in the first of these notes that has one.
spec fn newest_at(notes: [Note], at: Int) -> u8? {
  last = try notes.last()
  newest_at(notes[..notes.size - 1], at) else last.bytes.get(at - last.span.start)
}

// Whether one of these downloads is intact, and has this byte at this offset.
spec fn vouch_for(downloads: [SavedSpan], at: Int, byte: u8) -> Bool {
  any download in downloads {
    download.fate is :intact(bytes) and bytes.get(at - download.span.start) == byte
  }
}

// Whether each intact piece has just what an intact download has at the same offsets.
spec fn are_cut_from(pieces: [SavedSpan], downloads: [SavedSpan]) -> Bool {
  every piece in pieces {
    if piece.fate is :intact(bytes) {
      every i, byte in bytes { vouch_for(downloads, piece.span.start + i, byte) }
    }
  }
}

// All that a save's parts say about one file's bytes, oldest first.
pub type History {
  edition_size: Size,
  size: Size,
  edits: List<Edit> = [],
  downloads: List<SavedSpan> = [],
}

// What's left at the end of a history, newest first. Its downloads overlap neither each other nor
// the notes.
pub type Contents { notes: List<Note>, downloads: List<SavedSpan> }

pub fn History.new(edition_size: Size) -> History { History { edition_size, size: edition_size } }

// Returns false if no volume could have taken this note.
pub fn History.add_note(edit self, start: Size, take bytes: List<u8>) -> Bool {
  end = Size.of(start + bytes.size) else return false
  if start > @size { return false }
  @edits.push(:wrote(Note { span: Span { start, end }, bytes }))
  @size = max(@size, end)
  true
}

// Returns false if no volume could have erased this span.
pub fn History.erase(edit self, span: Span) -> Bool {
  @size = size_after_erasing(span, @size, @edition_size) else return false
  @edits.push(:erased(span))
  @drop(span)
  true
}

// Reads the spans' bytes, and returns false if they aren't all there, or aren't all in the edition.
pub fn History.add_downloads(edit self, spans: [Span], checksum: u64, edit unread: Cursor) -> Bool {
  // Bytes only count as intact if their checksum is right.
  claim if result {
    taken = (old unread).rest[..(old unread).remaining() - unread.remaining()]
    crc.crc64_of(0, taken) == checksum
      or every at in old @downloads.size..@downloads.size { @downloads[at].fate is :damaged }
  }

  all = unread.rest
  var downloads = List<SavedSpan>()
  for span in spans {
    if span.end > @edition_size { return false }
    bytes = unread.bytes(span.size()) catch _ { return false }
    downloads.push(SavedSpan { span, fate: :intact(bytes) })
  }

  if crc.crc64(0, all[..all.size - unread.remaining()]) != checksum {
    downloads = spans.map(span => SavedSpan { span, fate: :damaged })
  }

  @downloads.append(downloads)
  true
}

pub fn History.drop(edit self, span: Span) { @downloads.push(SavedSpan { span, fate: :dropped }) }

// A note outranks any download, and what came later outranks what came before.
pub fn History.settle(take self) -> Contents {
  claim every at: Size { newest_at(result.notes, at) == left_at(old @edits, at) }
  claim are_cut_from(result.downloads, old @downloads)

  notes = unerased(replace(edit @edits, []))
  var settled = SpanSet.new(), downloads = List<SavedSpan>()
  for note in reverse notes { settled.add(note.span) }
  for SavedSpan { span: whole, fate } in reverse @downloads {
    invariant are_cut_from(downloads, @downloads)

    if fate is not :dropped {
      for span in settled.gaps(whole) {
        (from, to) = (span.start - whole.start, span.end - whole.start)
        part: Fate = if fate is :intact(bytes) { :intact(bytes[from..to]) } else { :damaged }
        downloads.push(SavedSpan { span, fate: part })
      }
    }

    settled.add(whole)
  }

  Contents { notes, downloads }
}

// Returns the parts of the notes that weren't erased later, newest first.
fn unerased(take edits: List<Edit>) -> List<Note> {
  claim every at: Size { newest_at(result, at) == left_at(old edits, at) }

  var erased = SpanSet.new(), notes = List<Note>()
  while edits.pop() is some(change) {
    invariant every at: Size {
      left_at(old edits, at)
        == (newest_at(notes, at) else if erased.has(at) { none } else { left_at(edits, at) })
    }

    decreases edits.size

    match take change {
      :erased(span) => erased.add(span)
      :wrote(note) if erased.gap_end(note.span.start, note.span.end) == note.span.end => {
        notes.push(note)
      }
      :wrote(note) => add_pieces(edit notes, note, erased.gaps(note.span))
    }
  }

  notes
}

fn add_pieces(edit notes: List<Note>, note: Note, spans: [Span]) {
  proved require every span in spans { note.span.start <= span.start and span.end <= note.span.end }
  claim every at: Size {
    is_kept = any span in spans { span.has(at) }
    newest_at(notes, at)
      == (newest_at(old notes, at)
        else if is_kept { note.bytes.get(at - note.span.start) } else { none })
  }

  for span in spans {
    (from, to) = (span.start - note.span.start, span.end - note.span.start)
    notes.push(Note { span, bytes: note.bytes[from..to] })
  }
}

// Returns how much space the contents will take.
pub fn Contents.space(self) -> Size {
  intact = @downloads.filter(download => download.fate is :intact(_))
  blocks.space_for(@notes.map(note => note.span) + intact.map(download => download.span))
}

// Returns the bytes that would have been present if they hadn't been damaged.
pub fn Contents.lost(self) -> SpanSet {
  var lost = SpanSet.new()
  for download in @downloads {
    if download.fate is :damaged { lost.add(download.span) }
  }

  lost
}

pub fn Contents.put_in(self, edit store: Store, id: FileId) fails Problem {
  proved require store.files.has(id)
  claim every other: FileId { store.files.has(other) == (old store).files.has(other) }
  claim store.capacity == old store.capacity

  // No note is left out, and any other byte that it stores is an intact download's.
  claim if succeeds {
    every note in @notes {
      every at in note.span.start..note.span.end { store.note(id, at) is not none }
    }
  }

  claim every at: Size {
    if store.byte(id, at) is some(byte) and store.note(id, at) is none {
      (old store).byte(id, at) == byte or vouch_for(@downloads, at, byte)
    }
  }

  for note in reverse @notes { store.write(id, note.span.start, note.bytes) }

  for SavedSpan { span, fate } in reverse @downloads {
    :intact(bytes) = fate else continue
    store.fill(id, Piece { edition: store.files[id].edition, start: span.start, bytes })
  }
}
