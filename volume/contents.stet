// Works out which of a file's bytes a save holds. It only borrows the downloaded ones, so no blocks
// are made for what a later part released, or before it's known that the rest will fit.

import crc
import cursor { Cursor }
import ../course { Piece, Request }
import ./blocks
import ./problem { Problem }
import ./spans { Span, SpanSet }
import ./store { FileId, Store }

data Note { span: Span, bytes: List<u8> }

// What became of the downloaded bytes in a span.
data Download { span: Span, fate: Fate }
  where if fate is :intact(bytes) { bytes.size == span.size() }

type Fate = intact([u8]) | damaged | dropped

// All that a save's parts say about one file's bytes, oldest first.
pub type History {
  edition_size: Size,
  size: Size,
  notes: List<Note> = [],
  downloads: List<Download> = [],
}

// What's left at the end of a history. Its downloads overlap neither each other nor the notes.
pub type Contents { notes: List<Note>, downloads: List<Download> }

pub fn History.new(edition_size: Size) -> History { History { edition_size, size: edition_size } }

// Returns false if no volume could have taken this note.
pub fn History.add_note(edit self, start: Size, take bytes: List<u8>) -> Bool {
  end = Size.of(start + bytes.size) else return false
  if start > @size { return false }
  @notes.push(Note { span: Span { start, end }, bytes })
  @size = max(@size, end)
  true
}

// Reads the spans' bytes, and returns false if they aren't all there, or aren't all in the edition.
pub fn History.add_downloads(edit self, spans: [Span], checksum: u64, edit unread: Cursor) -> Bool {
  var downloads = List<Download>(), actual = u64(0)
  for span in spans {
    if span.end > @edition_size { return false }
    bytes = unread.bytes(span.size()) catch _ { return false }
    actual = crc.crc64(actual, bytes)
    downloads.push(Download { span, fate: :intact(bytes) })
  }

  if actual != checksum {
    downloads = spans.map(span => Download { span, fate: :damaged })
  }

  @downloads.append(downloads)
  true
}

pub fn History.drop(edit self, span: Span) { @downloads.push(Download { span, fate: :dropped }) }

// A note outranks any download, and what came later outranks what came before.
pub fn History.settle(take self) -> Contents {
  var settled = SpanSet.new(), downloads = List<Download>()
  for note in @notes { settled.add(note.span) }
  for Download { span: whole, fate } in reverse @downloads {
    if fate is not :dropped {
      for span in settled.gaps(whole) {
        (from, to) = (span.start - whole.start, span.end - whole.start)
        part: Fate = if fate is :intact(bytes) { :intact(bytes[from..to]) } else { :damaged }
        downloads.push(Download { span, fate: part })
      }
    }

    settled.add(whole)
  }

  Contents { notes: take @notes, downloads }
}

// Returns how much space the contents will take.
pub fn Contents.space(self) -> Size {
  intact = @downloads.filter(download => download.fate is :intact(_))
  blocks.space_for(@notes.map(note => note.span) + intact.map(download => download.span))
}

// Returns the bytes that would have been present if they hadn't been damaged.
pub fn Contents.lost(self) -> SpanSet {
  var lost = SpanSet.new()
  for download in @downloads {
    if download.fate is :damaged { lost.add(download.span) }
  }

  lost
}

pub fn Contents.put_in(self, edit store: Store, id: FileId) fails Problem {
  proved require store.files.has(id)
  claim every other: FileId { store.files.has(other) == (old store).files.has(other) }
  claim store.capacity == old store.capacity

  for note in @notes { store.write(id, note.span.start, note.bytes) }
  for Download { span, fate } in reverse @downloads {
    :intact(bytes) = fate else continue
    file = store.files[id]
    request = Request { path: file.path, edition: file.edition, start: span.start, end: span.end }
    store.fill(id, request, Piece { edition: file.edition, start: span.start, bytes })
  }
}
