// Works out which of a file's bytes a save holds. It only borrows the downloaded ones, so no blocks
// are made for what a later part released, or before it's known that the rest will fit.

import crc
import cursor { Cursor }
import ../course { Piece, Request }
import ./blocks
import ./problem { Problem }
import ./spans { Span, SpanSet }
import ./store { FileId, Store }

data Note { span: Span, bytes: List<u8> }

// Its bytes are none if they were damaged.
data Download { span: Span, bytes: [u8]? }
  where if bytes is some(intact) { intact.size == span.size() }

// All that a save's parts say about one file's bytes, oldest first.
pub type History {
  edition_size: Size,
  size: Size,
  notes: List<Note> = [],
  downloads: List<Download> = [],
}

// What's left at the end of a history. Its downloads overlap neither each other nor the notes.
pub type Contents { notes: List<Note>, downloads: List<Download> }

pub fn History.new(edition_size: Size) -> History { History { edition_size, size: edition_size } }

// Returns false if no volume could have taken this note.
pub fn History.add_note(edit self, start: Size, take bytes: List<u8>) -> Bool {
  end = Size.of(start + bytes.size) else return false
  if start > @size { return false }
  @notes.push(Note { span: Span { start, end }, bytes })
  @size = max(@size, end)
  true
}

// Reads the spans' bytes, and returns false if they aren't all there, or aren't all in the edition.
pub fn History.add_downloads(edit self, spans: [Span], checksum: u64, edit unread: Cursor) -> Bool {
  var downloads = List<Download>(), actual = u64(0)
  for span in spans {
    if span.end > @edition_size { return false }
    bytes = unread.bytes(span.size()) catch _ { return false }
    actual = crc.crc64(actual, bytes)
    downloads.push(Download { span, bytes })
  }

  for download in downloads {
    @downloads.push(
      if actual == checksum { download } else { Download { ..download, bytes: none } }
    )
  }

  true
}

// A note outranks any download, and a later download an earlier one.
pub fn History.settle(take self) -> Contents {
  var settled = SpanSet.new(), downloads = List<Download>()
  for note in @notes { settled.add(note.span) }
  for download in reverse @downloads {
    for span in settled.gaps(download.span) {
      from = span.start - download.span.start
      downloads.push(Download {
        span,
        bytes: download.bytes.map(all => all[from..from + span.size()]),
      })
    }

    settled.add(download.span)
  }

  Contents { notes: take @notes, downloads }
}

// Returns how much space the contents will take.
pub fn Contents.space(self) -> Size {
  intact = @downloads.filter_map(download => download.bytes.map(_ => download.span))
  blocks.space_for(@notes.map(note => note.span) + intact)
}

// Returns the bytes that would have been present if they hadn't been damaged.
pub fn Contents.lost(self) -> SpanSet {
  var lost = SpanSet.new()
  for download in @downloads {
    if download.bytes is none { lost.add(download.span) }
  }

  lost
}

pub fn Contents.put_in(self, edit store: Store, id: FileId) fails Problem {
  proved require store.files.has(id)

  for note in @notes { store.write(id, note.span.start, note.bytes) }
  for Download { span, bytes } in reverse @downloads {
    file = store.files[id]
    request = Request { path: file.path, edition: file.edition, start: span.start, end: span.end }
    piece = Piece { edition: file.edition, start: span.start, bytes: bytes else continue }
    store.fill(id, request, piece)
  }
}
