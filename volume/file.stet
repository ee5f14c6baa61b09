// A placeholder for one edition of one file, which fills up as its pieces arrive. Its edition never
// changes, so a new edition is always a new File.

import ../course { Edition, Piece, Request }
import ./blocks { Blocks }
import ./plan { Link }
import ./problem { Problem }
import ./spans { Span, SpanSet }

pub type File {
  pub readonly path: Text,  // This is where the file is on the server.
  pub readonly edition: Edition,
  pub readonly size: Size,
  pub readonly present: SpanSet,
  pub readonly notes: SpanSet,  // These are the offsets that the student has written.
  pub is_pinned: Bool = false,
  pub is_outdated: Bool = false,  // It has outlived a Removal, and hasn't matched a listing since.
  blocks: Blocks,
}
  claim every at: Int {
    if @notes.has(at) { @present.has(at) }
  }
  claim every at: Size {
    if @present.has(at) { at < @size and @blocks.byte(at) is not none }
  }

  // Only notes make a file longer than its edition.
  claim @edition.size <= @size and every at in @edition.size..@size { @notes.has(at) }

pub data Marks { is_pinned: Bool = false, is_outdated: Bool = false }

// Why an entry is due to be removed, along with all that's inside it.
pub type Removal =
  | replaced   // The server lists something else under its name.
  | withdrawn  // The server doesn't list its name.
  | set_aside  // The student has renamed it.

// The byte at an offset, or none if it's missing.
pub spec fn File.byte(self, at: Size) -> u8? {
  if @present.has(at) { @blocks.byte(at) } else { none }
}

// What the student wrote at an offset, if anything.
pub spec fn File.note(self, at: Size) -> u8? {
  if @notes.has(at) { @byte(at) } else { none }
}

pub spec fn File.is_pinned_or_complete(self) -> Bool {
  @is_pinned or every at in 0..@size { @byte(at) is not none }
}

// The space that the file's blocks take, in bytes.
pub spec fn File.taken(self) -> Int {
  opaque

  claim result >= 0

  @blocks.taken()
}

// Whether a request is small enough for a link, and each stretch that it downloads again costs less
// than the request that it saves.
pub spec fn File.suits_link(self, request: Request, link: Link) -> Bool {
  request.end - request.start <= link.max_request and every from in request.start..request.end {
    every to in from + 1..=request.end {
      if (every at in from..to { @present.has(at) }) { to - from < link.request_cost }
    }
  }
}

pub fn File.new(take path: Text, take edition: Edition) -> File {
  claim result.taken() == 0 and every at: Size { result.byte(at) is none }

  size = edition.size
  File { path, edition, size, present: SpanSet.new(), notes: SpanSet.new(), blocks: Blocks.new() }
}

// Returns the part of a range that's inside the file.
pub fn File.clip(self, at: Size, size: Size) -> Span {
  claim result.start == min(at, @size) and result.end == min(at + size, @size)

  Span { start: min(at, @size), end: min(at + size, @size) }
}

pub fn File.whole(self) -> Span { Span { start: 0, end: @size } }

pub fn File.marks(self) -> Marks { Marks { is_pinned: @is_pinned, is_outdated: @is_outdated } }

pub fn File.has_downloads(self) -> Bool { not @notes.has_all(@present) }

pub fn File.is_ready_offline(self) -> Bool {
  claim result == (@is_pinned and every at in 0..@size { @byte(at) is not none })

  @is_pinned and @is_complete()
}

fn File.is_complete(self) -> Bool { @present.covers(@whole()) }

// Whether the student relies on the file, so that it has to stay.
pub fn File.outlives(self, removal: Removal) -> Bool {
  claim if removal != :replaced and @is_pinned_or_complete() {
    result or every at: Size { @byte(at) is none }
  }

  if not @notes.is_empty() or @is_ready_offline() { return true }
  match removal {
    :replaced => false

    // Nothing is known to take its place, so this may be the last copy.
    :withdrawn | :set_aside => not @present.is_empty() and (@is_pinned or @is_complete())
  }
}

pub fn File.space(self) -> Int {
  claim result == @taken()

  @blocks.space()
}

pub fn File.space_needed(self, span: Span) -> Int { @blocks.space_needed(span) }

pub fn File.read(self, span: Span) -> List<u8> fails Problem {
  claim succeeds == every at in span.start..span.end { @byte(at) is not none }
  claim if succeeds {
    result.size == span.size() and every i, byte in result { @byte(span.start + i) == byte }
  }

  if not @present.covers(span) { fail :not_present }
  @blocks.get(span)
}

// Returns what to ask the server for next, or none if all of the span is here.
pub fn File.next_request(self, wanted: Span, link: Link) -> Request? {
  require wanted.end <= @size
  claim (result is none) == every at in wanted.start..wanted.end { @byte(at) is not none }
  claim if result is some(request) {
    request.path == @path
      and request.edition == @edition
      and request.start < request.end <= @edition.size
      and @byte(request.start) is none
      and @suits_link(request, link)
      and every at in request.start..request.end { not @notes.has(at) }
  }

  Span { start, end } = try plan.next_request(@present, @notes, wanted, link)
  Request { path: @path, edition: @edition, start, end }
}

// Stores the bytes of a piece that are still missing. The others are left alone, since the student
// may have written there while the piece was on its way.
pub fn File.fill(edit self, piece: Piece, free_space: Size) fails Problem {
  claim if fails { identical(self, old self) }
  claim identical(self, File { ..old self, present: @present, blocks: @blocks })
  claim if succeeds {
    piece.edition == @edition and @taken() - (old self).taken() <= free_space
  }

  claim if succeeds {
    every at: Size {
      if (old self).byte(at) is none and piece.start <= at < piece.start + piece.bytes.size {
        @byte(at) == piece.bytes[at - piece.start]
      } else {
        @byte(at) == (old self).byte(at)
      }
    }
  }

  if piece.edition != @edition { fail :gone(@path) }
  if piece.bytes.size > @edition.size - piece.start { fail :bad_reply }
  span = Span { start: piece.start, end: piece.start + piece.bytes.size }
  check_space(@space_needed(span), free_space)

  var start = @present.run_end(span.start, span.end)
  while start < span.end {
    invariant @blocks.taken_with(span) == (old @blocks).taken_with(span)
    decreases span.end - start

    end = @present.gap_end(start, span.end)
    @blocks.put(Span { start, end }, piece.bytes[start - span.start..end - span.start])
    start = @present.run_end(end, span.end)
  }

  proof @blocks.span_only_adds(span)
  @present.add(span)
}

// Writes a note. Nothing has to be fetched first, since presence is tracked for each byte.
pub fn File.write(edit self, start: Size, bytes: [u8], free_space: Size) fails Problem {
  claim if fails { identical(self, old self) }
  claim @path == old @path and @edition == old @edition
  claim if succeeds { @taken() - (old self).taken() <= free_space }
  claim if succeeds {
    @size == max(old @size, start + bytes.size) and every at: Size {
      if start <= at < start + bytes.size {
        @note(at) == bytes[at - start]
      } else {
        @byte(at) == (old self).byte(at) and @note(at) == (old self).note(at)
      }
    }
  }

  // The hole that this would leave has no bytes anywhere, so it could only be read as zeros.
  if start > @size { fail :past_end }
  end = Size.of(start + bytes.size) else fail :too_large
  span = Span { start, end }
  check_space(@space_needed(span), free_space)

  @blocks.put(span, bytes)
  proof @blocks.span_only_adds(span)
  @present.add(span)
  @notes.add(span)
  @size = max(@size, end)
}

// Makes the notes in a span missing, and returns where they were. What they were written over is
// gone, so it has to be fetched again.
pub fn File.erase(edit self, span: Span) -> List<Span> fails Problem {
  require span.end <= @size
  claim fails == (max(span.start, @edition.size) < span.end < old @size)
  claim if fails { identical(self, old self) }
  claim @path == old @path and @edition == old @edition and @marks() == (old self).marks()
  claim @taken() <= (old self).taken()
  claim if succeeds { 0 <= result.sum(run => run.size()) <= span.size() }
  claim if succeeds {
    every at: Size {
      is_erased = span.has(at) and (old self).note(at) is not none
      (any run in result { run.has(at) }) == is_erased
        and if is_erased {
          @byte(at) is none
        } else {
          @byte(at) == (old self).byte(at) and @note(at) == (old self).note(at)
        }
    }
  }

  size = size_after_erasing(span, @size, @edition.size) else fail :leaves_hole
  erased = @notes.runs(span)
  for index, run in erased {
    invariant every at: Int {
      @present.has(at)
        == ((old @present).has(at) and not any done in erased[..index] { done.has(at) })
    }

    invariant every at: Size {
      if @present.has(at) { @blocks.byte(at) == (old @blocks).byte(at) }
    }

    @present.remove(run)
    @blocks.free_around(run, @present)
  }

  @notes.remove(span)
  @size = size
  erased
}

// Turns everything but the notes back into a placeholder.
pub fn File.release(edit self) {
  claim identical(self, File { ..old self, present: @present, blocks: @blocks })
  claim every at: Size { @byte(at) == (old self).note(at) }
  claim @taken() <= (old self).taken()

  @present = @notes
  @blocks.keep_only(@notes)
}

// Returns none if that would leave a hole past the edition's end, which no fetch could ever fill.
pub fn size_after_erasing(span: Span, size: Size, edition_size: Size) -> Size? {
  first_added = max(span.start, edition_size)
  if first_added >= min(span.end, size) { return size }
  if span.end < size { none } else { first_added }
}

pub fn check_space(needed: Int, free_space: Size) fails Problem {
  if needed > free_space { fail :no_space(needed - free_space) }
}
