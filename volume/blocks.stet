// One file's share of the simulated disk: a sparse set of blocks, as in a real volume. A block may
// be only partly filled, and it's up to the file to know which of its bytes mean anything.

import ./spans { Span, SpanSet }

pub const block_size = 4096

type Block = Box<[u8; block_size]>

pub type Blocks { by_number: Map<Int, Block> }
  claim every number, _ in @by_number { 0 <= number * block_size < 1 << 56 }

// The byte that's stored at an offset, or none if there's no block there.
pub spec fn Blocks.byte(self, at: Size) -> u8? {
  block = try @by_number.get(at / block_size)
  block[at % block_size]
}

// The space that the blocks take, in bytes.
pub spec fn Blocks.taken(self) -> Int { @by_number.size * block_size }

// The space that the blocks would take if all of a span were stored too.
pub spec fn Blocks.taken_with(self, span: Span) -> Int {
  if span.start == span.end { return @taken() }
  first = span.start / block_size
  end = span.end.ceil_div(block_size)
  (@by_number.size - @count_between(first, end) + end - first) * block_size
}

spec fn Blocks.count_between(self, first: Int, end: Int) -> Int {
  @by_number.entry_list().count(entry => first <= entry.key < end)
}

pub fn Blocks.new() -> Blocks { Blocks { by_number: Map() } }

pub fn Blocks.space(self) -> Int {
  claim result == @taken()

  @by_number.size * block_size
}

// Returns how much more space it would take to store all of a span.
pub fn Blocks.space_needed(self, span: Span) -> Int {
  claim result == @taken_with(span) - @taken()

  if span.start == span.end { return 0 }
  first = span.start / block_size
  end = span.end.ceil_div(block_size)

  // A span may be far larger than the disk, so this goes through whichever is shorter.
  var held = 0
  if end - first <= @by_number.size {
    for number in first..end {
      invariant held == @count_between(first, number)

      held += Int(@by_number.has(number))
    }
  } else {
    held = @by_number.count((number, _) => first <= number < end)
  }

  (end - first - held) * block_size
}

// Returns how much space it would take to store just these spans.
pub fn space_for(spans: [Span]) -> Size {
  var taken = SpanSet.new()
  for Span { start, end } in spans {
    if start == end { continue }
    taken.add(Span { start: start - start % block_size, end: end.round_up(block_size) })
  }

  taken.count()
}

pub fn Blocks.put(edit self, span: Span, bytes: [u8]) {
  require bytes.size == span.size()
  claim every at in span.start..span.end { @byte(at) == bytes[at - span.start] }
  claim every at: Size {
    if not span.has(at) and (old self).byte(at) is not none { @byte(at) == (old self).byte(at) }
  }

  // It only adds blocks that the span touches.
  claim every outer: Span {
    if outer.start <= span.start and span.end <= outer.end {
      @taken_with(outer) == (old self).taken_with(outer)
    }
  }

  var next = span.start
  while next < span.end {
    invariant every outer: Span {
      if outer.start <= span.start and span.end <= outer.end {
        @taken_with(outer) == (old self).taken_with(outer)
      }
    }

    offset = next % block_size
    size = min(block_size - offset, span.end - next)
    from = next - span.start
    edit block = @by_number.get_or_insert_by(next / block_size, () => Box.of([u8(0); block_size]))
    block[offset..offset + size].copy_from(bytes[from..from + size])
    next += size
  }
}

pub fn Blocks.get(self, span: Span) -> List<u8> {
  proved require every at in span.start..span.end { @byte(at) is not none }
  claim result.size == span.size()
  claim every i, byte in result { @byte(span.start + i) == byte }

  var bytes = List<u8>(), next = span.start
  bytes.reserve_exact(span.size())
  while next < span.end {
    offset = next % block_size
    size = min(block_size - offset, span.end - next)
    bytes.extend(@by_number[next / block_size][offset..offset + size])
    next += size
  }

  bytes
}

// Frees each block that holds none of the given offsets.
pub fn Blocks.keep_only(edit self, kept: SpanSet) {
  claim @taken() <= (old self).taken()
  claim every at: Size {
    if kept.has(at) { @byte(at) == (old self).byte(at) }
  }

  @by_number.retain((number, _) => {
    start = number * block_size
    kept.overlaps(start, start + block_size)
  })

  @by_number.shrink_to_fit()
}

// Is like keep_only, but only looks at the blocks that a span touches.
pub fn Blocks.free_around(edit self, span: Span, kept: SpanSet) {
  claim @taken() <= (old self).taken()
  claim every at: Size {
    if kept.has(at) { @byte(at) == (old self).byte(at) }
  }

  for number in span.start / block_size..span.end.ceil_div(block_size) {
    start = number * block_size
    if not kept.overlaps(start, start + block_size) { @by_number.swap_remove(number) }
  }
}

// Storing a span never frees space.
pub proof fn Blocks.span_only_adds(self, span: Span) {
  claim @taken() <= @taken_with(span)

  count_fits(self, span.start / block_size, span.end.ceil_div(block_size))
}

proof fn count_fits(blocks: Blocks, first: Int, end: Int) {
  require 0 <= first <= end <= 1 << 56
  claim blocks.count_between(first, end) <= end - first
  decreases end - first

  if first < end { count_fits(blocks, first, end - 1) }
}
