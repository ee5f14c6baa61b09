// Sets of byte offsets, kept as sorted ranges. They're exact to the byte, and their size depends on
// how scattered the offsets are and not on how large the file is.

// The offsets from start up to, but not including, end.
pub data Span { start: Size, end: Size } where start <= end

pub fn Span.size(self) -> Size { @end - @start }

pub spec fn Span.has(self, at: Int) -> Bool { @start <= at < @end }

pub type SpanSet { pub readonly spans: List<Span> = [] }
  // The spans are in order, and none is empty or touches another.
  claim every span in @spans { span.start < span.end }
  claim every j in 0..@spans.size {
    every i in 0..j { @spans[i].end < @spans[j].start }
  }

pub spec fn SpanSet.has(self, at: Int) -> Bool {
  any span in @spans { span.has(at) }
}

pub fn SpanSet.new() -> SpanSet {
  claim every at: Int { not result.has(at) }

  SpanSet {}
}

pub fn SpanSet.is_empty(self) -> Bool {
  claim if result {
    every at: Int { not @has(at) }
  }

  @spans.is_empty()
}

// Returns how many offsets the set has.
pub fn SpanSet.count(self) -> Int { @spans.sum(span => span.size()) }

// Returns the first offset in from..limit that isn't in the set, or limit if there's none.
pub fn SpanSet.run_end(self, from: Size, limit: Size) -> Size {
  require from <= limit
  claim from <= result <= limit
  claim every at in from..result { @has(at) }
  claim result == limit or not @has(result)

  span = @spans.get(@count_ended_by(from)) else return from
  if span.start <= from { min(span.end, limit) } else { from }
}

// Returns the first offset in from..limit that's in the set, or limit if there's none.
pub fn SpanSet.gap_end(self, from: Size, limit: Size) -> Size {
  require from <= limit
  claim from <= result <= limit
  claim every at in from..result { not @has(at) }
  claim result == limit or @has(result)

  span = @spans.get(@count_ended_by(from)) else return limit
  min(max(span.start, from), limit)
}

pub fn SpanSet.covers(self, span: Span) -> Bool {
  claim result == every at in span.start..span.end { @has(at) }

  @run_end(span.start, span.end) == span.end
}

// Whether the set has any offset in start..end.
pub fn SpanSet.overlaps(self, start: Int, end: Int) -> Bool {
  require start < end
  claim if not result {
    every at in start..end { not @has(at) }
  }

  @spans.get(@count_ended_by(start)) is some(span) and span.start < end
}

pub fn SpanSet.add(edit self, span: Span) {
  claim every at: Int { @has(at) == ((old self).has(at) or span.has(at)) }

  if span.start == span.end { return }

  // The spans in first..last overlap or touch the new one.
  first = @count_ended_by(span.start - 1)
  var last = first
  while last < @spans.size and @spans[last].start <= span.end { last += 1 }

  if first == last {
    @spans.insert(first, span)
  } else {
    start = min(span.start, @spans[first].start)
    end = max(span.end, @spans[last - 1].end)
    @spans[first] = Span { start, end }
    @spans.remove_range(first + 1, last)
  }
}

// Returns how many spans end at or before an offset.
fn SpanSet.count_ended_by(self, at: Int) -> Size {
  claim result <= @spans.size
  claim every i, span in @spans { (i < result) == (span.end <= at) }

  @spans.partition_point(span => span.end <= at)
}
