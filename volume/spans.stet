// Sets of byte offsets, kept as sorted ranges. They're exact to the byte, and their size depends on
// how scattered the offsets are and not on how large the file is.

import sorted { SortedMap }

const max_size = 1 << 56

// The offsets from start up to, but not including, end.
pub data Span { start: Size, end: Size } where start <= end

pub fn Span.size(self) -> Size { @end - @start }

pub spec fn Span.has(self, at: Int) -> Bool { @start <= at < @end }

// Each span is an entry from its end to its start, so that one search finds the span that has an
// offset, or else the next one.
pub type SpanSet { start_by_end: SortedMap<Int, Size> }
  claim @start_by_end.is_valid()

  // No span is empty or touches another.
  claim every entry in @start_by_end.entries() { entry.value < entry.key <= max_size }
  claim every a in @start_by_end.entries() {
    every b in @start_by_end.entries() {
      if a.key < b.key { a.key < b.value }
    }
  }

pub spec fn SpanSet.has(self, at: Int) -> Bool {
  any entry in @start_by_end.entries() { entry.value <= at < entry.key }
}

pub fn SpanSet.new() -> SpanSet {
  claim every at: Int { not result.has(at) }

  SpanSet { start_by_end: SortedMap.new() }
}

pub fn SpanSet.is_empty(self) -> Bool {
  claim result == every at: Size { not @has(at) }

  @start_by_end.is_empty()
}

// Returns the spans in order.
pub fn SpanSet.list(self) -> List<Span> {
  @start_by_end.iter().map((end, start) => Span { start, end })
}

// Returns how many offsets the set has.
pub fn SpanSet.count(self) -> Int {
  claim result >= 0 and (result == 0 or any at in result - 1..max_size { @has(at) })

  var count = 0
  for entry in @start_by_end.iter() {
    invariant every later in _rest.entries() {
      count <= later.value and @start_by_end.entries().has(later)
    }

    invariant every j in 0.._rest.entries().size {
      every i in 0..j { _rest.entries()[i].key < _rest.entries()[j].key }
    }

    prove @has(entry.key - 1)
    count += entry.key - entry.value
  }

  count
}

// Returns the first offset in from..limit that isn't in the set, or limit if there's none.
pub fn SpanSet.run_end(self, from: Size, limit: Size) -> Size {
  require from <= limit
  claim from <= result <= limit
  claim every at in from..result { @has(at) }
  claim result == limit or not @has(result)

  span = @first_ending_after(from) else return from
  if span.start <= from { min(span.end, limit) } else { from }
}

// Returns the first offset in from..limit that's in the set, or limit if there's none.
pub fn SpanSet.gap_end(self, from: Size, limit: Size) -> Size {
  require from <= limit
  claim from <= result <= limit
  claim every at in from..result { not @has(at) }
  claim result == limit or @has(result)

  span = @first_ending_after(from) else return limit
  min(max(span.start, from), limit)
}

// Returns the stretches of a span that the set has, in order.
pub fn SpanSet.runs(self, within: Span) -> List<Span> {
  claim every run in result { within.start <= run.start and run.end <= within.end }
  claim every run in result {
    every at in run.start..run.end { @has(at) }
  }

  claim every at in within.start..within.end {
    not @has(at) or any run in result { run.has(at) }
  }

  claim 0 <= result.sum(run => run.size()) <= within.size()

  var runs = List<Span>(), start = @gap_end(within.start, within.end)
  while start < within.end {
    invariant 0 <= runs.sum(run => run.size()) <= start - within.start
    decreases within.end - start

    end = @run_end(start, within.end)
    runs.push(Span { start, end })
    start = @gap_end(end, within.end)
  }

  runs
}

// Returns the stretches of a span that the set lacks, in order.
pub fn SpanSet.gaps(self, within: Span) -> List<Span> {
  claim every gap in result { within.start <= gap.start and gap.end <= within.end }
  claim every at in within.start..within.end {
    @has(at) or any gap in result { gap.has(at) }
  }

  claim every gap in result {
    every at in gap.start..gap.end { not @has(at) }
  }

  var gaps = List<Span>(), start = @run_end(within.start, within.end)
  while start < within.end {
    decreases within.end - start

    end = @gap_end(start, within.end)
    gaps.push(Span { start, end })
    start = @run_end(end, within.end)
  }

  gaps
}

pub fn SpanSet.covers(self, span: Span) -> Bool {
  claim result == every at in span.start..span.end { @has(at) }

  @run_end(span.start, span.end) == span.end
}

pub fn SpanSet.has_all(self, other: SpanSet) -> Bool {
  claim result == every at: Int { @has(at) or not other.has(at) }

  other.start_by_end.iter().all((end, start) => @covers(Span { start, end }))
}

// Whether the set has any offset in start..end.
pub fn SpanSet.overlaps(self, start: Int, end: Int) -> Bool {
  require start < end
  claim if not result {
    every at in start..end { not @has(at) }
  }

  @first_ending_after(start) is some(span) and span.start < end
}

pub fn SpanSet.add(edit self, span: Span) {
  claim every at: Int { @has(at) == ((old self).has(at) or span.has(at)) }

  if span.start == span.end { return }

  // Take out each span that overlaps or touches the new one.
  var joined = span
  while @first_ending_after(span.start - 1) is some(other) and other.start <= span.end {
    invariant joined.start <= span.start and span.end <= joined.end
    invariant every at: Int {
      (@has(at) or joined.has(at)) == ((old self).has(at) or span.has(at))
    }

    invariant every entry in @start_by_end.entries() {
      entry.key < joined.start
        or joined.end < entry.value
        or (span.start <= entry.key and entry.value <= span.end)
    }

    decreases @start_by_end.size

    joined = Span { start: min(joined.start, other.start), end: max(joined.end, other.end) }
    @remove_whole(other)
  }

  @put_apart(joined)
}

pub fn SpanSet.add_all(edit self, spans: [Span]) {
  claim every at: Int {
    @has(at) == ((old self).has(at) or any span in spans { span.has(at) })
  }

  for span in spans { @add(span) }
}

pub fn SpanSet.remove(edit self, span: Span) {
  claim every at: Int { @has(at) == ((old self).has(at) and not span.has(at)) }

  if span.start == span.end { return }

  // Take out each span that overlaps this one, and put back what sticks out.
  var next = span.start
  while next < span.end and @first_ending_after(next) is some(other) and other.start < span.end {
    invariant span.start <= next and (next == span.start or not @has(next - 1))
    invariant every at: Int {
      @has(at) == ((old self).has(at) and not (span.start <= at < min(next, span.end)))
    }

    decreases span.end - next

    @remove_whole(other)
    if other.start < span.start { @put_apart(Span { start: other.start, end: span.start }) }
    if span.end < other.end { @put_apart(Span { start: span.end, end: other.end }) }
    next = min(other.end, span.end)
  }
}

fn SpanSet.remove_whole(edit self, span: Span) {
  proved require any entry in @start_by_end.entries() {
    entry.key == span.end and entry.value == span.start
  }

  claim every at: Int { @has(at) == ((old self).has(at) and not span.has(at)) }
  claim every entry in @start_by_end.entries() {
    entry.key != span.end and (old @start_by_end).entries().has(entry)
  }

  claim @start_by_end.size == old @start_by_end.size - 1

  _ = @start_by_end.remove(span.end)
}

fn SpanSet.put_apart(edit self, span: Span) {
  proved require span.start < span.end
  proved require every entry in @start_by_end.entries() {
    entry.key < span.start or span.end < entry.value
  }

  claim every at: Int { @has(at) == ((old self).has(at) or span.has(at)) }

  _ = @start_by_end.put(span.end, span.start)
}

fn SpanSet.first_ending_after(self, at: Int) -> Span? {
  claim if result is some(span) {
    at < span.end and any entry in @start_by_end.entries() {
      entry.key == span.end and entry.value == span.start
    }
  }

  claim every entry in @start_by_end.entries() {
    entry.key <= at or (result is some(span) and span.end <= entry.key)
  }

  var later = @start_by_end.iter().greater_than(at)
  entry = try later.next()
  Span { start: entry.value, end: entry.key }
}
