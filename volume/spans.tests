type Offset = Int where 0 <= it <= 40

fn between(a: Size, b: Size) -> Span { Span { start: min(a, b), end: max(a, b) } }

test "spans that touch or overlap become one" {
  var set = SpanSet.new()
  for (start, end) in [(10, 20), (30, 40), (50, 50), (21, 25)] { set.add(between(start, end)) }
  expect set.list() == [between(10, 20), between(21, 25), between(30, 40)]
  set.add(between(20, 30))
  expect set.list() == [between(10, 40)]
}

test "removing a span can split one, shorten two, and take out those between them" {
  var set = SpanSet.new()
  for (start, end) in [(0, 10), (15, 20), (30, 40)] { set.add(between(start, end)) }
  for (start, end) in [(3, 5), (35, 35), (20, 30)] { set.remove(between(start, end)) }
  expect set.list() == [between(0, 3), between(5, 10), between(15, 20), between(30, 40)]
  set.remove(between(9, 31))
  expect set.list() == [between(0, 3), between(5, 9), between(31, 40)]
}

test "a set agrees with a flag for each offset" (
  changes: List<(Offset, Offset, Bool)>,
  a: Offset,
  b: Offset,
) {
  var set = SpanSet.new(), flags = [false; 40]
  for (x, y, is_added) in changes {
    if is_added { set.add(between(x, y)) } else { set.remove(between(x, y)) }
    flags[min(x, y)..max(x, y)].fill(is_added)
  }

  Span { start, end } = between(a, b)
  part = flags[start..end]
  expect set.run_end(start, end) == start + (part.find(false) else part.size)
  expect set.gap_end(start, end) == start + (part.find(true) else part.size)
  expect set.covers(Span { start, end }) == not part.has(false)
  if start < end { expect set.overlaps(start, end) == part.has(true) }
  for at in 0..40 {
    is_inside = start <= at < end
    expect set.runs(between(a, b)).count(run => run.start <= at < run.end)
      == Int(is_inside and flags[at])
    expect set.gaps(between(a, b)).count(gap => gap.start <= at < gap.end)
      == Int(is_inside and not flags[at])
  }

  expect set.count() == flags.count(flag => flag)
  expect set.is_empty() == not flags.has(true)
}
