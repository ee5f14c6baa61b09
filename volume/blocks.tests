fn span(start: Size, end: Size) -> Span { Span { start, end } }

test "bytes that cross blocks read back, and leave their neighbors alone" {
  var blocks = Blocks.new()
  bytes = List.filled_by(9000, i => u8(i % 251))
  blocks.put(span(3997, 4000), "abc")
  blocks.put(span(13_000, 13_003), "xyz")
  blocks.put(span(4000, 13_000), bytes)
  expect blocks.get(span(3997, 13_003)) == concat(["abc", bytes, "xyz"])
  expect blocks.space() == 4 * 4096
}

test "only the blocks that aren't there yet need space" {
  var blocks = Blocks.new()
  expect blocks.space_needed(span(5, 5)) == 0
  expect blocks.space_needed(span(4095, 4097)) == 8192
  blocks.put(span(4096, 4097), "a")
  expect blocks.space_needed(span(4097, 8192)) == 0
  expect blocks.space_needed(span(4095, 4097)) == 4096
  expect blocks.space_needed(span(0, 1 << 56)) == (1 << 56) - 4096
}

test "a block is kept if it holds even one byte that's wanted" {
  var blocks = Blocks.new(), kept = SpanSet.new()
  blocks.put(span(0, 3 * 4096), List.filled(3 * 4096, u8(7)))
  kept.add(span(8191, 8192))
  blocks.keep_only(kept)
  expect blocks.space() == 4096 and blocks.get(span(8191, 8192)) == [7]
}

test "spans that share a block only need it once" {
  expect space_for([span(5, 5)]) == 0
  expect space_for([span(8192, 8193), span(0, 1), span(4095, 4096)]) == 8192
  expect space_for([span(4095, 4097), span((1 << 56) - 1, 1 << 56)]) == 3 * 4096
}
