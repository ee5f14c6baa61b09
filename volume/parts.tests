fn written(downloads: [u8], records: [u8], is_whole: Bool, previous: u64?) -> (List<u8>, u64) {
  var writer = Writer.new()
  writer.add_download(downloads)
  writer.records.extend(records)
  writer.finish(is_whole, previous)
}

test "a part reads back, whatever comes after it" (
  downloads: List<u8>,
  records: List<u8>,
  is_whole: Bool,
  previous: u64,
  later: List<u8>,
) {
  (bytes, seal) = written(downloads, records, is_whole, previous)
  joined = bytes + later
  expect read(joined, previous)
    == :complete(Part { is_whole, downloads, records, seal, size: bytes.size })
}

test "a part that ends early is cut short, unless it's also out of place" {
  (bytes, _) = written("lesson", "note", is_whole: false, previous: 7)
  for end in 0..bytes.size {
    expect read(bytes[..end], 7) is :cut_short
    if end > 8 { expect read(bytes[..end], 8) is :bad }
  }
}

test "only a whole save can come first, whatever it followed" {
  (whole, _) = written("", "", is_whole: true, previous: 7)
  (changes, _) = written("", "", is_whole: false, previous: none)
  expect read(whole, none) is :complete(_)
  expect read(changes, none) is :bad
}

test "any changed byte makes a part bad, unless it's a downloaded one" {
  (bytes, _) = written("lesson", "note", is_whole: true, previous: 7)
  previous = each(none, some(u64(7)))
  for at in 0..bytes.size {
    for flipped in 1..256 {
      var damaged = copy bytes
      damaged[at] ^= u8(flipped)
      if header_size <= at < header_size + 6 {
        expect read(damaged, previous) is :complete(_)
      } else {
        expect read(damaged, previous) is :bad
      }
    }
  }
}
