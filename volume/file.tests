const plenty = 1 << 30

fn placeholder(size: Size) -> File { File.new("a.txt", Edition { tag: "1", size }) }

fn piece(start: Size, bytes: [u8]) -> Piece { Piece { tag: "1", start, bytes } }

test "only the bytes that have arrived can be read, though their block has room for more" {
  var file = placeholder(10)
  file.fill(piece(2, "cde"), plenty)
  expect file.read(file.clip(2, 3)) == "cde"
  expect file.read(file.clip(1, 2)) fails :not_present
  expect file.read(file.clip(4, 2)) fails :not_present
  expect file.next_request(file.clip(3, 99), Link {})
    == Request { path: "a.txt", tag: "1", start: 5, end: 10 }
}

test "a piece fills the gaps, and nothing else" {
  var file = placeholder(6)
  file.fill(piece(1, "B"), plenty)
  file.fill(piece(3, "DE"), plenty)
  file.fill(piece(0, "abcdef"), plenty)
  expect file.read(file.clip(0, 6)) == "aBcDEf"
  expect file.next_request(file.clip(0, 6), Link {}) is none
}

test "a piece is refused if it's of another edition, or too long, or there's no space" {
  var file = placeholder(3)
  expect file.fill(Piece { ..piece(0, "abc"), tag: "2" }, plenty) fails :gone("a.txt")
  expect file.fill(piece(1, "bcd"), plenty) fails :bad_reply
  expect file.fill(piece(0, "abc"), 4095) fails :no_space(1)
  expect file.present.is_empty() and file.space() == 0
  expect file.fill(piece(0, "abc"), 4096) succeeds
}
