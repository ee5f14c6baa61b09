const plenty = 1 << 30

fn placeholder(size: Size) -> File { File.new("a.txt", Edition { tag: "1", size }) }

fn File.piece(self, start: Size, bytes: [u8]) -> Piece { Piece { edition: @edition, start, bytes } }

test "only the bytes that have arrived can be read, though their block has room for more" {
  var file = placeholder(10)
  file.fill(file.piece(2, "cde"), plenty)
  expect file.read(file.clip(2, 3)) == "cde"
  expect file.read(file.clip(1, 2)) fails :not_present
  expect file.read(file.clip(4, 2)) fails :not_present
  expect file.next_request(file.clip(3, 99), Link {})
    == Request { path: "a.txt", edition: file.edition, start: 5, end: 10 }
}

test "a piece fills the gaps, and nothing else" {
  var file = placeholder(6)
  file.fill(file.piece(1, "B"), plenty)
  file.fill(file.piece(3, "DE"), plenty)
  file.fill(file.piece(0, "abcdef"), plenty)
  expect file.read(file.clip(0, 6)) == "aBcDEf"
  expect file.next_request(file.clip(0, 6), Link {}) is none
}

test "a piece is refused if it's of another edition, or too long, or there's no space" {
  var file = placeholder(3)
  edition = each(Edition { tag: "2", size: 3 }, Edition { tag: "1", size: 4 })
  expect file.fill(Piece { ..file.piece(0, "abc"), edition }, plenty) fails :gone("a.txt")
  expect file.fill(file.piece(1, "bcd"), plenty) fails :bad_reply
  expect file.fill(file.piece(0, "abc"), 4095) fails :no_space(1)
  expect file.present.is_empty() and file.space() == 0
  expect file.fill(file.piece(0, "abc"), 4096) succeeds
}

test "a note survives a piece that covers it, and a release" {
  var file = placeholder(10_000)
  file.write(5000, "note", plenty)
  file.fill(file.piece(0, List.filled(10_000, u8('x'))), plenty)
  expect file.read(file.clip(4999, 6)) == "xnotex" and file.space() == 3 * 4096

  file.release()
  expect file.read(file.clip(5000, 4)) == "note" and file.space() == 4096
  expect file.read(file.clip(4999, 2)) fails :not_present
}

test "a note can make a file longer, but can't leave a hole" {
  var file = placeholder(3)
  file.write(2, "CD", plenty)
  file.write(4, "E", plenty)
  expect file.write(6, "G", plenty) fails :past_end
  expect file.read(file.clip(2, 99)) == "CDE"
  expect file.next_request(file.clip(0, 99), Link {})?.end == 2
}

test "a note is refused if there's no space, or the file can't be any longer" {
  var file = placeholder(1 << 56)
  expect file.write(0, "a", 0) fails :no_space(4096)
  expect file.write(1 << 56, "a", plenty) fails :too_large
  expect file.notes.is_empty()
}
