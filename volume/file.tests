const plenty = 1 << 30

fn placeholder(size: Size) -> File { File.new("a.txt", Edition { tag: "1", size }) }

fn File.piece(self, start: Size, bytes: [u8]) -> Piece { Piece { edition: @edition, start, bytes } }

test "only the bytes that have arrived can be read, though their block has room for more" {
  var file = placeholder(10)
  file.fill(file.piece(2, "cde"), plenty)
  expect file.read(file.clip(2, 3)) == "cde"
  expect file.read(file.clip(1, 2)) fails :not_present
  expect file.read(file.clip(4, 2)) fails :not_present
  expect file.next_request(file.clip(3, 99), Link {})
    == Request { path: "a.txt", edition: file.edition, start: 5, end: 10 }
}

test "a piece fills the gaps, and nothing else" {
  var file = placeholder(6)
  file.fill(file.piece(1, "B"), plenty)
  file.fill(file.piece(3, "DE"), plenty)
  file.fill(file.piece(0, "abcdef"), plenty)
  expect file.read(file.clip(0, 6)) == "aBcDEf"
  expect file.next_request(file.clip(0, 6), Link {}) is none
}

test "a piece is refused if it's of another edition, or too long, or there's no space" {
  var file = placeholder(3)
  edition = each(Edition { tag: "2", size: 3 }, Edition { tag: "1", size: 4 })
  expect file.fill(Piece { ..file.piece(0, "abc"), edition }, plenty) fails :gone("a.txt")
  expect file.fill(file.piece(1, "bcd"), plenty) fails :bad_reply
  expect file.fill(file.piece(0, "abc"), 4095) fails :no_space(1)
  expect file.present.is_empty() and file.space() == 0
  expect file.fill(file.piece(0, "abc"), 4096) succeeds
}

test "a note survives a piece that covers it, and a release" {
  var file = placeholder(10_000)
  file.write(5000, "note", plenty)
  file.fill(file.piece(0, List.filled(10_000, u8('x'))), plenty)
  expect file.read(file.clip(4999, 6)) == "xnotex" and file.space() == 3 * 4096

  file.release()
  expect file.read(file.clip(5000, 4)) == "note" and file.space() == 4096
  expect file.read(file.clip(4999, 2)) fails :not_present
}

test "a note can make a file longer, but can't leave a hole" {
  var file = placeholder(3)
  file.write(2, "CD", plenty)
  file.write(4, "E", plenty)
  expect file.write(6, "G", plenty) fails :past_end
  expect file.read(file.clip(2, 99)) == "CDE"
  expect file.next_request(file.clip(0, 99), Link {})?.end == 2
}

test "a note is refused if there's no space, or the file can't be any longer" {
  var file = placeholder(1 << 56)
  expect file.write(0, "a", 0) fails :no_space(4096)
  expect file.write(1 << 56, "a", plenty) fails :too_large
  expect file.notes.is_empty()
}

test "erasing a note frees just the blocks that it leaves empty" {
  var file = placeholder(20_000)
  file.fill(file.piece(0, "a"), plenty)
  file.write(4095, List.filled(8194, u8('n')), plenty)
  file.write(16_383, "z", plenty)
  expect file.erase(file.clip(0, 16_383)) == [file.clip(4095, 8194)]
  expect file.present.list() == [file.clip(0, 1), file.clip(16_383, 1)]
  expect file.space() == 2 * 4096
}

test "an erased note's bytes can't be read, and a piece replaces them" {
  var file = placeholder(6)
  file.fill(file.piece(0, "abcdef"), plenty)
  file.write(1, "BCD", plenty)
  _ = file.erase(file.clip(2, 99))
  expect file.read(file.clip(2, 1)) fails :not_present
  file.fill(file.piece(0, "abcdef"), plenty)
  expect file.read(file.whole()) == "aBcdef"
}

test "erasing can make a file shorter again, but can't leave a hole" {
  var file = placeholder(3)
  file.write(1, "BCDEF", plenty)
  expect file.erase(each(file.clip(0, 4), file.clip(3, 1), file.clip(4, 1))) fails :leaves_hole
  expect file.erase(file.clip(4, 0)).is_empty() and file.read(file.clip(1, 99)) == "BCDEF"

  expect file.erase(file.clip(2, 1)) == [file.clip(2, 1)] and file.size == 6
  _ = file.erase(file.clip(5, 1))
  expect file.size == 5
  _ = file.erase(file.whole())
  expect file.size == 3 and file.space() == 0
}
