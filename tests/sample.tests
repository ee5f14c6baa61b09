// The courses and helpers that most of the tests use.

import course { Course, Edition }
import lessons { Span, Volume }
import memory_course { MemoryCourse }

// Returns bytes that are never zero, and that differ at every offset from those of the next seeds.
pub fn pattern(size: Size, seed: Size = 0) -> List<u8> {
  List.filled_by(size, at => u8(1 + (at + at / 251 + seed) % 251))
}

// These are capacities.
pub const one_mib = 1 << 20
pub const plenty = 1 << 30

pub const long_audio = pattern(20_000)

pub fn sample_course() -> MemoryCourse {
  var course = MemoryCourse.new()
  course.publish("welcome.txt", "Bienvenue")
  course.publish("unit-1/audio.ogg", long_audio)
  course.publish("unit-1/workbook.txt", "Je ____ Anna.")
  course.publish("unit-1/extra/song.txt", "Frere Jacques")
  course.publish("unit-2/words.txt", "chat chien")
  course
}

pub const book_size = 20_000
pub const book_text = pattern(book_size)
pub const revised_book_text = pattern(book_size, seed: 1)
pub const short_audio = pattern(8192)

pub fn book_course() -> MemoryCourse {
  var course = MemoryCourse.new()
  course.publish("u/book", book_text)
  course.publish("u/audio", short_audio)
  course.publish("v/audio", pattern(4096))
  course
}

// Is like book_course, without v.
pub fn one_unit() -> MemoryCourse {
  var course = book_course()
  course.withdraw("v/audio")
  course
}

// This only tells the helpers that the server is a MemoryCourse. Each test has its own.
with Course = book_course()

pub fn revise_book() { Course.publish("u/book", revised_book_text) }

pub fn withdraw_unit() {
  for path in ["u/book", "u/audio"] { Course.withdraw(path) }
}

// Returns a volume on which the student has read the start of u/book, and written an answer there.
pub fn with_answer(capacity: Size = one_mib) -> Volume {
  var volume = Volume.new(capacity)
  book = volume.open("u/book")
  _ = volume.read(book, 0, 5000)
  volume.write(book, 100, "suis")
  volume
}

// Returns such a volume, on which u/audio has been pinned too.
pub fn after_a_day() -> Volume {
  var volume = with_answer()
  volume.pin(volume.open("u/audio"))
  volume
}

// Returns a volume with all of u/audio and the start of u/book, and no pins.
pub fn after_listening() -> Volume {
  var volume = Volume.new(one_mib)
  volume.fetch(volume.open("u/audio"), 0, 8192)
  volume.fetch(volume.open("u/book"), 0, 5000)
  volume
}

pub fn refresh_top(edit volume: Volume) { volume.refresh(volume.open("")) }

pub fn restored(bytes: [u8]) -> Volume { Volume.restore(bytes, one_mib).volume }

// Changes one byte, which is this far past where a copy first has some others.
pub fn damaged(bytes: [u8], near: [u8], offset: Size = 0) -> List<u8> {
  var result = copy bytes
  result[offset + (bytes.find_bytes(near) else panic("the save doesn't have those bytes"))] ^= 1
  result
}

pub fn pairs(spans: [Span]) -> List<(Size, Size)> { spans.map(span => (span.start, span.end)) }

// Returns the start and end of each range that the test has asked the server for.
pub fn requested() -> List<(Size, Size)> {
  Course.fetch.calls.map(call => (call.args.request.start, call.args.request.end))
}

// Returns the edition that a MemoryCourse gives a file.
pub fn edition_in(take course: MemoryCourse, folder: Str, name: Str) -> Edition {
  :listed(entries) =
    (with Course = edit course { Course.list(folder) }) else panic("no such folder")
  some(:file(_, edition)) =
    entries.first_where(entry => entry.name() == name) else panic("no such file")
  edition
}

pub fn welcome_edition() -> Edition { edition_in(sample_course(), "", "welcome.txt") }

pub fn fetched_paths() -> List<Text> { Course.fetch.calls.map(call => call.args.request.path) }

pub fn text_at(edit volume: Volume, path: Str) -> Text {
  volume.read(volume.open(path), 0, plenty).into_text_lossy()
}

pub fn names_in(edit volume: Volume, path: Str) -> List<Text> {
  volume.list(volume.open(path)).map(item => item.name)
}
