import course { Course, Edition, Piece }
import lessons { Link, Volume }
import ./sample { long_audio, pairs, pattern, plenty, requested, sample_course, welcome_edition }

with Course = sample_course()

test "a read fetches just what's missing" {
  var volume = Volume.new(plenty)
  file = volume.open("unit-1/audio.ogg")
  expect volume.read(file, 4000, 200) == long_audio[4000..4200]
  expect volume.read(file, 4100, 200) == long_audio[4100..4300]
  expect volume.read(file, 4000, 300) == long_audio[4000..4300]
  expect requested() == [(4000, 4200), (4200, 4300)]
  expect pairs(volume.present(file)) == [(4000, 4300)]
  expect volume.free_space() == plenty - 8192
}

test "a read stops at the end of the file" {
  var volume = Volume.new(plenty)
  file = volume.open("welcome.txt")
  expect volume.read(file, 4, 1 << 56) == "venue"
  expect volume.read(file, each(9, 10, 1 << 56), 5) == ""
  expect volume.read(volume.open("unit-1"), 0, 5) fails :not_a_file
}

test "nearby gaps share a request, and distant ones don't" {
  var volume = Volume.new(plenty, Link { request_cost: 100 })
  file = volume.open("unit-1/audio.ogg")
  volume.fetch(file, 100, 99)
  volume.fetch(file, 500, 100)
  expect volume.read(file, 0, 1000) == long_audio[..1000]
  expect requested()[2..] == [(0, 500), (600, 1000)]
}

test "a gap is joined to a long one, if that saves a request" {
  var volume = Volume.new(plenty, Link { request_cost: 1000, max_request: 15_000 })
  file = volume.open("unit-1/audio.ogg")
  volume.fetch(file, 100, 10)
  expect volume.read(file, 0, long_audio.size) == long_audio
  expect requested()[1..] == [(0, 15_000), (15_000, 20_000)]
}

test "offline, what's here can be read, and what's missing is an error" {
  var volume = Volume.new(plenty)
  file = volume.open("welcome.txt")
  volume.fetch(file, 0, 4)
  Course.is_online = false
  expect volume.read(file, 0, 4) == "Bien"
  expect volume.read(file, 0, 5) fails :unreachable
  expect volume.read_offline(file, 0, 5) fails :not_present
}

test "a read goes on from a short piece, and keeps it if the connection drops" {
  var volume = Volume.new(plenty)
  file = volume.open("welcome.txt")
  Course.fetch.answer_next(:sent(Piece {
    edition: welcome_edition(),
    start: 0,
    bytes: "Bie".bytes,
  }))

  Course.fetch.answer_next(:timed_out)
  expect volume.read(file, 0, 9) fails :interrupted
  expect volume.read(file, 0, 9) == "Bienvenue"
  expect requested() == [(0, 9), (3, 9), (3, 9)]
}

test "a piece that's empty, too long or from somewhere else is refused" {
  var volume = Volume.new(plenty)
  file = volume.open("welcome.txt")
  (start, text) = each((2, ""), (2, "enve"), (0, "Bie"), (3, "nv"))
  Course.fetch.answer_next(:sent(Piece { edition: welcome_edition(), start, bytes: text.bytes }))
  expect volume.read(file, 2, 3) fails :bad_reply
  expect volume.present(file).is_empty()
}

test "a new edition's bytes never complete an old one" {
  var volume = Volume.new(plenty)
  file = volume.open("unit-1/audio.ogg")
  volume.fetch(file, 0, 10)
  Course.publish("unit-1/audio.ogg", pattern(long_audio.size, seed: 1))

  // A careless server sends the new edition without saying that the old one has gone.
  if each(false, true) {
    edition = Edition { tag: "new", size: long_audio.size }
    Course.fetch.answer_next(:sent(Piece { edition, start: 10, bytes: pattern(10) }))
  }

  expect volume.read(file, 0, 20) fails :gone("unit-1/audio.ogg")
  expect pairs(volume.present(file)) == [(0, 10)]
}

test "a read that can't fit downloads nothing" {
  var volume = Volume.new(4 * 4096, Link { max_request: 1000 })
  file = volume.open("unit-1/audio.ogg")
  expect volume.read(file, 0, long_audio.size) fails :no_space(4096)
  expect requested() == []
  expect volume.read(file, 0, 4 * 4096) == long_audio[..4 * 4096] and volume.free_space() == 0
}
