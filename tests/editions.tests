import course { Course, Edition, Piece, Request }
import lessons { Volume }
import ./sample {
  names_in, one_unit, pattern, plenty, refresh_top, sample_course, text_at, welcome_edition,
}

with Course = sample_course()

test "a refresh swaps in a new edition whole, and a reader of the old one is told" {
  var volume = Volume.new(plenty)
  (words, welcome) = (volume.open("unit-2/words.txt"), volume.open("welcome.txt"))
  expect volume.read(words, 0, 5) == "chat " and volume.read(welcome, 0, 4) == "Bien"
  Course.publish("unit-2/words.txt", "lait pomme")
  volume.refresh(volume.open(""))

  expect volume.read(words, 5, 5) fails :stale_handle
  expect volume.write(words, 0, "a") fails :stale_handle
  expect volume.free_space() == plenty - 4096 and volume.read_offline(welcome, 0, 4) == "Bien"
  expect text_at(edit volume, "unit-2/words.txt") == "lait pomme"
  expect Course.list("unit-1") never called
}

test "a file whose size has changed is a new edition, even if its tag hasn't" {
  var volume = Volume.new(plenty)
  welcome = volume.open("welcome.txt")
  Course.list.answer_next(:listed([:file("welcome.txt", Edition { ..welcome_edition(), size: 4 })]))
  volume.refresh(volume.open(""))
  expect volume.status(welcome) fails :stale_handle
}

test "a lesson that's ready offline keeps its edition until it's unpinned" {
  var volume = Volume.new(plenty)
  unit = volume.open("unit-2")
  volume.pin(unit)
  Course.publish("unit-2/words.txt", "lait")
  volume.refresh(unit)
  expect volume.status(unit).is_ready_offline and volume.status(unit).outdated_files == 1
  expect text_at(edit volume, "unit-2/words.txt") == "chat chien"

  volume.unpin(unit)
  volume.refresh(unit)
  expect text_at(edit volume, "unit-2/words.txt") == "lait"
}

test "updating a lesson drops the old edition, even if the new one can't fit"
    with Course = one_unit() {
  var volume = Volume.new(32_768)
  book = volume.open("u/book")
  volume.pin(book)
  Course.publish("u/book", pattern(40_000))
  refresh_top(edit volume)
  expect volume.status(book).is_ready_offline and volume.status(book).size == 20_000

  volume.unpin(book)
  refresh_top(edit volume)
  latest = volume.open("u/book")
  requests = Course.requests
  expect volume.pin(latest) fails :no_space(8192)
  expect Course.requests == requests and volume.free_space() == 32_768
  expect volume.status(latest).size == 40_000 and not volume.status(latest).is_pinned
}

test "a pin that was never completed moves to the new edition" {
  var volume = Volume.new(plenty)
  unit = volume.open("unit-2")
  _ = volume.list(unit)
  Course.publish("unit-2/words.txt", "lait")
  expect volume.pin(unit) fails :gone("unit-2/words.txt")
  volume.refresh(unit)
  expect volume.status(unit).is_pinned and not volume.status(unit).is_ready_offline
  expect text_at(edit volume, "unit-2/words.txt") == "lait"
  expect volume.status(unit).is_ready_offline
}

test "a unit that gains a lesson is no longer ready" {
  var volume = Volume.new(plenty)
  unit = volume.open("unit-2")
  volume.pin(unit)
  Course.publish(each("unit-2/new.txt", "unit-2/new/a.txt"), "neuf")
  volume.refresh(unit)
  expect not volume.status(unit).is_ready_offline
}

test "notes outlive their unit, which is current again if it comes back" {
  var volume = Volume.new(plenty)
  (top, unit) = (volume.open(""), volume.open("unit-1"))
  song = volume.open("unit-1/extra/song.txt")
  volume.write(song, 0, "Soeur")
  volume.fetch(volume.open("unit-1/audio.ogg"), 0, 10)

  // The unit is either dropped, or replaced by a file.
  Course.list.answer_next(:listed(each([], [:file("unit-1", Edition { tag: "9", size: 1 })])))
  volume.refresh(top)
  expect names_in(edit volume, "") == ["unit-1"] and names_in(edit volume, "unit-1") == ["extra"]
  expect volume.read(song, 0, 5) == "Soeur" and volume.status(top).outdated_files == 1
  expect volume.free_space() == plenty - 4096

  volume.refresh(top)
  expect volume.list(unit).size == 3 and volume.status(top).outdated_files == 0
  expect text_at(edit volume, "unit-1/extra/song.txt") == "Soeur Jacques"
}

test "a folder that's dropped goes stale" {
  var volume = Volume.new(plenty)
  unit = volume.open("unit-2")
  Course.withdraw("unit-2/words.txt")
  expect volume.list(unit) fails :gone("unit-2")
  volume.refresh(volume.open(""))
  expect volume.list(unit) fails :stale_handle
  expect volume.release(unit) fails :stale_handle
  expect volume.open("unit-2") fails :not_found
}

test "a folder that goes during a refresh doesn't stop the others from being refreshed" {
  var volume = Volume.new(plenty)
  workbook = volume.open("unit-1/workbook.txt")
  _ = volume.open("unit-2/words.txt")
  Course.publish("unit-1/workbook.txt", "Tu __ Anna ?")
  Course.withdraw("unit-2/words.txt")
  Course.list.answer_next(:listed([:folder("unit-1"), :folder("unit-2")]))
  expect volume.refresh(volume.open("")) fails :gone("unit-2")
  expect volume.status(workbook) fails :stale_handle
}

test "a dropped unit is ready offline only if all of it had been saved" {
  var volume = Volume.new(plenty)
  (top, first, second) = (volume.open(""), volume.open("unit-1"), volume.open("unit-2"))
  volume.pin(volume.open("unit-1/workbook.txt"))
  volume.pin(second)
  Course.list.answer_next(:listed([]))
  volume.refresh(top)
  expect volume.status(second).is_ready_offline and not volume.status(first).is_ready_offline
  expect volume.pin(first) fails :gone("unit-1")

  volume.refresh(top)
  volume.pin(first)
  expect volume.status(first).is_ready_offline
}

test "a course isn't ready offline while a unit anywhere below it is half lost" {
  var volume = Volume.new(plenty)
  top = volume.open("")
  Course.publish("unit-1/extra/poem.txt", "Demain")
  volume.pin(top)
  volume.unpin(volume.open("unit-1/extra/poem.txt"))
  for name in ["song.txt", "poem.txt"] { Course.withdraw("unit-1/extra/{name}") }
  Course.publish("unit-1/extra", "a file")  // Its name is still listed, so it's no leftover.
  volume.refresh(top)

  status = volume.status(volume.open(each("", "unit-1", "unit-1/extra")))
  expect status.is_pinned and status.present == status.size and not status.is_ready_offline
  expect volume.pin(top) fails :gone("unit-1/extra")
}

// Has one file, whose tag is the day on which it was saved. It sends whatever it has now.
shared type DatedServer { text: Text }

fn DatedServer.edition(self) -> Edition { Edition { tag: "monday", size: @text.size } }

DatedServer is Course {
  fn list(self, _path: Str) -> Course.list { :listed([:file("welcome.txt", @edition())]) }

  fn fetch(self, request: Request) -> Course.fetch {
    bytes = @text.bytes[request.start..min(request.end, @text.size)]
    :sent(Piece { edition: @edition(), start: request.start, bytes })
  }
}

test "two editions that share a tag aren't mixed" with Course = DatedServer { text: "Bienvenue" } {
  var volume = Volume.new(plenty)
  welcome = volume.open("welcome.txt")
  volume.fetch(welcome, 0, 4)
  volume.write(welcome, 0, "b")
  Course.text = each("Salut a tous", "Salut")
  if each(false, true) { volume.refresh(volume.open("")) }

  expect text_at(edit volume, "welcome.txt") fails :gone("welcome.txt")
  expect volume.status(welcome).present == 4
}
