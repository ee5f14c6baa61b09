import course { Course, Edition, Entry }
import lessons { Link, Status, Volume }
import ./sample { long_audio, plenty, requested, sample_course }

with Course = sample_course()

test "a pinned unit can all be read offline" {
  var volume = Volume.new(plenty)
  unit = volume.open("unit-1")
  volume.write(volume.open("unit-1/workbook.txt"), 3, "suis")
  volume.pin(unit)
  expect volume.status(unit) == Status {
    size: 20_026,
    present: 20_026,
    notes: 4,
    space: 7 * 4096,
    unvisited_folders: 0,
    outdated_files: 0,
    is_pinned: true,
    is_ready_offline: true,
  }

  Course.is_online = false
  expect volume.read(volume.open("unit-1/audio.ogg"), 0, long_audio.size) == long_audio
  expect volume.read(volume.open("unit-1/workbook.txt"), 0, 99) == "Je suis Anna."
  expect volume.read(volume.open("unit-1/extra/song.txt"), 0, 99) == "Frere Jacques"
  expect Course.bytes_sent == 20_022
}

test "a lesson that lacks one byte isn't ready, and pinning again fetches just that" {
  var volume = Volume.new(plenty)
  file = volume.open("unit-1/audio.ogg")
  volume.fetch(file, 0, long_audio.size - 1)
  Course.fetch.answer_next(:unreachable)
  expect volume.pin(file) fails :unreachable
  expect volume.status(file).is_pinned and not volume.status(file).is_ready_offline

  volume.pin(file)
  expect volume.status(file).is_ready_offline and Course.bytes_sent == long_audio.size
}

test "a folder isn't ready while one inside it is unvisited" {
  var volume = Volume.new(plenty)
  volume.pin(volume.open("unit-1/audio.ogg"))
  volume.pin(volume.open("unit-1/workbook.txt"))
  status = volume.status(volume.open("unit-1"))
  expect status.present == status.size and status.unvisited_folders == 1
  expect not status.is_ready_offline
}

test "a lesson that isn't pinned isn't marked ready, even if it's all here" {
  var volume = Volume.new(plenty, Link { max_request: 4 })
  file = volume.open("welcome.txt")
  volume.pin(file)
  volume.unpin(volume.open(""))
  expect volume.status(file).present == 9 and not volume.status(file).is_ready_offline
  expect requested() == [(0, 4), (4, 8), (8, 9)]
}

test "a unit that can't fit isn't pinned or downloaded" {
  var volume = Volume.new(7 * 4096 - 1)
  expect volume.pin(volume.open("unit-1")) fails :no_space(1)
  expect requested() == [] and not volume.status(volume.open("unit-1/audio.ogg")).is_pinned
}

test "a file that the server has dropped doesn't stop the rest from being saved" {
  var volume = Volume.new(plenty)
  workbook = volume.open("unit-1/workbook.txt")
  Course.withdraw("unit-1/audio.ogg")
  expect volume.pin(volume.open("unit-1")) fails :gone("unit-1/audio.ogg")
  expect volume.status(workbook).is_ready_offline
  expect not volume.status(volume.open("unit-1")).is_ready_offline
}

test "a folder that the server has dropped doesn't stop the rest from being saved" {
  var volume = Volume.new(plenty)
  (top, unit) = (volume.open(""), volume.open("unit-1"))
  Course.withdraw("unit-2/words.txt")
  expect volume.pin(top) fails :gone("unit-2")
  expect volume.status(unit).is_ready_offline and not volume.status(top).is_ready_offline
}

test "a pin that meets several files that are gone names the first" {
  var volume = Volume.new(plenty)
  _ = volume.open("unit-1/audio.ogg")
  for name in ["audio.ogg", "workbook.txt"] { Course.withdraw("unit-1/{name}") }
  expect volume.pin(volume.open("unit-1")) fails :gone("unit-1/audio.ogg")
}

test "sizes that add up to more than an Int are refused" {
  var volume = Volume.new(plenty)
  huge = Edition { tag: "1", size: 1 << 56 }
  Course.list.answer_next(:listed(List.filled_by(128, n => Entry.file("{n}", huge))))
  expect volume.pin(volume.open("")) fails :too_large
  expect volume.status(volume.open("")) fails :too_large
  expect volume.pin(volume.open("0")) fails :no_space(_)
}
