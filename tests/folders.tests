import course { Course, Edition, Entry }
import lessons { Volume }
import ./sample { sample_course }

with Course = sample_course()

fn listed_paths() -> List<Text> { Course.list.calls.map(call => call.args.path) }

test "a folder is listed on its first visit, and only then" {
  var volume = Volume.new(0)
  top = volume.open("")
  expect listed_paths() == []

  expect volume.list(top).map(item => (item.name, item.size))
    == [("welcome.txt", 9), ("unit-1", none), ("unit-2", none)]
  audio = volume.open("unit-1/audio.ogg")
  Course.is_online = false
  expect volume.list(volume.open("unit-1"))[0].handle == audio
  expect listed_paths() == ["", "unit-1"]
}

test "extra slashes don't change a path, and dots lead nowhere" {
  var volume = Volume.new(0)
  expect volume.open("/unit-1//extra/") == volume.open("unit-1/extra")
  expect volume.open("unit-1/../welcome.txt") fails :not_found
  expect volume.open("unit-3") fails :not_found
  expect volume.open("welcome.txt/a") fails :not_a_folder
  expect volume.list(volume.open("welcome.txt")) fails :not_a_folder
}

test "a folder that couldn't be listed isn't shown as empty" {
  var volume = Volume.new(0)
  unit = volume.open("unit-2")
  Course.list.answer_next(each(:unreachable, :gone, :timed_out, :canceled, :malformed))
  expect volume.list(unit) fails _
  expect volume.list(unit).size == 1
}

test "a listing with a bad or repeated name is refused" {
  var volume = Volume.new(0)
  file = Entry.file(each("", ".", "..", "a/b", "twin"), Edition { tag: "1", size: 1 })
  Course.list.answer_next(:listed([:folder("twin"), file]))
  expect volume.list(volume.open("")) fails :bad_reply
}
