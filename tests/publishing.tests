import course { Course }
import lessons { Volume }
import ./sample { plenty, sample_course, text_at }

with Course = sample_course()

test "extra slashes don't change what's published or withdrawn" {
  var volume = Volume.new(plenty)
  Course.publish("/unit-3//words.txt", "lait")
  Course.withdraw("welcome.txt/")
  expect text_at(edit volume, "unit-3/words.txt") == "lait"
  expect volume.open("welcome.txt") fails :not_found
}

test "a folder is listed for as long as it has a file" {
  var volume = Volume.new(plenty)
  Course.publish("unit-2", "a file with the folder's name")
  if each(false, true) { Course.withdraw("welcome.txt") }
  expect text_at(edit volume, "unit-2/words.txt") == "chat chien"
}

const names: List<Text> = ["a", "b", "", ".", ".."]

type Name = Int where 0 <= it < 5
type Spelling = List<Name> where it.size <= 3

test "whatever is published, every file can be read unless a folder has its name" (
  spellings: List<Spelling>,
) {
  var volume = Volume.new(plenty), latest = Map<Text, Text>()
  for turn, spelling in spellings {
    parts = spelling.map(name => names[name])
    path = parts.filter(part => part != "").join("/")
    if path == "" or path.has('.') {
      expect Course.publish(parts.join("/"), "{turn}") fails :bad_name
    } else {
      Course.publish(parts.join("/"), "{turn}")
      latest[path] = "{turn}"
    }
  }

  for path, text in latest {
    if latest.any((other, _) => other.starts_with("{path}/")) { continue }
    expect text_at(edit volume, path) == text
  }
}
