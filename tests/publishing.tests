import course { Course, Edition }
import lessons { Volume }
import memory_course { MemoryCourse }
import ./sample { edition_in, pairs, pattern, plenty, requested, restored, sample_course, text_at }

with Course = sample_course()

test "extra slashes don't change what's published or withdrawn" {
  var volume = Volume.new(plenty)
  Course.publish("/unit-3//words.txt", "lait")
  Course.withdraw("welcome.txt/")
  expect text_at(edit volume, "unit-3/words.txt") == "lait"
  expect volume.open("welcome.txt") fails :not_found
}

test "a folder is listed for as long as it has a file" {
  var volume = Volume.new(plenty)
  Course.publish("unit-2", "a file with the folder's name")
  if each(false, true) { Course.withdraw("welcome.txt") }
  expect text_at(edit volume, "unit-2/words.txt") == "chat chien"
}

const names: List<Text> = ["a", "b", "", ".", ".."]

type Name = Int where 0 <= it < 5
type Spelling = List<Name> where it.size <= 3

test "whatever is published, every file can be read unless a folder has its name" (
  spellings: List<Spelling>,
) {
  var volume = Volume.new(plenty), latest = Map<Text, Text>()
  for turn, spelling in spellings {
    parts = spelling.map(name => names[name])
    path = parts.filter(part => part != "").join("/")
    if path == "" or path.has('.') {
      expect Course.publish(parts.join("/"), "{turn}") fails :bad_name
    } else {
      Course.publish(parts.join("/"), "{turn}")
      latest[path] = "{turn}"
    }
  }

  for path, text in latest {
    if latest.any((other, _) => other.starts_with("{path}/")) { continue }
    expect text_at(edit volume, path) == text
  }
}

// Returns a restored volume with the start of w, which it read from another MemoryCourse.
fn from_an_earlier_run() -> Volume {
  var earlier = MemoryCourse.new(), volume = Volume.new(plenty)
  earlier.publish("w", "Je ____ Anna.")
  with Course = edit earlier { volume.fetch(volume.open("w"), 0, 7) }
  restored(volume.save())
}

test "a file that was revised between two runs isn't mixed" with Course = MemoryCourse.new() {
  var volume = from_an_earlier_run()
  Course.publish("w", "Tu ____ Marc?")
  volume.refresh(volume.open(""))
  volume.pin(volume.open("w"))
  expect text_at(edit volume, "w") == "Tu ____ Marc?"
}

test "a file that's the same in the next run keeps its bytes" with Course = MemoryCourse.new() {
  var volume = from_an_earlier_run()
  Course.publish("other", "autre")
  Course.publish("w", "Je ____ Anna.")
  volume.refresh(volume.open(""))
  file = volume.open("w")
  expect pairs(volume.present(file)) == [(0, 7)]

  volume.pin(file)
  expect requested().last() == (7, 13) and Course.bytes_sent == 6
}

test "publishing the same bytes again makes no new edition" {
  var volume = Volume.new(plenty)
  welcome = volume.open("welcome.txt")
  Course.publish("welcome.txt", "Bienvenue")
  volume.refresh(volume.open(""))
  expect volume.read(welcome, 0, 9) == "Bienvenue"
}

// There are few of these, so that two are often the same, or differ in just one byte.
data Draft { is_long: Bool, change: Change }
type Change = nothing | first_byte | middle_byte | last_byte

fn Draft.bytes(self) -> List<u8> {
  var bytes = pattern(if @is_long { 10_000 } else { 3 })
  match @change {
    :nothing => {}
    :first_byte => bytes[0] = 0
    :middle_byte => bytes[bytes.size / 2] = 0
    :last_byte => bytes[bytes.size - 1] = 0
  }

  bytes
}

type Lesson = a | b
type Action = publish(Lesson, Draft) | withdraw(Lesson)

// A run makes a new MemoryCourse, and ends by publishing a draft.
data Run { earlier: List<Action>, lesson: Lesson, draft: Draft }

fn Run.edition(self) -> Edition {
  var course = MemoryCourse.new()
  for action in @earlier {
    match action {
      :publish(lesson, draft) => course.publish(lesson.name, draft.bytes())
      :withdraw(lesson) => course.withdraw(lesson.name)
    }
  }

  course.publish(@lesson.name, @draft.bytes())
  edition_in(course, "", @lesson.name)
}

test "two editions are the same just when their bytes are, in any two runs" (
  first: Run,
  second: Run,
) {
  expect (first.edition() == second.edition()) == (first.draft.bytes() == second.draft.bytes())
}
