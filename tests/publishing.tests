import course { Course }
import lessons { Volume }
import ./sample { plenty, sample_course, text_at }

with Course = sample_course()

test "extra slashes don't change what's published or withdrawn" {
  var volume = Volume.new(plenty)
  Course.publish("/unit-3//words.txt", "lait")
  Course.withdraw("welcome.txt/")
  expect text_at(edit volume, "unit-3/words.txt") == "lait"
  expect volume.open("welcome.txt") fails :not_found
}

test "a folder is listed for as long as it has a file" {
  var volume = Volume.new(plenty)
  Course.publish("unit-2", "a file with the folder's name")
  if each(false, true) { Course.withdraw("welcome.txt") }
  expect text_at(edit volume, "unit-2/words.txt") == "chat chien"
}
