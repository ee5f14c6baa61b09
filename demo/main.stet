// A student's week with a course, on a volume that only has room for one unit.

import course { Course }
import lessons { Handle, Link, Volume }
import memory_course { MemoryCourse }

fn french_course() -> MemoryCourse {
  var course = MemoryCourse.new()
  course.publish("unit-1/dialogue.ogg", List.filled(400_000, u8(1)))
  course.publish("unit-1/workbook.txt", "Je ____ Anna.")
  course.publish("unit-2/dialogue.ogg", List.filled(300_000, u8(2)))
  course
}

fn show_parts(volume: Volume, file: Handle) {
  parts = volume.present(file).map(span => "{span.start}..{span.end}")
  Console.print("  present: {parts.join(", ")}")
}

fn show_text(edit volume: Volume, path: Str) {
  file = volume.open(path)
  Console.print("  {path}: {volume.read(file, 0, volume.status(file).size).utf8_lossy()}")
}

fn browse(edit volume: Volume) {
  Console.print("The course appears without a byte of it being downloaded.")
  for unit in volume.list(volume.open("")) {
    for item in volume.list(unit.handle) {
      if item.size is some(size) { Console.print("  {unit.name}/{item.name}, {size} bytes") }
    }
  }

  Console.print("Skipping through a dialogue fetches only what's heard.")
  dialogue = volume.open("unit-1/dialogue.ogg")
  for at in [0, 100_000, 200_000] { _ = volume.read(dialogue, at, 5000) }
  show_parts(volume, dialogue)

  Console.print("An answer is written before its workbook is fetched.")
  workbook = volume.open("unit-1/workbook.txt")
  volume.write(workbook, 3, "suis")
  show_parts(volume, workbook)
}

fn travel(edit volume: Volume) {
  Console.print("Offline, unit 1 is ready: {volume.status(volume.open("unit-1")).is_ready_offline}")
  show_text(edit volume, "unit-1/workbook.txt")
  _ = volume.read(volume.open("unit-2/dialogue.ogg"), 0, 5000) catch problem {
    Console.print("  unit-2/dialogue.ogg: {problem}")
  }
}

fn move_on(edit volume: Volume) {
  (first, second) = (volume.open("unit-1"), volume.open("unit-2"))
  Console.print("The tutor has revised the workbook, so the student's is set aside.")
  volume.set_aside(first, "workbook.txt", "my-workbook.txt")
  show_text(edit volume, "unit-1/workbook.txt")

  volume.pin(second) catch problem { Console.print("Unit 2 can't be pinned yet: {problem}.") }
  volume.unpin(first)
  Console.print("Releasing unit 1 frees {volume.release(first).freed} bytes, and keeps the notes.")
  show_text(edit volume, "unit-1/my-workbook.txt")
  volume.pin(second)
  Console.print("Unit 2 is ready: {volume.status(second).is_ready_offline}")
}

fn main() {
  var server = french_course(), volume = Volume.new(512 << 10, Link { request_cost: 16_000 })
  with Course = edit server { browse(edit volume) }

  // The dialogue's three gaps share a request. The workbook takes two, one on each side of the
  // note.
  requests_before = server.requests
  with Course = edit server { volume.pin(volume.open("unit-1")) }
  Console.print("Pinning unit 1 fills five gaps with {server.requests - requests_before} requests.")

  server.is_online = false
  with Course = edit server { travel(edit volume) }

  server.is_online = true
  server.publish("unit-1/workbook.txt", "Tu __ Paul ?")
  with Course = edit server { move_on(edit volume) }
}
