// The program that README.md prints, which keeps a volume from one run to the next.

import course { Course }
import io
import lessons { Restored, Volume }
import memory_course { MemoryCourse }

const capacity = 64 << 20

fn load() -> Volume {
  if not io.exists("course.save") {
    var volume = Volume.new(capacity)
    io.save("course.save", volume.save())
    return volume
  }

  Restored { volume, used, lost } = Volume.restore(io.read("course.save"), capacity)
  var file = io.open_appender("course.save")
  file.cut_to(used)  // The battery may have died during an append.
  if lost > 0 {
    Console.print("{lost} damaged bytes will have to be downloaded again.")
  }

  volume
}

fn keep(edit volume: Volume) {
  var file = io.open_appender("course.save")
  file.add(volume.save_changes())
  file.sync()
}

fn main() {
  // Another run waits here until this one has ended, or been killed. The lock is on the save's
  // folder, since a whole save puts a new file in the old one's place.
  _lock = io.lock("./")

  var server = MemoryCourse.new()
  server.publish("unit-1/workbook.txt", "Je ____ Anna.")

  var volume = load()
  with Course = edit server {
    workbook = volume.open("unit-1/workbook.txt")              // Handles don't carry over.
    Console.print(volume.read(workbook, 0, 100).utf8_lossy())  // Next time, it has "suis".
    volume.write(workbook, 3, "suis")
    keep(edit volume)
  }
}
