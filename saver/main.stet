// The program that README.md prints, which keeps a volume from one run to the next.

import course { Course }
import io
import lessons { Restored, Volume }
import memory_course { MemoryCourse }

const capacity = 64 << 20

// Restores the parts that come before the first bad one, and fails if there are none.
fn restore_start(bytes: [u8]) -> Restored {
  var end = bytes.size
  loop {
    return Volume.restore(bytes[..end], capacity) catch problem {
      :bad_save(at) = problem else fail problem
      if at == 0 { fail problem }
      end = at
      continue
    }
  }
}

// Stores bytes in a new file, and says so at once, in case this run goes no further.
fn store_aside(bytes: [u8]) {
  var number = 1
  while io.exists("course.aside-{number}") { number += 1 }
  io.save_new("course.aside-{number}", bytes)
  io.write_stdout(
    "Set {bytes.size} bytes aside in course.aside-{number}, "
      + "since they couldn't be restored. Notes may be among them.\n"
  )
}

fn load() -> Volume {
  if not io.exists("course.save") {
    var volume = Volume.new(capacity)
    io.save("course.save", volume.save())
    return volume
  }

  bytes = io.read("course.save")
  Restored { volume, used, lost } = restore_start(bytes)
  if used < bytes.size {  // The rest is damaged, or the battery died during an append.
    store_aside(bytes[used..])
    var file = io.open_appender("course.save")
    file.cut_to(used)
  }

  if lost > 0 {
    Console.print("{lost} damaged bytes will have to be downloaded again.")
  }

  volume
}

fn keep(edit volume: Volume) {
  var file = io.open_appender("course.save")
  file.add(volume.save_changes())
  file.sync()
}

fn main() {
  // Another run waits here until this one has ended, or been killed. The lock is on the save's
  // folder, since a whole save puts a new file in the old one's place.
  _lock = io.lock("./")

  var server = MemoryCourse.new()
  server.publish("unit-1/workbook.txt", "Je ____ Anna.")

  var volume = load()
  with Course = edit server {
    workbook = volume.open("unit-1/workbook.txt")              // Handles don't carry over.
    Console.print(volume.read(workbook, 0, 100).utf8_lossy())  // Next time, it has "suis".
    volume.write(workbook, 3, "suis")
    keep(edit volume)
  }
}
