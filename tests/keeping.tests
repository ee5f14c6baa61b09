// Keeps a copy of a volume as a student's program would, for the tests that compare one with a
// model.

import course { Course }
import lessons { Handle, Span, Status, Volume }
import memory_course { MemoryCourse }

// To reopen is to append the changes, and go on with the volume that's restored from the copy.
pub type Keeping = nothing | append | replace | reopen

// All that can be seen of a file or a folder with no server.
data Sight {
  path: Text,
  status: Status,
  present: List<(Span, List<u8>)> = [],
  notes: List<Span> = [],
}

fn look_inside(edit volume: Volume, path: Str, folder: Handle, edit sights: List<Sight>) {
  sights.push(Sight { path, status: volume.status(folder) })
  for item in volume.list(folder) catch :unreachable { return } {
    (inner, handle) = ("{path}/{item.name}", item.handle)
    if item.size is none {
      look_inside(edit volume, inner, handle, edit sights)
      continue
    }

    present = volume.present(handle).map(span => {
      (span, volume.read_offline(handle, span.start, span.end - span.start))
    })

    sights.push(Sight {
      path: inner,
      status: volume.status(handle),
      present,
      notes: volume.notes(handle),
    })
  }
}

// This is in the order of the listings.
fn look(edit volume: Volume) -> List<Sight> {
  var sights = List<Sight>(), server = MemoryCourse.new()
  server.is_online = false
  with Course = edit server { look_inside(edit volume, "", volume.open(""), edit sights) }
  sights
}

// Brings the copy up to date, and expects it to restore a volume that looks just the same.
pub fn keep(edit volume: Volume, edit bytes: List<u8>, keeping: Keeping, capacity: Size) {
  if keeping == :nothing { return }
  before = look(edit volume)
  if keeping == :replace { bytes = volume.save() } else { bytes += volume.save_changes() }
  expect look(edit volume) == before and volume.save_changes().is_empty()

  var restored = Volume.restore(bytes, capacity, volume.link)
  expect restored.used == bytes.size and restored.lost == 0
  expect look(edit restored.volume) == before and restored.volume.save_changes().is_empty()
  if keeping == :reopen { volume = restored.volume }
}
