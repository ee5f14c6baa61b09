// Keeps a copy of a volume as a student's program would, for the tests that compare one with a
// model.

import lessons { Span, Status, Volume }
import ./offline { Found, in_sight }

// To reopen is to append the changes, and go on with the volume that's restored from the copy.
pub type Keeping = nothing | append | replace | reopen

// All that can be seen of a file or a folder with no server.
data Sight {
  path: Text,
  status: Status,
  present: List<(Span, List<u8>)> = [],
  notes: List<Span> = [],
}

fn look(edit volume: Volume) -> List<Sight> {
  var sights = List<Sight>()
  for Found { path, handle, is_file } in in_sight(edit volume) {
    var sight = Sight { path, status: volume.status(handle) }
    if is_file {
      sight.notes = volume.notes(handle)
      for span in volume.present(handle) {
        sight.present.push((span, volume.read_offline(handle, span.start, span.end - span.start)))
      }
    }

    sights.push(sight)
  }

  sights
}

// Brings the copy up to date, and expects it to restore a volume that looks just the same.
pub fn keep(edit volume: Volume, edit bytes: List<u8>, keeping: Keeping, capacity: Size) {
  if keeping == :nothing { return }
  before = look(edit volume)
  if keeping == :replace { bytes = volume.save() } else { bytes += volume.save_changes() }
  expect look(edit volume) == before and volume.save_changes().is_empty()

  var restored = Volume.restore(bytes, capacity, volume.link)
  expect restored.used == bytes.size and restored.lost == 0
  expect look(edit restored.volume) == before and restored.volume.save_changes().is_empty()
  if keeping == :reopen { volume = restored.volume }
}
