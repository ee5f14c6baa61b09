// Tries a volume with a server that says anything, and a MemoryCourse with a caller that does.

import course { Course, Edition, Entry, Piece, Request }
import lessons { Handle, Link, Problem, Volume }
import sim
import ./offline { NoServer, in_sight }
import ./sample { sample_course, welcome_edition }

with Course = sample_course()

test "a request for bytes outside a file is answered, and doesn't panic" {
  (start, end) = each((0, 10), (10, 11), (5, 4), (0, 1 << 56))
  edition = welcome_edition()
  expect Course.fetch(Request { path: "welcome.txt", edition, start, end }) is :gone
  expect Course.bytes_sent == 0
}

const capacity = 3 * 4096

// Makes up each reply afresh, with sizes at the limits, and pieces that may not fit the request.
type CarelessServer {}

fn any_size() -> Size { [0, 1, 5, 4096, 4097, (1 << 56) - 1, 1 << 56][Sim.below(7)] }

fn any_name() -> Text { "{Sim.below(4)}" }

fn any_edition() -> Edition { Edition { tag: "{Sim.below(2)}", size: any_size() } }

CarelessServer is Course {
  fn list(self, path: Str) -> Course.list {
    if Sim.below(8) == 0 { return :gone }
    :listed(List.filled_by(Sim.below(4), _ => if path.size < 4 and Sim.below(3) == 0 {
      Entry.folder(any_name())
    } else {
      :file(any_name(), any_edition())
    }))
  }

  fn fetch(self, request: Request) -> Course.fetch {
    wanted = request.end - request.start
    :sent(Piece {
      edition: if Sim.below(8) == 0 { any_edition() } else { request.edition },
      start: if Sim.below(8) == 0 { any_size() } else { request.start },
      bytes: List.filled([0, 1, wanted, wanted, wanted, wanted + 1][Sim.below(6)], u8('x')),
    })
  }
}

// The handle may be stale, or of the wrong kind.
fn any_call(edit volume: Volume, edit handles: List<Handle>, edit notes: List<(Handle, Size)>)
    fails Problem {
  handle = handles[Sim.below(handles.size)]
  match Sim.below(10) {
    0 | 1 => handles.append(volume.list(handle).map(item => item.handle))
    2 => volume.fetch(handle, any_size(), any_size())
    3 | 4 => {
      at = any_size()
      volume.write(handle, at, "n")
      notes.push((handle, at))
    }
    5 => volume.pin(handle)
    6 => volume.unpin(handle)
    7 => _ = volume.release(handle)
    8 => volume.refresh(handle)
    else => volume.set_aside(handle, any_name(), any_name())
  }
}

test "whatever a server says, the notes can be found offline, and the space adds up" (
  request_cost: Size,
) with Course = CarelessServer {} {
  var volume = Volume.new(capacity, Link { request_cost }), notes = List<(Handle, Size)>()
  top = volume.open("")
  var handles: List<Handle> = [top]
  for _ in 0..100 {
    any_call(edit volume, edit handles, edit notes) catch _ {}  // Most calls are refused.
    with Course = NoServer {} {
      files = in_sight(edit volume).filter(found => found.is_file).map(found => found.handle)
      expect volume.free_space() == capacity - files.sum(file => volume.status(file).space)
      for (file, at) in notes { expect files.has(file) and volume.read(file, at, 1) == "n" }
    }
  }
}
