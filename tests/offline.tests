// Looks at a volume without letting it call the server.

import course { Course, Request }
import lessons { Handle, Volume }

pub data NoServer {}

pub NoServer is Course {
  fn list(self, _path: Str) -> Course.list { :unreachable }
  fn fetch(self, _request: Request) -> Course.fetch { :unreachable }
}

pub data Found { path: Text, handle: Handle, is_file: Bool }

// Returns all that can be reached without visiting another folder, in the order of the listings.
pub fn in_sight(edit volume: Volume) -> List<Found> {
  with Course = NoServer {} {
    top = volume.open("")
    walk(edit volume, Found { path: "", handle: top, is_file: false })
  }
}

fn walk(edit volume: Volume, first: Found) -> List<Found> {
  var found: List<Found> = [first]
  if first.is_file { return found }
  for item in volume.list(first.handle) catch :unreachable { return found } {
    (path, is_file) = ("{first.path}/{item.name}", item.size is not none)
    found.append(walk(edit volume, Found { path, handle: item.handle, is_file }))
  }

  found
}
