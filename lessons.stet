// A simulated local volume that shows a remote course at once, as placeholders, and fetches each
// part when it's needed. Provide the port in course.stet to connect it to a server.

pub module

import ./course { Course }
import ./volume/problem
import ./volume/store { Store }
import ./volume/tree { Node, Tree }

pub type Problem = problem.Problem

// Refers to a folder, or to one edition of a file. Use it only with the volume that it came from.
pub type Handle { node: Node }

Handle is Equal

// An entry in a folder. Its size is none if it's a folder too.
pub data Item { name: Text, handle: Handle, size: Size? }

pub type Volume { tree: Tree, store: Store }

// Makes a volume without calling the server.
pub fn Volume.new() -> Volume { Volume { tree: Tree.new(), store: Store.new() } }

// Finds a file or a folder by a path such as "unit-1/audio.ogg". The top folder's is "". It lists
// the folders on the way that haven't been visited, and downloads no part of any file.
pub fn Volume.open(edit self, path: Str) -> Handle fails Problem uses Course {
  Handle { node: @tree.find(edit @store, path) }
}

// Returns what's in a folder, in the server's order. Only the first visit calls the server.
pub fn Volume.list(edit self, folder: Handle) -> List<Item> fails Problem uses Course {
  :folder(id) = folder.node else fail :not_a_folder
  @tree.visit(edit @store, id)
  @tree.folders[id].entries.map((name, node) => {
    size = if node is :file(file) { some(@store.files[file].size) } else { none }
    Item { name, handle: Handle { node }, size }
  })
}
