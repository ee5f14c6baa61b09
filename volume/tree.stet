// The folders of a volume. Each is a placeholder until it's first visited.

import ../course { Entry }
import ./problem { Problem }
import ./remote
import ./store { FileId, Store }

// An id is never used for a second folder.
pub type FolderId = distinct Int

pub type Node = file(FileId) | folder(FolderId)

pub data Folder { path: Text, is_visited: Bool = false, entries: Map<Text, Node> = Map() }

// The files and folders at or below a node. Each folder comes before the ones inside it.
pub data Subtree { files: List<FileId> = [], folders: List<FolderId> = [] }

fn Subtree.add(edit self, node: Node) {
  match node {
    :file(id) => @files.push(id)
    :folder(id) => @folders.push(id)
  }
}

pub type Tree { pub readonly folders: Map<FolderId, Folder>, next_id: Int }

const top = FolderId(0)

pub fn Tree.new() -> Tree {
  Tree { folders: Map.of_pairs([(top, Folder { path: "" })]), next_id: 1 }
}

// Follows a path, and visits each folder that it passes through.
pub fn Tree.find(edit self, edit store: Store, path: Str) -> Node fails Problem {
  var node = Node.folder(top)
  for name in path.split('/') {
    if name.is_empty() { continue }
    :folder(id) = node else fail :not_a_folder
    @visit(edit store, id)
    node = @folders[id].entries.get(name) else fail :not_found
  }

  node
}

// Fills a folder with placeholders, unless that's been done.
pub fn Tree.visit(edit self, edit store: Store, id: FolderId) fails Problem {
  if @folders[id].is_visited { return }

  var entries = Map<Text, Node>()
  for entry in remote.list(@folders[id].path) {
    entries[entry.name()] = @add(edit store, id, entry)
  }

  @folders[id].entries = entries
  @folders[id].is_visited = true
}

// Visits every folder at or below a node.
pub fn Tree.visit_all(edit self, edit store: Store, top_node: Node) fails Problem {
  var waiting: List<Node> = [top_node]
  while waiting.pop() is some(node) {
    :folder(id) = node else continue
    @visit(edit store, id)
    for _, child in @folders[id].entries { waiting.push(child) }
  }
}

// Returns what's known to be at or below a node, without calling the server.
pub fn Tree.subtree(self, node: Node) -> Subtree {
  var found = Subtree {}, next = 0
  found.add(node)
  while next < found.folders.size {
    for _, child in @folders[found.folders[next]].entries { found.add(child) }
    next += 1
  }

  found
}

// Makes a placeholder for an entry in a folder's listing.
fn Tree.add(edit self, edit store: Store, parent: FolderId, entry: Entry) -> Node {
  path = join(@folders[parent].path, entry.name())
  if entry is :file(_, edition) { return :file(store.add(path, edition)) }

  id = FolderId(@next_id)
  @next_id += 1
  @folders[id] = Folder { path }
  :folder(id)
}

fn join(folder: Str, name: Str) -> Text {
  if folder.is_empty() { name } else { "{folder}/{name}" }
}
