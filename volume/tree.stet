// The folders of a volume. Each is a placeholder until it's first visited.

import ../course { Entry }
import ./problem { Problem }
import ./remote
import ./store { FileId, Store, keeps_notes_and_editions }

// An id is never used for a second folder.
pub type FolderId = distinct Int

pub type Node = file(FileId) | folder(FolderId)

pub data Folder {
  path: Text,
  entries: Map<Text, Node> = Map(),
  is_visited: Bool = false,

  // The server has dropped this folder, and only some of its entries were kept. What's left mustn't
  // pass for a whole lesson.
  is_remnant: Bool = false,
}

// The files and folders at or below a node. Each folder comes before the ones inside it.
pub data Subtree { files: List<FileId> = [], folders: List<FolderId> = [] }

pub spec fn Subtree.has(self, node: Node) -> Bool {
  match node {
    :file(id) => @files.has(id)
    :folder(id) => @folders.has(id)
  }
}

fn Subtree.add(edit self, node: Node) {
  match node {
    :file(id) => @files.push(id)
    :folder(id) => @folders.push(id)
  }
}

pub type Tree { pub readonly folders: Map<FolderId, Folder>, next_id: Int }

const top = FolderId(0)

// What has a name in a folder, if anything.
pub spec fn Tree.entry(self, id: FolderId, name: Str) -> Node? {
  (try @folders.get(id)).entries.get(name)
}

// Where a list of names leads from a node, going by the entries that are here now.
pub spec fn Tree.follow(self, from: Node, names: [Text]) -> Node? {
  last = names.last() else return from
  some(:folder(id)) = @follow(from, names[..names.size - 1]) else return none
  @entry(id, last)
}

// Whether a subtree has everything that's in its folders.
pub spec fn Tree.is_closed(self, found: Subtree) -> Bool {
  every id in found.folders {
    every name: Text {
      if @entry(id, name) is some(child) { found.has(child) }
    }
  }
}

pub proof fn Tree.stays_inside(self, found: Subtree, from: Node, names: [Text]) {
  require @is_closed(found) and found.has(from)
  claim if @follow(from, names) is some(node) { found.has(node) }

  if not names.is_empty() { @stays_inside(found, from, names[..names.size - 1]) }
}

pub fn Tree.new() -> Tree {
  Tree { folders: Map.of_pairs([(top, Folder { path: "" })]), next_id: 1 }
}

pub fn Tree.has(self, store: Store, node: Node) -> Bool {
  match node {
    :file(id) => store.files.has(id)
    :folder(id) => @folders.has(id)
  }
}

// Follows a path, and visits each folder that it passes through.
pub fn Tree.find(edit self, edit store: Store, path: Str) -> Node fails Problem {
  claim keeps_notes_and_editions(old store, store)

  var node = Node.folder(top)
  for name in path.split('/') {
    if name.is_empty() { continue }
    :folder(id) = node else fail :not_a_folder
    @visit(edit store, id)
    node = @folders[id].entries.get(name) else fail :not_found
  }

  node
}

// Fills a folder with placeholders, unless that's been done.
pub fn Tree.visit(edit self, edit store: Store, id: FolderId) fails Problem {
  claim keeps_notes_and_editions(old store, store)

  if not @folders[id].is_visited { @merge(edit store, id, remote.list(@folders[id].path)) }
}

// Lists a folder again, and each visited folder below it that the server still has.
pub fn Tree.refresh(edit self, edit store: Store, first: FolderId) fails Problem {
  claim keeps_notes_and_editions(old store, store)

  var waiting: List<FolderId> = [first]
  while waiting.pop() is some(id) {
    listing = remote.list(@folders[id].path)
    @merge(edit store, id, listing)
    for entry in listing {
      node = @folders[id].entries[entry.name()]
      if node is :folder(child)
          and @folders[child].is_visited
          and @is_same(store, id, node, entry) {
        waiting.push(child)
      }
    }
  }
}

// Renames an entry that has notes, and gives its name to whatever the server lists under it now.
pub fn Tree.set_aside(edit self, edit store: Store, id: FolderId, name: Str, new_name: Str)
    fails Problem {
  claim keeps_notes_and_editions(old store, store)

  node = @folders[id].entries.get(name) else fail :not_found
  if @subtree(node).files.all(file => store.files[file].notes.is_empty()) { fail :no_notes }
  if not remote.is_name(new_name) { fail :bad_name }
  if @folders[id].entries.has(new_name) { fail :name_taken }
  listing = remote.list(@folders[id].path)
  if listing.any(entry => entry.name() == new_name) { fail :name_taken }

  @retire(edit store, node)
  if listing.first_where(entry => entry.name() == name) is some(entry) {
    placeholder = @add(edit store, id, entry)
    @folders[id].entries[name] = placeholder
  } else {
    @folders[id].entries.retain((other, _) => other != name)
  }

  @folders[id].entries[new_name] = node
}

// Visits every folder at or below a node.
pub fn Tree.visit_all(edit self, edit store: Store, top_node: Node) fails Problem {
  claim keeps_notes_and_editions(old store, store)

  var waiting: List<Node> = [top_node]
  while waiting.pop() is some(node) {
    :folder(id) = node else continue
    @visit(edit store, id)
    for _, child in @folders[id].entries { waiting.push(child) }
  }
}

// Returns what's known to be at or below a node, without calling the server.
pub fn Tree.subtree(self, node: Node) -> Subtree {
  claim if node is :file(id) { result.files == [id] }
  claim result.has(node) and @is_closed(result)

  var found = Subtree {}, next = 0
  found.add(node)
  while next < found.folders.size {
    invariant 0 <= next <= found.folders.size and found.has(node)
    invariant every id in found.folders[..next] {
      every name: Text {
        if @entry(id, name) is some(child) { found.has(child) }
      }
    }

    spec earlier = found
    id = found.folders[next]
    for _, child in @folders[id].entries {
      invariant earlier.folders.is_prefix_of(found.folders)
        and earlier.files.is_prefix_of(found.files)

      found.add(child)
    }

    next += 1
  }

  found
}

pub fn Tree.first_remnant(self, ids: [FolderId]) -> Str? {
  @folders[try ids.first_where(id => @folders[id].is_remnant)].path
}

// Brings a folder's entries into line with the server's listing.
fn Tree.merge(edit self, edit store: Store, id: FolderId, listing: [Entry]) {
  claim keeps_notes_and_editions(old store, store)

  before = replace(edit @folders[id].entries, Map())
  var entries = Map<Text, Node>()
  for entry in listing {
    entries[entry.name()] = if before.get(entry.name()) is some(node) {
      @update(edit store, id, node, entry)
    } else {
      @add(edit store, id, entry)
    }
  }

  for name, node in before {
    if entries.has(name) { continue }
    @retire(edit store, node)
    if @has(store, node) { entries[name] = node }
  }

  @folders[id].entries = entries
  @folders[id].is_visited = true
  @folders[id].is_remnant = false
}

// Returns what should have a node's name, now that the server lists this entry under it.
fn Tree.update(edit self, edit store: Store, parent: FolderId, node: Node, entry: Entry) -> Node {
  claim keeps_notes_and_editions(old store, store)

  if @is_same(store, parent, node, entry) {
    if node is :file(id) { store.mark_current(id) }
    return node
  }

  was_pinned = node is :file(id) and store.files[id].is_pinned
  @retire(edit store, node)
  if @has(store, node) { return node }

  placeholder = @add(edit store, parent, entry)
  if was_pinned and placeholder is :file(id) { store.set_pinned([id], true) }
  placeholder
}

// Whether a node is the very folder or edition that an entry describes.
fn Tree.is_same(self, store: Store, parent: FolderId, node: Node, entry: Entry) -> Bool {
  path = join(@folders[parent].path, entry.name())
  match node {
    :folder(id) => entry is :folder(_) and @folders[id].path == path
    :file(id) => {
      file = store.files[id]
      entry is :file(_, edition) and file.edition == edition and file.path == path
    }
  }
}

// Removes what's at or below a node, apart from the files that the student relies on and the
// folders that lead to them.
fn Tree.retire(edit self, edit store: Store, node: Node) {
  claim keeps_notes_and_editions(old store, store)

  Subtree { files, folders } = @subtree(node)
  for id in files { store.retire(id) }
  for id in reverse folders {
    kept = @folders[id].entries.filter((_, child) => @has(store, child))
    if kept.is_empty() {
      @folders.swap_remove(id)
    } else if kept.size < @folders[id].entries.size {
      @folders[id].entries = kept
      @folders[id].is_remnant = true
    }
  }
}

// Makes a placeholder for an entry in a folder's listing.
fn Tree.add(edit self, edit store: Store, parent: FolderId, entry: Entry) -> Node {
  path = join(@folders[parent].path, entry.name())
  if entry is :file(_, edition) { return :file(store.add(path, edition)) }

  id = FolderId(@next_id)
  @next_id += 1
  @folders[id] = Folder { path }
  :folder(id)
}

fn join(folder: Str, name: Str) -> Text {
  if folder.is_empty() { name } else { "{folder}/{name}" }
}
