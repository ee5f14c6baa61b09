// The folders of a volume. Each is a placeholder until it's first visited. This file has the types
// and finds paths, and each other job has a part in tree/.

part tree/pinning, tree/refreshing, tree/setting_aside, tree/shape, tree/vetting, tree/walking

import ../course { Course, Entry }
import ./file { Removal }
import ./problem { Problem }
import ./remote
import ./store { FileId, Store, keeps_last_copies, keeps_notes_and_editions }
import ./unsaved { Numbered, Unsaved }

// An id is never used for a second folder.
pub type FolderId = distinct Int

pub FolderId is Numbered {
  fn number(self) -> Int { Int(self) }
}

pub type Node = file(FileId) | folder(FolderId)

pub data Folder {
  path: Text,
  entries: Map<Text, Node> = Map(),
  is_visited: Bool = false,

  // This folder was replaced, withdrawn or set aside, and only some of its entries were kept.
  // What's left mustn't pass for a whole lesson.
  is_half_lost: Bool = false,

  // The names of the entries that were set aside, or that the last refresh of this folder kept
  // though the server didn't list them.
  leftovers: Set<Text> = Set(),
}

pub type Tree {
  pub readonly folders: Map<FolderId, Folder>,
  next_id: Int,
  pub readonly unsaved: Unsaved<FolderId, Folder> = Unsaved.new(0),  // Each is as it was saved.
  homes: ProofOnly<SpecMap<Node, Home>>,  // tree/shape.stet ties these to the entries.
}
  claim @folders.has(top)
  claim every id, folder in @folders {
    0 <= Int(id) < @next_id and (folder.is_visited or folder.entries.is_empty())
  }

  // A folder is newer than the one that holds it, so no folder is inside itself.
  claim every node: Node {
    if @homes.get(node) is some(home) {
      0 <= Int(home.folder) and if node is :folder(id) { Int(home.folder) < Int(id) }
    }
  }

pub const top = FolderId(0)

// What has a name in a folder, if anything.
pub spec fn Tree.entry(self, id: FolderId, name: Str) -> Node? {
  (try @folders.get(id)).entries.get(name)
}

// Where a list of names leads from a node, going by the entries that are here now.
pub spec fn Tree.follow(self, from: Node, names: [Text]) -> Node? {
  last = names.last() else return from
  some(:folder(id)) = @follow(from, names[..names.size - 1]) else return none
  @entry(id, last)
}

pub spec fn Tree.is_leftover(self, id: FolderId, name: Str) -> Bool {
  @folders.get(id) is some(folder) and folder.leftovers.has(name)
}

// Whether two trees only differ in what they have yet to save.
pub spec fn Tree.is_like(self, other: Tree) -> Bool {
  identical(self, Tree { ..other, unsaved: @unsaved })
}

pub spec fn Tree.adds_no_leftovers(self, was: Tree) -> Bool {
  every id: FolderId {
    every name: Text {
      if @is_leftover(id, name) { was.is_leftover(id, name) }
    }
  }
}

// Whether a list of names leads from a node to a leftover below it, or through one.
pub spec fn Tree.meets_leftover(self, from: Node, names: [Text]) -> Bool {
  last = names.last() else return false
  earlier = names[..names.size - 1]
  @meets_leftover(from, earlier)
    or (@follow(from, earlier) is some(:folder(id)) and @is_leftover(id, last))
}

pub fn Tree.new() -> Tree {
  folders = Map.of_pairs([(top, Folder { path: "" })])
  Tree { folders, next_id: 1, homes: proof_only(SpecMap<Node, Home>()) }
}

pub fn Tree.has(self, store: Store, node: Node) -> Bool {
  match node {
    :file(id) => store.files.has(id)
    :folder(id) => @folders.has(id)
  }
}

// Follows a path, and visits each folder that it passes through.
pub fn Tree.find(edit self, edit store: Store, path: Str) -> Node fails Problem {
  proved require @is_sound(store)
  claim keeps_notes_and_editions(old store, store)
  claim @is_sound(store)
  claim @adds_no_leftovers(old self)
  claim if path.is_empty() { succeeds and result == :folder(top) }

  var node = Node.folder(top)
  for name in path.split('/') {
    invariant keeps_notes_and_editions(old store, store) and @is_sound(store) and @has(store, node)
    invariant @adds_no_leftovers(old self)

    if name.is_empty() { continue }
    :folder(id) = node else fail :not_a_folder
    @visit(edit store, id)
    node = @folders[id].entries.get(name) else fail :not_found
  }

  node
}

// Fills a folder with placeholders, unless that's been done.
pub fn Tree.visit(edit self, edit store: Store, id: FolderId) fails Problem {
  proved require @is_sound(store) and @folders.has(id)
  claim keeps_notes_and_editions(old store, store)
  claim @is_sound(store)
  claim @adds_no_leftovers(old self)
  claim @spares_all(store, old self, old store)
  claim if (old @folders)[id].is_visited { succeeds and identical(self, old self) }
  claim Course.list.calls.size <= 1

  if not @folders[id].is_visited { @merge(edit store, id, remote.list(@folders[id].path)) }
}

pub fn Tree.new_folders(self) -> List<FolderId> {
  @unsaved.new_ids(@folders, @next_id, number => FolderId(number))
}

pub fn Tree.mark_saved(edit self) { @unsaved = Unsaved.new(@next_id) }

// This is for any change to a folder, or its removal.
fn Tree.before_change(edit self, id: FolderId) {
  proved require @folders.has(id)

  if @unsaved.needs_entry(id) { @unsaved.changed[id] = @folders[id] }
}

// Makes a placeholder for an entry in a folder's listing.
fn Tree.add(edit self, edit store: Store, parent: FolderId, entry: Entry) -> Node {
  proved require @folders.has(parent)
  claim keeps_notes_and_editions(old store, store)
  claim @adds_no_leftovers(old self)
  claim not (old self).has(old store, result) and @is_at(store, result, parent, entry.name())
  claim every other: Node {
    other == result
      or (@has(store, other) == (old self).has(old store, other)
        and @home(other) == (old self).home(other))
  }

  claim every id: FolderId {
    every name: Text { @entry(id, name) == (old self).entry(id, name) }
  }

  claim identical(@folders.get(parent), (old @folders).get(parent))

  path = join(@folders[parent].path, entry.name())
  node: Node = if entry is :file(_, edition) {
    :file(store.add(path, edition))
  } else {
    id = FolderId(@next_id)
    @next_id += 1
    @folders[id] = Folder { path }
    :folder(id)
  }

  @homes = proof_only(@homes.with_entry(node, Home { folder: parent, name: entry.name() }))
  node
}

fn join(folder: Str, name: Str) -> Text {
  if folder.is_empty() { name } else { "{folder}/{name}" }
}
