// The folders of a volume. Each is a placeholder until it's first visited.

part tree_shape

import ../course { Course, Entry }
import ./file { Removal }
import ./problem { Problem }
import ./remote
import ./store { FileId, Store, keeps_last_copies, keeps_notes_and_editions }

// An id is never used for a second folder.
pub type FolderId = distinct Int

pub type Node = file(FileId) | folder(FolderId)

pub data Folder {
  path: Text,
  entries: Map<Text, Node> = Map(),
  is_visited: Bool = false,

  // The server has dropped this folder, and only some of its entries were kept. What's left mustn't
  // pass for a whole lesson.
  is_remnant: Bool = false,

  // The names of the entries that were set aside, or that the last refresh of this folder kept
  // though the server didn't list them.
  leftovers: Set<Text> = Set(),
}

// The files and folders at or below a node. Each folder comes before the ones inside it.
pub data Subtree { files: List<FileId> = [], folders: List<FolderId> = [] }

pub spec fn Subtree.has(self, node: Node) -> Bool {
  match node {
    :file(id) => @files.has(id)
    :folder(id) => @folders.has(id)
  }
}

fn Subtree.add(edit self, node: Node) {
  match node {
    :file(id) => @files.push(id)
    :folder(id) => @folders.push(id)
  }
}

pub type Tree {
  pub readonly folders: Map<FolderId, Folder>,
  next_id: Int,

  // The folders from first_new on have never been saved. Each older one that may have changed since
  // it was saved is in as_saved, as it was then.
  first_new: Int = 0,
  pub readonly as_saved: Map<FolderId, Folder> = Map(),

  homes: ProofOnly<SpecMap<Node, Home>>,  // tree_shape.stet ties these to the entries.
}
  claim @folders.has(top)
  claim every id, folder in @folders {
    0 <= Int(id) < @next_id and (folder.is_visited or folder.entries.is_empty())
  }

  // A folder is newer than the one that holds it, so no folder is inside itself.
  claim every node: Node {
    if @homes.get(node) is some(home) {
      0 <= Int(home.folder) and if node is :folder(id) { Int(home.folder) < Int(id) }
    }
  }

pub const top = FolderId(0)

// Folders that link to each other have a vast number of paths, even within the limit on depth.
const max_pinned_folders = 10_000

// What has a name in a folder, if anything.
pub spec fn Tree.entry(self, id: FolderId, name: Str) -> Node? {
  (try @folders.get(id)).entries.get(name)
}

// Where a list of names leads from a node, going by the entries that are here now.
pub spec fn Tree.follow(self, from: Node, names: [Text]) -> Node? {
  last = names.last() else return from
  some(:folder(id)) = @follow(from, names[..names.size - 1]) else return none
  @entry(id, last)
}

pub spec fn Tree.is_leftover(self, id: FolderId, name: Str) -> Bool {
  @folders.get(id) is some(folder) and folder.leftovers.has(name)
}

// Whether two trees only differ in what they have yet to save.
pub spec fn Tree.is_like(self, other: Tree) -> Bool {
  identical(self, Tree { ..other, first_new: @first_new, as_saved: @as_saved })
}

pub spec fn Tree.adds_no_leftovers(self, was: Tree) -> Bool {
  every id: FolderId {
    every name: Text {
      if @is_leftover(id, name) { was.is_leftover(id, name) }
    }
  }
}

// Whether a list of names leads from a node to a leftover below it, or through one.
pub spec fn Tree.meets_leftover(self, from: Node, names: [Text]) -> Bool {
  last = names.last() else return false
  earlier = names[..names.size - 1]
  @meets_leftover(from, earlier)
    or (@follow(from, earlier) is some(:folder(id)) and @is_leftover(id, last))
}

// Whether a subtree has everything that's in its folders.
pub spec fn Tree.is_closed(self, found: Subtree) -> Bool {
  every id in found.folders {
    every name: Text {
      if @entry(id, name) is some(child) { found.has(child) }
    }
  }
}

pub proof fn Tree.stays_inside(self, found: Subtree, from: Node, names: [Text]) {
  require @is_closed(found) and found.has(from)
  claim if @follow(from, names) is some(node) { found.has(node) }

  if not names.is_empty() { @stays_inside(found, from, names[..names.size - 1]) }
}

pub fn Tree.new() -> Tree {
  folders = Map.of_pairs([(top, Folder { path: "" })])
  Tree { folders, next_id: 1, homes: proof_only(SpecMap<Node, Home>()) }
}

// Makes a tree of the folders in a save. It returns none unless each of them and each of the
// store's files can be reached from the top in just one way, and has a name and a path that a
// listing could have given it.
pub fn Tree.of(take folders: Map<FolderId, Folder>, store: Store) -> Tree? {
  claim if result is some(tree) { tree.is_sound(store) }

  if not (try folders.get(top)).path.is_empty() { return none }
  var next_id = 0, listed = Set<Node>()
  spec var homes = SpecMap<Node, Home>()
  for id, folder in folders {
    invariant every other, done in folders {
      _rest.has(other)
        or (0 <= Int(other) < next_id
          and (done.is_visited or done.entries.is_empty())
          and every name, node in done.entries { homes.get(node) == Home { folder: other, name } })
    }

    invariant are_homes(homes, listed, folders, store)

    next_id = max(next_id, (try Size.of(Int(id))) + 1)
    if not folder.is_visited and not folder.entries.is_empty() { return none }
    spec earlier = homes
    for name, node in folder.entries {
      invariant are_homes(homes, listed, folders, store)
      invariant every other: Node {
        not earlier.has(other) or homes.get(other) == earlier.get(other)
      }

      invariant every done, other in folder.entries {
        _rest.has(done) or homes.get(other) == Home { folder: id, name: done }
      }

      path: Str = match node {
        :file(file) => (try store.files.get(file)).path
        :folder(child) if Int(child) > Int(id) => (try folders.get(child)).path
        :folder(_) => return none
      }

      if not remote.is_name(name) or not is_inside(path, folder.path) { return none }
      if not listed.add(node) { return none }
      spec homes = homes.with_entry(node, Home { folder: id, name })
    }
  }

  if folders.any((id, _) => id != top and not listed.has(:folder(id))) { return none }
  if store.files.any((id, _) => not listed.has(:file(id))) { return none }
  Tree { folders, next_id, homes: proof_only(homes) }
}

pub fn Tree.has(self, store: Store, node: Node) -> Bool {
  match node {
    :file(id) => store.files.has(id)
    :folder(id) => @folders.has(id)
  }
}

// Follows a path, and visits each folder that it passes through.
pub fn Tree.find(edit self, edit store: Store, path: Str) -> Node fails Problem {
  proved require @is_sound(store)
  claim keeps_notes_and_editions(old store, store)
  claim @is_sound(store)
  claim @adds_no_leftovers(old self)
  claim if path.is_empty() { succeeds and result == :folder(top) }

  var node = Node.folder(top)
  for name in path.split('/') {
    invariant keeps_notes_and_editions(old store, store) and @is_sound(store) and @has(store, node)
    invariant @adds_no_leftovers(old self)

    if name.is_empty() { continue }
    :folder(id) = node else fail :not_a_folder
    @visit(edit store, id)
    node = @folders[id].entries.get(name) else fail :not_found
  }

  node
}

// Fills a folder with placeholders, unless that's been done.
pub fn Tree.visit(edit self, edit store: Store, id: FolderId) fails Problem {
  proved require @is_sound(store) and @folders.has(id)
  claim keeps_notes_and_editions(old store, store)
  claim @is_sound(store)
  claim @adds_no_leftovers(old self)
  claim @spares_all(store, old self, old store)
  claim if (old @folders)[id].is_visited { succeeds and identical(self, old self) }
  claim Course.list.calls.size <= 1

  if not @folders[id].is_visited { @merge(edit store, id, remote.list(@folders[id].path)) }
}

// Lists a folder again, and each visited folder below it that the server still has.
pub fn Tree.refresh(edit self, edit store: Store, first: FolderId) fails Problem {
  proved require @is_sound(store) and @folders.has(first)
  claim keeps_notes_and_editions(old store, store)
  claim @is_sound(store)

  // Only a folder that's gone is passed over. Any other failure of a listing ends the call.
  claim before remote.list(_) { remote.only_gone_so_far() }
  claim every remote.list(_) failed problem {
    problem is :gone(_) or (fails failure and failure == problem)
  }

  var waiting: List<FolderId> = [first], first_gone: Text? = none
  while waiting.pop() is some(id) {
    invariant keeps_notes_and_editions(old store, store) and @is_sound(store)
    invariant every other in waiting { @folders.has(other) }
    invariant @is_in_parent_order(waiting)

    // A folder that the server has dropped mustn't hold up the others.
    listing = remote.list(@folders[id].path) catch :gone(path) {
      if first_gone is none { first_gone = path }
      continue
    }

    @merge(edit store, id, listing)
    for entry in listing {
      invariant every other in waiting {
        @folders.has(other) and Int(@parent(:folder(other))) <= Int(id)
      }

      invariant @is_in_parent_order(waiting)

      node = @folders[id].entries[entry.name()]
      if node is :folder(child)
          and @folders[child].is_visited
          and @is_same(store, id, node, entry) {
        waiting.push(child)
      }
    }
  }

  if first_gone is some(path) { fail :gone(path) }
}

// Renames an entry that has notes, and gives its name to whatever the server lists under it now.
pub fn Tree.set_aside(edit self, edit store: Store, id: FolderId, name: Str, new_name: Str)
    fails Problem {
  proved require @is_sound(store) and @folders.has(id)
  claim keeps_notes_and_editions(old store, store)
  claim @is_sound(store)
  claim if succeeds { @is_leftover(id, new_name) and not @is_leftover(id, name) }
  claim every other_id: FolderId {
    every other: Text {
      if @is_leftover(other_id, other) and not (old self).is_leftover(other_id, other) {
        succeeds and other_id == id and other == new_name
      }
    }
  }

  node = @folders[id].entries.get(name) else fail :not_found
  below = @subtree(store, node)
  workbook =
    below.files.first_where(file => not store.files[file].notes.is_empty()) else fail :no_notes
  if not remote.is_name(new_name) { fail :bad_name }
  if @folders[id].entries.has(new_name) { fail :name_taken }
  listing = remote.list(@folders[id].path)
  if listing.any(entry => entry.name() == new_name) { fail :name_taken }

  @touch(id)
  @retire(edit store, node, :withdrawn)

  // The workbook's notes keep it, and so the node that leads to it is still there to be renamed.
  proof @keeps_way_to(store, old self, old store, below, node, :file(workbook))
  prove @is_sound(store) and @entry(id, name) == node and @entry(id, new_name) is none
  @vacate(edit store, id, name, listing)
  @enter(store, id, new_name, node)
  @folders[id].leftovers.swap_remove(name)
  @folders[id].leftovers.add(new_name)
}

// Visits every folder at or below a node, apart from the leftovers below it and the folders that
// the server has dropped. It stops as soon as it knows of more than a pin may cover.
pub fn Tree.visit_all(edit self, edit store: Store, top_node: Node) fails Problem {
  proved require @is_sound(store) and @has(store, top_node)
  claim keeps_notes_and_editions(old store, store)
  claim @is_sound(store)
  claim @adds_no_leftovers(old self)
  claim @has(store, top_node)
  claim Course.list.calls.size <= 10_000

  // Only a folder that's gone is passed over. Any other failure of a listing ends the call.
  claim before remote.list(_) { remote.only_gone_so_far() }
  claim every remote.list(_) failed problem {
    problem is :gone(_) or (fails failure and failure == problem)
  }

  :folder(first) = top_node else return
  known = @covered_folders(store, first)
  var waiting = List<FolderId>(), count = known.size
  for at, id in reverse known {
    invariant waiting.size <= known.size - at and every other in waiting { @folders.has(other) }

    if not @folders[id].is_visited { waiting.push(id) }
  }

  while waiting.pop() is some(id) {
    invariant keeps_notes_and_editions(old store, store) and @is_sound(store)
    invariant @adds_no_leftovers(old self)
    invariant @has(store, top_node) and every other in waiting { @has(store, :folder(other)) }
    invariant Course.list.calls.size + waiting.size <= count <= max_pinned_folders

    @visit(edit store, id) catch :gone(_) { continue }
    inside = @subfolders(store, id)
    count += inside.size
    if count > max_pinned_folders { fail :too_many_folders }
    waiting.append(inside)
  }
}

// Returns the known folders that a pin of this one covers, depth first.
fn Tree.covered_folders(self, store: Store, first: FolderId) -> List<FolderId> fails Problem {
  proved require @has_good_entries(store) and @folders.has(first)
  claim if succeeds {
    result.size <= max_pinned_folders and every id in result { @folders.has(id) }
  }

  var found = List<FolderId>(), waiting: List<FolderId> = [first]
  while waiting.pop() is some(id) {
    invariant every other in found { @folders.has(other) }
    invariant every other in waiting { @folders.has(other) }
    decreases max_pinned_folders - found.size

    if found.size == max_pinned_folders { fail :too_many_folders }
    found.push(id)
    waiting.append(@subfolders(store, id))
  }

  found
}

// Returns the folders in a folder, apart from its leftovers.
fn Tree.subfolders(self, store: Store, id: FolderId) -> List<FolderId> {
  proved require @has_good_entries(store) and @folders.has(id)
  claim every inside in result { @folders.has(inside) }

  folder = @folders[id]
  var found = List<FolderId>()
  for name, child in folder.entries {
    invariant every inside in found { @folders.has(inside) }

    prove @entry(id, name) == child
    if child is :folder(inside) and not folder.leftovers.has(name) { found.push(inside) }
  }

  found
}

// Returns what's known to be at or below a node, without calling the server.
pub fn Tree.subtree(self, store: Store, node: Node) -> Subtree {
  proved require @has_good_entries(store) and @has(store, node)
  claim @is_laid_out(store, result, node)
  claim if node is :file(id) { result.files == [id] }
  claim result.has(node) and @is_closed(result)
  claim every id in result.files { store.files.has(id) }
  claim every id in result.folders { @folders.has(id) }

  var found = Subtree {}, next = 0
  found.add(node)
  while next < found.folders.size {
    invariant 0 <= next <= found.folders.size and found.has(node)
    invariant every id in found.folders[..next] {
      every name: Text {
        if @entry(id, name) is some(child) { found.has(child) }
      }
    }

    invariant @is_laid_out(store, found, node)
    invariant every other: Node {
      if found.has(other) { other == node or found.folders[..next].has(@parent(other)) }
    }

    decreases max(@next_id - next, 0)

    proof pigeonhole_in_range(found.folders, id => Int(id), 0, @next_id)
    spec earlier = found
    id = found.folders[next]
    entries = @folders[id].entries
    for _, child in entries {
      invariant earlier.folders.is_prefix_of(found.folders)
        and earlier.files.is_prefix_of(found.files)
      invariant @is_laid_out(store, found, node)
      invariant every name, other in entries { _rest.has(name) != found.has(other) }
      invariant every other: Node {
        if found.has(other) { earlier.has(other) or @parent(other) == id }
      }

      found.add(child)
    }

    next += 1
  }

  prove every id in found.files { found.has(:file(id)) and store.files.has(id) }
  prove every id in found.folders { found.has(:folder(id)) and @folders.has(id) }
  found
}

// Returns the leftovers in a subtree's folders, and all that's inside them.
pub fn Tree.passed_over(self, store: Store, found: Subtree) -> Set<Node> {
  proved require @has_good_entries(store) and every id in found.folders { @folders.has(id) }
  claim @are_left_over(found, result)

  // One pass is enough, since each folder comes before the ones inside it.
  var nodes = Set<Node>()
  for id in found.folders {
    invariant @are_left_over(found, nodes)

    folder = @folders[id]
    is_inside = nodes.has(:folder(id))
    if not is_inside and folder.leftovers.is_empty() { continue }
    for name, child in folder.entries {
      invariant @are_left_over(found, nodes) and (not is_inside or nodes.has(:folder(id)))

      prove @entry(id, name) == child
      if is_inside or folder.leftovers.has(name) { nodes.add(child) }
    }
  }

  nodes
}

// Returns the path of the first of these folders that lacks some of its entries.
pub fn Tree.first_incomplete(self, ids: [FolderId]) -> Str? {
  proved require every id in ids { @folders.has(id) }

  @folders[try ids.first_where(id => not @folders[id].is_visited or @folders[id].is_remnant)].path
}

// Returns the folders that have been added since the last save, and are still here.
pub fn Tree.new_folders(self) -> List<FolderId> {
  var ids = List<FolderId>()
  for number in @first_new..@next_id {
    if @folders.has(FolderId(number)) { ids.push(FolderId(number)) }
  }

  ids
}

pub fn Tree.mark_saved(edit self) {
  @first_new = @next_id
  @as_saved = Map()
}

// Call this before a folder is changed or removed.
fn Tree.touch(edit self, id: FolderId) {
  proved require @folders.has(id)

  if Int(id) < @first_new and not @as_saved.has(id) { @as_saved[id] = @folders[id] }
}

// Brings a folder's entries into line with the server's listing.
fn Tree.merge(edit self, edit store: Store, id: FolderId, listing: [Entry]) {
  proved require @is_sound(store) and @folders.has(id) and remote.has_distinct_names(listing)
  claim keeps_notes_and_editions(old store, store)
  claim @is_sound(store)
  claim @spares_older(store, old self, old store, id)
  claim every entry in listing { @entry(id, entry.name()) is not none }
  claim (old @folders)[id].is_visited or @spares_all(store, old self, old store)

  // An entry is only taken to be replaced if the server lists its name.
  claim before Tree.retire(node: retired, removal: why) {
    why == :withdrawn or any entry in listing { (old self).entry(id, entry.name()) == retired }
  }

  // The folder's leftovers are just the entries that it still has and the server doesn't list.
  claim every name: Text {
    @is_leftover(id, name)
      == (@entry(id, name) is not none and every entry in listing { entry.name() != name })
  }

  claim every other_id: FolderId {
    every name: Text {
      if @is_leftover(other_id, name) and not (old self).is_leftover(other_id, name) {
        other_id == id and (old self).entry(id, name) is not none
      }
    }
  }

  @touch(id)
  before = replace(edit @folders[id].entries, Map())
  var entries = Map<Text, Node>()
  for at, entry in listing {
    invariant keeps_notes_and_editions(old store, store)
    invariant @is_sound_around(store, id) and @spares_older(store, old self, old store, id)
    invariant every name: Text {
      entries.has(name) == any done in listing[..at] { done.name() == name }
    }

    invariant @is_held_by(store, id, entries, SpecMap.of(before))
    invariant @adds_no_leftovers(old self)
    invariant if before.is_empty() { @spares_all(store, old self, old store) }

    entries[entry.name()] = if before.get(entry.name()) is some(node) {
      @update(edit store, id, node, entry)
    } else {
      @add(edit store, id, entry)
    }
  }

  var leftovers = Set<Text>()
  for name, node in before {
    invariant keeps_notes_and_editions(old store, store)
    invariant @is_sound_around(store, id) and @spares_older(store, old self, old store, id)
    invariant every entry in listing { entries.has(entry.name()) }
    invariant every other: Text {
      leftovers.has(other)
          == (entries.has(other) and every entry in listing { entry.name() != other })
        and if leftovers.has(other) { before.has(other) }
    }

    invariant @is_held_by(store, id, entries, _rest)
    invariant @adds_no_leftovers(old self)
    invariant if before.is_empty() { @spares_all(store, old self, old store) }

    if entries.has(name) { continue }
    @retire(edit store, node, :withdrawn)
    if @has(store, node) {
      entries[name] = node
      leftovers.add(name)
    }
  }

  @folders[id].is_visited = true
  @folders[id].entries = entries
  @folders[id].is_remnant = false
  @folders[id].leftovers = leftovers
}

// Gives a name to whatever the server lists under it, which leaves the name's old node without one.
fn Tree.vacate(edit self, edit store: Store, id: FolderId, name: Str, listing: [Entry]) {
  proved require @is_sound(store) and @entry(id, name) is not none
  claim keeps_notes_and_editions(old store, store)
  claim @adds_no_leftovers(old self)
  claim (old self).entry(id, name) is some(node) and @is_sound_but_for(store, node, id)
  claim every other: Text {
    other == name or @entry(id, other) == (old self).entry(id, other)
  }

  if listing.first_where(entry => entry.name() == name) is some(entry) {
    placeholder = @add(edit store, id, entry)
    @folders[id].entries[name] = placeholder
  } else {
    @folders[id].entries.retain((other, _) => other != name)
  }

  prove every other_id: FolderId {
    every other: Text {
      (other_id == id and other == name)
        or @entry(other_id, other) == (old self).entry(other_id, other)
    }
  }
}

// Gives a free name to the node that has none.
fn Tree.enter(edit self, store: Store, id: FolderId, name: Str, node: Node) {
  proved require @is_sound_but_for(store, node, id) and @entry(id, name) is none
  claim @is_sound(store)

  @folders[id].entries[name] = node
  @homes = proof_only(@homes.with_entry(node, Home { folder: id, name }))
}

// Returns what should have a node's name, now that the server lists this entry under it.
fn Tree.update(edit self, edit store: Store, parent: FolderId, node: Node, entry: Entry) -> Node {
  proved require @is_sound_around(store, parent) and @is_at(store, node, parent, entry.name())
  claim keeps_notes_and_editions(old store, store)
  claim @is_sound_around(store, parent) and @is_at(store, result, parent, entry.name())
  claim @spares_older(store, old self, old store, parent)
  claim @adds_no_leftovers(old self)
  claim result == node or not @has(store, node)
  claim every other: Node {
    if other != node and (old self).parent(other) == parent and (old self).has(old store, other) {
      @has(store, other) and @home(other) == (old self).home(other)
    }
  }

  claim every other: Node {
    if other != result and @has(store, other) {
      (old self).has(old store, other) and @home(other) == (old self).home(other)
    }
  }

  if @is_same(store, parent, node, entry) {
    if node is :file(id) { store.mark_current(id) }
    return node
  }

  // A folder that was set aside only shares a name with the entry, which replaces none of its
  // files.
  is_set_aside =
    node is :folder(folder) and @folders[folder].path != join(@folders[parent].path, entry.name())
  was_pinned = node is :file(id) and store.files[id].is_pinned
  @retire(edit store, node, if is_set_aside { :withdrawn } else { :replaced })
  if @has(store, node) { return node }

  placeholder = @add(edit store, parent, entry)
  if was_pinned and placeholder is :file(id) { store.set_pinned([id], true) }
  placeholder
}

// Whether a node is the very folder or edition that an entry describes.
fn Tree.is_same(self, store: Store, parent: FolderId, node: Node, entry: Entry) -> Bool {
  proved require @folders.has(parent) and @has(store, node)

  path = join(@folders[parent].path, entry.name())
  match node {
    :folder(id) => entry is :folder(_) and @folders[id].path == path
    :file(id) => {
      file = store.files[id]
      entry is :file(_, edition) and file.edition == edition and file.path == path
    }
  }
}

// Removes what's at or below a node, apart from the files that the student relies on and the
// folders that lead to them.
fn Tree.retire(edit self, edit store: Store, node: Node, removal: Removal) {
  proved require @has_good_entries(store) and @has(store, node) and Int(@parent(node)) >= 0
  claim keeps_notes_and_editions(old store, store)
  claim every id, file in old store.files { file.notes.is_empty() or store.files.has(id) }
  claim if removal == :withdrawn { keeps_last_copies(old store, store) }
  claim @adds_no_leftovers(old self)
  claim @is_pruned(store, old self, old store, node)
  claim if (old self).is_sound_around(old store, @parent(node)) {
    @is_sound_around(store, @parent(node))
  }

  Subtree { files, folders } = @subtree(store, node)
  for at, id in files {
    invariant keeps_notes_and_editions(old store, store)
    invariant every other: FileId {
      if store.files.has(other) { (old store).files.has(other) }
    }

    invariant every other: FileId {
      if (old store).files.has(other) { store.files.has(other) or files[..at].has(other) }
    }

    invariant every other: FileId {
      files[..at].has(other) or identical(store.files.get(other), (old store).files.get(other))
    }

    invariant if removal == :withdrawn { keeps_last_copies(old store, store) }

    store.retire(id, removal)
  }

  for at, id in reverse folders {
    invariant identical(@homes, old @homes) and @adds_no_leftovers(old self)
    invariant every other: FolderId {
      folders[at..].has(other) or identical(@folders.get(other), (old @folders).get(other))
    }

    invariant every done in at..folders.size { @is_tidied(store, old self, folders[done], node) }

    prove every done in at + 1..folders.size { @parent(:folder(id)) != folders[done] }
    @touch(id)
    kept = @folders[id].entries.filter((_, child) => @has(store, child))
    if kept.is_empty() {
      @folders.swap_remove(id)
    } else if kept.size < @folders[id].entries.size {
      @folders[id].entries = kept
      @folders[id].is_remnant = true
    }
  }
}

// Makes a placeholder for an entry in a folder's listing.
fn Tree.add(edit self, edit store: Store, parent: FolderId, entry: Entry) -> Node {
  proved require @folders.has(parent)
  claim keeps_notes_and_editions(old store, store)
  claim @adds_no_leftovers(old self)
  claim not (old self).has(old store, result) and @is_at(store, result, parent, entry.name())
  claim every other: Node {
    other == result
      or (@has(store, other) == (old self).has(old store, other)
        and @home(other) == (old self).home(other))
  }

  claim every id: FolderId {
    every name: Text { @entry(id, name) == (old self).entry(id, name) }
  }

  claim identical(@folders.get(parent), (old @folders).get(parent))

  path = join(@folders[parent].path, entry.name())
  node: Node = if entry is :file(_, edition) {
    :file(store.add(path, edition))
  } else {
    id = FolderId(@next_id)
    @next_id += 1
    @folders[id] = Folder { path }
    :folder(id)
  }

  @homes = proof_only(@homes.with_entry(node, Home { folder: parent, name: entry.name() }))
  node
}

fn join(folder: Str, name: Str) -> Text {
  if folder.is_empty() { name } else { "{folder}/{name}" }
}

// Whether a path is a folder's, and then one more name.
fn is_inside(path: Str, folder: Str) -> Bool {
  name = path.cut_last('/').1 else path
  remote.is_name(name) and path == join(folder, name)
}
