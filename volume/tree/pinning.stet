// Finds what a pin covers, and visits the folders among it.

part of tree

// Folders that link to each other have a vast number of paths, even within the limit on depth.
const max_pinned_folders = 10_000

// Visits every folder at or below a node, apart from the leftovers below it and the folders that
// the server has dropped. It stops as soon as it knows of more than a pin may cover.
pub fn Tree.visit_all(edit self, edit store: Store, top_node: Node) fails Problem {
  proved require @is_sound(store) and @has(store, top_node)
  claim keeps_notes_and_editions(old store, store)
  claim @is_sound(store)
  claim @adds_no_leftovers(old self)
  claim @has(store, top_node)
  claim Course.list.calls.size <= 10_000

  // Only a folder that's gone is passed over. Any other failure of a listing ends the call.
  claim before remote.list(_) { remote.only_gone_so_far() }
  claim every remote.list(_) failed problem {
    problem is :gone(_) or (fails failure and failure == problem)
  }

  :folder(first) = top_node else return
  known = @covered_folders(store, first)
  var waiting = List<FolderId>(), count = known.size
  for at, id in reverse known {
    invariant waiting.size <= known.size - at and every other in waiting { @folders.has(other) }

    if not @folders[id].is_visited { waiting.push(id) }
  }

  while waiting.pop() is some(id) {
    invariant keeps_notes_and_editions(old store, store) and @is_sound(store)
    invariant @adds_no_leftovers(old self)
    invariant @has(store, top_node) and every other in waiting { @has(store, :folder(other)) }
    invariant Course.list.calls.size + waiting.size <= count <= max_pinned_folders

    @visit(edit store, id) catch :gone(_) { continue }
    inside = @subfolders(store, id)
    count += inside.size
    if count > max_pinned_folders { fail :too_many_folders }
    waiting.append(inside)
  }
}

// Returns the known folders that a pin of this one covers, depth first.
fn Tree.covered_folders(self, store: Store, first: FolderId) -> List<FolderId> fails Problem {
  proved require @has_good_entries(store) and @folders.has(first)
  claim if succeeds {
    result.size <= max_pinned_folders and every id in result { @folders.has(id) }
  }

  var found = List<FolderId>(), waiting: List<FolderId> = [first]
  while waiting.pop() is some(id) {
    invariant every other in found { @folders.has(other) }
    invariant every other in waiting { @folders.has(other) }
    decreases max_pinned_folders - found.size

    if found.size == max_pinned_folders { fail :too_many_folders }
    found.push(id)
    waiting.append(@subfolders(store, id))
  }

  found
}

// Returns the folders in a folder, apart from its leftovers.
fn Tree.subfolders(self, store: Store, id: FolderId) -> List<FolderId> {
  proved require @has_good_entries(store) and @folders.has(id)
  claim every inside in result { @folders.has(inside) }

  folder = @folders[id]
  var found = List<FolderId>()
  for name, child in folder.entries {
    invariant every inside in found { @folders.has(inside) }

    prove @entry(id, name) == child
    if child is :folder(inside) and not folder.leftovers.has(name) { found.push(inside) }
  }

  found
}

// Returns the leftovers in a subtree's folders, and all that's inside them.
pub fn Tree.passed_over(self, store: Store, found: Subtree) -> Set<Node> {
  proved require @has_good_entries(store) and every id in found.folders { @folders.has(id) }
  claim @are_left_over(found, result)

  // One pass is enough, since each folder comes before the ones inside it.
  var nodes = Set<Node>()
  for id in found.folders {
    invariant @are_left_over(found, nodes)

    folder = @folders[id]
    is_inside = nodes.has(:folder(id))
    if not is_inside and folder.leftovers.is_empty() { continue }
    for name, child in folder.entries {
      invariant @are_left_over(found, nodes) and (not is_inside or nodes.has(:folder(id)))

      prove @entry(id, name) == child
      if is_inside or folder.leftovers.has(name) { nodes.add(child) }
    }
  }

  nodes
}

// Returns the path of the first of these folders that lacks some of its entries.
pub fn Tree.first_incomplete(self, ids: [FolderId]) -> Str? {
  proved require every id in ids { @folders.has(id) }

  @folders[try ids.first_where(id => not @folders[id].is_visited or @folders[id].is_half_lost)].path
}
