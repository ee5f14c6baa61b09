// Finds what a pin covers, and visits the folders among it.

part of tree

// Folders that link to each other have a vast number of paths, even within the limit on depth.
const max_pinned_folders = 10_000

// What's known to be at or below a node, split into what its pin covers and the rest.
pub data Coverage { covered: Subtree, left_out: Subtree }

pub fn Tree.coverage(self, store: Store, node: Node) -> Coverage {
  proved require @has_good_entries(store) and @has(store, node)
  claim result.covered.has(node) and @is_closed(result.covered, :covered)
  claim @has_each_once(store, result.covered) and @has_each_once(store, result.left_out)
  claim every other: Node {
    not (result.covered.has(other) and result.left_out.has(other))
  }

  (covered, leftovers) = @walk(store, node, :covered)
  var left_out = Subtree {}
  for at, leftover in leftovers {
    // No file is taken twice, which is why their space can be added up without overflow.
    invariant @has_each_once(store, left_out) and @hangs_from(left_out, leftovers[..at], covered)

    inside = @subtree(store, leftover)
    prove every other: Node {
      if inside.has(other) { not covered.has(other) and not left_out.has(other) }
    } by {
      @lies_apart(store, covered, node, left_out, leftovers, at, inside, other)
    }

    prove every id in inside.files { inside.has(:file(id)) and not left_out.has(:file(id)) }
    left_out.files.extend(inside.files)
    left_out.folders.extend(inside.folders)
  }

  Coverage { covered, left_out }
}

// Visits the folders that a node's pin covers, depth first, and passes over those that are gone. It
// stops as soon as it knows of more than a pin may cover.
pub fn Tree.visit_covered(edit self, edit store: Store, top_node: Node) fails Problem {
  proved require @is_sound(store) and @has(store, top_node)
  claim keeps_notes_and_editions(old store, store)
  claim @is_sound(store)
  claim @adds_no_leftovers(old self)
  claim @has(store, top_node)
  claim Course.list.calls.size <= 10_000

  // Only a folder that's gone is passed over. Any other failure of a listing ends the call.
  claim before remote.list(_) { remote.only_gone_so_far() }
  claim every remote.list(_) failed problem {
    problem is :gone(_) or (fails failure and failure == problem)
  }

  :folder(first) = top_node else return
  known = @covered_folders(store, first)
  var waiting = List<FolderId>(), count = known.size

  // The last one to be pushed is visited first, so this keeps them in the order they were found.
  for at, id in reverse known {
    invariant waiting.size <= known.size - at and every other in waiting { @folders.has(other) }

    if not @folders[id].is_visited { waiting.push(id) }
  }

  while waiting.pop() is some(id) {
    invariant keeps_notes_and_editions(old store, store) and @is_sound(store)
    invariant @adds_no_leftovers(old self)
    invariant @has(store, top_node) and every other in waiting { @has(store, :folder(other)) }
    invariant Course.list.calls.size + waiting.size <= count <= max_pinned_folders

    @visit(edit store, id) catch :gone(_) { continue }
    inside = @covered_subfolders(store, id)
    count += inside.size
    if count > max_pinned_folders { fail :too_many_folders }
    waiting.append(inside)
  }
}

// Returns the known folders that a pin of this one covers, in the order that it visits them. Unlike
// coverage, it stops at the limit, however many more there are.
fn Tree.covered_folders(self, store: Store, first: FolderId) -> List<FolderId> fails Problem {
  proved require @has_good_entries(store) and @folders.has(first)
  claim if succeeds {
    result.size <= max_pinned_folders and every id in result { @folders.has(id) }
  }

  var found = List<FolderId>(), waiting: List<FolderId> = [first]
  while waiting.pop() is some(id) {
    invariant every other in found { @folders.has(other) }
    invariant every other in waiting { @folders.has(other) }
    decreases max_pinned_folders - found.size

    if found.size == max_pinned_folders { fail :too_many_folders }
    found.push(id)
    waiting.append(@covered_subfolders(store, id))
  }

  found
}

// Returns the folders in a folder that its pin covers.
fn Tree.covered_subfolders(self, store: Store, id: FolderId) -> List<FolderId> {
  proved require @has_good_entries(store) and @folders.has(id)
  claim every inside in result { @folders.has(inside) }

  folder = @folders[id]
  var found = List<FolderId>()
  for name, child in folder.entries {
    invariant every inside in found { @folders.has(inside) }

    prove @entry(id, name) == child
    if child is :folder(inside) and Reach.covered.takes_in(folder, name) { found.push(inside) }
  }

  found
}

// Returns the path of the first of these folders that lacks some of its entries.
pub fn Tree.first_incomplete(self, ids: [FolderId]) -> Str? {
  proved require every id in ids { @folders.has(id) }

  @folders[try ids.first_where(id => not @folders[id].is_visited or @folders[id].is_half_lost)].path
}

// Whether each node that's left out is one of these leftovers or below one, and isn't covered.
spec fn Tree.hangs_from(self, left_out: Subtree, leftovers: [Node], covered: Subtree) -> Bool {
  every node: Node {
    if left_out.has(node) {
      not covered.has(node) and (leftovers.has(node) or left_out.has(:folder(@parent(node))))
    }
  }
}

// What's inside one leftover is neither covered nor inside an earlier one.
proof fn Tree.lies_apart(
  self,
  store: Store,
  covered: Subtree,
  first: Node,
  left_out: Subtree,
  leftovers: [Node],
  at: Size,
  inside: Subtree,
  node: Node,
) {
  require @is_laid_out(store, covered, first) and @are_just_outside(store, covered, leftovers)
  require at < leftovers.size and @hangs_from(left_out, leftovers[..at], covered)
  require @is_laid_out(store, inside, leftovers[at])
  claim if inside.has(node) { not covered.has(node) and not left_out.has(node) }
  decreases Int(@parent(node)) + 1

  if inside.has(node) and node != leftovers[at] {
    @lies_apart(store, covered, first, left_out, leftovers, at, inside, :folder(@parent(node)))
  }
}
