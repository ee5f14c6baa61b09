// Collects what's known to be at or below a node, without calling the server.

part of tree

// Files and folders that a walk has found. Each folder comes before the ones inside it.
pub data Subtree { files: List<FileId> = [], folders: List<FolderId> = [] }

// A walk takes in either everything, or just what a pin covers.
pub type Reach = everything | covered

// A pin covers neither the leftovers below its folder nor what's inside them. Most folders have
// none, and asking that first is quicker than looking up each name.
fn Reach.takes_in(self, folder: Folder, name: Str) -> Bool {
  self == :everything or folder.leftovers.is_empty() or not folder.leftovers.has(name)
}

fn Subtree.add(edit self, node: Node) {
  match node {
    :file(id) => @files.push(id)
    :folder(id) => @folders.push(id)
  }
}

// Returns everything at or below a node.
pub fn Tree.subtree(self, store: Store, node: Node) -> Subtree {
  proved require @has_good_entries(store) and @has(store, node)
  claim @is_laid_out(store, result, node)
  claim if node is :file(id) { result.files == [id] }
  claim result.has(node) and @is_closed(result, :everything)
  claim every id in result.files { store.files.has(id) }
  claim every id in result.folders { @folders.has(id) }

  (found, _) = @walk(store, node, :everything)
  found
}

// Returns what's within reach of a node, breadth first, and the leftovers at which it stopped.
fn Tree.walk(self, store: Store, node: Node, reach: Reach) -> (Subtree, List<Node>) {
  proved require @has_good_entries(store) and @has(store, node)
  claim @is_laid_out(store, result.0, node) and @has_each_once(store, result.0)
  claim if node is :file(id) { result.0.files == [id] }
  claim result.0.has(node) and @is_closed(result.0, reach)
  claim @are_just_outside(store, result.0, result.1)

  var found = Subtree {}, leftovers = List<Node>(), next = 0
  found.add(node)
  while next < found.folders.size {
    invariant 0 <= next <= found.folders.size and found.has(node)
    invariant every id in found.folders[..next] { @is_walked(id, found, reach) }
    invariant @is_laid_out(store, found, node) and @are_just_outside(store, found, leftovers)
    invariant every other: Node {
      if found.has(other) or leftovers.has(other) {
        other == node or found.folders[..next].has(@parent(other))
      }
    }

    decreases max(@next_id - next, 0)

    proof pigeonhole_in_range(found.folders, id => Int(id), 0, @next_id)
    spec earlier = found
    spec earlier_leftovers = leftovers
    id = found.folders[next]
    folder = @folders[id]
    for name, child in folder.entries {
      invariant earlier.folders.is_prefix_of(found.folders)
        and earlier.files.is_prefix_of(found.files)
      invariant @is_laid_out(store, found, node) and @are_just_outside(store, found, leftovers)
      invariant every key, other in folder.entries {
        if _rest.has(key) {
          not found.has(other) and not leftovers.has(other)
        } else {
          found.has(other) or (reach == :covered and @is_leftover(id, key))
        }
      }

      invariant every other: Node {
        if found.has(other) or leftovers.has(other) {
          earlier.has(other) or earlier_leftovers.has(other) or @parent(other) == id
        }
      }

      prove @entry(id, name) == child
      if reach.takes_in(folder, name) { found.add(child) } else { leftovers.push(child) }
    }

    next += 1
  }

  prove every id in found.files { found.has(:file(id)) and store.files.has(id) }
  prove every id in found.folders { found.has(:folder(id)) and @folders.has(id) }
  (found, leftovers)
}

pub spec fn Subtree.has(self, node: Node) -> Bool {
  match node {
    :file(id) => @files.has(id)
    :folder(id) => @folders.has(id)
  }
}

// Whether all that was found exists, and no file was found twice.
pub spec fn Tree.has_each_once(self, store: Store, found: Subtree) -> Bool {
  (every id in found.files { store.files.has(id) })
    and (every id in found.folders { @folders.has(id) })
    and every j in 0..found.files.size {
      every i in 0..j { found.files[i] != found.files[j] }
    }
}

// Whether a subtree has everything that's in its folders and within reach.
pub spec fn Tree.is_closed(self, found: Subtree, reach: Reach) -> Bool {
  every id in found.folders { @is_walked(id, found, reach) }
}

spec fn Tree.is_walked(self, id: FolderId, found: Subtree, reach: Reach) -> Bool {
  every name: Text {
    if @entry(id, name) is some(child) {
      found.has(child) or (reach == :covered and @is_leftover(id, name))
    }
  }
}

// Whether these nodes all differ, and each is in one of a subtree's folders but not in the subtree.
spec fn Tree.are_just_outside(self, store: Store, found: Subtree, nodes: [Node]) -> Bool {
  (every node in nodes {
    @has(store, node) and found.folders.has(@parent(node)) and not found.has(node)
  })
    and every j in 0..nodes.size {
      every i in 0..j { nodes[i] != nodes[j] }
    }
}

// A path can only leave such a subtree through a leftover, and never if the walk took those in.
pub proof fn Tree.stays_inside(self, found: Subtree, reach: Reach, from: Node, names: [Text]) {
  require @is_closed(found, reach) and found.has(from)
  claim if @follow(from, names) is some(node) {
    found.has(node) or (reach == :covered and @meets_leftover(from, names))
  }

  if not names.is_empty() { @stays_inside(found, reach, from, names[..names.size - 1]) }
}
