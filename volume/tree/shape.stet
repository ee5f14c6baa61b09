// What keeps a Tree in shape, for proofs. None of this is built. A folder is older than another if
// its id is lower, so everything below a folder is held by it or by newer ones.

part of tree

// The one folder that holds a node, and the name that it has there.
data Home { folder: FolderId, name: Text }

// The top folder's is in a folder that doesn't exist.
spec fn Tree.home(self, node: Node) -> Home {
  @homes.get(node) else Home { folder: FolderId(-1), name: "" }
}

spec fn Tree.parent(self, node: Node) -> FolderId { @home(node).folder }

spec fn Tree.is_at(self, store: Store, node: Node, id: FolderId, name: Str) -> Bool {
  @has(store, node) and @parent(node) == id and @home(node).name == name
}

// Every entry leads to something that exists, and that no other entry leads to.
pub spec fn Tree.has_good_entries(self, store: Store) -> Bool {
  every id: FolderId {
    every name: Text {
      if @entry(id, name) is some(node) { @is_at(store, node, id, name) }
    }
  }
}

spec fn Tree.is_listed(self, node: Node) -> Bool {
  node == :folder(top) or @entry(@parent(node), @home(node).name) == node
}

// No entry dangles, and no file or folder has been left without one.
pub spec fn Tree.is_sound(self, store: Store) -> Bool {
  @has_good_entries(store) and every node: Node {
    if @has(store, node) { @is_listed(node) }
  }
}

// The same, while one folder's entries have been taken out to be merged with a listing.
spec fn Tree.is_sound_around(self, store: Store, open: FolderId) -> Bool {
  @folders.get(open) is some(folder)
    and folder.entries.is_empty()
    and @has_good_entries(store)
    and every node: Node {
      if @has(store, node) { @is_listed(node) or @parent(node) == open }
    }
}

// The same, while one node in a folder is between two names.
spec fn Tree.is_sound_but_for(self, store: Store, nameless: Node, id: FolderId) -> Bool {
  @folders.get(id) is some(folder)
    and folder.is_visited
    and @has(store, nameless)
    and @parent(nameless) == id
    and @has_good_entries(store)
    and every node: Node {
      if @has(store, node) { @is_listed(node) == (node != nameless) }
    }
}

// Whether each node that was in an older folder than this one is still there, under the same name.
spec fn Tree.spares_older(self, store: Store, was: Tree, was_store: Store, id: FolderId) -> Bool {
  every node: Node {
    if was.has(was_store, node) and Int(was.parent(node)) < Int(id) {
      @has(store, node) and @home(node) == was.home(node)
    }
  }
}

spec fn Tree.spares_all(self, store: Store, was: Tree, was_store: Store) -> Bool {
  every node: Node {
    if was.has(was_store, node) { @has(store, node) }
  }
}

// Merging the last of such a list of folders can't remove the others, by spares_older.
spec fn Tree.is_in_parent_order(self, ids: [FolderId]) -> Bool {
  every j in 0..ids.size {
    every i in 0..j {
      Int(@parent(:folder(ids[i]))) <= Int(@parent(:folder(ids[j])))
    }
  }
}

// Whether the nodes that belong in a folder are those in placed, and for other names those in rest.
spec fn Tree.is_held_by(
  self,
  store: Store,
  id: FolderId,
  placed: Map<Text, Node>,
  rest: SpecMap<Text, Node>,
) -> Bool {
  (every name: Text {
    if (placed.get(name) else rest.get(name)) is some(node) { @is_at(store, node, id, name) }
  })
    and every node: Node {
      if @has(store, node) and @parent(node) == id {
        (placed.get(@home(node).name) else rest.get(@home(node).name)) == node
      }
    }
}

// Whether a folder has lost just the entries whose nodes have gone, apart from one that's spared.
spec fn Tree.is_tidied(self, store: Store, was: Tree, id: FolderId, spared: Node) -> Bool {
  every name: Text {
    if was.entry(id, name) is some(child) and (child == spared or @has(store, child)) {
      @entry(id, name) == child
    } else {
      @entry(id, name) is none
    }
  }
}

// Whether nothing was added or moved, and all that went was a node or what's in newer folders than
// it is. The node's own entry is left for the caller to deal with.
spec fn Tree.is_pruned(self, store: Store, was: Tree, was_store: Store, first: Node) -> Bool {
  identical(@homes, was.homes)
    and was.spares_all(was_store, self, store)
    and (every id: FolderId { @is_tidied(store, was, id, first) })
    and every node: Node {
      if was.has(was_store, node) and not @has(store, node) {
        node == first or Int(@parent(node)) > Int(@parent(first))
      }
    }
}

// If anything below a node outlives its pruning, so does the node.
proof fn Tree.keeps_way_to(
  self,
  store: Store,
  was: Tree,
  was_store: Store,
  found: Subtree,
  first: Node,
  node: Node,
) {
  require @is_pruned(store, was, was_store, first) and was.is_laid_out(was_store, found, first)
  require found.has(node) and @has(store, node)
  claim @has(store, first)
  decreases Int(@parent(node)) + 1

  if node != first {
    @keeps_way_to(store, was, was_store, found, first, :folder(@parent(node)))
  }
}

// Whether a subtree has a node and only what's below it, with nothing twice, and with each folder
// before the ones inside it.
pub spec fn Tree.is_laid_out(self, store: Store, found: Subtree, first: Node) -> Bool {
  (every node: Node {
    if found.has(node) {
      @has(store, node)
        and (node == first
          or (node != :folder(top) and @is_listed(node) and found.folders.has(@parent(node))))
    }
  })
    and (every id in found.folders { Int(id) > Int(@parent(first)) })
    and (every j in 0..found.files.size {
      every i in 0..j { found.files[i] != found.files[j] }
    })
    and every j in 0..found.folders.size {
      every i in 0..j {
        found.folders[i] != found.folders[j]
          and @parent(:folder(found.folders[i])) != found.folders[j]
      }
    }
}

// The names that lead from the top to a node.
pub spec fn Tree.route(self, node: Node) -> [Text] {
  decreases Int(@parent(node)) + 1

  if Int(@parent(node)) < 0 { [] } else { @route(:folder(@parent(node))) + [@home(node).name] }
}

pub proof fn Tree.route_arrives(self, store: Store, node: Node) {
  require @is_sound(store) and @has(store, node)
  claim @follow(:folder(top), @route(node)) == node
  decreases Int(@parent(node)) + 1

  if node != :folder(top) { @route_arrives(store, :folder(@parent(node))) }
}
