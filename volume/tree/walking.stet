// Collects what's known to be at or below a node.

part of tree

// The files and folders at or below a node. Each folder comes before the ones inside it.
pub data Subtree { files: List<FileId> = [], folders: List<FolderId> = [] }

pub spec fn Subtree.has(self, node: Node) -> Bool {
  match node {
    :file(id) => @files.has(id)
    :folder(id) => @folders.has(id)
  }
}

fn Subtree.add(edit self, node: Node) {
  match node {
    :file(id) => @files.push(id)
    :folder(id) => @folders.push(id)
  }
}

// Whether a subtree has everything that's in its folders.
pub spec fn Tree.is_closed(self, found: Subtree) -> Bool {
  every id in found.folders {
    every name: Text {
      if @entry(id, name) is some(child) { found.has(child) }
    }
  }
}

pub proof fn Tree.stays_inside(self, found: Subtree, from: Node, names: [Text]) {
  require @is_closed(found) and found.has(from)
  claim if @follow(from, names) is some(node) { found.has(node) }

  if not names.is_empty() { @stays_inside(found, from, names[..names.size - 1]) }
}

// Returns what's known to be at or below a node, without calling the server.
pub fn Tree.subtree(self, store: Store, node: Node) -> Subtree {
  proved require @has_good_entries(store) and @has(store, node)
  claim @is_laid_out(store, result, node)
  claim if node is :file(id) { result.files == [id] }
  claim result.has(node) and @is_closed(result)
  claim every id in result.files { store.files.has(id) }
  claim every id in result.folders { @folders.has(id) }

  var found = Subtree {}, next = 0
  found.add(node)
  while next < found.folders.size {
    invariant 0 <= next <= found.folders.size and found.has(node)
    invariant every id in found.folders[..next] {
      every name: Text {
        if @entry(id, name) is some(child) { found.has(child) }
      }
    }

    invariant @is_laid_out(store, found, node)
    invariant every other: Node {
      if found.has(other) { other == node or found.folders[..next].has(@parent(other)) }
    }

    decreases max(@next_id - next, 0)

    proof pigeonhole_in_range(found.folders, id => Int(id), 0, @next_id)
    spec earlier = found
    id = found.folders[next]
    entries = @folders[id].entries
    for _, child in entries {
      invariant earlier.folders.is_prefix_of(found.folders)
        and earlier.files.is_prefix_of(found.files)
      invariant @is_laid_out(store, found, node)
      invariant every name, other in entries { _rest.has(name) != found.has(other) }
      invariant every other: Node {
        if found.has(other) { earlier.has(other) or @parent(other) == id }
      }

      found.add(child)
    }

    next += 1
  }

  prove every id in found.files { found.has(:file(id)) and store.files.has(id) }
  prove every id in found.folders { found.has(:folder(id)) and @folders.has(id) }
  found
}
