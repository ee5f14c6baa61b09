// Checks that the folders in a save make a tree, since its bytes may be anything.

part of tree

// Makes a tree of the folders in a save. It returns none unless each of them and each of the
// store's files can be reached from the top in just one way, and has a name and a path that a
// listing could have given it.
pub fn Tree.of(take folders: Map<FolderId, Folder>, store: Store) -> Tree? {
  claim if result is some(tree) { tree.is_sound(store) }

  if not (try folders.get(top)).path.is_empty() { return none }
  var next_id = 0, listed = Set<Node>()
  spec var homes = SpecMap<Node, Home>()
  for id, folder in folders {
    invariant every other, done in folders {
      _rest.has(other)
        or (0 <= Int(other) < next_id
          and (done.is_visited or done.entries.is_empty())
          and every name, node in done.entries { homes.get(node) == Home { folder: other, name } })
    }

    invariant are_homes(homes, listed, folders, store)

    next_id = max(next_id, (try Size.of(Int(id))) + 1)
    if not folder.is_visited and not folder.entries.is_empty() { return none }
    spec earlier = homes
    for name, node in folder.entries {
      invariant are_homes(homes, listed, folders, store)
      invariant every other: Node {
        not earlier.has(other) or homes.get(other) == earlier.get(other)
      }

      invariant every done, other in folder.entries {
        _rest.has(done) or homes.get(other) == Home { folder: id, name: done }
      }

      path: Str = match node {
        :file(file) => (try store.files.get(file)).path
        :folder(child) if Int(child) > Int(id) => (try folders.get(child)).path
        :folder(_) => return none
      }

      if not remote.is_name(name) or not is_inside(path, folder.path) { return none }
      if not listed.add(node) { return none }
      spec homes = homes.with_entry(node, Home { folder: id, name })
    }
  }

  if folders.any((id, _) => id != top and not listed.has(:folder(id))) { return none }
  if store.files.any((id, _) => not listed.has(:file(id))) { return none }
  Tree { folders, next_id, homes: proof_only(homes) }
}

// Whether a path is a folder's, and then one more name.
fn is_inside(path: Str, folder: Str) -> Bool {
  name = path.cut_last('/').1 else path
  remote.is_name(name) and path == join(folder, name)
}

// Whether just the listed nodes have homes, each of them exists, and its home leads to it.
spec fn are_homes(
  homes: SpecMap<Node, Home>,
  listed: Set<Node>,
  folders: Map<FolderId, Folder>,
  store: Store,
) -> Bool {
  every node: Node {
    homes.has(node) == listed.has(node)
      and if homes.get(node) is some(home) {
        0 <= Int(home.folder)
          and folders.get(home.folder)?.entries.get(home.name) == node
          and match node {
            :file(id) => store.files.has(id)
            :folder(id) => folders.has(id) and Int(home.folder) < Int(id)
          }
      }
  }
}
