// Brings folders into line with the server's listings, and clears away what it no longer has.

part of tree

// Lists a folder again, and each visited folder below it that the server still has.
pub fn Tree.refresh(edit self, edit store: Store, first: FolderId) fails Problem {
  proved require @is_sound(store) and @folders.has(first)
  claim keeps_notes_and_editions(old store, store)
  claim @is_sound(store)

  // Only a folder that's gone is passed over. Any other failure of a listing ends the call.
  claim before remote.list(_) { remote.only_gone_so_far() }
  claim every remote.list(_) failed problem {
    problem is :gone(_) or (fails failure and failure == problem)
  }

  var waiting: List<FolderId> = [first], first_gone: Text? = none
  while waiting.pop() is some(id) {
    invariant keeps_notes_and_editions(old store, store) and @is_sound(store)
    invariant every other in waiting { @folders.has(other) }
    invariant @is_in_parent_order(waiting)

    // A folder that the server has dropped mustn't hold up the others.
    listing = remote.list(@folders[id].path) catch :gone(path) {
      if first_gone is none { first_gone = path }
      continue
    }

    @merge(edit store, id, listing)
    for entry in listing {
      invariant every other in waiting {
        @folders.has(other) and Int(@parent(:folder(other))) <= Int(id)
      }

      invariant @is_in_parent_order(waiting)

      node = @folders[id].entries[entry.name()]
      if node is :folder(child)
          and @folders[child].is_visited
          and @removal_of(store, id, node, entry) is none {
        waiting.push(child)
      }
    }
  }

  if first_gone is some(path) { fail :gone(path) }
}

// Brings a folder's entries into line with the server's listing.
fn Tree.merge(edit self, edit store: Store, id: FolderId, listing: [Entry]) {
  proved require @is_sound(store) and @folders.has(id) and remote.has_distinct_names(listing)
  claim keeps_notes_and_editions(old store, store)
  claim @is_sound(store)
  claim @spares_older(store, old self, old store, id)
  claim every entry in listing { @entry(id, entry.name()) is not none }
  claim (old @folders)[id].is_visited or @spares_all(store, old self, old store)

  // An entry is only taken to be replaced if the server lists its name.
  claim before Tree.retire(node: retired, removal: why) {
    why == :withdrawn or any entry in listing { (old self).entry(id, entry.name()) == retired }
  }

  // The folder's leftovers are just the entries that it still has and the server doesn't list.
  claim every name: Text {
    @is_leftover(id, name)
      == (@entry(id, name) is not none and every entry in listing { entry.name() != name })
  }

  claim every other_id: FolderId {
    every name: Text {
      if @is_leftover(other_id, name) and not (old self).is_leftover(other_id, name) {
        other_id == id and (old self).entry(id, name) is not none
      }
    }
  }

  @before_change(id)
  before = replace(edit @folders[id].entries, Map())
  var entries = Map<Text, Node>()
  for at, entry in listing {
    invariant keeps_notes_and_editions(old store, store)
    invariant @is_sound_around(store, id) and @spares_older(store, old self, old store, id)
    invariant every name: Text {
      entries.has(name) == any done in listing[..at] { done.name() == name }
    }

    invariant @is_held_by(store, id, entries, SpecMap.of(before))
    invariant @adds_no_leftovers(old self)
    invariant if before.is_empty() { @spares_all(store, old self, old store) }

    entries[entry.name()] = if before.get(entry.name()) is some(node) {
      @update(edit store, id, node, entry)
    } else {
      @add(edit store, id, entry)
    }
  }

  var leftovers = Set<Text>()
  for name, node in before {
    invariant keeps_notes_and_editions(old store, store)
    invariant @is_sound_around(store, id) and @spares_older(store, old self, old store, id)
    invariant every entry in listing { entries.has(entry.name()) }
    invariant every other: Text {
      leftovers.has(other)
          == (entries.has(other) and every entry in listing { entry.name() != other })
        and if leftovers.has(other) { before.has(other) }
    }

    invariant @is_held_by(store, id, entries, _rest)
    invariant @adds_no_leftovers(old self)
    invariant if before.is_empty() { @spares_all(store, old self, old store) }

    if entries.has(name) { continue }
    @retire(edit store, node, :withdrawn)
    if @has(store, node) {
      entries[name] = node
      leftovers.add(name)
    }
  }

  @folders[id].is_visited = true
  @folders[id].entries = entries
  @folders[id].is_half_lost = false
  @folders[id].leftovers = leftovers
}

// Returns what should have a node's name, now that the server lists this entry under it.
fn Tree.update(edit self, edit store: Store, parent: FolderId, node: Node, entry: Entry) -> Node {
  proved require @is_sound_around(store, parent) and @is_at(store, node, parent, entry.name())
  claim keeps_notes_and_editions(old store, store)
  claim @is_sound_around(store, parent) and @is_at(store, result, parent, entry.name())
  claim @spares_older(store, old self, old store, parent)
  claim @adds_no_leftovers(old self)
  claim result == node or not @has(store, node)
  claim every other: Node {
    if other != node and (old self).parent(other) == parent and (old self).has(old store, other) {
      @has(store, other) and @home(other) == (old self).home(other)
    }
  }

  claim every other: Node {
    if other != result and @has(store, other) {
      (old self).has(old store, other) and @home(other) == (old self).home(other)
    }
  }

  removal = @removal_of(store, parent, node, entry) else {
    if node is :file(id) { store.mark_current(id) }
    return node
  }

  was_pinned = node is :file(id) and store.files[id].is_pinned
  @retire(edit store, node, removal)
  if @has(store, node) { return node }

  placeholder = @add(edit store, parent, entry)
  if was_pinned and placeholder is :file(id) { store.set_pinned([id], true) }
  placeholder
}

// Says why a node is due to be removed, now that the server lists this entry under its name. It
// returns none if the node is the very folder or edition that the entry describes.
fn Tree.removal_of(self, store: Store, parent: FolderId, node: Node, entry: Entry) -> Removal? {
  proved require @folders.has(parent) and @has(store, node)

  // What's set aside keeps the path that it came from. If it's a folder, the entry replaces none of
  // its files. But a file is replaced by whatever has its name, even if it was set aside.
  path = join(@folders[parent].path, entry.name())
  match node {
    :folder(id) => {
      if @folders[id].path != path { return :set_aside }
      if entry is :folder(_) { return none }
    }
    :file(id) => {
      file = store.files[id]
      if entry is :file(_, edition) and file.edition == edition and file.path == path {
        return none
      }
    }
  }

  :replaced
}

// Removes what's at or below a node, apart from the files that the student relies on and the
// folders that lead to them.
fn Tree.retire(edit self, edit store: Store, node: Node, removal: Removal) {
  proved require @has_good_entries(store) and @has(store, node) and Int(@parent(node)) >= 0
  claim keeps_notes_and_editions(old store, store)
  claim every id, file in old store.files { file.notes.is_empty() or store.files.has(id) }
  claim if removal != :replaced { keeps_last_copies(old store, store) }
  claim @adds_no_leftovers(old self)
  claim @is_pruned(store, old self, old store, node)
  claim if (old self).is_sound_around(old store, @parent(node)) {
    @is_sound_around(store, @parent(node))
  }

  Subtree { files, folders } = @subtree(store, node)
  for at, id in files {
    invariant keeps_notes_and_editions(old store, store)
    invariant every other: FileId {
      if store.files.has(other) { (old store).files.has(other) }
    }

    invariant every other: FileId {
      if (old store).files.has(other) { store.files.has(other) or files[..at].has(other) }
    }

    invariant every other: FileId {
      files[..at].has(other) or identical(store.files.get(other), (old store).files.get(other))
    }

    invariant if removal != :replaced { keeps_last_copies(old store, store) }

    store.retire(id, removal)
  }

  for at, id in reverse folders {
    invariant identical(@homes, old @homes) and @adds_no_leftovers(old self)
    invariant every other: FolderId {
      folders[at..].has(other) or identical(@folders.get(other), (old @folders).get(other))
    }

    invariant every done in at..folders.size { @is_tidied(store, old self, folders[done], node) }

    prove every done in at + 1..folders.size { @parent(:folder(id)) != folders[done] }
    @before_change(id)
    kept = @folders[id].entries.filter((_, child) => @has(store, child))
    if kept.is_empty() {
      @folders.swap_remove(id)
    } else if kept.size < @folders[id].entries.size {
      @folders[id].entries = kept
      @folders[id].is_half_lost = true
    }
  }
}
