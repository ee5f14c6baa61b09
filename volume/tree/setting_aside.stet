// Renames an entry that has notes, so that the server's latest can have its name.

part of tree

// Renames an entry that has notes, and gives its name to whatever the server lists under it now.
pub fn Tree.set_aside(edit self, edit store: Store, id: FolderId, name: Str, new_name: Str)
    fails Problem {
  proved require @is_sound(store) and @folders.has(id)
  claim keeps_notes_and_editions(old store, store)
  claim @is_sound(store)
  claim if succeeds { @is_leftover(id, new_name) and not @is_leftover(id, name) }
  claim every other_id: FolderId {
    every other: Text {
      if @is_leftover(other_id, other) and not (old self).is_leftover(other_id, other) {
        succeeds and other_id == id and other == new_name
      }
    }
  }

  node = @folders[id].entries.get(name) else fail :not_found
  below = @subtree(store, node)
  workbook =
    below.files.first_where(file => not store.files[file].notes.is_empty()) else fail :no_notes
  if not remote.is_name(new_name) { fail :bad_name }
  if @folders[id].entries.has(new_name) { fail :name_taken }
  listing = remote.list(@folders[id].path)
  if listing.any(entry => entry.name() == new_name) { fail :name_taken }

  @before_change(id)
  @retire(edit store, node, :set_aside)

  // The workbook's notes keep it, and so the node that leads to it is still there to be renamed.
  proof @keeps_way_to(store, old self, old store, below, node, :file(workbook))
  prove @is_sound(store) and @entry(id, name) == node and @entry(id, new_name) is none
  @vacate(edit store, id, name, listing)
  @enter(store, id, new_name, node)
  @folders[id].leftovers.swap_remove(name)
  @folders[id].leftovers.add(new_name)
}

// Gives a name to whatever the server lists under it, which leaves the name's old node without one.
fn Tree.vacate(edit self, edit store: Store, id: FolderId, name: Str, listing: [Entry]) {
  proved require @is_sound(store) and @entry(id, name) is not none
  claim keeps_notes_and_editions(old store, store)
  claim @adds_no_leftovers(old self)
  claim (old self).entry(id, name) is some(node) and @is_sound_but_for(store, node, id)
  claim every other: Text {
    other == name or @entry(id, other) == (old self).entry(id, other)
  }

  if listing.first_where(entry => entry.name() == name) is some(entry) {
    placeholder = @add(edit store, id, entry)
    @folders[id].entries[name] = placeholder
  } else {
    @folders[id].entries.retain((other, _) => other != name)
  }

  prove every other_id: FolderId {
    every other: Text {
      (other_id == id and other == name)
        or @entry(other_id, other) == (old self).entry(other_id, other)
    }
  }
}

// Gives a free name to the node that has none.
fn Tree.enter(edit self, store: Store, id: FolderId, name: Str, node: Node) {
  proved require @is_sound_but_for(store, node, id) and @entry(id, name) is none
  claim @is_sound(store)

  @folders[id].entries[name] = node
  @homes = proof_only(@homes.with_entry(node, Home { folder: id, name }))
}
