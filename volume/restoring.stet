// Reads a save's parts, and builds the folders and files that they describe. The bytes may be
// anything, even if their checksums are right.

import cursor { Cursor }
import ./contents { Contents, History }
import ./file { File, check_space }
import ./parts { Part }
import ./problem { Problem }
import ./record { Place, Record, SavedFolder }
import ./store { FileId, Store }
import ./tree { Folder, FolderId, Node, Tree }

pub data Rebuilt { tree: Tree, store: Store, seal: u64, used: Size, lost: Int }

// What the records so far describe.
type Draft {
  folders: Map<FolderId, SavedFolder> = Map(),
  places: Map<Node, Place> = Map(),
  files: Map<FileId, File> = Map(),
  histories: Map<FileId, History> = Map(),
}
  claim every id, _ in @histories { @files.has(id) }

pub fn restore(bytes: [u8], capacity: Size) -> Rebuilt fails Problem {
  claim if succeeds {
    result.tree.is_sound(result.store) and result.store.capacity == capacity
  }

  claim if succeeds { result.used <= bytes.size }

  var draft = Draft {}, previous: u64? = none, last_start: Size = 0, used: Size = 0
  while used < bytes.size {
    part = match parts.read(bytes[used..], previous) {
      :complete(part) => part
      :cut_short => break
      :bad => fail :bad_save(used)
    }

    if part.is_whole { draft = Draft {} }
    if not draft.apply_part(part) { fail :bad_save(used) }
    previous = part.seal
    last_start = used
    used += part.size
  }

  seal = previous else fail :bad_save(0)
  Draft { folders, places, files, histories } = take draft
  var store = Store.of_placeholders(files, capacity) else fail :bad_save(last_start)
  listed = with_entries(folders, places) else fail :bad_save(last_start)
  var tree = Tree.of(listed, store) else fail :bad_save(last_start)
  lost = fill(edit store, histories)
  tree.mark_saved()
  Rebuilt { tree, store, seal, used, lost }
}

// Stores the files' final contents if they all fit, and returns how many bytes damage has cost.
fn fill(edit store: Store, take histories: Map<FileId, History>) -> Int fails Problem {
  proved require every id, _ in histories { store.files.has(id) }
  claim every id: FileId { store.files.has(id) == (old store).files.has(id) }
  claim store.capacity == old store.capacity

  var settled = Map<FileId, Contents>(), needed = 0, lost = 0
  for (id, history) in histories.into_list() {
    invariant every other, _ in settled { store.files.has(other) }

    contents = history.settle()
    needed = needed.checked_add(contents.space()) else fail :too_large
    lost = lost.checked_add(contents.lost().count()) else fail :too_large
    settled[id] = contents
  }

  check_space(needed, store.free_space)
  for id, contents in settled { contents.put_in(edit store, id) }

  // The save still describes the lost bytes, so the next changes have to say that they're gone.
  store.mark_saved()
  for id, contents in settled {
    for span in contents.lost().list() { store.mark_lost(id, span) }
  }

  lost
}

// Returns false if a record can't be read, or doesn't fit what came before.
fn Draft.apply_part(edit self, take part: Part) -> Bool {
  var at = 0, unread = cursor.new(part.downloads)
  while at < part.records.size {
    decreases part.records.size - at

    start = at
    record = Record.read(part.records, edit at) else return false
    if at <= start or not @apply(record, edit unread) { return false }
  }

  unread.is_at_end()
}

fn Draft.apply(edit self, take record: Record, edit unread: Cursor) -> Bool {
  match take record {
    :folder(id, folder) => @folders[id] = folder
    :place(node, place) => @places[node] = place
    :file(id, path, edition) => return @files.put(id, File.new(path, edition)) is none
    :marks(id, marks) => {
      edit file = @files.get(id) else return false
      file.is_pinned = marks.is_pinned
      file.is_outdated = marks.is_outdated
    }
    :note(id, start, bytes) => {
      edit history = @history(id) else return false
      return history.add_note(start, bytes)
    }
    :downloads(id, spans, checksum) => {
      edit history = @history(id) else return false
      return history.add_downloads(spans, checksum, edit unread)
    }
    :dropped(id, span) => {
      edit history = @history(id) else return false
      history.drop(span)
    }
    :erased(id, span) => {
      edit history = @history(id) else return false
      return history.erase(span)
    }
    :removed(node) => {
      @places.swap_remove(node)
      match node {
        :folder(id) => @folders.swap_remove(id)
        :file(id) => {
          @files.swap_remove(id)
          @histories.swap_remove(id)
        }
      }
    }
  }

  true
}

fn Draft.history(edit self, id: FileId) -> edit History? {
  size = (try @files.get(id)).edition.size
  @histories.get_or_insert(id, History.new(size))
}

// Follows each folder's chain of entries. It returns none if one is broken, or repeats a name.
fn with_entries(
  saved: Map<FolderId, SavedFolder>,
  take places: Map<Node, Place>,
) -> Map<FolderId, Folder>? {
  var folders = Map<FolderId, Folder>(), unused = places
  for id, SavedFolder { path, is_visited, is_half_lost, first } in saved {
    var folder = Folder { path, is_visited, is_half_lost }, next = first
    while next is some(node) {
      decreases unused.size

      place = try unused.swap_remove(node)
      if place.is_leftover { folder.leftovers.add(place.name) }
      if folder.entries.put(place.name, node) is not none { return none }
      next = place.next
    }

    folders[id] = folder
  }

  folders
}
