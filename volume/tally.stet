// Adds up files and folders for a status.

import ./problem { Problem }
import ./store { Store }
import ./tree { Subtree, Tree }

pub data Tally {
  size: Int = 0,
  present: Int = 0,
  notes: Int = 0,
  space: Size = 0,
  unvisited_folders: Size,
  outdated_files: Size = 0,
  unpinned_files: Size = 0,
  unready_files: Size = 0,
}

// This takes all of the counts in one pass, since looking up the files is most of the work.
pub fn Tally.of(found: Subtree, tree: Tree, store: Store) -> Tally fails Problem {
  proved require tree.has_each_once(store, found)
  claim if succeeds {
    0 <= result.present <= result.size and 0 <= result.notes <= result.size
  }

  claim if succeeds and result.unready_files == 0 {
    every id in found.files { store.files[id].is_ready_offline() }
  }

  Subtree { files, folders } = found
  var tally = Tally { unvisited_folders: folders.count(id => not tree.folders[id].is_visited) }
  for index, id in files {
    invariant if tally.unready_files == 0 {
      every done in files[..index] {
        store.files.get(done) is some(seen) and seen.is_ready_offline()
      }
    }

    invariant 0 <= tally.present <= tally.size and 0 <= tally.notes <= tally.size
    invariant max(tally.outdated_files, max(tally.unpinned_files, tally.unready_files)) <= index
    invariant tally.space == store.taken_by(files[..index])

    proof store.some_files_fit(files[..index + 1])
    file = store.files[id]
    tally.size = tally.size.checked_add(file.size) else fail :too_large
    tally.present += file.present.count()
    tally.notes += file.notes.count()
    tally.space += file.space()
    if file.is_outdated { tally.outdated_files += 1 }
    if not file.is_pinned { tally.unpinned_files += 1 }
    if not file.is_ready_offline() { tally.unready_files += 1 }
  }

  tally
}
