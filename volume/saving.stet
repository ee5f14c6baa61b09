// Writes a volume's folders and files as records.

import ./file { File }
import ./parts { Writer }
import ./record { Marks, Place, Record, SavedFolder }
import ./store { FileId, Store }
import ./tree { Folder, FolderId, Node, Tree }

pub fn write_whole(edit out: Writer, tree: Tree, store: Store) {
  for id, folder in tree.folders { write_folder(edit out, id, folder) }
  for id, file in store.files { write_file(edit out, id, file) }
}

fn write(edit out: Writer, record: Record) { record.add_to(edit out.records) }

fn write_folder(edit out: Writer, id: FolderId, folder: Folder) {
  write(edit out, :folder(id, saved_folder(folder)))
  for at in 0..folder.entries.size {
    write(edit out, :place(folder.entries.value_at(at), place_at(folder, at)))
  }
}

fn saved_folder(folder: Folder) -> SavedFolder {
  Folder { path, is_visited, is_remnant, .. } = folder
  SavedFolder { path, is_visited, is_remnant, first: node_at(folder, 0) }
}

fn place_at(folder: Folder, at: Size) -> Place {
  require at < folder.entries.size

  name = folder.entries.key_at(at)
  Place { name, is_leftover: folder.leftovers.has(name), next: node_at(folder, at + 1) }
}

fn node_at(folder: Folder, at: Size) -> Node? {
  if at < folder.entries.size { folder.entries.value_at(at) } else { none }
}

fn write_file(edit out: Writer, id: FileId, file: File) {
  write(edit out, :file(id, file.path, file.edition))
  marks = Marks { is_pinned: file.is_pinned, is_outdated: file.is_outdated }
  if marks != Marks {} { write(edit out, :marks(id, marks)) }
}
