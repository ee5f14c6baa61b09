// Writes a volume's folders and files as records.

import crc
import ./blocks { block_size }
import ./file { File, Marks }
import ./parts { Writer }
import ./record { Place, Record, SavedFolder }
import ./spans { Span }
import ./store { FileId, Store }
import ./tree { Folder, FolderId, Node, Tree }
import ./unsaved_files { FileChanges }

pub fn write_whole(edit out: Writer, tree: Tree, store: Store) {
  for id, folder in tree.folders { write_folder(edit out, id, folder) }
  for id, file in store.files { write_file(edit out, id, file) }
}

// Writes nothing if the volume is as it was last saved.
pub fn write_changes(edit out: Writer, tree: Tree, store: Store) {
  for id, saved in tree.unsaved.changed {
    if tree.folders.get(id) is some(folder) {
      write_folder_changes(edit out, id, saved, folder)
    } else {
      write(edit out, :removed(:folder(id)))
    }
  }

  for id, changes in store.unsaved.files.changed {
    if store.files.get(id) is some(file) {
      write_file_changes(edit out, id, changes, file)
    } else {
      write(edit out, :removed(:file(id)))
    }
  }

  for id in tree.new_folders() { write_folder(edit out, id, tree.folders[id]) }
  for id in store.new_files() { write_file(edit out, id, store.files[id]) }
}

fn write(edit out: Writer, record: Record) { record.add_to(edit out.records) }

fn write_folder(edit out: Writer, id: FolderId, folder: Folder) {
  write(edit out, :folder(id, saved_folder(folder)))
  for at in 0..folder.entries.size {
    write(edit out, :place(folder.entries.value_at(at), place_at(folder, at)))
  }
}

fn write_folder_changes(edit out: Writer, id: FolderId, saved: Folder, folder: Folder) {
  if saved_folder(folder) != saved_folder(saved) {
    write(edit out, :folder(id, saved_folder(folder)))
  }

  for at in 0..folder.entries.size {
    (node, place) = (folder.entries.value_at(at), place_at(folder, at))
    is_unchanged = saved.entries.position(place.name) is some(saved_at)
      and saved.entries.value_at(saved_at) == node
      and place_at(saved, saved_at) == place
    if not is_unchanged { write(edit out, :place(node, place)) }
  }
}

fn saved_folder(folder: Folder) -> SavedFolder {
  Folder { path, is_visited, is_half_lost, .. } = folder
  SavedFolder { path, is_visited, is_half_lost, first: node_at(folder, 0) }
}

fn place_at(folder: Folder, at: Size) -> Place {
  require at < folder.entries.size

  name = folder.entries.key_at(at)
  Place { name, is_leftover: folder.leftovers.has(name), next: node_at(folder, at + 1) }
}

fn node_at(folder: Folder, at: Size) -> Node? {
  if at < folder.entries.size { folder.entries.value_at(at) } else { none }
}

fn write_file(edit out: Writer, id: FileId, file: File) {
  write(edit out, :file(id, file.path, file.edition))
  if file.marks() != Marks {} { write(edit out, :marks(id, file.marks())) }
  write_contents(edit out, id, file, [file.whole()])
}

fn write_file_changes(edit out: Writer, id: FileId, changes: FileChanges, file: File) {
  if file.marks() != changes.saved_marks { write(edit out, :marks(id, file.marks())) }
  for span in changes.dropped.list() { write(edit out, :dropped(id, span)) }
  for span in changes.erased.list() { write(edit out, :erased(id, span)) }
  write_contents(edit out, id, file, changes.added.list())
}

// Writes the bytes that are present in these spans, which are in order.
fn write_contents(edit out: Writer, id: FileId, file: File, spans: [Span]) {
  var downloads = List<Span>()
  for span in spans {
    invariant are_present(file, downloads)

    for note in file.notes.runs(span) {
      prove every at in note.start..note.end { file.notes.has(at) }
      write(edit out, :note(id, note.start, file.read(note) catch _ { never }))
    }

    for run in file.present.runs(span) {
      prove every at in run.start..run.end { file.present.has(at) }
      for download in file.notes.gaps(run) { downloads.append(by_block(download)) }
    }
  }

  for in_block in downloads.chunks_by(span => span.start / block_size) {
    write_downloads(edit out, id, file, in_block)
  }
}

spec fn are_present(file: File, spans: [Span]) -> Bool {
  every span in spans {
    every at in span.start..span.end { file.present.has(at) }
  }
}

fn write_downloads(edit out: Writer, id: FileId, file: File, spans: [Span]) {
  proved require are_present(file, spans)

  var checksum = u64(0)
  for span in spans {
    bytes = file.read(span) catch _ { never }
    checksum = crc.crc64(checksum, bytes)
    out.add_download(bytes)
  }

  write(edit out, :downloads(id, spans, checksum))
}

// Cuts a span wherever a block ends.
fn by_block(span: Span) -> List<Span> {
  claim every piece in result { span.start <= piece.start and piece.end <= span.end }

  var pieces = List<Span>(), start = span.start
  while start < span.end {
    end = min(start - start % block_size + block_size, span.end)
    pieces.push(Span { start, end })
    start = end
  }

  pieces
}
