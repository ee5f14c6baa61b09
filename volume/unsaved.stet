// Remembers what has happened to a store's files since they were last saved, so that saving the
// changes doesn't have to look at anything else.

import ./file { File, Marks }
import ./spans { Span, SpanSet }
import ./store { FileId }

pub data FileChanges {
  saved_marks: Marks,
  dropped: SpanSet,  // The bytes that had been downloaded here are gone.
  added: SpanSet,    // What's present here has been written or downloaded.
}

// The files from first_new on haven't been saved at all, so their changes aren't tracked. That's
// every file until the first save.
pub type Unsaved { pub readonly first_new: Int, pub readonly files: Map<FileId, FileChanges> }

pub fn Unsaved.new(first_new: Int) -> Unsaved { Unsaved { first_new, files: Map() } }

pub fn Unsaved.tracks(self, id: FileId) -> Bool { Int(id) < @first_new }

// Call this before a file's marks change, or it's removed.
pub fn Unsaved.touch(edit self, id: FileId, file: File) {
  if not @tracks(id) or @files.has(id) { return }
  @files[id] = FileChanges {
    saved_marks: file.marks(),
    dropped: SpanSet.new(),
    added: SpanSet.new(),
  }
}

pub fn Unsaved.add(edit self, id: FileId, file: File, span: Span) {
  @touch(id, file)
  if edit @files.get(id) is some(changes) { changes.added.add(span) }
}

pub fn Unsaved.drop(edit self, id: FileId, file: File, span: Span) {
  @touch(id, file)
  if edit @files.get(id) is some(changes) { changes.dropped.add(span) }
}
