// Records how each of a store's files has changed since it was last saved. Each method's name says
// whether to call it before the change or after it.

import ./file { File, Marks }
import ./spans { Span, SpanSet }
import ./store { FileId }
import ./unsaved { Unsaved }

pub data FileChanges {
  saved_marks: Marks,
  dropped: SpanSet,  // The bytes that had been downloaded here are gone.
  erased: SpanSet,   // So are the notes that had been written here.
  added: SpanSet,    // What's present here has been written or downloaded.
}

pub type UnsavedFiles {
  pub readonly files: Unsaved<FileId, FileChanges>,
  saved: ProofOnly<SpecMap<FileId, File>>,
}

// Whether each way in which these files differ from the saved ones is on record.
pub spec fn UnsavedFiles.covers(self, files: Map<FileId, File>) -> Bool {
  opaque

  every id: FileId { @covers_file(id, files.get(id)) }
}

spec fn UnsavedFiles.covers_file(self, id: FileId, now: File?) -> Bool {
  saved = @saved.get(id) else return now is none or not @files.tracks(id)
  if not @files.tracks(id) { return false }
  changes = @files.changed.get(id)
    else return now is some(file)
      and file.marks() == saved.marks()
      and every at: Size { is_same_at(saved, file, at) }
  file = now else return true
  changes.saved_marks == saved.marks() and every at: Size { changes.cover_at(saved, file, at) }
}

// A restore takes away what's been erased or dropped, and then puts in what's been added. Only an
// erasure takes away a note.
spec fn FileChanges.cover_at(self, saved: File, file: File, at: Size) -> Bool {
  if saved.note(at) is not none and file.note(at) is none and not @erased.has(at) { return false }
  if file.byte(at) is none {
    return saved.byte(at) is none or @dropped.has(at) or @erased.has(at)
  }

  @added.has(at) or (is_same_at(saved, file, at) and not @erased.has(at))
}

spec fn is_same_at(saved: File, file: File, at: Size) -> Bool {
  file.byte(at) == saved.byte(at) and file.note(at) == saved.note(at)
}

pub fn UnsavedFiles.new() -> UnsavedFiles {
  UnsavedFiles { files: Unsaved.new(0), saved: proof_only(SpecMap<FileId, File>()) }
}

// Starts tracking from a save of these files.
pub fn UnsavedFiles.since(saved: Map<FileId, File>, first_new: Int) -> UnsavedFiles {
  UnsavedFiles { files: Unsaved.new(first_new), saved: proof_only(SpecMap.of(saved)) }
}

// This is for a change to a file's marks, or its removal.
pub fn UnsavedFiles.before_change(edit self, id: FileId, file: File) { @touch(id, file) }

// What the span already has needn't be saved again.
pub fn UnsavedFiles.before_fill(edit self, id: FileId, file: File, span: Span) {
  if not @files.tracks(id) or file.present.covers(span) { return }
  @touch(id, file)
  @files.changed[id].added.add_all(file.present.gaps(span))
}

pub fn UnsavedFiles.before_release(edit self, id: FileId, file: File) {
  if not @files.tracks(id) or not file.has_downloads() { return }
  @touch(id, file)
  @files.changed[id].dropped.add(file.whole())
}

pub fn UnsavedFiles.after_write(edit self, id: FileId, file: File, span: Span) {
  @touch(id, file)
  if edit @files.changed.get(id) is some(changes) { changes.added.add(span) }
}

pub fn UnsavedFiles.after_erase(edit self, id: FileId, file: File, spans: [Span]) {
  if spans.is_empty() { return }
  @touch(id, file)
  if edit @files.changed.get(id) is some(changes) { changes.erased.add_all(spans) }
}

// This is for downloaded bytes that a restore found to be damaged.
pub fn UnsavedFiles.after_loss(edit self, id: FileId, file: File, span: Span) {
  @touch(id, file)
  if edit @files.changed.get(id) is some(changes) { changes.dropped.add(span) }
}

// This only reads the file's marks, so it may come after a change to its bytes.
fn UnsavedFiles.touch(edit self, id: FileId, file: File) {
  if not @files.needs_entry(id) { return }
  @files.changed[id] = FileChanges {
    saved_marks: file.marks(),
    dropped: SpanSet.new(),
    erased: SpanSet.new(),
    added: SpanSet.new(),
  }
}
