// Remembers what has happened to a store's files since they were last saved, so that saving the
// changes doesn't have to look at anything else.

import ./file { File, Marks }
import ./spans { Span, SpanSet }
import ./store { FileId }

pub data FileChanges {
  saved_marks: Marks,
  dropped: SpanSet,  // The bytes that had been downloaded here are gone.
  erased: SpanSet,   // So are the notes that had been written here.
  added: SpanSet,    // What's present here has been written or downloaded.
}

// The files from first_new on haven't been saved at all, so their changes aren't tracked. That's
// every file until the first save.
pub type Unsaved {
  pub readonly first_new: Int,
  pub readonly files: Map<FileId, FileChanges>,
  saved: ProofOnly<SpecMap<FileId, File>>,
}

// Whether each way in which these files differ from the saved ones is on record.
pub spec fn Unsaved.covers(self, files: Map<FileId, File>) -> Bool {
  opaque

  every id: FileId { @covers_file(id, files.get(id)) }
}

spec fn Unsaved.covers_file(self, id: FileId, now: File?) -> Bool {
  saved = @saved.get(id) else return now is none or not @tracks(id)
  if not @tracks(id) { return false }
  changes = @files.get(id)
    else return now is some(file)
      and file.marks() == saved.marks()
      and every at: Size { is_same_at(saved, file, at) }
  file = now else return true
  changes.saved_marks == saved.marks() and every at: Size { changes.cover_at(saved, file, at) }
}

// A restore takes away what's been erased or dropped, and then puts in what's been added. Only an
// erasure takes away a note.
spec fn FileChanges.cover_at(self, saved: File, file: File, at: Size) -> Bool {
  if saved.note(at) is not none and file.note(at) is none and not @erased.has(at) { return false }
  if file.byte(at) is none {
    return saved.byte(at) is none or @dropped.has(at) or @erased.has(at)
  }

  @added.has(at) or (is_same_at(saved, file, at) and not @erased.has(at))
}

spec fn is_same_at(saved: File, file: File, at: Size) -> Bool {
  file.byte(at) == saved.byte(at) and file.note(at) == saved.note(at)
}

pub fn Unsaved.new() -> Unsaved {
  Unsaved { first_new: 0, files: Map(), saved: proof_only(SpecMap<FileId, File>()) }
}

// Starts tracking from a save of these files.
pub fn Unsaved.since(saved: Map<FileId, File>, first_new: Int) -> Unsaved {
  Unsaved { first_new, files: Map(), saved: proof_only(SpecMap.of(saved)) }
}

pub fn Unsaved.tracks(self, id: FileId) -> Bool { Int(id) < @first_new }

// Call this before a file's marks change, or it's removed.
pub fn Unsaved.touch(edit self, id: FileId, file: File) {
  if not @tracks(id) or @files.has(id) { return }
  @files[id] = FileChanges {
    saved_marks: file.marks(),
    dropped: SpanSet.new(),
    erased: SpanSet.new(),
    added: SpanSet.new(),
  }
}

pub fn Unsaved.add(edit self, id: FileId, file: File, span: Span) {
  @touch(id, file)
  if edit @files.get(id) is some(changes) { changes.added.add(span) }
}

// Call this before a span is filled. What it already has needn't be saved again.
pub fn Unsaved.add_gaps(edit self, id: FileId, file: File, span: Span) {
  if not @tracks(id) or file.present.covers(span) { return }
  @touch(id, file)
  @files[id].added.add_all(file.present.gaps(span))
}

pub fn Unsaved.drop(edit self, id: FileId, file: File, span: Span) {
  @touch(id, file)
  if edit @files.get(id) is some(changes) { changes.dropped.add(span) }
}

pub fn Unsaved.erase(edit self, id: FileId, file: File, spans: [Span]) {
  if spans.is_empty() { return }
  @touch(id, file)
  if edit @files.get(id) is some(changes) { changes.erased.add_all(spans) }
}
