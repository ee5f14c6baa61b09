// All of a volume's files, and the space that they share.

import ../course { Course, Edition, Piece }
import ./file { File, Removal, check_space }
import ./plan { Link }
import ./problem { Problem }
import ./remote
import ./spans { Span }
import ./unsaved { Numbered }
import ./unsaved_files { UnsavedFiles }

// An id is never used for a second file.
pub type FileId = distinct Int

pub FileId is Numbered {
  fn number(self) -> Int { Int(self) }
}

pub type Store {
  pub readonly files: Map<FileId, File>,
  pub readonly capacity: Size,
  pub readonly free_space: Size,
  pub readonly unsaved: UnsavedFiles,
  next_id: Int,
}
  // The files never take more than the capacity, and the free space is exactly what's left.
  claim 0 <= @free_space and @free_space == @capacity - space_taken(@files)
  claim every method { @capacity == old @capacity }
  claim every id, _ in @files { 0 <= Int(id) < @next_id }
  claim 0 <= @unsaved.files.first_new <= @next_id and @unsaved.covers(@files)
  claim every method except [add, retire] {
    every id: FileId { @files.has(id) == (old @files).has(id) }
  }
  claim every method { keeps_editions(old self, self) }
  claim every method except [write, erase] { keeps_notes(old self, self) }

pub spec fn Store.byte(self, id: FileId, at: Size) -> u8? { (try @files.get(id)).byte(at) }

pub spec fn Store.note(self, id: FileId, at: Size) -> u8? { (try @files.get(id)).note(at) }

pub spec fn space_taken(files: Map<FileId, File>) -> Int {
  files.entry_list().sum(entry => entry.value.taken())
}

pub spec fn Store.taken_by(self, ids: [FileId]) -> Int {
  ids.sum(id => if @files.get(id) is some(file) { file.taken() } else { 0 })
}

pub spec fn keeps_notes(before: Store, after: Store) -> Bool {
  every id: FileId {
    every at: Size { after.note(id, at) == before.note(id, at) }
  }
}

// No id comes to mean another file or another edition, even after its file has been removed.
pub spec fn keeps_editions(before: Store, after: Store) -> Bool {
  before.next_id <= after.next_id and every id, file in after.files {
    if before.files.get(id) is some(earlier) {
      file.path == earlier.path and file.edition == earlier.edition
    } else {
      Int(id) >= before.next_id
    }
  }
}

pub spec fn keeps_notes_and_editions(before: Store, after: Store) -> Bool {
  keeps_notes(before, after) and keeps_editions(before, after)
}

// Whether each file that was pinned or complete still has every byte that it had.
pub spec fn keeps_last_copies(before: Store, after: Store) -> Bool {
  every id, file in before.files {
    if file.is_pinned_or_complete() {
      every at: Size { after.byte(id, at) == file.byte(at) }
    }
  }
}

// Whether two stores only differ in what they have yet to save.
pub spec fn Store.is_like(self, other: Store) -> Bool {
  identical(self, Store { ..other, unsaved: @unsaved })
}

// Whether a piece is of this edition, and has this byte at this offset.
pub spec fn supplies(piece: Piece, edition: Edition, at: Size, byte: u8) -> Bool {
  piece.edition == edition and piece.bytes.get(at - piece.start) == byte
}

pub fn Store.new(capacity: Size) -> Store {
  Store { files: Map(), capacity, free_space: capacity, unsaved: UnsavedFiles.new(), next_id: 0 }
}

// Makes a store for the files in a save. It returns none if one already takes space, or has an id
// that no volume could have counted to.
pub fn Store.of_placeholders(take files: Map<FileId, File>, capacity: Size) -> Store? {
  var next_id = 0
  for id, file in files {
    if file.space() != 0 { return none }
    next_id = max(next_id, (try Size.of(Int(id))) + 1)
  }

  Store { files, capacity, free_space: capacity, unsaved: UnsavedFiles.new(), next_id }
}

pub fn Store.add(edit self, take path: Text, take edition: Edition) -> FileId {
  claim not (old @files).has(result)
  claim every id: FileId { @files.has(id) == (id == result or (old @files).has(id)) }

  id = FileId(@next_id)
  @next_id += 1
  @files[id] = File.new(path, edition)
  id
}

// Downloads what's missing from a span. If it fails, the pieces that have arrived are kept.
pub fn Store.fetch(edit self, id: FileId, span: Span, link: Link) fails Problem {
  proved require @files.get(id) is some(stored) and span.end <= stored.size
  spec file = old @files[id]

  claim @files.has(id) and @files[id].size == file.size
  claim if succeeds {
    every at in span.start..span.end { @byte(id, at) is not none }
  }

  claim before Course.fetch(request) {
    request.path == file.path
      and request.edition == file.edition
      and file.suits_link(request, link)
      and every at in request.start..request.end { file.note(at) is none }
  }

  // Each byte is as it was, or else it was missing and the server sent it for this edition.
  claim every at: Size {
    @byte(id, at) == file.byte(at)
      or (file.byte(at) is none
        and @byte(id, at) is some(byte)
        and any Course.fetch(_) returned reply {
          reply is :sent(piece) and supplies(piece, file.edition, at, byte)
        })
  }

  @check_fits(id, span)
  while @files[id].next_request(span, link) is some(request) {
    // Without these steps, the proof only passes after a long search, which `stet add` won't make.
    prove every at in request.start..request.end {
      if file.present.has(at) { file.byte(at) is not none and @files[id].present.has(at) }
    }

    prove file.suits_link(request, link)
    @fill(id, remote.fetch(request))
  }
}

// Fails unless there's space for all of a span, so that nothing is downloaded in vain.
pub fn Store.check_fits(self, id: FileId, span: Span) fails Problem {
  proved require @files.has(id)

  file = @files[id]
  if not file.present.covers(span) { check_space(file.space_needed(span), @free_space) }
}

// Stores the bytes of a piece that are still missing.
pub fn Store.fill(edit self, id: FileId, piece: Piece) fails Problem {
  proved require @files.has(id)
  spec before = old @files[id]

  claim @files.has(id) and @files[id].size == before.size
  claim every at: Size {
    @byte(id, at) == before.byte(at)
      or (before.byte(at) is none
        and @byte(id, at) is some(byte)
        and supplies(piece, before.edition, at, byte))
  }

  edit file = @files[id]
  @unsaved.before_fill(id, file, file.clip(piece.start, piece.bytes.size))
  space_before = file.space()
  file.fill(piece, @free_space)
  @free_space -= file.space() - space_before
}

pub fn Store.write(edit self, id: FileId, at: Size, bytes: [u8]) fails Problem {
  proved require @files.has(id)
  claim every other: FileId {
    every offset: Size {
      if succeeds and other == id and at <= offset < at + bytes.size {
        @note(other, offset) == bytes[offset - at]
      } else {
        @note(other, offset) == (old self).note(other, offset)
          and @byte(other, offset) == (old self).byte(other, offset)
      }
    }
  }

  edit file = @files[id]
  space_before = file.space()
  file.write(at, bytes, @free_space)
  @free_space -= file.space() - space_before
  @unsaved.after_write(id, file, file.clip(at, bytes.size))
}

// Takes away the notes in a span, and returns how many bytes they had.
pub fn Store.erase(edit self, id: FileId, span: Span) -> Int fails Problem {
  proved require @files.get(id) is some(stored) and span.end <= stored.size
  spec before = old @files[id]

  claim fails == (max(span.start, before.edition.size) < span.end < before.size)
  claim if fails { identical(self, old self) }
  claim every other, file in old @files { @files[other].marks() == file.marks() }
  claim every other: FileId {
    every at: Size {
      if succeeds and other == id and span.has(at) and before.note(at) is not none {
        @byte(other, at) is none
      } else {
        @note(other, at) == (old self).note(other, at)
          and @byte(other, at) == (old self).byte(other, at)
      }
    }
  }

  edit file = @files[id]
  space_before = file.space()
  erased = file.erase(span)
  @free_space += space_before - file.space()
  @unsaved.after_erase(id, file, erased)
  erased.sum(run => run.size())
}

// Pins files and downloads the rest of them. If they can't all fit, it changes nothing.
pub fn Store.pin(edit self, ids: [FileId], link: Link) fails Problem {
  proved require every id in ids { @files.has(id) }

  var needed = 0
  for id in ids {
    file = @files[id]
    needed = needed.checked_add(file.space_needed(file.whole())) else fail :too_large
  }

  check_space(needed, @free_space)
  @set_pinned(ids, true)

  // A file that the server has dropped mustn't hold up the ones after it.
  var first_gone: Text? = none
  for id in ids {
    @fetch(id, @files[id].whole(), link) catch :gone(path) {
      if first_gone is none { first_gone = path }
    }
  }

  if first_gone is some(path) { fail :gone(path) }
}

pub fn Store.set_pinned(edit self, ids: [FileId], is_pinned: Bool) {
  proved require every id in ids { @files.has(id) }
  claim @next_id == old @next_id

  for id in ids {
    edit file = @files[id]
    if file.is_pinned != is_pinned { @unsaved.before_change(id, file) }
    file.is_pinned = is_pinned
  }
}

// Frees all of a file but its notes, and returns how many bytes that was.
pub fn Store.release(edit self, id: FileId) -> Int {
  proved require @files.has(id)
  claim result == @free_space - old @free_space

  edit file = @files[id]
  @unsaved.before_release(id, file)
  space_before = file.space()
  file.release()
  freed = space_before - file.space()
  @free_space += freed
  freed
}

// Removes a file that's been replaced, withdrawn or set aside. If the student relies on it, it
// stays and is marked as outdated.
pub fn Store.retire(edit self, id: FileId, removal: Removal) {
  proved require @files.has(id)
  claim every other: FileId { other == id or @files.has(other) == (old @files).has(other) }
  claim every other: FileId {
    other == id or identical(@files.get(other), (old @files).get(other))
  }

  claim if removal != :replaced { keeps_last_copies(old self, self) }

  edit file = @files[id]
  @unsaved.before_change(id, file)
  if file.outlives(removal) {
    file.is_outdated = true
  } else {
    @free_space += file.space()
    @files.swap_remove(id)
  }
}

pub fn Store.mark_current(edit self, id: FileId) {
  proved require @files.has(id)

  edit file = @files[id]
  if file.is_outdated { @unsaved.before_change(id, file) }
  file.is_outdated = false
}

pub fn Store.new_files(self) -> List<FileId> {
  @unsaved.files.new_ids(@files, @next_id, number => FileId(number))
}

pub fn Store.mark_saved(edit self) { @unsaved = UnsavedFiles.since(@files, @next_id) }

// Records that the file lacks some downloaded bytes that its save has.
pub fn Store.mark_lost(edit self, id: FileId, span: Span) {
  proved require @files.has(id)

  @unsaved.after_loss(id, @files[id], span)
}

// Files that are each counted once take no more than the capacity.
pub proof fn Store.some_files_fit(self, ids: [FileId]) {
  require every j in 0..ids.size {
    every i in 0..j { ids[i] != ids[j] }
  }

  claim 0 <= @taken_by(ids) <= @capacity

  @sums_agree(ids)
}

proof fn Store.sums_agree(self, ids: [FileId]) {
  require every j in 0..ids.size {
    every i in 0..j { ids[i] != ids[j] }
  }

  claim @taken_by(ids)
    == @files.entry_list().sum(entry => if ids.has(entry.key) { entry.value.taken() } else { 0 })

  if not ids.is_empty() { @sums_agree(ids[..ids.size - 1]) }
}
