// A simulated local volume that shows a remote course at once, as placeholders, and fetches each
// part when it's needed. Provide the port in course.stet to connect it to a server.

pub module

// A panic would lose every note, whatever a server or a caller had done to cause it.
must only panic explicitly
must terminate

import ./course { Course, Piece, Request }
import ./volume/contents { Contents }
import ./volume/file { File }
import ./volume/parts { Writer }
import ./volume/plan
import ./volume/problem
import ./volume/remote
import ./volume/restoring { Rebuilt }
import ./volume/saving
import ./volume/spans
import ./volume/store { FileId, Store, keeps_editions, keeps_notes, space_taken, supplies }
import ./volume/tally { Tally }
import ./volume/tree { Coverage, FolderId, Node, Tree, top }

// There's one way to download and one to list, so the claims on them cover every request.
claim never uses Course.fetch except [Store.fetch]
claim never uses Course.list except [remote.list]

// Each piece that's stored comes from the server, the caller or a save, so none is made up to fill
// a gap.
claim never uses File.fill except [Store.fetch, Volume.deliver, Contents.put_in]

pub type Link = plan.Link
pub type Problem = problem.Problem
pub type RequestSize = plan.RequestSize
pub type Span = spans.Span

// Refers to a folder, or to one edition of a file. Use it only with the volume that it came from.
pub type Handle { node: Node }

Handle is Equal

// An entry in a folder. Its size is none if it's a folder too.
pub data Item { name: Text, handle: Handle, size: Size? }

// The state of a file, or the totals for a folder. Those only count the folders that have been
// visited. A folder's is_pinned and is_ready_offline leave out the leftovers below it.
pub data Status {
  size: Int,
  present: Int,  // This counts the notes too.
  notes: Int,
  space: Int,  // This is what it takes on the volume.
  unvisited_folders: Int,
  outdated_files: Int,  // A refresh kept these, though the server has replaced or removed them.
  is_pinned: Bool,
  is_ready_offline: Bool,
}

// How many bytes a release freed, and how many files it left alone.
pub data Released { freed: Int, kept_files: Int }

// A request that the caller makes itself, so that the volume can be used while it waits. Send it at
// once, since it only leaves out the notes that had been written when it was planned.
pub type Download { file: Handle, pub readonly request: Request }

// A volume that was read from a save. `used` is the length of the save's complete parts, and `lost`
// is how many downloaded bytes would have been present if they hadn't been damaged.
pub data Restored { volume: Volume, used: Size, lost: Int }

pub type Volume {
  tree: Tree,
  store: Store,
  pub link: Link,
  seal: u64? = none,  // This stands for the last part that was saved or restored.
}
  claim @tree.is_sound(@store)
  claim every pub method { @store.capacity == old @store.capacity }
  claim every pub method { keeps_editions(old @store, @store) }
  claim every pub method except [write, erase] { keeps_notes(old @store, @store) }
  claim every pub method except [refresh, set_aside] { @tree.adds_no_leftovers(old @tree) }

// The byte that's stored at an offset, or none if it's missing.
pub spec fn Volume.byte(self, file: Handle, at: Size) -> u8? {
  if file.node is :file(id) { @store.byte(id, at) } else { none }
}

// What the student wrote at an offset, if anything.
pub spec fn Volume.note(self, file: Handle, at: Size) -> u8? {
  if file.node is :file(id) { @store.note(id, at) } else { none }
}

spec fn Volume.size_of(self, file: Handle) -> Size? {
  :file(id) = file.node else return none
  @store.files.get(id)?.size
}

// Whether these are all of a range's bytes, as far as the file goes, and none of them is missing.
spec fn Volume.holds(self, file: Handle, at: Size, size: Size, bytes: [u8]) -> Bool {
  @size_of(file) is some(end)
    and bytes.size == max(min(size, end - at), 0)
    and every i, byte in bytes { @byte(file, at + i) == byte }
}

// Whether a file has all of its bytes, or a folder has all of its entries.
spec fn Volume.is_complete(self, node: Node) -> Bool {
  match node {
    :file(id) => @store.files.get(id) is some(file)
      and every at in 0..file.size { file.byte(at) is not none }
    :folder(id) =>
      @tree.folders.get(id) is some(folder) and folder.is_visited and not folder.is_half_lost
  }
}

// Whether all that the calls other than the two saves look at is the same.
spec fn Volume.answers_like(self, other: Volume) -> Bool {
  @tree.is_like(other.tree) and @store.is_like(other.store) and @link == other.link
}

// A note is never left where no path leads.
pub proof fn Volume.note_has_a_path(self, file: Handle, at: Size) {
  require @note(file, at) is not none
  claim @tree.follow(:folder(top), @tree.route(file.node)) == file.node

  @tree.route_arrives(@store, file.node)
}

// Makes a volume that holds at most this many bytes, without calling the server.
pub fn Volume.new(capacity: Size, link: Link = Link {}) -> Volume {
  claim result.store.capacity == capacity

  Volume { tree: Tree.new(), store: Store.new(capacity), link }
}

// Brings back a volume from a whole save and the changes that followed it, joined end to end. If
// they end inside a later part, cut them to `used` before appending any more. Paths have to be
// opened again, since handles and downloads don't carry over.
pub fn Volume.restore(bytes: [u8], capacity: Size, link: Link = Link {}) -> Restored fails Problem
    uses nothing {
  claim if succeeds {
    result.volume.store.capacity == capacity and result.volume.link == link
  }

  claim if succeeds { result.used <= bytes.size }

  Rebuilt { tree, store, seal, used, lost } = restoring.restore(bytes, capacity)
  Restored { volume: Volume { tree, store, link, seal }, used, lost }
}

// Returns the whole volume as bytes, for restore.
pub fn Volume.save(edit self) -> List<u8> uses nothing {
  claim @answers_like(old self)

  var out = Writer.new()
  saving.write_whole(edit out, @tree, @store)
  @finish_part(out, is_whole: true)
}

// Returns what has changed since the last save or restore, to append to the bytes from then. That's
// no bytes if nothing has, and a whole save if there's never been one.
pub fn Volume.save_changes(edit self) -> List<u8> uses nothing {
  claim @answers_like(old self)

  if @seal is none { return @save() }
  var out = Writer.new()
  saving.write_changes(edit out, @tree, @store)
  @finish_part(out, is_whole: false)
}

// Placeholders are free, and a file's contents take space in blocks of 4 KiB.
pub fn Volume.free_space(self) -> Int {
  claim result == @store.capacity - space_taken(@store.files)

  @store.free_space
}

// Finds a file or a folder by a path such as "unit-1/audio.ogg". The top folder's is "". It lists
// the folders on the way that haven't been visited, and downloads no part of any file.
pub fn Volume.open(edit self, path: Str) -> Handle fails Problem uses Course {
  claim if path.is_empty() { succeeds and result.node == :folder(top) }

  Handle { node: @tree.find(edit @store, path) }
}

// Returns what's in a folder, in the server's order. Only the first visit calls the server.
pub fn Volume.list(edit self, folder: Handle) -> List<Item> fails Problem uses Course {
  // Every entry that's here can be reached, whatever has become of the server.
  claim every name: Text {
    if folder.node is :folder(id) and (old @tree).entry(id, name) is some(node) {
      succeeds and any item in result { item.name == name and item.handle.node == node }
    }
  }

  id = @folder_id(folder)
  @tree.visit(edit @store, id)
  prove every name, node in @tree.folders[id].entries {
    @tree.entry(id, name) == node and @tree.has(@store, node)
  }

  @tree.folders[id].entries.map((name, node) => {
    size = if node is :file(file) { some(@store.files[file].size) } else { none }
    Item { name, handle: Handle { node }, size }
  })
}

// Returns a file's bytes, after fetching any that are missing. It returns fewer than were asked for
// only at the end of the file.
pub fn Volume.read(edit self, file: Handle, at: Size, size: Size) -> List<u8> fails Problem
    uses Course {
  claim if succeeds { @holds(file, at, size, result) }
  claim before Store.fetch(link: used) { used == old @link }

  @fetch(file, at, size)
  @read_offline(file, at, size)
}

// Is like read, but fails with :not_present where that would call the server.
pub fn Volume.read_offline(self, file: Handle, at: Size, size: Size) -> List<u8> fails Problem {
  claim if succeeds { @holds(file, at, size, result) }
  claim succeeds
    == (@size_of(file) is some(end)
      and every offset in at..min(at + size, end) { @byte(file, offset) is not none })

  stored = @store.files[@file_id(file)]
  stored.read(stored.clip(at, size))
}

// Fetches what's missing from a range, as a player does to read ahead.
pub fn Volume.fetch(edit self, file: Handle, at: Size, size: Size) fails Problem uses Course {
  claim before Store.fetch(link: used) { used == old @link }

  id = @file_id(file)
  @store.fetch(id, @store.files[id].clip(at, size), @link)
}

// Returns the next request that fetch would make, or none if the range is all here.
pub fn Volume.next_download(self, file: Handle, at: Size, size: Size) -> Download? fails Problem {
  claim if succeeds and result is some(download) {
    download.file == file and every offset in download.request.start..download.request.end {
      @note(file, offset) is none
    }
  }

  claim if succeeds and result is some(download) {
    file.node is :file(id) and @store.files[id].suits_link(download.request, @link)
  }

  id = @file_id(file)
  stored = @store.files[id]
  span = stored.clip(at, size)

  // Only this request is checked, since checking the rest each time would be slow in a large file.
  request = try stored.next_request(span, @link)
  @store.check_fits(id, Span { start: request.start, end: request.end })
  Download { file, request }
}

// Stores what a download brought. A note that was written in the meantime stays as it is.
pub fn Volume.deliver(edit self, download: Download, piece: Piece) fails Problem {
  // A byte only changes if it was missing from the file that was asked for, and the piece has it.
  claim every id, file in old @store.files {
    every at: Size {
      @store.byte(id, at) == file.byte(at)
        or (file.byte(at) is none
          and file.path == download.request.path
          and file.edition == download.request.edition
          and @store.byte(id, at) is some(byte)
          and supplies(piece, file.edition, at, byte))
    }
  }

  Download { file, request } = download
  id = @file_id(file)
  stored = @store.files[id]

  // If the download came from another volume, its handle may mean some other file here.
  if stored.path != request.path or stored.edition != request.edition { fail :stale_handle }
  remote.check_reply(request, piece)
  @store.fill(id, piece)
}

// Writes a note over a file's bytes, or at its end, without calling the server. It's all written or
// else nothing is.
pub fn Volume.write(edit self, file: Handle, at: Size, bytes: [u8]) fails Problem {
  claim every other: Handle {
    every offset: Size {
      is_written = succeeds and other == file and at <= offset < at + bytes.size
      @note(other, offset)
        == if is_written { some(bytes[offset - at]) } else { (old self).note(other, offset) }
    }
  }

  @store.write(@file_id(file), at, bytes)
}

// Takes away the notes in a range, and returns how many bytes they had. The tutor's text there is
// missing until it's fetched. What was added at the end of a file can only be erased through to its
// end, which makes the file shorter again. If it fails, nothing is erased.
pub fn Volume.erase(edit self, file: Handle, at: Size, size: Size) -> Int fails Problem
    uses nothing {
  // Each note in the range goes missing, so it can't pass for the tutor's text. No other byte
  // changes.
  claim every other: Handle {
    every offset: Size {
      is_inside = succeeds and other == file and at <= offset < at + size
      if is_inside and (old self).note(other, offset) is not none {
        @byte(other, offset) is none
      } else {
        @byte(other, offset) == (old self).byte(other, offset)
          and @note(other, offset) == (old self).note(other, offset)
      }
    }
  }

  claim every id, stored in old @store.files { @store.files[id].marks() == stored.marks() }
  claim if fails { identical(self, old self) }

  // It works on any file that's here, unless it would leave a hole past the tutor's end.
  claim succeeds
    == (file.node is :file(id)
      and (old @store).files.get(id) is some(stored)
      and not (max(at, stored.edition.size) < at + size < stored.size))

  id = @file_id(file)
  span = @store.files[id].clip(at, size)
  prove every offset: Size {
    if @store.note(id, offset) is not none { span.has(offset) == (at <= offset < at + size) }
  }

  @store.erase(id, span)
}

// Saves a file, or everything in a folder, for use offline. If that can't fit, is too deep or
// covers more than 10,000 folders, nothing is pinned or downloaded. After any other failure, call
// it again to go on from where it stopped. It passes over the leftovers below a folder, which are
// what's been set aside, and what a refresh has kept though the server no longer lists its name.
pub fn Volume.pin(edit self, handle: Handle) fails Problem uses Course {
  claim before Store.fetch(link: used) { used == old @link }
  claim before Store.pin(_) { remote.only_gone_so_far() }
  claim Course.list.calls.size <= 10_000

  node = @node(handle)
  @tree.visit_covered(edit @store, node)
  Coverage { covered, .. } = @tree.coverage(@store, node)
  @store.pin(covered.files, @link)
  if @tree.first_incomplete(covered.folders) is some(path) { fail :gone(path) }
}

// Lets a file, or everything in a folder, be released. It frees nothing itself.
pub fn Volume.unpin(edit self, handle: Handle) fails Problem {
  @store.set_pinned(@tree.subtree(@store, @node(handle)).files, false)
}

// Turns a file, or everything in a folder, back into placeholders. Notes and pinned files stay.
// So does all of each workbook with notes in a folder, since its text may be the last copy. To free
// the text around its notes, pass the workbook's own handle.
pub fn Volume.release(edit self, handle: Handle) -> Released fails Problem {
  // A pinned file keeps every byte, and so does one with notes, unless this is its own handle.
  claim every id, file in old @store.files {
    if file.is_pinned or (not file.notes.is_empty() and handle.node != :file(id)) {
      every at: Size { @store.byte(id, at) == file.byte(at) }
    }
  }

  var released = Released { freed: 0, kept_files: 0 }
  files = @tree.subtree(@store, @node(handle)).files
  for id in files {
    invariant every other, file in old @store.files {
      if file.is_pinned or (not file.notes.is_empty() and handle.node != :file(other)) {
        identical(@store.files.get(other), some(file))
      }
    }

    file = @store.files[id]
    if file.is_pinned or (not file.notes.is_empty() and handle.node is :folder(_)) {
      released.kept_files += 1
    } else {
      released.freed += @store.release(id)
    }
  }

  released
}

// Looks for changes in a folder, and in the visited folders below it. A file that has changed
// becomes a new placeholder, and its old handle goes stale. But one that has notes or is ready
// offline stays as it is, and counts as outdated. So does one that the server has withdrawn, if it
// has a byte here and is pinned or complete.
pub fn Volume.refresh(edit self, folder: Handle) fails Problem uses Course {
  @tree.refresh(edit @store, @folder_id(folder))
}

// Renames a workbook that has notes, so that its latest edition can have the name. The old one
// keeps its notes, its edition and its handle.
pub fn Volume.set_aside(edit self, folder: Handle, name: Str, new_name: Str) fails Problem
    uses Course {
  id = @folder_id(folder)
  @tree.visit(edit @store, id)
  @tree.set_aside(edit @store, id, name, new_name)
}

// Says how much of a file or a folder is here, without calling the server.
pub fn Volume.status(self, handle: Handle) -> Status fails Problem {
  claim if succeeds and result.is_ready_offline and @size_of(handle) is some(size) {
    every at in 0..size { @byte(handle, at) is not none }
  }

  // Whatever path is taken from a folder that's ready offline, nothing is missing there, unless it
  // meets a leftover.
  claim if succeeds and result.is_ready_offline {
    every names: List<Text> {
      if @tree.follow(handle.node, names) is some(node) {
        @is_complete(node) or @tree.meets_leftover(handle.node, names)
      }
    }
  }

  Coverage { covered, left_out } = @tree.coverage(@store, @node(handle))
  prove every names: List<Text> {
    if @tree.follow(handle.node, names) is some(node) {
      covered.has(node) or @tree.meets_leftover(handle.node, names)
    }
  } by {
    @tree.stays_inside(covered, :covered, handle.node, names)
  }

  wanted = Tally.of(covered, @tree, @store)
  rest = Tally.of(left_out, @tree, @store)
  Status {
    size: wanted.size.checked_add(rest.size) else fail :too_large,
    present: wanted.present + rest.present,
    notes: wanted.notes + rest.notes,
    space: wanted.space + rest.space,
    unvisited_folders: wanted.unvisited_folders + rest.unvisited_folders,
    outdated_files: wanted.outdated_files + rest.outdated_files,
    is_pinned: wanted.unpinned_files == 0 and wanted.unvisited_folders == 0,
    is_ready_offline: wanted.unready_files == 0 and @tree.first_incomplete(covered.folders) is none,
  }
}

// Returns exactly which parts of a file are here, whether they were fetched or written.
pub fn Volume.present(self, file: Handle) -> List<Span> fails Problem {
  @store.files[@file_id(file)].present.list()
}

// Returns which parts of a file the student has written.
pub fn Volume.notes(self, file: Handle) -> List<Span> fails Problem {
  @store.files[@file_id(file)].notes.list()
}

fn Volume.finish_part(edit self, take out: Writer, is_whole: Bool) -> List<u8> {
  @tree.mark_saved()
  @store.mark_saved()
  if out.records.is_empty() { return [] }
  (bytes, seal) = out.finish(is_whole, previous: @seal)
  @seal = seal
  bytes
}

fn Volume.node(self, handle: Handle) -> Node fails Problem {
  if not @tree.has(@store, handle.node) { fail :stale_handle }
  handle.node
}

fn Volume.folder_id(self, handle: Handle) -> FolderId fails Problem {
  :folder(id) = @node(handle) else fail :not_a_folder
  id
}

fn Volume.file_id(self, handle: Handle) -> FileId fails Problem {
  :file(id) = @node(handle) else fail :not_a_file
  id
}
