// Compares a volume with a plain table of paths, while the tutor adds, replaces and withdraws files
// and folders. The files are tiny, since model.tests covers blocks and space.

import course { Course }
import lessons { Handle, Problem, Span, Status, Volume }
import random
import ./changing_server { ChangingServer, Kind, contents, is_child, is_within, joined, parts_of }
import ./keeping { Keeping, keep }
import ./sample { plenty }

with Course = ChangingServer.new()

type Cell = missing | fetched | note(u8)

data Local {
  source: Text,  // This is its path on the server.
  kind: Kind,
  cells: List<Cell>,
  handle: Handle? = none,  // This is filled in when the volume first shows it.
  is_visited: Bool = false,
  is_half_lost: Bool = false,
  is_pinned: Bool = false,
  is_outdated: Bool = false,
  is_leftover: Bool = false,
}

fn placeholder(source: Str, kind: Kind) -> Local {
  Local { source, kind, cells: List.filled(if kind is :file(size) { size } else { 0 }, :missing) }
}

fn Local.has_notes(self) -> Bool { @cells.any(cell => cell is :note(_)) }

fn Local.is_ready(self) -> Bool {
  match @kind {
    :folder => @is_visited and not @is_half_lost
    :file(_) => @is_pinned and not @cells.has(:missing)
  }
}

fn Local.is_last_copy(self) -> Bool {
  @cells.any(cell => cell != :missing) and (@is_pinned or not @cells.has(:missing))
}

fn Local.is_on_server(self) -> Bool { Course.kinds.get(@source) == @kind }

// Fetches the first few bytes, and returns false if the server no longer has them.
fn Local.fetch(edit self, size: Size) -> Bool {
  for edit cell in @cells[..min(size, @cells.size)] {
    if cell != :missing { continue }
    if Course.kinds.get(@source) != @kind { return false }
    cell = :fetched
  }

  true
}

fn Local.erase(edit self) {
  if @kind is :file(size) { @cells.truncate(size) }
  for edit cell in @cells {
    if cell is :note(_) { cell = :missing }
  }
}

// Holds everything by its path on the volume.
data Model { locals: Map<Text, Local>, stale: List<Handle> = [] }

// Each folder comes before what's in it.
fn Model.within(self, top: Str) -> List<Text> {
  @locals.keys().filter(path => is_within(path, top)).sorted()
}

fn Model.files_within(self, top: Str) -> List<Text> {
  @within(top).filter(path => @locals[path].kind is :file(_))
}

// Returns what a pin of a path has to save, which leaves out the leftovers below it.
fn Model.wanted(self, top: Str) -> List<Text> {
  leftovers = @within(top).filter(path => path != top and @locals[path].is_leftover)
  @within(top).filter(path => not leftovers.any(leftover => is_within(path, leftover)))
}

fn Model.children(self, folder: Str) -> List<Text> {
  @within(folder).filter(path => is_child(path, folder))
}

// Removes everything at or below a path that doesn't lead to notes or to a saved lesson.
fn Model.drop(edit self, top: Str, keeps_last_copies: Bool) {
  kept = @files_within(top).filter(path => {
    file = @locals[path]
    file.has_notes() or file.is_ready() or (keeps_last_copies and file.is_last_copy())
  })

  for path in kept { @locals[path].is_outdated = true }
  for path in @within(top) {
    if kept.any(file => is_within(file, path)) { continue }
    if @locals.swap_remove(path)?.handle is some(handle) { @stale.push(handle) }
    if path != top and edit @locals.get(parts_of(path).0) is some(folder) {
      folder.is_half_lost = true
    }
  }
}

// Takes in the server's listing of one folder, and returns the visited folders that it still has.
fn Model.relist(edit self, folder: Str) -> List<Text> fails Problem {
  source = copy @locals[folder].source
  if not @locals[folder].is_on_server() { fail :gone(source) }

  var current = List<Text>(), were_pinned = Set<Text>()
  for path in @children(folder) {
    edit local = @locals[path]
    listed = joined(source, parts_of(path).1)
    local.is_leftover = not Course.kinds.has(listed)
    if local.source == listed and local.is_on_server() {
      local.is_outdated = false
      if local.is_visited { current.push(path) }
    } else {
      if local.is_pinned { were_pinned.add(path) }
      is_folder_set_aside = local.kind == :folder and local.source != listed
      @drop(path, keeps_last_copies: local.is_leftover or is_folder_set_aside)
    }
  }

  for listed, kind in copy Course.kinds {
    path = joined(folder, parts_of(listed).1)
    if not is_child(listed, source) or @locals.has(path) { continue }
    @locals[path] = placeholder(listed, kind)
    @locals[path].is_pinned = kind is :file(_) and were_pinned.has(path)
  }

  @locals[folder].is_visited = true
  @locals[folder].is_half_lost = false
  current
}

fn Model.visit(edit self, path: Str) fails Problem {
  if @locals[path].kind is :file(_) { fail :not_a_folder }
  if not @locals[path].is_visited { _ = @relist(path) }
}

fn Model.refresh(edit self, path: Str) fails Problem {
  if @locals[path].kind is :file(_) { fail :not_a_folder }
  for inside in @relist(path) { @refresh(inside) }
}

// Saves everything that the server still has, and fails if that isn't enough.
fn Model.pin(edit self, top: Str) fails Problem {
  while @wanted(top).first_where(path => @can_visit(path)) is some(path) { @visit(path) }
  for path in @wanted(top) {
    if @locals[path].kind == :folder { continue }
    @locals[path].is_pinned = true
    _ = @locals[path].fetch(plenty)
  }

  if not @status(top).is_ready_offline { fail :gone(top) }
}

fn Model.is_unvisited(self, path: Str) -> Bool {
  @locals[path].kind == :folder and not @locals[path].is_visited
}

fn Model.can_visit(self, path: Str) -> Bool { @is_unvisited(path) and @locals[path].is_on_server() }

fn Model.release(edit self, top: Str) {
  for path in @files_within(top) {
    edit file = @locals[path]
    if file.is_pinned or (path != top and file.has_notes()) { continue }
    for edit cell in file.cells {
      if cell == :fetched { cell = :missing }
    }
  }
}

fn Model.set_aside(edit self, path: Str, new_name: Str) fails Problem {
  (folder, name) = parts_of(path)
  (source, new_path) = (copy @locals[folder].source, joined(folder, new_name))
  if not @within(path).any(inside => @locals[inside].has_notes()) { fail :no_notes }
  if @locals.has(new_path) { fail :name_taken }
  if not @locals[folder].is_on_server() { fail :gone(source) }
  if Course.kinds.has(joined(source, new_name)) { fail :name_taken }

  @drop(path, keeps_last_copies: true)
  @locals[path].is_leftover = true
  for inside in @within(path) {
    moved = @locals.swap_remove(inside) else panic("it was just listed")
    @locals["{new_path}{inside[path.size..]}"] = moved
  }

  if Course.kinds.get(joined(source, name)) is some(kind) {
    @locals[path] = placeholder(joined(source, name), kind)
  }
}

fn Model.status(self, top: Str) -> Status {
  locals = @within(top).map(path => @locals[path])
  wanted = @wanted(top).map(path => @locals[path])
  Status {
    size: locals.sum(local => local.cells.size),
    present: locals.sum(local => local.cells.count(cell => cell != :missing)),
    notes: locals.sum(local => local.cells.count(cell => cell is :note(_))),
    space: 4096 * locals.count(local => local.cells.any(cell => cell != :missing)),
    unvisited_folders: @within(top).count(path => @is_unvisited(path)),
    outdated_files: locals.count(local => local.is_outdated),
    is_pinned: wanted.all(local => if local.kind == :folder {
      local.is_visited
    } else {
      local.is_pinned
    }),
    is_ready_offline: wanted.all(local => local.is_ready()),
  }
}

const names: List<Text> = ["a", "b", "c"]
const server_paths: List<Text> = ["a", "b", "c", "a/a", "a/b", "a/c", "b/a", "a/a/a", "a/a/b"]

type Name = Int where 0 <= it < 3
type ServerPath = Int where 0 <= it < 9

type Call = list | fetch_one | write(u8) | erase | pin | unpin | release | refresh | set_aside(Name)

// A call's number picks one of the paths that the volume has by then.
type Step = call(u8, Call) | publish(ServerPath, Kind) | withdraw(ServerPath) | keep(Keeping)
type Steps = List<Step> where it.size <= 40

// Returns how a call ended. Which path was the first to be found gone is left open.
fn ending(action: fn() fails Problem) -> Problem? {
  action() catch problem {
    return if problem is :gone(_) { Problem.gone("") } else { problem }
  }

  none
}

fn call_volume(edit volume: Volume, path: Str, call: Call) fails Problem {
  handle = volume.open(path)
  (folder, name) = parts_of(path)
  match call {
    :list => _ = volume.list(handle)
    :fetch_one => volume.fetch(handle, 0, 1)
    :write(byte) => volume.write(handle, 0, [byte])
    :erase => _ = volume.erase(handle, 0, plenty)
    :pin => volume.pin(handle)
    :unpin => volume.unpin(handle)
    :release => _ = volume.release(handle)
    :refresh => volume.refresh(handle)
    :set_aside(new_name) => volume.set_aside(volume.open(folder), name, names[new_name])
  }
}

fn call_model(edit model: Model, path: Str, call: Call) fails Problem {
  if call is :fetch_one | :write(_) | :erase and model.locals[path].kind == :folder {
    fail :not_a_file
  }

  match call {
    :list => model.visit(path)
    :fetch_one => if not model.locals[path].fetch(1) { fail :gone(path) }
    :write(byte) => {
      edit cells = model.locals[path].cells
      if cells.is_empty() { cells.push(:note(byte)) } else { cells[0] = :note(byte) }
    }
    :erase => model.locals[path].erase()
    :pin => model.pin(path)
    :unpin => for file in model.files_within(path) { model.locals[file].is_pinned = false }
    :release => model.release(path)
    :refresh => model.refresh(path)
    :set_aside(new_name) => {
      if path.is_empty() { fail :not_found }
      model.set_aside(path, names[new_name])
    }
  }
}

fn expect_same_bytes(volume: Volume, handle: Handle, file: Local) {
  :file(version) = file.kind else return
  for at, cell in file.cells {
    match cell {
      :missing => expect volume.read_offline(handle, at, 1) fails :not_present
      :fetched => expect volume.read_offline(handle, at, 1) == [contents(file.source, version)[at]]
      :note(byte) => expect volume.read_offline(handle, at, 1) == [byte]
    }
  }
}

fn expect_same(edit volume: Volume, edit model: Model) {
  listings = Course.list.calls.size
  for path in model.within("") {
    handle = volume.open(path)
    if model.locals[path].handle is none { model.locals[path].handle = handle }
    expect model.locals[path].handle == handle
    expect volume.status(handle) == model.status(path)
    expect_same_bytes(volume, handle, model.locals[path])
    if model.locals[path].is_visited {
      expect volume.list(handle).map(item => joined(path, item.name)).sorted()
        == model.children(path)
    }
  }

  expect Course.list.calls.size == listings
  expect volume.free_space() == plenty - model.status("").space
  for handle in model.stale { expect volume.status(handle) fails :stale_handle }
}

// Whether one of the server's folders on the way to a path doesn't list the next name.
fn is_withdrawn(path: Str) -> Bool {
  if Course.kinds.has(path) { return false }
  folder = parts_of(path).0
  Course.kinds.get(folder) == Kind.folder or is_withdrawn(folder)
}

// Returns the spans that are here of each withdrawn file that's pinned or complete. This asks the
// volume and the server, so that it doesn't share a mistake in the model's rule for what's kept.
fn last_copies(edit volume: Volume, files: [Text]) -> List<(Handle, List<Span>)> {
  files.filter(path => is_withdrawn(path)).filter_map(path => {
    file = volume.open(path)
    Status { is_pinned, present, size, .. } = volume.status(file)
    if present > 0 and (is_pinned or present == size) {
      some((file, volume.present(file)))
    } else {
      none
    }
  })
}

fn compare(steps: [Step]) {
  for path in ["b", "a/b", "a/a/a", "a/a/b"] { Course.publish(path, :file(2)) }
  var volume = Volume.new(plenty), bytes = List<u8>()
  var model = Model { locals: Map.of_pairs([("", placeholder("", :folder))]) }
  for path in ["", "a", "a/a"] {
    call_volume(edit volume, path, :list)
    call_model(edit model, path, :list)
  }

  for step in steps {
    match step {
      :publish(path, kind) => Course.publish(server_paths[path], kind)
      :withdraw(path) => Course.withdraw(server_paths[path])
      :keep(keeping) => {
        keep(edit volume, edit bytes, keeping, plenty)
        if keeping == :reopen {
          model.stale = []
          for _, edit local in model.locals { local.handle = none }
        }

        expect_same(edit volume, edit model)
      }
      :call(pick, call) => {
        path = model.within("")[pick % model.locals.size]
        is_full_refresh = call == :refresh and path.is_empty()
        copies = if is_full_refresh { last_copies(edit volume, model.files_within("")) } else { [] }
        expect ending(() => call_volume(edit volume, path, call))
          == ending(() => call_model(edit model, path, call))
        for (file, spans) in copies { expect volume.present(file) == spans }
        expect_same(edit volume, edit model)
      }
    }
  }
}

test "a volume agrees with a table of paths while the course changes" (steps: Steps) {
  compare(steps)
}

// Generated lists seldom get as far as two workbooks that have been set aside, so this goes
// further.
fn long_term(edit rng: random.Rng) -> List<Step> {
  List.filled_by(120, _ => {
    (pick, path) = (u8(rng.below(256)), rng.below(server_paths.size))
    match rng.below(17) {
      0 | 1 => Step.publish(path, :file(rng.below(4)))
      2 => :publish(path, :folder)
      3 => :withdraw(path)
      4 | 5 => :call(0, :refresh)
      6 => :call(pick, :refresh)
      7 => :call(pick, :list)
      8 => :call(pick, :fetch_one)
      9 => :call(pick, :write(u8(rng.below(256))))
      10 | 11 => :call(pick, :pin)
      12 => :call(pick, :unpin)
      13 => :call(pick, :release)
      14 => :call(pick, :erase)
      else => :call(pick, :set_aside(rng.below(names.size)))
    }
  })
}

test "a volume agrees with a table of paths through a long term" (seed: Int) {
  var rng = random.new(seed)
  compare(long_term(edit rng))
}

test "a volume agrees with a table of paths through a long term of saves and restores" (seed: Int) {
  var rng = random.new(seed)
  keepings: List<Keeping> = [:append, :append, :append, :reopen, :reopen, :replace]
  compare(long_term(edit rng)
    .flat_map(step => { [step, :keep(keepings.get(rng.below(24)) else :nothing)] }))
}
