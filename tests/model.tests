// Compares a volume with a plain model that keeps a cell for each byte.

import course { Course, Piece }
import lessons { Download, Handle, Link, Problem, Released, Volume }
import memory_course { MemoryCourse }
import random
import sim
import ./keeping { Keeping, keep }
import ./sample { pairs, pattern }

const paths: List<Text> = ["a", "unit/b", "unit/more/c"]
const folders: List<Text> = ["", "unit", "unit/more"]

fn small_course() -> MemoryCourse {
  var course = MemoryCourse.new()
  for path in paths { course.publish(path, pattern(5000)) }
  course
}

with Course = small_course()

// These are near the ends of blocks and files, and there are few, so that steps often overlap.
table Offset | bytes: Size {
  at_0       | 0
  at_1       | 1
  at_5       | 5
  at_9       | 9
  at_60      | 60
  at_4090    | 4090
  at_4095    | 4095
  at_4096    | 4096
  at_4097    | 4097
  at_4999    | 4999
  at_5000    | 5000
  at_5003    | 5003
  at_8192    | 8192
  at_8200    | 8200
}

type Pick = Int where 0 <= it < 3

// The folder with a given number holds the files from that number on.
type Target = file(Pick) | folder(Pick)

fn Target.path(self) -> Str {
  match self {
    :file(pick) => paths[pick]
    :folder(pick) => folders[pick]
  }
}

fn Target.picks(self) -> List<Int> {
  match self {
    :file(pick) => [pick]
    :folder(pick) => List.filled_by(3 - pick, i => pick + i)
  }
}

type Step =
  | read(Pick, Offset, Offset)
  | write(Pick, Offset, u8)
  | erase(Pick, Offset, Offset)
  | pin(Target)
  | unpin(Target)
  | release(Target)
  | start_download(Pick, Offset, Offset)
  | deliver(Pick, Offset)  // This picks a download, and says where its piece is cut short.
  | publish(Pick, Offset)  // This says where the new edition ends.
  | refresh

type Steps = List<Step> where it.size <= 24

type Cell = missing | fetched | note(u8)

data ModelFile {
  edition: Int,  // This seeds its bytes. Empty files are one edition, whatever their numbers.
  original: List<u8>,
  cells: List<Cell>,
  is_pinned: Bool = false,
  is_outdated: Bool = false,
}

fn placeholder(edition: Int, size: Size) -> ModelFile {
  ModelFile { edition, original: pattern(size, seed: edition), cells: List.filled(size, :missing) }
}

fn ModelFile.is_ready(self) -> Bool { @is_pinned and not @cells.has(:missing) }

fn ModelFile.has_notes(self) -> Bool { @cells.any(cell => cell is :note(_)) }

fn ModelFile.bytes(self, start: Int, end: Int) -> List<u8> {
  List.filled_by(end - start, i => {
    if @cells[start + i] is :note(byte) { byte } else { @original[start + i] }
  })
}

fn ModelFile.runs(self, matches: fn(Cell) -> Bool) -> List<(Size, Size)> {
  var runs = List<(Size, Size)>()
  for at, cell in @cells {
    if not matches(cell) { continue }
    if edit runs.last() is some(run) and run.1 == at { run.1 += 1 } else { runs.push((at, at + 1)) }
  }

  runs
}

fn blocks_held(cells: [Cell]) -> Int {
  cells.chunks(4096).list().count(block => block.any(cell => cell != :missing))
}

const capacity_blocks = 5
const link = Link { request_cost: 8, max_request: 3000 }

// A download that's under way, and the file and the edition that it's for.
data Pending { download: Download, pick: Pick, edition: Int }

data Model {
  files: List<ModelFile>,
  published: List<ModelFile>,
  pending: List<Pending> = [],
  calls_seen: Size = 0,
}

fn Model.free_blocks(self) -> Int {
  capacity_blocks - @files.sum(file => blocks_held(file.cells))
}

// Returns how many more blocks a file needs to hold a range.
fn Model.blocks_for(self, pick: Int, start: Int, end: Int) -> Int {
  var cells = copy @files[pick].cells
  cells.grow_to(end, :missing)
  cells[start..end].fill(:fetched)
  blocks_held(cells) - blocks_held(@files[pick].cells)
}

fn Model.is_gone(self, pick: Int, start: Int, end: Int) -> Bool {
  @files[pick].original != @published[pick].original
    and @files[pick].cells[start..end].has(:missing)
}

fn expect_worth_requesting(cells: [Cell]) {
  expect not cells.any(cell => cell is :note(_))
  expect cells.first() == :missing and cells.last() == :missing
  expect cells.size <= link.max_request

  var fetched_again = 0
  for cell in cells {
    fetched_again = if cell == :fetched { fetched_again + 1 } else { 0 }
    expect fetched_again < link.request_cost
  }
}

// Goes through the requests since the last step. It marks what arrived, and returns whether any
// request was lost.
fn Model.watch_network(edit self) -> Bool {
  var was_lost = false
  for call in Course.fetch.calls[@calls_seen..] {
    request = call.args.request
    edit file = @files[paths.find(request.path) else panic("it asked for an unknown file")]
    edit cells = file.cells[request.start..request.end]
    expect_worth_requesting(cells)
    if call.result is :sent(_) {
      cells.fill(:fetched)
    } else if call.result is not :gone {
      was_lost = true
    }
  }

  @calls_seen = Course.fetch.calls.size
  was_lost
}

type Outcome = done | no_space | gone | past_end | leaves_hole | stale | lost

fn outcome(action: fn() fails Problem) -> Outcome {
  action() catch problem {
    return match problem {
      :no_space(_) => :no_space
      :gone(_) => :gone
      :past_end => :past_end
      :leaves_hole => :leaves_hole
      :stale_handle => :stale
      :interrupted | :unreachable | :bad_reply => :lost
      else => panic("{problem}")
    }
  }

  :done
}

fn check_read(edit volume: Volume, edit model: Model, pick: Pick, a: Size, b: Size) {
  size = model.files[pick].cells.size
  (start, end) = (min(min(a, b), size), min(max(a, b), size))
  expected: Outcome = if model.blocks_for(pick, start, end) > model.free_blocks() {
    :no_space
  } else if model.is_gone(pick, start, end) {
    :gone
  } else {
    :done
  }

  actual = outcome(() => {
    bytes = volume.read(volume.open(paths[pick]), min(a, b), (a - b).abs())
    expect bytes == model.files[pick].bytes(start, end)
  })

  expect actual == if model.watch_network() { :lost } else { expected }
}

fn check_write(edit volume: Volume, edit model: Model, pick: Pick, start: Size, byte: u8) {
  end = start + 4
  expected: Outcome = if start > model.files[pick].cells.size {
    :past_end
  } else if model.blocks_for(pick, start, end) > model.free_blocks() {
    :no_space
  } else {
    :done
  }

  expect outcome(() => volume.write(volume.open(paths[pick]), start, [byte; 4])) == expected
  if expected == :done {
    model.files[pick].cells.grow_to(end, :missing)
    model.files[pick].cells[start..end].fill(:note(byte))
  }
}

fn check_erase(edit volume: Volume, edit model: Model, pick: Pick, a: Size, b: Size) {
  edit file = model.files[pick]
  var cells = copy file.cells, erased = 0
  for at, edit cell in cells {
    if cell is :note(_) and min(a, b) <= at < max(a, b) {
      cell = :missing
      erased += 1
    }
  }

  while cells.size > file.original.size and cells.last() == :missing { _ = cells.pop() }
  expected: Outcome = if cells[file.original.size..].has(:missing) { :leaves_hole } else { :done }
  actual = outcome(() => {
    count = volume.erase(volume.open(paths[pick]), min(a, b), (a - b).abs())
    expect count == erased
  })

  expect actual == expected and Course.fetch.calls.size == model.calls_seen
  if expected == :done { file.cells = cells }
}

fn check_pin(edit volume: Volume, edit model: Model, target: Target) {
  var needed = 0, expected = Outcome.done
  for inside in target.picks() {
    size = model.files[inside].cells.size
    needed += model.blocks_for(inside, 0, size)
    if model.is_gone(inside, 0, size) { expected = :gone }
  }

  if needed > model.free_blocks() {
    expected = :no_space
  } else {
    for pick in target.picks() { model.files[pick].is_pinned = true }
  }

  actual = outcome(() => volume.pin(volume.open(target.path())))
  expect actual == if model.watch_network() { :lost } else { expected }
  if actual == :done {
    expect target.picks().all(pick => model.files[pick].is_ready())
  }
}

fn check_release(edit volume: Volume, edit model: Model, target: Target) {
  free_before = model.free_blocks()
  var kept_files = 0
  for pick in target.picks() {
    edit file = model.files[pick]
    if file.is_pinned or (target is :folder(_) and file.has_notes()) {
      kept_files += 1
      continue
    }

    for edit cell in file.cells {
      if cell == :fetched { cell = :missing }
    }
  }

  expect volume.release(volume.open(target.path()))
    == Released { freed: (model.free_blocks() - free_before) * 4096, kept_files }
}

fn check_next_download(edit volume: Volume, edit model: Model, pick: Pick, a: Size, b: Size) {
  file = model.files[pick]
  (start, end) = (min(min(a, b), file.cells.size), min(max(a, b), file.cells.size))
  first_gap = file.cells[start..end].find(:missing)
  next = volume.next_download(volume.open(paths[pick]), min(a, b), (a - b).abs()) catch problem {
    expect problem is :no_space(_) and first_gap is not none
    expect model.blocks_for(pick, start, end) > model.free_blocks()
    return
  }

  expect (next is none) == (first_gap is none)
  download = next else return
  request = download.request
  expect request.path == paths[pick] and first_gap == request.start - start and request.end <= end
  expect model.blocks_for(pick, request.start, request.end) <= model.free_blocks()
  expect_worth_requesting(file.cells[request.start..request.end])
  model.pending.push(Pending { download, pick, edition: file.edition })
}

// The download stays pending, so that a later step can deliver it again.
fn check_deliver(edit volume: Volume, edit model: Model, newest: Pick, cut_at: Size) {
  Pending { download, pick, edition } =
    copy model.pending.last_items(newest + 1).first() else return
  start = download.request.start
  end = if start < cut_at < download.request.end { cut_at } else { download.request.end }
  bytes = copy pattern(end, seed: edition)[start..]
  piece = Piece { edition: download.request.edition, start, bytes }
  expected: Outcome = if edition != model.files[pick].edition {
    :stale
  } else if model.blocks_for(pick, start, end) > model.free_blocks() {
    :no_space
  } else {
    :done
  }

  expect outcome(() => volume.deliver(download, piece)) == expected
  if expected != :done { return }
  for edit cell in model.files[pick].cells[start..end] {
    if cell == :missing { cell = :fetched }
  }
}

fn take_step(edit volume: Volume, edit model: Model, step: Step) {
  match step {
    :read(pick, a, b) => check_read(edit volume, edit model, pick, a.bytes, b.bytes)
    :write(pick, at, byte) => check_write(edit volume, edit model, pick, at.bytes, byte)
    :erase(pick, a, b) => check_erase(edit volume, edit model, pick, a.bytes, b.bytes)
    :pin(target) => check_pin(edit volume, edit model, target)
    :unpin(target) => {
      volume.unpin(volume.open(target.path()))
      for pick in target.picks() { model.files[pick].is_pinned = false }
    }
    :release(target) => check_release(edit volume, edit model, target)
    :start_download(pick, a, b) => {
      check_next_download(edit volume, edit model, pick, a.bytes, b.bytes)
    }
    :deliver(newest, cut_at) => check_deliver(edit volume, edit model, newest, cut_at.bytes)
    :publish(pick, size) => {
      model.published[pick] = placeholder(model.published[pick].edition + 1, size.bytes)
      Course.publish(paths[pick], model.published[pick].original)
    }
    :refresh => {
      volume.refresh(volume.open(""))
      for pick, latest in model.published {
        edit file = model.files[pick]
        if file.original == latest.original {
          file.is_outdated = false
        } else if file.has_notes() or file.is_ready() {
          file.is_outdated = true
        } else {
          file = ModelFile { ..latest, is_pinned: file.is_pinned }
        }
      }
    }
  }
}

fn expect_same(edit volume: Volume, model: Model) {
  expect volume.free_space() == model.free_blocks() * 4096
  for pick, file in model.files {
    handle = volume.open(paths[pick])
    present = file.runs(cell => cell != :missing)
    expect pairs(volume.present(handle)) == present
    expect pairs(volume.notes(handle)) == file.runs(cell => cell is :note(_))
    for (start, end) in present {
      expect volume.read_offline(handle, start, end - start) == file.bytes(start, end)
    }

    expect volume.status(handle).size == file.cells.size
    expect volume.status(handle).is_pinned == file.is_pinned
    expect volume.status(handle).is_ready_offline == file.is_ready()
    expect volume.status(handle).outdated_files == Int(file.is_outdated)
    expect volume.status(volume.open(folders[pick])).is_ready_offline
      == model.files[pick..].all(inside => inside.is_ready())
  }
}

fn start() -> (Volume, Model) {
  var volume = Volume.new(capacity_blocks * 4096, link)
  for path in paths { _ = volume.open(path) }
  files = List.filled(3, placeholder(0, 5000))
  (volume, Model { files, published: files })
}

test "a volume agrees with the model" (steps: Steps) {
  var (volume, model) = start()
  for step in steps {
    take_step(edit volume, edit model, step)
    expect_same(edit volume, model)
  }
}

test "a volume agrees with the model when requests and replies are lost" {
  var (volume, model) = start()
  steps: List<Step> = [
    :read(1, :at_5, :at_9),
    :write(1, :at_4095, 0),
    :start_download(2, :at_0, :at_60),
    :pin(:folder(1)),
    :erase(1, :at_4096, :at_8200),
    :unpin(:folder(2)),
    :read(0, :at_0, :at_4096),
    :release(:folder(0)),
    :deliver(0, :at_9),
    :publish(2, :at_60),
    :read(2, :at_0, :at_8200),
    :pin(:folder(1)),
  ]

  simulate(
    () => for step in steps {
      Course.is_online = not sim.should_fail("the connection is down")
      take_step(edit volume, edit model, step)
      expect_same(edit volume, model)
    }
  )
}

// Changes one byte of the copy. If that can still be restored, the model loses what the volume did,
// which may only be downloaded bytes of one block.
fn check_damage(edit volume: Volume, edit model: Model, edit bytes: List<u8>, at: Size) {
  bytes[at] ^= 1
  restored = Volume.restore(bytes, capacity_blocks * 4096, link) catch :bad_save(start) {
    expect start <= at
    bytes[at] ^= 1
    return
  }

  volume = restored.volume
  model.pending = []
  var lost = List<(Int, Int)>()
  for pick, edit file in model.files {
    present = volume.present(volume.open(paths[pick]))
    for offset, edit cell in file.cells {
      if cell == :fetched and not present.any(span => span.start <= offset < span.end) {
        cell = :missing
        lost.push((pick, offset / 4096))
      }
    }
  }

  expect restored.lost == lost.size and Set.of(lost).size <= 1
}

type KeptSteps = List<(Step, Keeping)> where it.size <= 24

fn compare_while_kept(steps: [(Step, Keeping)], edit rng: random.Rng) {
  var (volume, model) = start()
  var bytes = List<u8>()
  for (step, keeping) in steps {
    take_step(edit volume, edit model, step)
    keep(edit volume, edit bytes, keeping, capacity_blocks * 4096)
    if keeping == :reopen {
      model.pending = []
      if rng.below(2) == 0 {
        check_damage(edit volume, edit model, edit bytes, rng.below(bytes.size))
      }
    }

    expect_same(edit volume, model)
  }
}

test "a volume agrees with the model while it's saved, damaged and restored" (
  steps: KeptSteps,
  seed: Int,
) {
  var rng = random.new(seed)
  compare_while_kept(steps, edit rng)
}

// Generated lists seldom write and erase in one place several times between two saves.
test "a volume agrees with the model while one workbook is written in and erased" (seed: Int) {
  var rng = random.new(seed)
  keepings: List<Keeping> = [:append, :append, :reopen]
  places = Offset.all.filter(offset => 4090 <= offset.bytes <= 8192)
  steps = List.filled_by(40, _ => {
    (a, b) = (places[rng.below(places.size)], places[rng.below(places.size)])
    step: Step = match rng.below(12) {
      0..=4 => :write(0, a, u8(rng.below(256)))
      5..=7 => :erase(0, a, b)
      8 => :read(0, a, b)
      9 => :start_download(0, a, b)
      10 => :deliver(0, a)
      else => :release(:file(0))
    }

    (step, keepings.get(rng.below(10)) else :nothing)
  })

  compare_while_kept(steps, edit rng)
}
