// Restores from parts that no volume wrote, but whose checksums are right.

import crc
import random
import ../course { Course, Edition }
import ../lessons { Handle, Volume }
import ../memory_course { MemoryCourse }
import ./file { Marks }
import ./parts { Writer }
import ./spans { Span }

const capacity = 3 * 4096
const edition = Edition { tag: "1", size: 10 }
const book = FileId(0)
const audio = FileId(1)
const unit = FolderId(1)

fn folder(id: FolderId, path: Str, first: Node?) -> Record {
  :folder(id, SavedFolder { path, is_visited: true, is_half_lost: false, first })
}

fn place(node: Node, name: Str, next: Node? = none) -> Record {
  :place(node, Place { name, is_leftover: false, next })
}

fn downloads(id: FileId, start: Size, end: Size) -> Record {
  :downloads(id, [Span { start, end }], crc.crc64(0, List.filled(end - start, u8('x'))))
}

// Describes u/book, which has a note, and u/audio, which is ready offline.
fn sound_records() -> List<Record> {
  [
    folder(FolderId(0), "", :folder(unit)),
    place(:folder(unit), "u"),
    folder(unit, "u", :file(book)),
    place(:file(book), "book", :file(audio)),
    place(:file(audio), "audio"),
    :file(book, "u/book", edition),
    :note(book, 3, "suis"),
    :file(audio, "u/audio", edition),
    :marks(audio, Marks { is_pinned: true }),
    downloads(audio, 0, 10),
  ]
}

// Returns a part and its seal. It has an x for each byte that its records call for, within reason.
fn forged(records: [Record], previous: u64? = none) -> (List<u8>, u64) {
  var out = Writer.new()
  for record in records {
    record.add_to(edit out.records)
    :downloads(_, spans, _) = record else continue
    for span in spans {
      out.add_download(List.filled(min(span.size(), 10_000), u8('x')))
    }
  }

  out.finish(is_whole: previous is none, previous)
}

test "the records that the other tests spoil are sound" {
  var volume = Volume.restore(forged(sound_records()).0, capacity).volume
  with Course = MemoryCourse.new() {
    expect volume.read(volume.open("u/book"), 3, 4) == "suis"
    expect volume.status(volume.open("u/audio")).is_ready_offline
  }
}

type Forgery =
  | note_with_no_path
  | repeated_name
  | bad_name
  | endless_listing
  | top_inside_a_folder
  | entry_with_no_file
  | folder_with_no_entry
  | removed_but_still_needed
  | top_with_a_path
  | path_outside_its_folder
  | unvisited_folder_with_entries
  | second_edition_of_a_file
  | note_past_the_end
  | download_past_the_edition
  | note_in_no_file
  | download_in_no_file
  | marks_on_no_file
  | release_of_no_file
  | erasure_in_no_file
  | erasure_that_leaves_a_hole
  | note_past_an_erased_end
  | file_id_too_large

test "changes that would break a rule are refused" {
  (first, seal) = forged(sound_records())
  (nowhere, huge) = (FileId(9), FileId(Int.max_value()))
  records: List<Record> = match each(Forgery.all) {
    :note_with_no_path => [folder(unit, "u", :file(audio))]
    :repeated_name => [place(:file(book), "audio", :file(audio))]
    :bad_name => [place(:file(book), each("", "..", "a/b"), :file(audio))]
    :endless_listing => [place(:file(audio), "audio", :file(book))]
    :top_inside_a_folder => [
      place(:file(audio), "audio", :folder(FolderId(0))),
      place(:folder(FolderId(0)), "top"),
    ]
    :entry_with_no_file => [
      place(:file(audio), "audio", :file(nowhere)),
      place(:file(nowhere), "ghost"),
    ]
    :folder_with_no_entry => [folder(FolderId(2), "v", none)]
    :removed_but_still_needed => [
      :removed(each(Node.folder(FolderId(0)), :folder(unit), :file(book))),
    ]
    :top_with_a_path => [folder(FolderId(0), "elsewhere", :folder(unit))]
    :path_outside_its_folder => [
      :removed(:file(audio)),
      place(:file(audio), "audio"),
      :file(audio, each("u/..", "v/audio", "u//audio"), edition),
    ]
    :unvisited_folder_with_entries => [
      :folder(unit, SavedFolder {
        path: "u",
        is_visited: false,
        is_half_lost: false,
        first: :file(book),
      }),
    ]
    :second_edition_of_a_file => [:file(book, "u/book", Edition { tag: "2", size: 10 })]
    :note_past_the_end => [:note(book, 11, "hole")]
    :download_past_the_edition => [:note(book, 10, "long"), downloads(book, 9, 11)]
    :note_in_no_file => [:note(nowhere, 0, "lost")]
    :download_in_no_file => [downloads(nowhere, 0, 1)]
    :marks_on_no_file => [:marks(nowhere, Marks {})]
    :release_of_no_file => [:dropped(nowhere, Span { start: 0, end: 1 })]
    :erasure_in_no_file => [:erased(nowhere, Span { start: 0, end: 1 })]
    :erasure_that_leaves_a_hole => [
      :note(book, 10, "hole"),
      :erased(book, Span { start: 9, end: 12 }),
    ]
    :note_past_an_erased_end => [
      :note(book, 10, "a"),
      :erased(book, Span { start: 10, end: 11 }),
      :note(book, 11, "b"),
    ]
    :file_id_too_large => [
      place(:file(audio), "audio", :file(huge)),
      place(:file(huge), "x"),
      :file(huge, "u/x", edition),
    ]
  }

  bytes = first + forged(records, seal).0
  expect Volume.restore(bytes, capacity) fails :bad_save(at) and at == first.size
}

test "a part with too few or too many downloaded bytes, or a record that can't be read, is refused" {
  (first, seal) = forged(sound_records())
  var out = Writer.new()
  downloads(book, 0, 2).add_to(edit out.records)
  (downloaded, extra) = each(("x", ""), ("xxx", ""), ("xx", "?"))
  out.add_download(downloaded)
  out.records.extend(extra)
  (second, next_seal) = out.finish(is_whole: false, previous: seal)

  bytes = concat([first, second, forged([:note(book, 0, "J")], next_seal).0])
  expect Volume.restore(bytes, capacity) fails :bad_save(at) and at == first.size
}

test "neither a download nor a release in a save takes the place of a note" {
  records = sound_records() + [:dropped(book, Span { start: 0, end: 10 }), downloads(book, 0, 10)]
  var volume = Volume.restore(forged(records).0, capacity).volume
  with Course = MemoryCourse.new() {
    expect volume.read(volume.open("u/book"), 0, 10) == "xxxsuisxxx"
  }
}

test "an erasure in a save takes all that came before it in its span, and nothing that came later" {
  records = sound_records() + [
    downloads(book, 0, 10),
    :note(book, 9, "long"),
    :erased(book, Span { start: 4, end: 6 }),
    :erased(book, Span { start: 11, end: 99 }),
    :note(book, 11, "w"),
    downloads(book, 5, 6),
  ]

  var volume = Volume.restore(forged(records).0, capacity).volume
  with Course = MemoryCourse.new() {
    file = volume.open("u/book")
    expect volume.read(file, 0, 4) == "xxxs" and volume.read(file, 5, 99) == "xsxxlow"
    expect volume.read_offline(file, 4, 1) fails :not_present
    expect volume.status(file).notes == 5
  }
}

// Uses each call on all that's below a path, and returns the space that its files took.
fn use_all(edit volume: Volume, path: Str, handle: Handle) -> Int {
  expect volume.open(path) == handle
  var space = 0
  for item in volume.list(handle) catch :gone(_) { return 0 } {
    if item.size is none {
      space += use_all(edit volume, "{path}/{item.name}", item.handle)
      continue
    }

    status = volume.status(item.handle)
    space += status.space
    expect volume.open("{path}/{item.name}") == item.handle
    if status.is_ready_offline {
      expect volume.read_offline(item.handle, 0, status.size) succeeds
    }
  }

  space
}

// A restore may refuse the bytes. But if it doesn't, the volume has to work, and to save again.
fn expect_refused_or_sound(bytes: [u8]) {
  var volume = Volume.restore(bytes, capacity).volume catch problem {
    expect problem is :bad_save(_) | :no_space(_)
    return
  }

  with Course = MemoryCourse.new() {
    top = volume.open("")
    expect use_all(edit volume, "", top) == capacity - volume.free_space()
    notes = volume.status(top).notes
    volume.pin(top) catch :gone(_) {}
    volume.unpin(top)
    _ = volume.release(top)
    volume.refresh(top)

    var again = Volume.restore(bytes + volume.save_changes(), capacity).volume
    expect again.status(again.open("")) == volume.status(top) and volume.status(top).notes == notes
  }
}

test "whatever records a part has, any volume that's restored is sound" (
  extra: List<Record>,
  left_out: List<u8>,
) {
  var records = sound_records()
  for pick in left_out.first_items(2) { records.remove(pick % records.size) }
  expect_refused_or_sound(forged(records).0)
  for record in extra {
    expect_refused_or_sound(forged(sound_records() + [record]).0)
  }
}

test "whatever bytes a part's records have, any volume that's restored is sound" (seed: Int) {
  var rng = random.new(seed)
  for _ in 0..50 {
    var out = Writer.new()
    out.add_download("xxxxxxxxxx")
    for record in sound_records() { record.add_to(edit out.records) }
    for _ in 0..=rng.below(2) {
      out.records[rng.below(out.records.size)] =
        u8(rng.below(if rng.below(2) == 0 { 12 } else { 256 }))
    }

    expect_refused_or_sound(out.finish(is_whole: true, previous: none).0)
  }
}
