# lessons
This Stet package is for programs that bring a tutor's course to students with slow connections and little
disk space. It gives your program a *volume*, which is a simulated disk that shows the whole course at once,
as placeholders. A folder is listed on its first visit, and a file's bytes are only downloaded when they're
read. Students can pin lessons for offline use, write notes into workbooks and release finished units to
make room.

## Getting started
In an empty folder, run these commands, with the path of this package's folder in place of DIR.
**`stet add` takes minutes,** about three and a half on four cores, so let it run.

```sh
stet new . tool empty
stet add DIR tutor/lessons
```

Then replace src/main.stet with this program. It fills in a blank in a workbook, reads it, and saves its
unit for offline use. A `MemoryCourse` stands in for the tutor's server.

```stet
import tutor/lessons { Volume }
import tutor/lessons/course { Course }
import tutor/lessons/memory_course { MemoryCourse }

fn main() {
  var server = MemoryCourse.new()
  server.publish("unit-1/workbook.txt", "Je ____ Anna.")

  var volume = Volume.new(64 << 20)  // It holds at most 64 MiB.
  with Course = edit server {
    workbook = volume.open("unit-1/workbook.txt")
    volume.write(workbook, 3, "suis")  // The four bytes under this are never downloaded.
    Console.print(volume.read(workbook, 0, 100).utf8_lossy())

    unit = volume.open("unit-1")
    volume.pin(unit)
    Console.print("ready offline: {volume.status(unit).is_ready_offline}")

    volume.unpin(unit)
    _ = volume.release(unit)  // The workbook stays, since it has a note.
  }
}
```

Run it with `stet run`, and it prints this:

```text
Je suis Anna.
ready offline: true
```

For a longer example, run `stet run demo/main.stet` in this package's folder. It follows a student through
a week.

### Connecting a real server
Provide the two operations of the port in course.stet, as memory_course.stet does. An *edition* is one
version of a file, and is known by its tag and its size. Each edition needs a tag of its own, such as an
ETag, and each piece has to carry the tag and the file's size that the server sent with it. Tags are saved,
so one mustn't come to mean other bytes in a later run.

### Keeping a volume from one day to the next
The volume lives in memory and uses no files, so your program has to store it. Store what `save()` returns
once, and after that append what `save_changes()` returns. In the next run, pass all of those bytes to
`Volume.restore`. [The saving program](#the-saving-program) at the end of this page does that safely, and is
a good one to copy.

## The calls
| Call | What it does | May call the server |
|-|-|-|
| `Volume.new(capacity, link)` | Makes a volume. The optional `Link` says what a request costs, and how large one may be. | |
| `open(path)`, `list(folder)` | Return handles to files and folders. | yes |
| `read(file, at, size)` | Returns bytes, after fetching those that are missing. `fetch` only fetches them. | yes |
| `read_offline(file, at, size)` | Returns bytes if they're all present. | |
| `write(file, at, bytes)` | Writes a note over a file's bytes, or at its end. | |
| `erase(file, at, size)` | Takes away the notes in a range, and returns how many bytes that was. The tutor's text there is fetched on the next read. | |
| `pin(handle)` | Saves a file or a whole folder for offline use. If it's cut off, call it again to go on. | yes |
| `unpin(handle)`, `release(handle)` | Turn lessons back into placeholders. Notes and pinned files stay, and a folder's release spares all of each file that has notes. | |
| `status(handle)`, `present(file)`, `notes(file)`, `free_space()` | Say what's here. | |
| `refresh(folder)` | Picks up the tutor's changes. After a `:gone`, call it on a folder above that path that's still there, such as the top, and then open the file again. | yes |
| `set_aside(folder, name, new_name)` | Renames a workbook with notes, so that its new edition can have the name. | yes |
| `next_download(file, at, size)`, `deliver(download, piece)` | Let you make the requests yourself, so that the student can read and write while they're under way. | |
| `save()`, `save_changes()` | Return the whole volume as bytes, or just what has changed, to append to those. | |
| `Volume.restore(bytes, capacity, link)` | Brings a volume back from those bytes, and says how many it `used`, and how many downloaded ones were `lost` to damage. | |

A call fails with a `Problem`, which volume/problem.stet lists. Offsets and sizes are `Size`s, so check a
number from outside with `Size.of`, or the call may panic.

These words have exact meanings here:
- A file is *ready offline* if it's pinned and has all of its bytes. A folder is ready offline if all of it
  has been visited, none of it has been lost, and each file in it is ready.
- A file is *withdrawn* when a refresh finds that the server doesn't list its name, or that of a folder
  above it.
- A *leftover* is an entry that was set aside, or that a refresh kept though the server no longer lists
  its name. A folder's pin, `is_pinned` and readiness leave out the leftovers below it and what's inside
  them, so to save one, pin it by its own handle. The folder's totals, listing, unpinning and release take
  them in.
- A *part* is what `save()` or `save_changes()` returns, unless that's empty.

## What's proved
The compiler has proved these for any volume, new or restored, for as long as it's in memory. They don't
cover everything, so read [what's only tested](#whats-only-tested) too.

Reading and writing:
- A read returns the whole range, as far as the file goes, or else it fails. It only returns bytes that
  are present, and a fetch only stores what the server sent for that offset. So missing data never
  comes back as zeros.
- `deliver` only fills in missing bytes, from its piece, in the file and edition that were requested.
- A handle never comes to mean another edition in its own volume, and a piece is only stored if it has
  that edition's tag and size.
- A write stores exactly its bytes as notes, and no other call but `erase` changes or removes a note.
- An erase makes just the notes in its range missing, so they never pass for the tutor's text. It changes
  no other byte and no pin, never calls the server, and never leaves a file shorter than the tutor's.
  It only fails on a folder or a stale handle, or if it would leave a hole, and then changes nothing.
- A file with a note can always be reached by listing folders from the top, even with no server.

Space and offline use:
- The files' blocks never take more than the capacity, and `free_space` is exactly what's left.
- No release takes a byte from a pinned file. Nor does one take a byte from a file with notes, unless
  it's given that file's own handle.
- The step of a refresh that clears away a file or a folder whose name the server no longer lists takes no
  byte from a file that's pinned or complete.
- A file that's marked ready offline has all of its bytes, though its edition may be outdated.
- If a folder is marked ready offline, every file below it has all of its bytes, and every folder there
  has been visited. That leaves out its leftovers and what's inside them.
- Only a refresh or setting aside makes a leftover. When a refresh updates a folder, its leftovers are
  just the entries that it keeps and the server no longer lists. Setting aside only makes the renamed
  entry a leftover.

Calls to the server:
- No request includes a byte that had a note when the request was planned.
- No request is larger than the volume's `Link` allows, or joins two gaps unless the stretch between
  them is shorter than a request's cost.
- The planner always adds the next gap to a request if the stretch before it is that short and has no
  note, and the request still fits.
- The server is never asked to list a path of more than 64 names, and no shorter one is refused as
  too deep.
- Whatever the server lists, one pin asks for 10,000 listings at most.
- A listing only counts as gone if the server said so. After one fails in any other way, a pin or a
  refresh lists no more folders, and the pin doesn't go on to pin or download.

Saving and restoring:
- They use neither files nor the server, and saving changes the answer of no call but the two saves.
- When a saved file's bytes, notes, pin or outdated mark change, or it's removed, the volume makes a
  record of that.
- A restore only brings back downloaded bytes whose checksum is right.
- If any other single byte of a complete part is changed, the code that reads the part sees that it's
  damaged, and doesn't mistake it for one that was cut short.

Panics and endless loops:
- Nothing that a server sends, a caller passes or a save holds can make an index, a lookup or a sum
  panic, and each loop that doesn't wait for the server ends.
- That doesn't cover running out of memory, your own provider, Stet's libraries, or a counter that
  overflows. A counter would take 2^48 separate spans, or 2^63 placeholders, requests or bytes sent.

`stet add` reports those counters as 4 guards and 2 calls of `panic`. It also reports 7 loops that may
not end, but they're proved to.

## What's only tested
Tests check the following, and no proof does. Many of them compare a volume with one of two plain models,
which has a cell for each byte or a row for each path. Both are run while the course changes and the volume
is saved and restored, and the first also while requests are lost and the save is damaged.

Saving and restoring:
- **A save and a restore bring back the same volume, with all of its notes and none that were erased.** That
  includes keeping each record of a change until the next save, writing it there, and putting restored bytes
  in the right file at the right offset.
- A restore fails if a part is damaged outside its downloaded bytes or is out of order, or if a forged save
  has bad names, bad paths or two editions of one file.
- `used`, `lost` and `at` are right, and a small change makes a small part.
- The saving program survives two runs at once, damaged saves, kills, power cuts and a failing disk, on a
  simulated machine.

Reading and writing:
- A read, a write or a pin succeeds when there's space and the server answers.
- A file with a note can be opened by its path.
- An erase returns the right number, and it and a release free the right blocks.
- Downloads can be delivered late, twice or cut short, and from tasks that overlap with writes, erases and
  releases.

Pinning and refreshing:
- A pin takes in the right files and passes over leftovers, and a finished one is marked ready. A folder
  isn't marked ready if it was withdrawn or set aside and lost entries.
- A pin fails with `:too_many_folders` just when it covers more than 10,000, and ends with the right problem
  when the server's folders link to each other.
- A refresh or setting aside keeps, replaces and counts as outdated the right files. So a refresh as a whole
  takes no byte from a withdrawn file that's pinned or complete.
- The totals in a status are right.

Calls to the server:
- The volume sends each request as it was planned.
- No other plan is cheaper for two gaps, or for any number where `max_request` doesn't cut a request short.
  The planner is compared with a search of every plan. It only looks one gap ahead, so elsewhere it can miss
  the cheapest plan, but joining never costs more than not joining.
- Bad names and pieces that don't fit their request are refused, and the caller is told the right problem
  when a listing fails.
- A `MemoryCourse`'s editions follow from their bytes alone.

## Limits
- **Make a backup by copying the stored file.** Changes always follow the last `save()`. If you only store
  that one elsewhere, what you then append to the main copy is out of place, and its next restore fails with
  `:bad_save`.
- **Updating a lesson drops the old edition before it's known that the new one fits.** If the new pin then
  fails with `:no_space`, the student has neither.
- **A handle from before a restore may mean another file after it,** so open each path again. The same goes
  for a handle from any other volume.
- **A forged save with a file id of 2^56 can restore to a volume whose own saves then don't restore.** That's a
  known breach of rule 13 in NOTES.md, which says that any restored volume keeps all of the rules.
- Send a request from `next_download` at once, since one that waits in a queue can't leave out later notes.
- Two editions that a server gives the same tag and size can't be told apart.
- The capacity only counts files' contents, in blocks of 4 KiB. Placeholders, the record of which bytes are
  present, and pieces on their way take memory too, so a server that lists enough can use it up.
- A folder whose path has more than 64 names shows in its parent, but is never listed. A call that would
  list it fails with `:too_deep`, so a link to a parent can't keep a pin going.
- A pin may cover 10,000 folders at most. That counts the one that's pinned and all that are known below it,
  visited or not, apart from the leftovers below it and what's inside them. As soon as there are more, the
  pin stops listing, pins and downloads nothing, and fails with `:too_many_folders`. You can still pin the
  smaller folders inside it. Files have no such limit, and nor has any other call.

## Finer rules
These are the ones that a program is most likely to meet, and NOTES.md has the rest.

### When the tutor changes the course
A refresh never removes a file that has notes or is ready offline, and counts it as outdated instead. To update
a lesson that's ready offline, unpin it, refresh, open it again and pin it. To get the new edition of a workbook
with notes, set the old one aside.

The student's copy of a withdrawn file may be the last, so a refresh also spares the bytes of one that's pinned
or complete. To be rid of it, erase any notes, and then unpin, release and refresh.

A `MemoryCourse`'s tag is the SHA-256 of the file, so publishing the same bytes again makes no new edition.
The chance that two editions of the same size are taken for one is about 1 in 2^256, and nobody knows
how to make such a pair. A save from when its tags were 1, 2 and so on still restores, but a `MemoryCourse`
no longer has those editions, so their missing bytes are `:gone`, and a refresh takes each file as revised.

### Erasing
Erasing what you added at the end of a file makes it shorter again. That has to go through to the end,
or it fails with `:leaves_hole`, since the tutor has no text for the gap.

### Storing saves
**Only one run may use a save at a time.** Otherwise each would append a part that follows the same one,
and the second would be out of place. So hold a lock from before you read the save until the run ends.

Each part is only returned once, so if you fail to store one, replace your copy with a whole save before you
append any more.

**Released bytes stay in your copy until you replace it with a whole save,** and so do notes that were
erased or written over, and files that a refresh removed. So now and then, do
`io.save(path, volume.save())`.

### Damaged saves
- If the bytes end inside a later part, all of that part is ignored. Store the bytes from `used` on
  somewhere else, since notes may be among them, and then cut your copy there.
- A damaged downloaded byte costs at most the downloaded bytes of its 4 KiB block. They become missing,
  and `lost` counts them. The notes and the pin stay, and pinning again fetches them. But if the server
  has dropped that edition, they can't be fetched, and a refresh then removes the rest of the file too,
  unless it has notes, or is withdrawn and pinned.
- Any other damage, or a part that's out of place, fails with `:bad_save(at)`. Unless `at` is 0, you
  can restore the bytes before it, at the cost of all that came later. Store and cut the rest in the
  same way.

**What could go unnoticed.** Every byte is under a CRC-64, so one changed byte never passes for good
data. But these can:
- A copy that has lost its end looks like one from earlier, or one whose last append was cut off. So
  does a last part that has lost bytes from its middle, or one that was cut off and then appended to,
  until the copy is as long as that part should have been. Only a `used` that's short shows those, and
  nothing does if whole parts are lost from the end.
- Damage to several bytes may happen to keep their checksum, about one time in 2^64.
- Someone who edits a save on purpose can mend its checksums, and so give you other bytes or notes.
  A save is neither signed nor encrypted.
- Bytes that were already wrong when the server sent them are saved as they are.

Damage to downloaded bytes that are no longer present costs nothing, and isn't reported.

## Speed
To time it with a server that answers at once, build with `stet build bench/main.stet -o tmp/bench`.
On one core, pinning 1 GiB took 0.8 s and reading it back took 0.08 s. Writing 250,000 scattered notes
into that file took 0.4 s, and listing a million lessons took 0.2 s.
With those notes, saving the file took about 1.8 s and restoring it about 1 s. For the million lessons,
those took 0.15 s and 0.8 s. On either volume, a note and its changes took about a microsecond.
Erasing all of those notes took about 0.1 s.

## The saving program
This program goes on from where it last stopped, even with no connection. It's also in saver/, with its tests.
To try it, put it in src/main.stet, and add the line `may edit ./` to the limits in package.stet.

If the save has a bad part or an unfinished one, the program goes on from the bytes before it. It first
stores the rest in a new file, course.aside-1, -2 and so on, and tells you. It never removes those files.
If nothing can be restored, it fails and changes nothing. Its lock is on its folder, which on a network drive
may not keep out other machines.

```stet
import io
import tutor/lessons { Restored, Volume }
import tutor/lessons/course { Course }
import tutor/lessons/memory_course { MemoryCourse }

const capacity = 64 << 20

// Restores the parts that come before the first bad one, and fails if there are none.
fn restore_start(bytes: [u8]) -> Restored {
  var end = bytes.size
  loop {
    return Volume.restore(bytes[..end], capacity) catch problem {
      :bad_save(at) = problem else fail problem
      if at == 0 { fail problem }
      end = at
      continue
    }
  }
}

// Stores bytes in a new file, and says so at once, in case this run goes no further.
fn store_aside(bytes: [u8]) {
  var number = 1
  while io.exists("course.aside-{number}") { number += 1 }
  io.save_new("course.aside-{number}", bytes)
  io.write_stdout(
    "Set {bytes.size} bytes aside in course.aside-{number}, "
      + "since they couldn't be restored. Notes may be among them.\n"
  )
}

fn load() -> Volume {
  if not io.exists("course.save") {
    var volume = Volume.new(capacity)
    io.save("course.save", volume.save())
    return volume
  }

  bytes = io.read("course.save")
  Restored { volume, used, lost } = restore_start(bytes)
  if used < bytes.size {  // The rest is damaged, or the battery died during an append.
    store_aside(bytes[used..])
    var file = io.open_appender("course.save")
    file.cut_to(used)
  }

  if lost > 0 {
    Console.print("{lost} damaged bytes will have to be downloaded again.")
  }

  volume
}

fn keep(edit volume: Volume) {
  var file = io.open_appender("course.save")
  file.add(volume.save_changes())
  file.sync()
}

fn main() {
  // Another run waits here until this one has ended, or been killed. The lock is on the save's
  // folder, since a whole save puts a new file in the old one's place.
  _lock = io.lock("./")

  var server = MemoryCourse.new()
  server.publish("unit-1/workbook.txt", "Je ____ Anna.")

  var volume = load()
  with Course = edit server {
    workbook = volume.open("unit-1/workbook.txt")              // Handles don't carry over.
    Console.print(volume.read(workbook, 0, 100).utf8_lossy())  // Next time, it has "suis".
    volume.write(workbook, 3, "suis")
    keep(edit volume)
  }
}
```
