# lessons

A simulated local volume for students with slow connections and little disk space. It shows a remote
course at once, as placeholders. It lists each folder on its first visit, fetches byte ranges when
they're read, and tracks exactly which bytes are present. Students can pin lessons for offline use,
write notes into workbooks and release finished units. The volume lives in memory, and gives your program
the bytes to keep it by.

Add it to a program with `stet add DIR tutor/lessons`, where DIR is this folder.

```stet
import tutor/lessons { Volume }
import tutor/lessons/course { Course }
import tutor/lessons/memory_course { MemoryCourse }

fn main() {
  var server = MemoryCourse.new()
  server.publish("unit-1/workbook.txt", "Je ____ Anna.")

  var volume = Volume.new(64 << 20)  // It holds at most 64 MiB.
  with Course = edit server {
    workbook = volume.open("unit-1/workbook.txt")
    volume.write(workbook, 3, "suis")  // The four bytes under this are never downloaded.
    Console.print(volume.read(workbook, 0, 100).utf8_lossy())  // Je suis Anna.

    unit = volume.open("unit-1")
    volume.pin(unit)
    Console.print("ready offline: {volume.status(unit).is_ready_offline}")

    volume.unpin(unit)
    _ = volume.release(unit)  // The workbook stays, since it has a note.
  }
}
```

`stet run demo/main.stet` follows a student through a week. For a real server, provide the two
operations of the port in course.stet, as memory_course.stet does. Each edition of a file needs a tag
of its own, such as an ETag, and each piece has to carry the tag and the file's size that the server
sent with it. Tags are saved, so one mustn't come to mean other bytes in a later run.

A `MemoryCourse`'s tag is the SHA-256 of the file, so publishing the same bytes again makes no new edition.
The chance that two editions of the same size are taken for one is about 1 in 2^256, and nobody knows
how to make such a pair. A save from when its tags were 1, 2 and so on still restores, but a `MemoryCourse`
no longer has those editions, so their missing bytes are `:gone`, and a refresh takes each file as revised.

| Call | What it does | May call the server |
|-|-|-|
| `Volume.new(capacity, link)` | Makes a volume. The optional `Link` says what a request costs, and how large one may be. | |
| `open(path)`, `list(folder)` | Return handles to files and folders. | yes |
| `read(file, at, size)` | Returns bytes, after fetching those that are missing. `fetch` only fetches them. | yes |
| `read_offline(file, at, size)` | Returns bytes if they're all present. | |
| `write(file, at, bytes)` | Writes a note over a file's bytes, or at its end. | |
| `erase(file, at, size)` | Takes away the notes in a range, and returns how many bytes that was. The tutor's text there is fetched on the next read. | |
| `pin(handle)` | Saves a file or a whole folder for offline use. If it's cut off, call it again to go on. | yes |
| `unpin(handle)`, `release(handle)` | Turn lessons back into placeholders. Notes and pinned files stay, and a folder's release spares all of each file that has notes. | |
| `status(handle)`, `present(file)`, `notes(file)`, `free_space()` | Say what's here. | |
| `refresh(folder)` | Picks up the tutor's changes. After a `:gone`, call it on a folder above that path that's still there, such as the top, and then open the file again. | yes |
| `set_aside(folder, name, new_name)` | Renames a workbook with notes, so that its new edition can have the name. | yes |
| `next_download(file, at, size)`, `deliver(download, piece)` | Let you make the requests yourself, so that the student can read and write while they're under way. | |
| `save()`, `save_changes()` | Return the whole volume as bytes, or just what has changed, to append to those. | |
| `Volume.restore(bytes, capacity, link)` | Brings a volume back from those bytes, and says how many it `used`, and how many downloaded ones were `lost` to damage. | |

A *leftover* is an entry that was set aside, or that a refresh kept though the server no longer lists
its name. A folder's pin and its readiness leave out the leftovers below it, so to save one, pin it by
its own handle.

A file is *withdrawn* when a refresh finds that the server doesn't list its name, or that of a folder
above it. Yours may be the last copy, so the refresh keeps it if it has a byte here and is pinned or
complete, as well as if it has notes or is ready offline. It counts as outdated, and is a leftover or
inside one. Setting a folder aside keeps the same files. To be rid of one, erase any notes, and then
unpin, release and refresh. A file that has a new edition, or is part of a swap between a file and a
folder, isn't withdrawn, and only stays if it has notes or is ready offline.

Erasing what you added at the end of a file makes it shorter again. That has to go through to the end,
or it fails with `:leaves_hole`, since the tutor has no text for the gap.

A call fails with a `Problem`, which volume/problem.stet lists. NOTES.md has the finer rules.
Use a handle only with the volume that it came from, since in another it may mean some other file.
Offsets and sizes are `Size`s, so check a number from outside with `Size.of`, or the call may panic.

A folder whose path has more than 64 names shows in its parent, but is never listed. A call that would
list it fails with `:too_deep`, so a link to a parent can't keep a pin going.

A pin may cover 10,000 folders at most. That counts the one that's pinned and all that are known below it,
visited or not, apart from the leftovers below it and what's inside them. As soon as there are more, the
pin stops listing, pins and downloads nothing, and fails with `:too_many_folders`. You can still pin the
smaller folders inside it. Files have no such limit, and nor has any other call. Placeholders take memory
but no capacity, so a server that lists enough can use up the memory.

## Keeping a volume from one day to the next
The volume uses no files, so your program stores what it returns. This one goes on from where it last
stopped, even with no connection. It's also in saver/, with its tests. If your package.stet has limits
for it, they need `may edit ./`.

```stet
import io
import tutor/lessons { Restored, Volume }
import tutor/lessons/course { Course }
import tutor/lessons/memory_course { MemoryCourse }

const capacity = 64 << 20

// Restores the parts that come before the first bad one, and fails if there are none.
fn restore_start(bytes: [u8]) -> Restored {
  var end = bytes.size
  loop {
    return Volume.restore(bytes[..end], capacity) catch problem {
      :bad_save(at) = problem else fail problem
      if at == 0 { fail problem }
      end = at
      continue
    }
  }
}

// Stores bytes in a new file, and says so at once, in case this run goes no further.
fn store_aside(bytes: [u8]) {
  var number = 1
  while io.exists("course.aside-{number}") { number += 1 }
  io.save_new("course.aside-{number}", bytes)
  io.write_stdout(
    "Set {bytes.size} bytes aside in course.aside-{number}, "
      + "since they couldn't be restored. Notes may be among them.\n"
  )
}

fn load() -> Volume {
  if not io.exists("course.save") {
    var volume = Volume.new(capacity)
    io.save("course.save", volume.save())
    return volume
  }

  bytes = io.read("course.save")
  Restored { volume, used, lost } = restore_start(bytes)
  if used < bytes.size {  // The rest is damaged, or the battery died during an append.
    store_aside(bytes[used..])
    var file = io.open_appender("course.save")
    file.cut_to(used)
  }

  if lost > 0 {
    Console.print("{lost} damaged bytes will have to be downloaded again.")
  }

  volume
}

fn keep(edit volume: Volume) {
  var file = io.open_appender("course.save")
  file.add(volume.save_changes())
  file.sync()
}

fn main() {
  // Another run waits here until this one has ended, or been killed. The lock is on the save's
  // folder, since a whole save puts a new file in the old one's place.
  _lock = io.lock("./")

  var server = MemoryCourse.new()
  server.publish("unit-1/workbook.txt", "Je ____ Anna.")

  var volume = load()
  with Course = edit server {
    workbook = volume.open("unit-1/workbook.txt")              // Handles don't carry over.
    Console.print(volume.read(workbook, 0, 100).utf8_lossy())  // Next time, it has "suis".
    volume.write(workbook, 3, "suis")
    keep(edit volume)
  }
}
```

**Only one run may use a save at a time.** Otherwise each would append a part that follows the same one,
and the second would be out of place. So hold a lock from before you read the save until the run ends.
This program's lock is on its folder, which on a network drive may not keep out other machines.

If the save has a bad part or an unfinished one, the program goes on from the bytes before it. It first
stores the rest in a new file, course.aside-1, -2 and so on, and tells you. It never removes those files.
If nothing can be restored, it fails and changes nothing.

What either save returns is a *part*, unless it's empty. Each part is only returned once, so if you
fail to store one, replace your copy with a whole save before you append any more.

**Released bytes stay in your copy until you replace it with a whole save,** and so do notes that were
erased or written over, and files that a refresh removed. So now and then, do
`io.save(path, volume.save())`.

- If the bytes end inside a later part, all of that part is ignored. Store the bytes from `used` on
  somewhere else, since notes may be among them, and then cut your copy there.
- A damaged downloaded byte costs at most the downloaded bytes of its 4 KiB block. They become missing,
  and `lost` counts them. The notes and the pin stay, and pinning again fetches them. But if the server
  has dropped that edition, they can't be fetched, and a refresh then removes the rest of the file too,
  unless it has notes, or is withdrawn and pinned.
- Any other damage, or a part that's out of place, fails with `:bad_save(at)`. Unless `at` is 0, you
  can restore the bytes before it, at the cost of all that came later. Store and cut the rest in the
  same way.

**What could go unnoticed.** Every byte is under a CRC-64, so one changed byte never passes for good
data. But these can:
- A copy that has lost its end looks like one from earlier, or one whose last append was cut off. So
  does a last part that has lost bytes from its middle, or one that was cut off and then appended to,
  until the copy is as long as that part should have been. Only a `used` that's short shows those, and
  nothing does if whole parts are lost from the end.
- Damage to several bytes may happen to keep their checksum, about one time in 2^64.
- Someone who edits a save on purpose can mend its checksums, and so give you other bytes or notes.
  A save is neither signed nor encrypted.
- Bytes that were already wrong when the server sent them are saved as they are.

Damage to downloaded bytes that are no longer present costs nothing, and isn't reported.

## What's proved
These hold for any volume, new or restored, for as long as it's in memory. **That a save and a restore
bring back the same volume, with all of its notes and none that were erased, is only tested.**

Reading and writing:
- A read returns the whole range, as far as the file goes, or else it fails. It only returns bytes that
  are present, and a fetch only stores what the server sent for that offset. So missing data never
  comes back as zeros.
- `deliver` only fills in missing bytes, from its piece, in the file and edition that were requested.
- A handle never comes to mean another edition in its own volume, and a piece is only stored if it has
  that edition's tag and size. Two editions that a server gives the same tag and size can't be told apart.
- A write stores exactly its bytes as notes, and no other call but `erase` changes or removes a note.
- An erase makes just the notes in its range missing, so they never pass for the tutor's text. It changes
  no other byte and no pin, never calls the server, and never leaves a file shorter than the tutor's.
  It only fails on a folder or a stale handle, or if it would leave a hole, and then changes nothing.
- A file with a note can always be reached by listing folders from the top, even with no server.
  Opening it by its path is only tested.

Space and offline use:
- The files' blocks never take more than the capacity, and `free_space` is exactly what's left. That
  leaves out placeholders, the record of which bytes are present, and pieces on their way.
- No release takes a byte from a pinned file. Nor does one take a byte from a file with notes, unless
  it's given that file's own handle.
- When a refresh clears away a file or a folder whose name the server no longer lists, that takes no byte
  from a file that's pinned or complete. That nothing else in a refresh takes one from a withdrawn
  file is only tested.
- A file that's marked ready offline has all of its bytes, though its edition may be outdated.
- If a folder is marked ready offline, every file below it has all of its bytes, and every folder there
  has been visited. That leaves out its leftovers and what's inside them. It's only tested that a
  finished pin is marked ready, and that a folder isn't if it was withdrawn or set aside and lost entries.
- Only a refresh or setting aside makes a leftover. When a refresh updates a folder, its leftovers are
  just the entries that it keeps and the server no longer lists. Setting aside only makes the renamed
  entry a leftover. That a pin passes over them is only tested.

Calls to the server:
- No request includes a byte that had a note when the request was planned. So send a request from
  `next_download` at once, since one that waits in a queue can't leave out later notes.
- No request is larger than the volume's `Link` allows, or joins two gaps unless the stretch between
  them is shorter than a request's cost.
- The planner always adds the next gap to a request if the stretch before it is that short and has no
  note, and the request still fits. That the volume sends the request as it was planned is only tested.
- The server is never asked to list a path of more than 64 names, and no shorter one is refused as
  too deep.
- Whatever the server lists, one pin asks for 10,000 listings at most. That it fails just when it covers
  more than 10,000 folders is only tested.
- A listing only counts as gone if the server said so. After one fails in any other way, a pin or a
  refresh lists no more folders, and the pin doesn't go on to pin or download. That the caller is told
  the right problem is only tested.

Saving and restoring:
- They use neither files nor the server, and saving changes the answer of no call but the two saves.
- Whenever a saved file's bytes, notes, pin or outdated mark change, or it's removed, the volume records
  that. It's only tested that the record is kept until the next save, and that the save then has it.
- A restore only brings back downloaded bytes whose checksum is right. That it puts them in the right
  file, at the right offset, is only tested.
- If any other single byte of a complete part is changed, the part is seen to be damaged, and isn't
  mistaken for one that was cut short. That the restore then fails is only tested.

Panics and endless loops:
- Nothing that a server sends, a caller passes or a save holds can make an index, a lookup or a sum
  panic, and each loop that doesn't wait for the server ends.
- That doesn't cover running out of memory, your own provider, Stet's libraries, or a counter that
  overflows. A counter would take 2^48 separate spans, or 2^63 placeholders, requests or bytes sent.

`stet add` reports those counters as 4 guards and 2 calls of `panic`. It also reports 7 loops that may
not end, but they're proved to.

## What's only tested
- That a read, a write or a pin succeeds when there's space and the server answers.
- That no other plan is cheaper for two gaps, or for any number where `max_request` doesn't cut a
  request short. The planner is compared with a search of every plan. It only looks one gap ahead, so
  elsewhere it can miss the cheapest plan, but joining never costs more than not joining.
- Pins, what a release frees, and delivering downloads late, twice or cut short. They're compared with
  a model that has a cell for each byte, and some of them also while requests and replies are lost.
- The number that an erase returns, the blocks that it frees, and that an erased note stays erased
  through a save and a restore. They're compared with that model too.
- What a refresh or setting aside keeps, replaces and counts as outdated, and the totals in a status.
  They're compared with a table of paths, while files and folders are published and withdrawn.
- How a pin ends when the server's folders link to each other.
- That a `MemoryCourse`'s editions follow from their bytes alone.
- That bad names and pieces that don't fit their request are refused.
- Downloads in other tasks that overlap with writes, erases and releases.
- That a restored volume has all that the saved one had, and answers as it would have. Both models
  are run while the volume is saved and restored, and one of them also while its copy is damaged.
- What `used`, `lost` and `at` are, that parts out of order are refused, and how large a save is.
- That a forged save with bad names, bad paths or two editions of one file is refused.
- The saving program above, on a simulated machine: two runs at once, damaged saves, kills, power cuts
  and a failing disk.

## Speed
To time it with a server that answers at once, build with `stet build bench/main.stet -o tmp/bench`.
On one core, pinning 1 GiB took 0.8 s and reading it back took 0.08 s. Writing 250,000 scattered notes
into that file took 0.4 s, and listing a million lessons took 0.2 s.
With those notes, saving the file took about 1.8 s and restoring it about 1 s. For the million lessons,
those took 0.15 s and 0.8 s. On either volume, a note and its changes took about a microsecond.
Erasing all of those notes took about 0.1 s.
