# Notes
README.md explains *leftover*, *withdrawn*, *ready offline* and a save's *parts*.

## Rules that must always hold
Reading and downloading:

1. What I read is the lesson's bytes or my own notes. A part that's missing is fetched or reported,
   and never comes back as zeros.
2. One file never mixes two of the tutor's editions, even from one run to the next.
3. I never download bytes that I've already replaced, unless I've since erased that note.
4. Two gaps share a request only when that's cheaper than asking for them separately.

My notes:

5. My notes stay as I wrote them until I erase them, and a path always leads to them. No fetch, pin,
   release or new edition changes or removes them.
6. Erasing changes no byte outside its range, and no byte that I didn't write. What I've erased is never
   passed off as the tutor's text.

Space and offline use:

7. The course never takes more space than I gave it.
8. A lesson that's marked ready offline has all of its bytes here, and so has every file below a
   folder that's marked ready, apart from the leftovers below it and what's inside them.
9. Mine may be the last copy. So releasing a folder never takes a byte from a workbook that has my notes,
   and no refresh takes one from a withdrawn lesson that's pinned or complete.

The server:

10. No size, listing or piece from the server makes the volume panic.
11. Whatever the server lists, and however deeply its folders nest, a pin ends, and asks for 10,000
    listings at most.

Saves:

12. A volume restored from an undamaged save answers just as the saved one would have. A damaged save
    never gives me a wrong byte, or drops a note without telling me.
13. Whatever bytes I restore from, nothing panics, and any volume that I get keeps all of these rules.
    README.md gives the one known breach among its limits.

## Other rules
### Names and sizes
- Names are compared byte for byte, and extra slashes in a path are ignored. A listing is refused if
  it repeats a name, or has one that's empty, is `.` or `..`, or has a slash.
- A file can have up to 2^56 bytes. A folder whose total doesn't fit in an Int fails with `:too_large`.

### Reading and requests
- A read at or past the end of a file returns no bytes.
- A request never reaches outside the range that was asked for. Gaps aren't joined across a note, or on
  a tie in cost. A request that `max_request` cuts short only takes in a part of a later gap if that
  saves a request.
- Nothing is retried, and the volume sets no time limit. What arrived before a failure is kept.
- Delivering another volume's download fails, unless its handle means the same file and edition here.

### Writing and erasing
- Files can't be created or deleted locally, and notes aren't sent to the server.
- A write can't start past the end of a file. One of no bytes needs no space, and makes no note.
- An erase takes its range as a read does, and fails on a folder or a stale handle as a write does. It
  needs no free space, and frees each block that it leaves with nothing present. No other call makes a
  file shorter.
- Erased bytes are missing, even if I had downloaded them before I wrote there. So a pinned workbook
  keeps its pin, but isn't ready offline until they're fetched, and a refresh treats that as an
  unfinished pin.
- Once its last note is erased, a workbook is like one that I never wrote in, for a release, a refresh
  and setting aside. An outdated one or a leftover stays listed until a refresh removes it.

### Space and releasing
- Nothing is evicted. A call that can't fit fails, and says how much more space it needs. If it's a read
  or a pin, it downloads and pins nothing.
- A folder's release counts each file that's pinned or has notes once in `kept_files`.
- Releasing a workbook by its own handle frees the text around its notes, unless it's pinned. It keeps
  each block that has a note, but only the note counts as present.

### Pins
- Pinning a folder pins the files that it has then. One that's added later needs another pin.
- An empty folder is ready offline as soon as it's been visited, and an empty file as soon as it's pinned.
- A folder that's gone counts toward a pin's limit for as long as its parent has it. What a pin has listed
  stays known even if it then fails, so after `:too_many_folders` the same pin fails with no request.

### When the server fails
- A pin or a refresh that meets something that the server says is gone does the rest, and then fails.
  A refresh leaves such a folder as it is, since only its parent's listing can remove it.
- If a listing is unreachable, interrupted, bad or too deep, a pin or a refresh stops there with that
  failure, and the pin pins and downloads nothing.

### Refreshing and setting aside
- Changes on the server only show after a refresh, which covers the visited folders below it too.
- **What a refresh keeps** of a file whose edition the server no longer lists under its name is decided
  afresh each time:

  | The file | It stays if |
  |-|-|
  | is replaced: the server lists something else under its name, or a file in place of a folder above it, even if it was already withdrawn | it has notes, or is ready offline |
  | is withdrawn, or is in a folder that's set aside, whatever the server lists under that folder's new name | it has notes, or is ready offline, or has a byte here and is pinned or complete |

  A file that stays counts as outdated. It and the folders that lead to it keep their names, and hide
  whatever the server now lists under them. Anything else is replaced or removed, and its handle goes
  stale. An unfinished pin moves to the new edition.
- A folder that only stays for such files is *half lost* if it has lost anything else, even an empty
  folder or a leftover. It then isn't ready offline, and pinning it ends with `:gone`. The same goes for
  each folder above it, unless that leaves it out as a leftover or part of one.
- An entry stops being a leftover when a refresh of its folder finds its name listed. So an outdated
  workbook whose name is still listed is no leftover.
- What's set aside counts as outdated at once, and a folder loses at once what a refresh wouldn't keep.
  The placeholder that takes the old name isn't pinned.
- Refreshing a folder that's set aside by its own handle lists the path that it came from. It then gets
  its other lessons back, and those that match aren't outdated, until a refresh from above undoes both.
- A workbook with notes stays at its edition, even when it's set aside, since its notes would be in the
  wrong place in another. If the server drops that edition, the parts that were never fetched or were
  erased can't be read any more, though the notes can.

### Saving and restoring
- A whole save's size follows what's present and the entries that are known. The size of the changes
  follows what has changed, and one short note takes under 16 KiB.
- A whole save may be appended like any other part, if it's the one that followed, and it replaces all
  that came before it. It names the part before it, so two saves of the same contents aren't the same bytes.
- If the bytes end inside a part's header, and what's there is damaged or shows that it isn't the part
  that followed, that's `:bad_save`, as a part may be missing.
- Parts whose checksums are right, but whose contents no volume could have, fail with `:bad_save` too.
  That may only show once they've all been read, and `at` is then where the last one starts.
- Damage to a downloaded byte only costs those of its block that were saved in the same part. `lost` leaves
  out the ones that a later part released, replaced or fetched again. The next changes record that they're
  missing, and once those have been appended, the same damage isn't counted again.
- A restore only needs space for what it finally holds, without the bytes that were lost. A save that's
  bad and also too large fails with `:bad_save`.
- If README.md's saving program is stopped after it has stored bytes aside and before it has cut them from
  the save, its next run stores them again, in another file. If it can't store or report them, it cuts nothing.

### MemoryCourse
- It answers `:gone` to a request for bytes outside the file. It refuses to publish a path that's empty
  or has `.` or `..` as a name. If a file and a folder share a name, it lists the folder.
