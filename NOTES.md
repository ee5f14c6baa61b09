# Notes

## Open questions about the spec
- **Should a lesson that was already withdrawn survive when a file takes its folder's name?** Say a refresh
  has kept `u/audio`, which is complete but not pinned, and the tutor then publishes a file named `u`. The
  ticket says that nothing changes where a file and a folder are swapped, so the next refresh removes the
  audio. The alternative is to keep it, and have `u` hide the new file until I release it.

## Rules that must always hold
1. What I read is the lesson's bytes or my own notes. A part that's missing is fetched or reported,
   and never comes back as zeros.
2. My notes stay as I wrote them until I erase them, and a path always leads to them. No fetch, release
   or new edition changes or removes them.
3. I never download bytes that I've already replaced, unless I've since erased that note.
4. A lesson that's marked ready offline has all of its bytes here, and so has every file below a
   folder that's marked ready, apart from the leftovers below it and what's inside them.
5. One file never mixes two of the tutor's editions, even from one run to the next.
6. Two gaps share a request only when that's cheaper than asking for them separately.
7. The course never takes more space than I gave it.
8. No size, listing or piece from the server makes the volume panic.
9. Releasing a folder never takes a byte from a workbook that has my notes, since mine may be the
   last copy.
10. However deeply the server's folders nest, a pin ends, and my notes stay.
11. A volume restored from an undamaged save answers just as the saved one would have.
12. A damaged save never gives me a wrong byte, or drops a note without telling me.
13. Whatever bytes I restore from, nothing panics, and any volume that I get keeps all of these rules.
14. Erasing changes no byte outside its range, and no byte that I didn't write.
15. What I've erased is never passed off as the tutor's text.
16. No refresh takes a byte from a withdrawn lesson that's pinned or complete.
17. Whatever the server lists, one pin asks for 10,000 listings at most.

## Other rules
- A workbook with notes stays at its edition, even when it's set aside, since its notes would be in
  the wrong place in another. If the server drops that edition, the parts that were never fetched
  can't be read any more, though the notes can.
- A release doesn't override a pin, so the student unpins first.
- Nothing is evicted. A call that can't fit fails, and says how much more space it needs.
- A handle is only for its own volume. Another volume can't tell, and may take it for some other file.
- Ready offline means pinned and complete. A folder is ready when all of it has been visited and each
  file in it is ready, so an empty one is ready as soon as it's been visited.
- An entry is a *leftover* if it was set aside, or if a refresh of its folder kept it though the server
  no longer lists its name. It's one until a refresh of that folder finds its name listed. So an
  outdated workbook whose name is still listed is no leftover.
- A folder's pin, `is_pinned` and `is_ready_offline` leave out each leftover below it, and all that's
  inside one. Its totals, listing, unpinning and release take them in. By its own handle, a leftover is
  pinned and judged like anything else.
- Pinning a folder pins the files that it has then. One that's added later needs another pin.
- A pin that can't fit pins and downloads nothing, and a read that can't fit downloads nothing. A pin
  that meets a file or a folder that's gone saves the others, and then fails.
- Only the server's own "gone" is passed over. If a listing is unreachable, interrupted or bad, a pin or
  a refresh stops there with that failure, and the pin pins and downloads nothing.
- A pin stops at the first folder that's too deep to list, and pins and downloads nothing.
- A folder that's gone counts toward a pin's limit for as long as its parent has it. What a pin has listed
  stays known even if it then fails, so after `:too_many_folders` the same pin fails with no request.
- A refresh that meets a folder that's gone refreshes the others, and then fails. It leaves that folder
  as it is, since only its parent's listing can remove it.
- Capacity only counts files' contents, in blocks of 4 KiB. A released file keeps each block that has
  a note, but only the note counts as present.
- A request never reaches outside the range that was asked for. Gaps aren't joined across a note, or on
  a tie in cost. A request that `max_request` cuts short only takes in a part of a later gap if that
  saves a request.
- Nothing is retried, and the volume sets no time limit. What arrived before a failure is kept.
- Delivering another volume's download fails, unless its handle means the same file and edition here.
- A read at or past the end of a file returns no bytes. A write can't start past the end.
- Files can't be created or deleted locally, and notes aren't sent to the server. Only erasing what I
  added at its end makes a file shorter, and never shorter than the tutor's.
- An erase takes its range as a read does, and fails on a folder or a stale handle as a write does. It
  needs no free space, and frees each block that it leaves with nothing present.
- An erase that takes some of what I added at a file's end, and leaves later bytes, fails with
  `:leaves_hole` and changes nothing, even earlier in its range.
- Erased bytes are missing, even if I had downloaded them before I wrote there. So a pinned workbook
  keeps its pin, but isn't ready offline until they're fetched, and a refresh treats that as an
  unfinished pin. If the server has dropped the edition, they can't be read any more.
- Once its last note is erased, a workbook is like one that I never wrote in, for a release, a refresh
  and setting aside. An outdated one or a leftover stays listed until a refresh removes it.
- Changes on the server only show after a refresh, which covers the visited folders below it too. An
  edition is its tag and its size.
- A refresh keeps a changed or removed file if it has notes or is ready offline, and a withdrawn one also
  if it has a byte here and is pinned or complete. Those count as outdated. Any other is replaced or
  removed, and its handle goes stale. An unfinished pin moves to the new edition. To update a lesson
  that's ready offline, unpin it, refresh, and pin it again.
- Each refresh decides afresh what's withdrawn. A file no longer is once the server lists another edition
  or a folder under its name, or a file in place of a folder above it.
- What a refresh keeps also keeps its name, and hides whatever the server now lists under it.
- A removed folder stays for as long as it holds such a file. If it has lost anything else, even an
  empty folder or a leftover, it's half lost. It then isn't ready offline, and pinning it ends with
  `:gone`. The same goes for each folder above it, unless that leaves it out as a leftover or part of one.
- What's set aside counts as outdated, and keeps its new name even if the server later lists that
  name. The placeholder that takes its old name isn't pinned. A folder that's set aside keeps what a
  withdrawn one would, whatever the server lists under its new name. Refreshing it by its own handle
  lists the path that it came from.
- A folder's release counts each file that's pinned or has notes once in `kept_files`. Releasing a
  workbook by its own handle frees the text around its notes, unless it's pinned.
- Names are compared byte for byte, and extra slashes in a path are ignored. A listing is refused if
  it repeats a name, or has one that's empty, is `.` or `..`, or has a slash.
- A file can have up to 2^56 bytes. A folder whose total doesn't fit in an Int fails with `:too_large`.
- A `MemoryCourse` answers `:gone` to a request for bytes outside the file. It refuses to publish a
  path that's empty or has `.` or `..` as a name. If a file and a folder share a name, it lists the
  folder.
- If README.md's saving program is stopped after it has stored bytes aside and before it has cut them from
  the save, its next run stores them again, in another file. If it can't store or report them, it cuts nothing.
- A whole save's size follows what's present and the entries that are known. The size of the changes
  follows what has changed, and one short note takes under 16 KiB. Neither save changes the answer of
  any call but those two.
- A whole save may be appended like any other part, if it's the one that followed, and it replaces all
  that came before it. It names the part before it, so two saves of the same contents aren't the same bytes.
- A restore ignores all of a later part that the bytes end inside. But if what's there of its header is
  damaged, or shows that it isn't the part that followed, that's `:bad_save`, as a part may be missing.
- Damage to a downloaded byte costs the bytes of its 4 KiB block that were downloaded and saved in the
  same part. `lost` leaves out those that a later part released, replaced or fetched again.
- After a restore that lost bytes, the next changes record that they're missing. Once those have been
  appended, the same damage isn't counted again.
- A restore only needs space for what it finally holds, without the bytes that were lost. A save that's
  bad and also too large fails with `:bad_save`.
- Parts whose checksums are right, but whose contents no volume could have, fail with `:bad_save` too.
  That may only show once they've all been read, and `at` is then where the last one starts.
