# Reviews

## 2027-01-08, after `erase` was added
One small bug, in `MemoryCourse`, and none in the volume.

### What I tried
- 9,000 random runs of 150 calls, with erases, pins, releases, refreshes and setting aside, on a small
  disk, while the tutor revised and withdrew files and the server went down or sent short pieces. A twin
  that was saved and restored along the way always gave the same answers. Neither one gave a wrong
  byte, mixed editions, lost a note or miscounted its space.
- Ten copies of each run's save, each with one byte changed. Every one was refused, or kept all of
  its notes and gave the right `lost`.
- A million notes written backwards, saved one by one and half erased; a note of 600 MiB; the last byte
  of a file of 2^56 bytes; and a folder of 300,000 lessons. Each step took about 2 s or less. The one slow
  case is far-fetched: filling a million gaps from a server that only sends 1,400 bytes at a time took 55 s.
- Both programs in README.md, the second also with its save cut short, and the gaps below.

### Bugs
1. **`MemoryCourse` gives two editions the same tag from one run to the next, so a restored file mixes them.**
   - *Input:* publish `w` as "Je ____ Anna." on a new `MemoryCourse`, read bytes 0..7, and save. On
     another new one, as README.md's second program makes on each run, publish `w` as "Tu ____ Marc?".
     Restore, refresh the top, and open, pin and read `w`.
   - *Right answer:* "Tu ____ Marc?". SPEC.md says that one file never mixes two editions, and
     course.stet that the tag has to change whenever the file's bytes do.
   - *What it did:* it returned "Je ____ Marc?", ready offline and not outdated. This only affects
     programs that use `MemoryCourse`, or follow README.md in modelling a server on it.

### For the owner to decide
I saw each of these. They follow from rules or gaps in README.md and NOTES.md, but could hurt a student.
The worst come first.

1. **Should a refresh delete the last copy of a pinned lesson that lacks a byte?** Pin `u`, which has a
   book of 20,000 bytes. The tutor withdraws it, and a refresh keeps it. Now write one byte in the book
   and erase it. A pin fails with `:gone`, and the refresh that README.md then advises deletes the other
   19,999 bytes without warning. Had I never written in it, it would have stayed. The same happens, with
   no erase, after a restore in which one of its downloaded bytes was damaged.
2. **Should notes be dropped so quietly after an append that was cut off?** Store only the first 1,000
   bytes of a large part, and then append 50 parts with a note in each. A restore succeeds with `lost` 0
   and none of those notes. Only a short `used` shows it, and README.md's `load` cuts the file there
   without a word. Rule 12 says that no note is dropped without telling me.
3. **Should making a backup break the main copy?** Call `save()` and store it elsewhere, and then go on
   appending changes to the main copy. Nothing fails until the next restore, with `:bad_save`, and no
   note written since the backup can be had from the main copy alone.
4. **Should one bad byte cost every note?** In a whole save of 21,028 bytes, changing any one of 1,188 of
   them makes all of it unreadable. And if a power cut leaves zeros after the last part, README.md's
   program fails at every start, since it doesn't go back to the bytes before `at`.
5. **Should a handle from before a restore be refused?** Save, open `u/book`, restore that save, and
   open `x/other`. A write by the old handle of `u/book` succeeds, and lands in `x/other`.
6. **Should a folder be ready offline while one of its lessons is hidden?** Set `book` aside as `book-2`.
   If the tutor then publishes a `book-2`, a refresh and a pin leave the unit ready offline without it.
7. **Should the number of entries have a limit?** With two links to the next folder at each of 21
   levels, a pin used about 2.8 GB before it failed. Each level doubles that, and running out of memory would
   lose the unsaved notes. A link to a parent ends at once, but then its unit can never be pinned.
8. **Should erasing the middle of what I added fail?** It does, with `:leaves_hole`, and then the notes
   earlier in the range stay too. This is already the open question in NOTES.md.
9. **Is it enough to tell callers to send a download at once?** One from `next_download` that waits
   while I write in its range still asks for the bytes that I replaced. The note itself is safe.
