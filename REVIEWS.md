# Reviews

## 2027-01-08, after `erase` was added
One small bug, in `MemoryCourse`, and none in the volume.

### What I tried
- 9,000 random runs of 150 calls, with erases, pins, releases, refreshes and setting aside, on a small
  disk, while the tutor revised and withdrew files and the server went down or sent short pieces. A twin
  that was saved and restored along the way always gave the same answers. Neither one gave a wrong
  byte, mixed editions, lost a note or miscounted its space.
- Ten copies of each run's save, each with one byte changed. Every one was refused, or kept all of
  its notes and gave the right `lost`.
- A million notes written backwards, saved one by one and half erased; a note of 600 MiB; the last byte
  of a file of 2^56 bytes; and a folder of 300,000 lessons. Each step took about 2 s or less. The one slow
  case is far-fetched: filling a million gaps from a server that only sends 1,400 bytes at a time took 55 s.
- Both programs in README.md, the second also with its save cut short, and the gaps below.

### Bugs
1. **`MemoryCourse` gives two editions the same tag from one run to the next, so a restored file mixes them.**
   - *Input:* publish `w` as "Je ____ Anna." on a new `MemoryCourse`, read bytes 0..7, and save. On
     another new one, as README.md's second program makes on each run, publish `w` as "Tu ____ Marc?".
     Restore, refresh the top, and open, pin and read `w`.
   - *Right answer:* "Tu ____ Marc?". SPEC.md says that one file never mixes two editions, and
     course.stet that the tag has to change whenever the file's bytes do.
   - *What it did:* it returned "Je ____ Marc?", ready offline and not outdated. This only affects
     programs that use `MemoryCourse`, or follow README.md in modelling a server on it.

### For the owner to decide
I saw each of these. They follow from rules or gaps in README.md and NOTES.md, but could hurt a student.
The worst come first.

1. **Should a refresh delete the last copy of a pinned lesson that lacks a byte?** Pin `u`, which has a
   book of 20,000 bytes. The tutor withdraws it, and a refresh keeps it. Now write one byte in the book
   and erase it. A pin fails with `:gone`, and the refresh that README.md then advises deletes the other
   19,999 bytes without warning. Had I never written in it, it would have stayed. The same happens, with
   no erase, after a restore in which one of its downloaded bytes was damaged.
2. **Should notes be dropped so quietly after an append that was cut off?** Store only the first 1,000
   bytes of a large part, and then append 50 parts with a note in each. A restore succeeds with `lost` 0
   and none of those notes. Only a short `used` shows it, and README.md's `load` cuts the file there
   without a word. Rule 12 says that no note is dropped without telling me.
3. **Should making a backup break the main copy?** Call `save()` and store it elsewhere, and then go on
   appending changes to the main copy. Nothing fails until the next restore, with `:bad_save`, and no
   note written since the backup can be had from the main copy alone.
4. **Should one bad byte cost every note?** In a whole save of 21,028 bytes, changing any one of 1,188 of
   them makes all of it unreadable. And if a power cut leaves zeros after the last part, README.md's
   program fails at every start, since it doesn't go back to the bytes before `at`.
5. **Should a handle from before a restore be refused?** Save, open `u/book`, restore that save, and
   open `x/other`. A write by the old handle of `u/book` succeeds, and lands in `x/other`.
6. **Should a folder be ready offline while one of its lessons is hidden?** Set `book` aside as `book-2`.
   If the tutor then publishes a `book-2`, a refresh and a pin leave the unit ready offline without it.
7. **Should the number of entries have a limit?** With two links to the next folder at each of 21
   levels, a pin used about 2.8 GB before it failed. Each level doubles that, and running out of memory would
   lose the unsaved notes. A link to a parent ends at once, but then its unit can never be pinned.
8. **Should erasing the middle of what I added fail?** It does, with `:leaves_hole`, and then the notes
   earlier in the range stay too. This is already the open question in NOTES.md.
9. **Is it enough to tell callers to send a download at once?** One from `next_download` that waits
   while I write in its range still asks for the bytes that I replaced. The note itself is safe.

## 2027-01-08, a second look at the same code
One bug in README.md's program that keeps a volume, and a far-fetched one in the volume. The bug and the
questions above are still open, and aren't repeated here.

### What I tried
- 8,000 random runs of 200 steps with a server of my own. It reordered its listings, swapped files with
  folders, went back to earlier editions, had empty files, folders and tags and odd names, and failed on
  one path among good ones. Folders were set aside too, and downloads were delivered late or twice.
  Capacities and request costs went from 0 to 2^56. No run lost a note, gave a zero, mixed editions or
  miscounted its space. A finished pin was always ready, a second refresh changed nothing, and a twin
  that was saved and restored always agreed.
- Saving and restoring a file of over 4 GiB (12 s, with its pin). 1 GiB delivered and saved 4 KiB at a
  time; a save of it with every other block damaged, then repaired; 200,000 notes 2^36 bytes apart; and
  400,000 lessons all revised and then withdrawn. Each of those steps took under 3 s.
- Adding the package to another program and releasing that, and making requests from one with
  `next_download`. They work, though `stet add` took three and a half minutes on four cores.
- README.md's second program run twice at once, and with its save behind a link, which works, or replaced
  or deleted during a run. Forged saves that are accepted, and then used and saved again.

### Bugs
1. **Running README.md's second program twice at once can leave a save that it can't load again.**
   - *Input:* build the program as it's printed, and run it once. In the same folder, start two runs at
     the same moment, and when both have ended, a third.
   - *Right answer:* the third prints "Je suis Anna.", since README.md says that it goes on from where it
     last stopped. One of the two could fairly have waited or been refused. Neither README.md nor NOTES.md
     says that only one run may use a save at a time.
   - *What it did:* in 8 tries of 100, both runs succeeded, and the third failed with "the part of the save
     that starts at byte 346 is damaged or out of place". With a pause before the write, as a student with two
     windows would make, it happened on the first try, and the next start failed too. Cutting the copy there,
     as README.md advises, loses what the later run had stored. With that pause, putting back an earlier copy
     of the save during a run, or deleting it, also made the next start fail.
2. **A forged save can give a volume whose own saves can't be restored.** No student would get there by
   accident.
   - *Input:* take `sound_records()` in volume/restoring.tests, and add a third file, `u/x`, with the id
     `FileId(1 << 56)`, as that file's last refused case does with `huge`. Restore `forged` of those, which
     succeeds. With a server that has `u/new`, refresh the top, write "suis" in `u/new`, and restore from `save()`.
   - *Right answer:* either the first restore fails with `:bad_save`, or the second has the note. Rule 13 in
     NOTES.md says that a volume restored from any bytes keeps all of the rules, and rule 11 that an undamaged
     save restores.
   - *What it did:* the second restore failed with `:bad_save(0)`, so every note was lost. Appending
     `save_changes()` failed too. With an id that's one lower, both worked.

### For the owner to decide
I saw each of these. They follow from rules or gaps in README.md and NOTES.md. The worst come first.

1. **Should updating a unit delete its withdrawn lessons?** Pin `u`. The tutor withdraws `u/audio` and
   revises `u/book`, and a refresh keeps both. Now unpin, refresh and pin `u`, as NOTES.md advises for a lesson.
   The last copy of the audio is deleted without warning, even if I had also pinned it by its own handle.
   Just unpinning `u` and pinning it again does the same at the next refresh, though `u` showed as pinned
   and ready, since an unpin takes in leftovers and a pin doesn't.
2. **Should the stored copy be able to outgrow the capacity without limit?** On a volume of 64 MiB, I played
   1 GiB, appending the changes and releasing as I went. The volume ended up empty, and its copy had
   1,082,384,699 bytes, where a whole save had 298. README.md says to save whole "now and then", but its
   program never does, and it reads all of the copy into memory at each start. These students have little disk.
3. **Should there be a way to update a lesson that keeps the old one until the new one is sure to fit?** With
   32 KiB of capacity, pin a book of 20,000 bytes, which the tutor then makes 40,000. After an unpin and a
   refresh, the pin fails with `:no_space`, and I have neither. The volume didn't show me the new size beforehand.
4. **Should bytes that can never be fetched stop a unit's pin?** With 16 KiB, write one byte in a book of
   20,000, which the tutor then cuts to 4 bytes, and refresh. Pinning the unit asks for 12,288 more bytes,
   for the dropped edition, and doesn't save its audio of 8,192, which fits. Nothing points to the book.
5. **Should damage that an appended whole save has replaced cost anything?** Store a save, some changes and
   then a whole save, and change the last byte of the changes. The restore fails, and cutting at `at`, as README.md
   advises, left none of my notes. The whole save that this cuts off restores by itself, with all of them.
6. **Should a folder that's set aside stop counting as outdated?** Write in `u/book`, set `u` aside as `old`,
   and refresh `old` by its own handle. It gets its other lessons back as placeholders, and has no outdated
   files, though NOTES.md says that what's set aside counts as outdated. A refresh of the top undoes both.
