# Reviews

## 2027-01-07, at a1d8363
I found no fault in the edits or the labels. There are three in saving, all when something else handles the file. Each was seen with a small caller of the built package, on a real disk.

### Bugs, worst first
**1. If a file is moved or replaced during a save, the save succeeds and the work is lost.** No second save is involved.
- **Input.** Save `Volume.new(3_000_000)`, with one short recording, as `day`. Open it, append a day's sound (24 × 345,600,000 bytes), and save to `day`. Run `mv day archive` 0.3 s into that save. For an hour's sound, do it at 0.02 s.
- **Right answer.** The save fails, or else a file holds it. "A save that has returned survives", says README.md, and so does rule 7 of NOTES.md. README.md only warns against two saves that overlap.
- **What it did.** The save returned 8,359,395,544. `archive` opens as the earlier save, and there's a new `day` of 8.4 GB, which opens as `damaged`. So the day's sound is in no file that opens, and the caller wasn't told.
- **With `mv other day` instead,** where `other` is a colleague's volume, rule 9 says to leave their file untouched. The save succeeded, and `day` opens as `damaged`, so both volumes were lost. Likewise, a text file made as `day` 2 s into a day's first save was replaced without a word.
- It takes that timing. A day's save went wrong at 0.3 s and 0.5 s. An hour's did no harm at 0.04 s or later.

**2. A save can overwrite a backup, once the file that it was copied from has been replaced or deleted.**
- **Input.** Record "tweet", save as `day`, and then cut all five bytes. With the program still running, do `cp day t; mv t day; cp day backup`, where the first two are what a tool that syncs or restores files does. Save to `backup`.
- **Right answer.** It's refused as `not_ours`. The volume never opened or wrote `backup`, and NOTES.md and the owner's last ticket both say that a copy isn't its file.
- **What it did.** The save succeeded, three times in three, and `backup` opens with an empty recording. So did `cp day t; rm day; cp t backup`, where the system gave `backup` the inode number that `day` had had.

**3. A volume's own file can be refused as somebody else's.** Nothing is lost, since a save to a new name works.
- **Input.** Save as `a`, `mv a b`, save to `b`, `cp b t; mv t b`, and save to `b`. Or save as `a`, `ln a b`, open `a`, and save to `c`, to `a` and to `b`.
- **Right answer.** The last save succeeds. NOTES.md says that a file is the same one by its name and folder, or by a hard link, and nobody else has saved to it. The first input does succeed without the rename.
- **What it did.** Both were refused as `not_ours`.

### Known gaps, for the owner to decide
README.md or NOTES.md names each of these. I tried them, and each could hurt.
- **Two saves at once lose work, and both succeed.** Two programs opened one file, added 5 MB each, and saved together. Of 60 tries, 33 left the file `damaged`, which loses its earlier saves too, and 27 lost one program's work. Neither was ever refused. Should a save lock the file?
- **A save to a damaged file succeeds, and doesn't open.** I changed one byte of saved sound while the volume was open, added a recording and saved. The file opens as `damaged`, though the volume had every byte right until the program ended. No call gets anything out of such a file.
- **A blanked voice stays in the file.** After an overwrite and a save, `grep` still finds the old bytes. The ticket gives a passer-by's voice as a use, and no call asks for a rewrite. A save to a new name doesn't have them. Only NOTES.md says so, and not README.md.
- **A hard link isn't a backup.** After `ln day backup`, a save that appends to `day` changes `backup` too.
- **Saving by a symbolic link works until a rewrite is due.** Then it fails as `denied` each time, until the caller uses the file's own name.
- **A label from another volume removes an unrelated one.** Removing one volume's "wren" from a second took off its "robin". The owner has already accepted this.
- **An earlier save opens without warning** if the file's first 8,192 bytes are put back as they were then.

### What else I tried, and found right
- 4.5 million random edits against my own plain arrays, with 13 block sizes from 40 to 4096, disks that fill, labels that share a byte and odd names. They were mixed with 150,000 saves and opens.
- Positions from the least Int to the greatest in each call, and a disk of no blocks.
- Editing, saving and opening with 5 million labels, 3 million on one byte, 2 million recordings, 2.4 GB of label text, blocks of 16 MiB, and 300 MB in blocks of 40 bytes. The slowest open, of the 5 million labels, took 19 s. test/whole-day.sh passes.
- 200 kills during a run of saves, with another program opening the file meanwhile. It always opened. I didn't try a real power cut.
- 6,000 forged files with true checksums. None caused a panic, and the 341 that opened could be edited, saved and opened again.
- Odd file names, a pipe, a folder, links that dangle, loop or lead outside, a file shortened while open, and one volume's file with another's after it.
- README.md's example, in a new program.
