# Reviews
Each review describes the commit that it names. Bugs 1, 2, 4 and 6 have since been fixed, as have two saves at once and a link to a folder that's pointed at a copy. README.md's rule of names settles bug 3. The owner has said that the rest need no change.

## 2027-01-07, at a1d8363
I found no fault in the edits or the labels. There are three in saving, all when something else handles the file. Each was seen with a small caller of the built package, on a real disk.

### Bugs, worst first
**1. If a file is moved or replaced during a save, the save succeeds and the work is lost.** No second save is involved.
- **Input.** Save `Volume.new(3_000_000)`, with one short recording, as `day`. Open it, append a day's sound (24 × 345,600,000 bytes), and save to `day`. Run `mv day archive` 0.3 s into that save. For an hour's sound, do it at 0.02 s.
- **Right answer.** The save fails, or else a file holds it. "A save that has returned survives", says README.md, and so does rule 7 of NOTES.md. README.md only warns against two saves that overlap.
- **What it did.** The save returned 8,359,395,544. `archive` opens as the earlier save, and there's a new `day` of 8.4 GB, which opens as `damaged`. So the day's sound is in no file that opens, and the caller wasn't told.
- **With `mv other day` instead,** where `other` is a colleague's volume, rule 9 says to leave their file untouched. The save succeeded, and `day` opens as `damaged`, so both volumes were lost. Likewise, a text file made as `day` 2 s into a day's first save was replaced without a word.
- It takes that timing. A day's save went wrong at 0.3 s and 0.5 s. An hour's did no harm at 0.04 s or later.

**2. A save can overwrite a backup, once the file that it was copied from has been replaced or deleted.**
- **Input.** Record "tweet", save as `day`, and then cut all five bytes. With the program still running, do `cp day t; mv t day; cp day backup`, where the first two are what a tool that syncs or restores files does. Save to `backup`.
- **Right answer.** It's refused as `not_ours`. The volume never opened or wrote `backup`, and NOTES.md and the owner's last ticket both say that a copy isn't its file.
- **What it did.** The save succeeded, three times in three, and `backup` opens with an empty recording. So did `cp day t; rm day; cp t backup`, where the system gave `backup` the inode number that `day` had had.

**3. A volume's own file can be refused as somebody else's.** Nothing is lost, since a save to a new name works.
- **Input.** Save as `a`, `mv a b`, save to `b`, `cp b t; mv t b`, and save to `b`. Or save as `a`, `ln a b`, open `a`, and save to `c`, to `a` and to `b`.
- **Right answer.** The last save succeeds. NOTES.md says that a file is the same one by its name and folder, or by a hard link, and nobody else has saved to it. The first input does succeed without the rename.
- **What it did.** Both were refused as `not_ours`.

### Known gaps, for the owner to decide
README.md or NOTES.md names each of these. I tried them, and each could hurt.
- **Two saves at once lose work, and both succeed.** Two programs opened one file, added 5 MB each, and saved together. Of 60 tries, 33 left the file `damaged`, which loses its earlier saves too, and 27 lost one program's work. Neither was ever refused. Should a save lock the file?
- **A save to a damaged file succeeds, and doesn't open.** I changed one byte of saved sound while the volume was open, added a recording and saved. The file opens as `damaged`, though the volume had every byte right until the program ended. No call gets anything out of such a file.
- **A blanked voice stays in the file.** After an overwrite and a save, `grep` still finds the old bytes. The ticket gives a passer-by's voice as a use, and no call asks for a rewrite. A save to a new name doesn't have them. Only NOTES.md says so, and not README.md.
- **A hard link isn't a backup.** After `ln day backup`, a save that appends to `day` changes `backup` too.
- **Saving by a symbolic link works until a rewrite is due.** Then it fails as `denied` each time, until the caller uses the file's own name.
- **A label from another volume removes an unrelated one.** Removing one volume's "wren" from a second took off its "robin". The owner has already accepted this.
- **An earlier save opens without warning** if the file's first 8,192 bytes are put back as they were then.

### What else I tried, and found right
- 4.5 million random edits against my own plain arrays, with 13 block sizes from 40 to 4096, disks that fill, labels that share a byte and odd names. They were mixed with 150,000 saves and opens.
- Positions from the least Int to the greatest in each call, and a disk of no blocks.
- Editing, saving and opening with 5 million labels, 3 million on one byte, 2 million recordings, 2.4 GB of label text, blocks of 16 MiB, and 300 MB in blocks of 40 bytes. The slowest open, of the 5 million labels, took 19 s. test/whole-day.sh passes.
- 200 kills during a run of saves, with another program opening the file meanwhile. It always opened. I didn't try a real power cut.
- 6,000 forged files with true checksums. None caused a panic, and the 341 that opened could be edited, saved and opened again.
- Odd file names, a pipe, a folder, links that dangle, loop or lead outside, a file shortened while open, and one volume's file with another's after it.
- README.md's example, in a new program.

## 2027-01-07, second review, at f7fe0c6
The code hasn't changed, so the three bugs above are still open. I looked where that review didn't: full and failing disks, time limits, and forged files that are then saved to. There are three more bugs, all in saving, and still none in the edits or the labels.

### Bugs, worst first
**4. A save that fills the disk keeps all of that space, so smaller saves then fail too.**
- **Input.** On a disk with 7,000,000 bytes free, append 3,000,000 bytes to a recording and save as `day`. Append 5,000,000 more and save, which rightly fails as `full`. Cut 250,000 to 7,750,000 so that it fits, and save to `day` again.
- **Right answer.** That save succeeds. It takes 516,096 bytes, and 3,964,864 were free before the failure. The same steps without the failed save do succeed, and README.md says that a failed save "can be tried again".
- **What it did.** The failed save left `day` at 7,000,000 bytes, up from 3,035,136, and the disk with none free. The next save failed as `full`. So did a second try, a save to a new name, and a save with the recording deleted. `day` opens as the first save, so the work is lost when the program ends, unless room is found elsewhere. Opening `day` as another volume and saving that does give the space back, but nothing tells a caller so.
- I saw this on std's `FakeDisk`, with `free_bytes` set, since I had no small disk to fill. A real file also kept the failed save's bytes, after an injected ENOSPC and after a limit on file size.

**5. An appending save that runs out of time gives the reason of a failing disk.** Nothing is lost.
- **Input.** On a real disk, save "tweet" as `day`, and append an hour's sound. Save to `day` inside `tasks.limit_waits(20ms, …)`.
- **Right answer.** It fails as `canceled` or `busy`, as the same save to a new name does. "A save that fails gives its reason", says README.md.
- **What it did.** It failed as `other`, "the system reported an error", three times in three. That's what an I/O error gives, so a caller can't tell its own time limit from a bad disk. It did the same when a sync was slow.

**6. A forged header makes a save panic,** which ends the program and its unsaved work. It takes true checksums, so no accident will do it.
- **Input.** Save "tweet" as `day`. In both copies of the header, set `end` (the u64 at byte 32) to 0, and work out the checksum again. Save to `day` from the same volume. Or set `end` to 2^56, make the file that long as a sparse file, which tmpfs allows, and open it and save it.
- **Right answer.** The open or the save is refused, or the file is rewritten whole. The owner's ticket on saving (22bf325) says "No file, however it was made, causes a panic".
- **What it did.** Both saves stopped with "not a valid Size" and exit code 101, at src/saves.stet:80 and src/records.stet:51. The second file had opened and read rightly.

### Known gaps, for the owner to decide
README.md or NOTES.md names or implies each of these, and the review above doesn't list them.
- **Cutting more can make a save fail.** With a file of 8 MB and 0.9 MB free on `FakeDisk`, a save after cutting 4 MB wrote 16,600 bytes. One after cutting 6 MB failed as `full`, since a rewrite was due. Cutting silence is the lab's main job. Should a save append when there's no room to rewrite?
- **A link that's pointed at a backup lets a save change the backup.** Open `latest`, a symbolic link to `day`, and cut everything. After `cp day backup; ln -sfn backup latest`, a save to `latest` succeeds and empties `backup`. So does a save to `current/day` when the link `current` is pointed at a copy of its folder, and README.md doesn't warn against a link there. The name is the same, but the volume never opened that file.
- **Undo by a copy of the volume can't be saved.** Keep a copy, cut, save, and go back to the copy. Its save is refused as "somebody else's work". So is a save after the file is restored from an older backup, or emptied.
- **A killed rewrite's hidden file outlasts later saves.** It held 94 MB of an hour's sound, and stayed after the next save, which appended. For a day it could be several GB.
- **One large call can take three times the sound's memory.** Overwriting 1.9 GB at once peaked at 5.9 GB, counting the caller's bytes. So did appending 1.9 GB at once after cutting as much, which README.md doesn't mention. At that rate a day would need 25 GB.
- **A forged file that takes 12 KB of disk ends the program that opens it.** It's sparse, and claims a catalog of 1 TB, so `open` runs out of memory.

### What else I tried, and found right
- 357 errors (EIO, ENOSPC and EINTR) injected one at a time into the real system calls of first, appending and rewriting saves. The file was always the save before or that one, and a retry always worked. Twice, a failed `close` left the hidden file behind.
- 450 saves with random time limits, and saves with a write, a sync or the rename held up for 0.7 s, each retried at once. None lost or mixed a save.
- The order of the real writes, syncs and renames, in a trace, is the one that src/header.stet gives. I didn't try a real power cut either.
- 4 million inserts, splits, joins and moves on uneven trees, each with just the free blocks that README.md says it needs. None was refused, and none wrote more than 19 nodes.
- A day with 20,000 random moves, 20,000 overwrites and 200 saves. It opened with the same sound and labels in 10 s, with the file dropped from the system's cache, and in 8.8 GB of memory. A new day's file took 5 s.
- 4 million labels thinned to every 1,024th or 65,536th, saved, opened and added to, with no slowdown.
- File names of up to 255 bytes, a folder reached by a link, a folder handle with a size limit or one allowed name, and a file's mode through a rewrite. I ran as root, so I didn't try other users' permissions.
