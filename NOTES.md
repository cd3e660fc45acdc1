# Notes

## Rules that must always hold
1. **My sound is never damaged.** Every edit gives exactly the bytes that the same edit on a plain array would give, and leaves other recordings alone. So an overwrite changes just the bytes that I gave it, and the recording keeps its size.
2. **An edit is cheap, however long the recording is.** A join writes at most 1 data block, a cut or a split 2, and a move 6. An insert writes at most 2 more than its new bytes would fill, and an overwrite no more than its stretch lies in.
3. **Cutting doesn't leave crumbs.** No two neighboring blocks of a recording would fit in one.
4. **A label stays with its byte, or I'm told that it was removed.** Only an overwrite may change the value of a labeled byte, and it leaves every label's place, text, number and order as they were.
5. **An edit that's refused changes nothing.**
6. **I get my space back.** Every block is either free or in one recording. A full disk never stops a cut, a delete or an overwrite, and an overwrite leaves no more blocks in use than before.
7. **What I saved is what I open.** A save that succeeds has my work in a file that opens, within README.md's limits. Opening gives one whole save, never older than the last that finished, or else a refusal if the file was damaged afterward.
8. **An opened volume keeps every rule that a new one does,** however its file was made.
9. **A save never destroys other people's work,** within README.md's limits. A file that exists is left untouched, unless this volume opened or wrote it under that name in that folder, and nobody else has saved to it since. Of saves to one file that overlap, exactly one succeeds.
10. **Saving is cheap.** A save to the file last opened or saved writes in proportion to the edits since, plus all names and labels. After a save, the file is at most twice the size of a new one, plus 1 MB.
11. **No file makes a save panic.**
12. **A save that runs out of room never stops a later one that would have fitted.**

## Other rules
- A label is on a byte, so there can't be one at the very end of a recording, or in an empty one.
- A label's number is given out again only if its label was abandoned unsaved.
- A move stays within one recording. To move a range to another, split and join.
- An overwrite writes every block of its stretch, even one whose bytes it leaves the same.
- A split at either end leaves an empty recording. That, or a join with an empty one, may still rewrite nodes.
- Any text is a name. A wrong name is reported before a wrong position, apart from a split's new name.
- A block has from 40 bytes to 16 MiB, and a disk has up to 2^32 blocks. `Volume.new` panics on other sizes.
- Freed blocks aren't wiped, and keep their memory for reuse. No call shows what was cut.
- A save with no edits still counts as a save, so others who had opened that file are refused.
- A save to a file that has been deleted makes it again, and one to a file that has lost its end rewrites it whole.
- A file whose header was changed since this volume opened or wrote it, checksums and all, counts as somebody else's.
- The 1 MB is 1,000,000 bytes.
- A file can count at most 2^62 labels as made. Only a forged one gets near that, and a save past it fails as `too_large`.
