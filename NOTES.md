# Notes

## Open questions
- **Does the disk have to outlive the program?** SPEC.md asks for a simulated disk, and says nothing of mounting or crashes. So each recording's bytes and tree nodes are in the disk's blocks, while the names, the labels and the list of free blocks are in memory beside it. There's no disk image to save.
- **How many is "a few" data blocks?** The numbers in rule 2 are our reading.
- **Should a volume refuse a label that it didn't make?** Today the first labels of any two volumes are equal, so `remove_label` on the wrong volume removes an unrelated one. Going back to an earlier copy of a volume does the same to labels that were made since. To refuse them, callers would have to give each volume an id or let the package use random numbers, and volumes couldn't be copied.
- **Should a full disk be repacked?** Today a full disk refuses to append a byte to a full last block, even if the block before it is nearly empty. Edits can leave blocks only half full on average. A separate call could repack a recording, at the cost of rewriting it.
- **Must a move work on a full disk if its result fits?** Today it may need one free block for a moment. Keeping a block in reserve would cure that, and make the disk one block smaller.

## Rules that must always hold
1. **My sound is never damaged.** Every edit gives exactly the bytes that the same edit on a plain array would give, and leaves other recordings alone.
2. **An edit is cheap, however long the recording is.** A join writes at most 1 data block, a cut or a split 2, and a move 6. An insert writes at most 2 more than its new bytes would fill.
3. **Cutting doesn't leave crumbs.** No two neighboring blocks of a recording would fit in one.
4. **A label stays with its byte, or I'm told that it was removed.**
5. **An edit that's refused changes nothing.**
6. **I get my space back.** Every block is either free or in one recording, and a full disk never stops a cut or a delete.

## Other rules
- A label is on a byte, so there can't be one at the very end of a recording, or in an empty one.
- Bytes that are inserted at a labeled byte go before it, and the label moves along.
- Several labels on one byte are listed oldest first.
- A `Label` is only for the volume that made it. In another, or in a copy that's older than the label, it finds or removes either nothing or an unrelated label.
- A move stays within one recording. To move a range to another, split and join.
- Moving a range to its own start or end, or an empty cut, insert or move, is allowed and writes nothing.
- A split at either end leaves an empty recording. That, or a join with an empty one, may still rewrite nodes.
- Any text is a name. A wrong name is reported before a wrong position, apart from a split's new name.
- An insert, a split or a join is refused as `disk_full` only if it would leave more blocks in use than the disk has. A move may need one free block more than its result keeps.
- A block has from 40 bytes to 16 MiB, and a disk has up to 2^32 blocks. `Volume.new` panics on other sizes.
- Freed blocks aren't wiped, and keep their memory for reuse. No call shows what was cut.
