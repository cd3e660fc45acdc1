# Notes

## Open questions
- **Does the disk have to outlive the program?** SPEC.md asks for a simulated disk, and says nothing of mounting or crashes. So each recording's bytes and tree nodes are in the disk's blocks, while the names, the labels and the list of free blocks are in memory beside it. There's no disk image to save.
- **How many is "a few" data blocks?** The numbers in rule 2 are our reading.

## Rules that must always hold
1. **My sound is never damaged.** Every edit gives exactly the bytes that the same edit on a plain array would give, and leaves other recordings alone.
2. **An edit is cheap, however long the recording is.** A join writes at most 1 data block, a cut or a split 2, and a move 6. An insert writes at most 2 more than its new bytes would fill.
3. **Cutting doesn't leave crumbs.** No two neighboring blocks of a recording would fit in one.
4. **A label stays with its byte, or I'm told that it was removed.**
5. **An edit that's refused changes nothing.**
6. **I get my space back.** Every block is either free or in one recording, and a full disk never stops a cut or a delete.
