// Lets tests set up disks that would take too long, or too much memory, to reach by editing.

// Returns a copy of the disk with room for any edit.
pub fn enlarged(disk: Disk) -> Disk { Disk { ..disk, block_count: 1 << 32 } }

// Makes the disk have just this many free blocks, as if other recordings had taken the rest.
// Returns how many more blocks then count as used.
pub fn leave_free(edit disk: Disk, count: Size) -> Int {
  used = disk.used_blocks()
  disk.freed.truncate(count)
  disk = Disk { ..disk, block_count: disk.used_blocks() + count }
  disk.used_blocks() - used
}

// Returns a block that's in use but takes no memory. Reading any of its bytes panics.
pub fn hollow_block(edit disk: Disk) -> Block {
  disk.blocks.push([])
  Block(u32(disk.blocks.size - 1))
}
