// What the proofs know of a disk and a batch. None of this is built into a program.

part of disk

// The proofs keep account of a disk in cells. A cell is a block together with what it holds, and
// a disk has one for each block that's in use. If that's also how many the recordings have, then
// their bytes are all on the disk, and no block is lost or used twice.
pub spec data Cell { block: Block, bytes: List<u8> }

pub spec fn Cell.count(self, other: Cell) -> Int {
  if self == other { 1 } else { 0 }
}

pub spec fn Disk.count(self, cell: Cell) -> Int {
  opaque

  claim 0 <= result <= 1
  claim if result > 0 { @contents(cell.block) == cell.bytes }

  is_used = spare_count(@freed, @blocks.size, cell.block) == 0
  if is_used and @contents(cell.block) == cell.bytes { 1 } else { 0 }
}

pub spec fn Disk.contents(self, block: Block) -> [u8] {
  claim result.size <= @block_size

  if u32(block) < @blocks.size { @blocks[u32(block)] } else { [] }
}

pub spec fn Disk.padded(self, bytes: [u8]) -> [u8] {
  bytes + repeated_byte(0, max(@block_size - bytes.size, 0))
}

// Whether the disks differ only in what they know of a file.
pub spec fn Disk.has_blocks_of(self, other: Disk) -> Bool {
  identical(self, Disk { ..other, locations: @locations })
}

// What `Disk.count` will be once the batch has been carried out.
pub spec fn Batch.count(self, disk: Disk, cell: Cell) -> Int {
  opaque

  claim 0 <= result <= 1

  bytes = after_writes(@writes, u32(cell.block), disk.contents(cell.block))
  if @spare_count(disk, cell.block) == 0 and bytes == cell.bytes { 1 } else { 0 }
}

pub spec fn Disk.free(self) -> Int {
  claim result >= 0

  @block_count - @blocks.size + @freed.size
}

// How many more blocks the batch can write.
pub spec fn Batch.free(self, disk: Disk) -> Int { disk.free() - @taken + @released.size }

pub spec fn Batch.data_writes(self) -> Int { @writes.count(write => write.content == :data_block) }

// Whether the batch takes only blocks that the disk has, and would leave none free twice over.
pub spec fn Batch.is_for(self, disk: Disk) -> Bool {
  opaque

  @taken <= disk.free()
    and (every write in @writes { write.bytes.size <= disk.block_size })
    and every block: Block { @spare_count(disk, block) <= 1 }
}

spec fn Batch.spare_count(self, disk: Disk, block: Block) -> Int {
  reused = min(@taken, disk.freed.size)
  still_freed = disk.freed[..disk.freed.size - reused]
  spare_count(still_freed, disk.blocks.size + @taken - reused, block) + @released.count_of(block)
}

// How many times a block is free: in the list, or as one that has never been written.
spec fn spare_count(freed: [Block], written: Int, block: Block) -> Int {
  freed.count_of(block) + if u32(block) >= written { 1 } else { 0 }
}

spec fn after_writes(writes: [Write], at: Int, before: [u8]) -> [u8] {
  last = writes.last() else return before
  if u32(last.block) == at {
    last.bytes
  } else {
    after_writes(writes[..writes.size - 1], at, before)
  }
}
