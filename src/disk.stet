// A simulated disk of equal blocks, and the record of which ones are free.
//
// The disk only changes by a whole Batch. Filling a batch only reads the disk, so an edit can go on
// reading the blocks that it's replacing, and one that runs out of room has changed nothing.

// The smallest block holds a tree node of three children. With the largest, the bytes of a whole
// disk can still be counted in a Size.
pub type BlockSize = Int where 40 <= it <= 1 << 24

// A block's number is stored in four bytes.
pub type BlockCount = Int where 0 <= it <= 1 << 32
pub type Block = distinct u32

pub type Disk {
  pub readonly block_size: BlockSize,
  pub readonly block_count: BlockCount,
  pub readonly data_writes: Int = 0,
  pub readonly node_writes: Int = 0,

  // The blocks that have ever been written. The rest take no memory.
  blocks: List<List<u8>> = [],

  // Those of them that are free again. The last is the next to be used.
  freed: List<Block> = [],
}
  claim @blocks.size <= @block_count
  claim every bytes in @blocks { bytes.size <= @block_size }
  claim every block: Block { spare_count(@freed, @blocks.size, block) <= 1 }

// The writes and releases of one edit.
pub type Batch {
  writes: List<Write> = [],
  released: List<Block> = [],

  // How many of the disk's free blocks the writes use.
  taken: Size = 0,
}

pub type Content = data_block | tree_node
type Write { block: Block, content: Content, bytes: List<u8> }

pub data DiskFull {}

pub fn Disk.new(block_count: BlockCount, block_size: BlockSize) -> Disk {
  claim every cell: Cell { result.count(cell) == 0 }
  claim result.free() == block_count

  Disk { block_size, block_count }
}

pub fn Disk.used_blocks(self) -> Int { @blocks.size - @freed.size }

pub fn Disk.bytes_of(self, block: Block) -> [u8] { @blocks[u32(block)] }

// Returns an empty list with room for one block, which a Batch can store without copying it.
pub fn Disk.new_buffer(self) -> List<u8> {
  var buffer = List<u8>()
  buffer.reserve_exact(@block_size)
  buffer
}

// Returns the free block that's next in line once `skipped` others have been taken.
fn Disk.free_block(self, skipped: Size) -> Block? {
  if skipped < @freed.size { return @freed[@freed.size - 1 - skipped] }
  unused = @blocks.size + skipped - @freed.size
  if unused < @block_count { Block(u32(unused)) } else { none }
}

// Carries out a batch, which must have been filled since the disk last changed.
pub fn Disk.apply(edit self, take batch: Batch) {
  proved require batch.is_for(self)
  claim every cell: Cell { @count(cell) == batch.count(old self, cell) }
  claim @block_size == old @block_size and @block_count == old @block_count
  claim @data_writes == old @data_writes + batch.data_writes()
  claim @free() == batch.free(old self)

  Batch { writes, released, taken } = take batch
  reused = min(taken, @freed.size)
  @freed.truncate(@freed.size - reused)
  @freed.append(released)
  @blocks.grow_by(taken - reused, [])

  spec before = @blocks
  spec all = writes
  for done, write in take writes {
    invariant @blocks.size == before.size
    invariant every at in 0..before.size {
      @blocks[at] == after_writes(all[..done], at, before[at])
    }

    invariant @data_writes
      == old @data_writes + all[..done].count(each => each.content == :data_block)
    invariant every bytes in @blocks { bytes.size <= @block_size }

    Write { block, content, bytes } = take write
    @blocks[u32(block)] = bytes
    match content {
      :data_block => @data_writes += 1
      :tree_node => @node_writes += 1
    }
  }
}

pub fn Batch.new(disk: Disk) -> Batch {
  claim result.is_for(disk)
  claim every cell: Cell { result.count(disk, cell) == disk.count(cell) }
  claim result.data_writes() == 0
  claim result.free(disk) == disk.free()

  Batch {}
}

pub fn Batch.release(edit self, disk: Disk, block: Block) {
  spec released = Cell { block, bytes: disk.contents(block) }
  proved require @is_for(disk) and @count(disk, released) > 0
  claim @is_for(disk)
  claim every cell: Cell {
    @count(disk, cell) == (old self).count(disk, cell) - cell.count(released)
  }

  claim @free(disk) == (old self).free(disk) + 1

  @released.push(block)
}

// Chooses a block for some bytes, which are padded with zeros. Blocks that this batch has released
// come first, which is what lets an edit work on a full disk.
pub fn Batch.write(edit self, disk: Disk, content: Content, take bytes: List<u8>) -> Block {
  require bytes.size <= disk.block_size
  proved require @is_for(disk)
  claim @is_for(disk)
  claim if succeeds {
    every cell: Cell {
      @count(disk, cell)
        == (old self).count(disk, cell)
          + cell.count(Cell { block: result, bytes: disk.padded(bytes) })
    }
  }

  claim if succeeds {
    @data_writes() == (old self).data_writes() + if content == :data_block { 1 } else { 0 }
  }

  claim succeeds == ((old self).free(disk) > 0)
  claim if succeeds { @free(disk) == (old self).free(disk) - 1 }

  block = @released.pop() else {
    free = disk.free_block(@taken) else fail DiskFull {}
    @taken += 1
    free
  }

  bytes.grow_to(disk.block_size, 0)
  @writes.push(Write { block, content, bytes })
  block
}

// The proofs keep account of a disk in cells. A cell is a block together with what it holds, and
// a disk has one for each block that's in use. If that's also how many the recordings have, then
// their bytes are all on the disk, and no block is lost or used twice.
pub spec data Cell { block: Block, bytes: List<u8> }

pub spec fn Cell.count(self, other: Cell) -> Int {
  if self == other { 1 } else { 0 }
}

pub spec fn Disk.count(self, cell: Cell) -> Int {
  opaque

  claim 0 <= result <= 1
  claim if result > 0 { @contents(cell.block) == cell.bytes }

  is_used = spare_count(@freed, @blocks.size, cell.block) == 0
  if is_used and @contents(cell.block) == cell.bytes { 1 } else { 0 }
}

pub spec fn Disk.contents(self, block: Block) -> [u8] {
  claim result.size <= @block_size

  if u32(block) < @blocks.size { @blocks[u32(block)] } else { [] }
}

pub spec fn Disk.padded(self, bytes: [u8]) -> [u8] {
  bytes + repeated_byte(0, max(@block_size - bytes.size, 0))
}

// What `Disk.count` will be once the batch has been carried out.
pub spec fn Batch.count(self, disk: Disk, cell: Cell) -> Int {
  opaque

  claim 0 <= result <= 1

  bytes = after_writes(@writes, u32(cell.block), disk.contents(cell.block))
  if @spare_count(disk, cell.block) == 0 and bytes == cell.bytes { 1 } else { 0 }
}

pub spec fn Disk.free(self) -> Int {
  claim result >= 0

  @block_count - @blocks.size + @freed.size
}

// How many more blocks the batch can write.
pub spec fn Batch.free(self, disk: Disk) -> Int { disk.free() - @taken + @released.size }

pub spec fn Batch.data_writes(self) -> Int { @writes.count(write => write.content == :data_block) }

// Whether the batch takes only blocks that the disk has, and would leave none free twice over.
pub spec fn Batch.is_for(self, disk: Disk) -> Bool {
  opaque

  @taken <= disk.free()
    and (every write in @writes { write.bytes.size <= disk.block_size })
    and every block: Block { @spare_count(disk, block) <= 1 }
}

spec fn Batch.spare_count(self, disk: Disk, block: Block) -> Int {
  reused = min(@taken, disk.freed.size)
  still_freed = disk.freed[..disk.freed.size - reused]
  spare_count(still_freed, disk.blocks.size + @taken - reused, block) + @released.count_of(block)
}

// How many times a block is free: in the list, or as one that has never been written.
spec fn spare_count(freed: [Block], written: Int, block: Block) -> Int {
  freed.count_of(block) + if u32(block) >= written { 1 } else { 0 }
}

spec fn after_writes(writes: [Write], at: Int, before: [u8]) -> [u8] {
  last = writes.last() else return before
  if u32(last.block) == at {
    last.bytes
  } else {
    after_writes(writes[..writes.size - 1], at, before)
  }
}
