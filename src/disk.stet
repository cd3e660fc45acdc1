// A simulated disk of equal blocks, and the record of which ones are free.
//
// An edit changes the disk by a whole Batch. Filling a batch only reads the disk, so an edit can go
// on reading the blocks that it's replacing, and one that runs out of room has changed nothing.

part proofs/disk

import ./records { Location }

// The smallest block holds a tree node of three children. With the largest, the bytes of a whole
// disk can still be counted in a Size.
pub type BlockSize = Int where 40 <= it <= 1 << 24

// A block's number is stored in four bytes.
pub type BlockCount = Int where 0 <= it <= 1 << 32
pub type Block = distinct u32

pub type Disk {
  pub readonly block_size: BlockSize,
  pub readonly block_count: BlockCount,
  pub readonly data_writes: Int = 0,
  pub readonly node_writes: Int = 0,

  // The blocks that have ever been written. The rest take no memory.
  blocks: List<List<u8>> = [],

  // Those of them that are free again. The last is the next to be used.
  freed: List<Block> = [],

  // Where each block is in the file that was last opened or saved, unless it has been written
  // since. This is empty if there's no such file.
  locations: List<Location?> = [],
}
  claim @blocks.size <= @block_count
  claim every bytes in @blocks { bytes.size <= @block_size }
  claim every block: Block { spare_count(@freed, @blocks.size, block) <= 1 }

// The writes and releases of one edit.
pub type Batch {
  writes: List<Write> = [],
  released: List<Block> = [],

  // How many of the disk's free blocks the writes use.
  taken: Size = 0,
}

pub type Content = data_block | tree_node
type Write { block: Block, content: Content, bytes: List<u8> }

pub data DiskFull {}

pub fn Disk.new(block_count: BlockCount, block_size: BlockSize) -> Disk {
  claim every cell: Cell { result.count(cell) == 0 }
  claim result.free() == block_count

  Disk { block_size, block_count }
}

pub fn Disk.used_blocks(self) -> Int { @blocks.size - @freed.size }

pub fn Disk.bytes_of(self, block: Block) -> [u8] { @blocks[u32(block)] }

pub fn Disk.location(self, block: Block) -> Location? { try @locations.get(u32(block)) }

// Notes where some blocks have been saved.
pub fn Disk.set_locations(edit self, placed: [(Block, Location)]) {
  claim @has_blocks_of(old self)

  @locations.grow_to(@blocks.size, none)
  for (block, location) in placed { @locations[u32(block)] = location }
}

// Returns an empty list with room for one block, which a Batch can store without copying it.
pub fn Disk.new_buffer(self) -> List<u8> {
  var buffer = List<u8>()
  buffer.reserve_exact(@block_size)
  buffer
}

// Returns the free block that's next in line once `skipped` others have been taken.
fn Disk.free_block(self, skipped: Size) -> Block? {
  if skipped < @freed.size { return @freed[@freed.size - 1 - skipped] }
  unused = @blocks.size + skipped - @freed.size
  if unused < @block_count { Block(u32(unused)) } else { none }
}

// Carries out a batch, which must have been filled since the disk last changed.
pub fn Disk.apply(edit self, take batch: Batch) {
  proved require batch.is_for(self)
  claim every cell: Cell { @count(cell) == batch.count(old self, cell) }
  claim @block_size == old @block_size and @block_count == old @block_count
  claim @data_writes == old @data_writes + batch.data_writes()
  claim @free() == batch.free(old self)

  Batch { writes, released, taken } = take batch
  reused = min(taken, @freed.size)
  @freed.truncate(@freed.size - reused)
  @freed.append(released)
  @blocks.grow_by(taken - reused, [])

  spec before = @blocks
  spec all = writes
  for done, write in take writes {
    invariant @blocks.size == before.size
    invariant every at in 0..before.size {
      @blocks[at] == after_writes(all[..done], at, before[at])
    }

    invariant @data_writes
      == old @data_writes + all[..done].count(each => each.content == :data_block)
    invariant every bytes in @blocks { bytes.size <= @block_size }

    Write { block, content, bytes } = take write
    @blocks[u32(block)] = bytes
    if u32(block) < @locations.size { @locations[u32(block)] = none }
    match content {
      :data_block => @data_writes += 1
      :tree_node => @node_writes += 1
    }
  }
}

// Puts bytes from a file in a block that has never been used, or returns none if there isn't one.
// It doesn't count as a write. The bytes aren't padded, so that a small file can't take a great
// deal of memory by having large blocks.
pub fn Disk.load(edit self, take bytes: List<u8>, location: Location) -> Block? {
  require bytes.size <= @block_size
  claim if result is some(block) {
    @free() == (old self).free() - 1 and every cell: Cell {
      @count(cell) == (old self).count(cell) + cell.count(Cell { block, bytes })
    }
  }

  if @blocks.size == @block_count { return none }
  @locations.grow_to(@blocks.size, none)
  @locations.push(location)
  @blocks.push(bytes)
  Block(u32(@blocks.size - 1))
}

pub fn Batch.new(disk: Disk) -> Batch {
  claim result.is_for(disk)
  claim every cell: Cell { result.count(disk, cell) == disk.count(cell) }
  claim result.data_writes() == 0
  claim result.free(disk) == disk.free()

  Batch {}
}

pub fn Batch.release(edit self, disk: Disk, block: Block) {
  spec released = Cell { block, bytes: disk.contents(block) }
  proved require @is_for(disk) and @count(disk, released) > 0
  claim @is_for(disk)
  claim every cell: Cell {
    @count(disk, cell) == (old self).count(disk, cell) - cell.count(released)
  }

  claim @free(disk) == (old self).free(disk) + 1

  @released.push(block)
}

// Chooses a block for some bytes, which are padded with zeros. Blocks that this batch has released
// come first, which is what lets an edit work on a full disk.
pub fn Batch.write(edit self, disk: Disk, content: Content, take bytes: List<u8>) -> Block {
  require bytes.size <= disk.block_size
  proved require @is_for(disk)
  claim @is_for(disk)
  claim if succeeds {
    every cell: Cell {
      @count(disk, cell)
        == (old self).count(disk, cell)
          + cell.count(Cell { block: result, bytes: disk.padded(bytes) })
    }
  }

  claim if succeeds {
    @data_writes() == (old self).data_writes() + if content == :data_block { 1 } else { 0 }
  }

  claim succeeds == ((old self).free(disk) > 0)
  claim if succeeds { @free(disk) == (old self).free(disk) - 1 }

  block = @released.pop() else {
    free = disk.free_block(@taken) else fail DiskFull {}
    @taken += 1
    free
  }

  bytes.grow_to(disk.block_size, 0)
  @writes.push(Write { block, content, bytes })
  block
}
