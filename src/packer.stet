// Packs a recording's data from left to right, so that no two neighboring blocks would fit in one.
// A block that's already on the disk is only rewritten if something is added to it.
import ./disk { Batch, Disk }
import ./runs { Run }
import ./tree { Entry }

pub type Packer {
  // Everything before the latest stretch of data blocks.
  runs: List<Run> = [],

  // That stretch. Its last block can still be added to, unless there are unwritten bytes after it.
  blocks: List<Entry> = [],

  // The start of a block that hasn't been written yet.
  unwritten: List<u8> = [],
}

pub fn Packer.new() -> Packer { Packer {} }

// Adds subtrees that are on the disk. Data blocks are merged where they fit, and nodes are left
// alone.
pub fn Packer.add_run(edit self, take run: Run, disk: Disk, edit batch: Batch) {
  if run.height > 0 {
    @end_stretch(disk, edit batch)
    return @runs.push(run)
  }

  for entry in run.entries {
    if entry.size <= @room(disk) {
      batch.release(disk, entry.block)
      @add_bytes(disk.bytes_of(entry.block)[..entry.size], disk, edit batch)
    } else {
      @flush(disk, edit batch)
      @blocks.push(entry)
    }
  }
}

// Adds bytes that have no block. They fill up the last block first, so that a recording which is
// written in small pieces still has full blocks.
pub fn Packer.add_bytes(edit self, bytes: [u8], disk: Disk, edit batch: Batch) {
  var rest = bytes
  while not rest.is_empty() {
    decreases rest.size

    if @unwritten.is_empty() { @start_block(disk, edit batch) }
    count = min(rest.size, disk.block_size - @unwritten.size)
    @unwritten.extend(rest[..count])
    rest = rest[count..]
    if @unwritten.size == disk.block_size { @flush(disk, edit batch) }
  }
}

pub fn Packer.finish(take self, disk: Disk, edit batch: Batch) -> List<Run> {
  @end_stretch(disk, edit batch)
  @runs
}

// Returns how many bytes could be added to the last data block, or 0 if a node came last.
fn Packer.room(self, disk: Disk) -> Int {
  if not @unwritten.is_empty() { return disk.block_size - @unwritten.size }
  last = @blocks.last() else return 0
  disk.block_size - last.size
}

// Starts a block to write, which replaces the last one if that has room.
fn Packer.start_block(edit self, disk: Disk, edit batch: Batch) {
  @unwritten = disk.new_buffer()
  if @room(disk) > 0 and @blocks.pop() is some(last) {
    @unwritten.extend(disk.bytes_of(last.block)[..last.size])
    batch.release(disk, last.block)
  }
}

fn Packer.flush(edit self, disk: Disk, edit batch: Batch) {
  size = @unwritten.size
  if size == 0 { return }
  @blocks.push(Entry { block: batch.write(disk, :data_block, @unwritten.take()), size })
}

fn Packer.end_stretch(edit self, disk: Disk, edit batch: Batch) {
  @flush(disk, edit batch)
  if not @blocks.is_empty() { @runs.push(Run.new(0, @blocks.take())) }
}
