// What the proofs know of a packer. None of this is built into a program.

part of packer

pub spec fn Packer.stored(self) -> [Shape] { shapes_of(@runs) + @blocks.shapes }

pub spec fn Packer.sound(self) -> [u8] { sound(@stored()) + @unwritten }

// The data blocks so far, counting the unwritten one.
pub spec fn Packer.row(self) -> [Leaf] {
  if @unwritten.is_empty() { return leaves(@stored()) }
  leaves(@stored()) + [Leaf { bytes: @unwritten, is_loose: false }]
}

spec fn Packer.last_size(self) -> Int {
  if @row().last() is some(last) { last.bytes.size } else { 0 }
}

spec fn Packer.ends_in_data(self) -> Bool { @unwritten.size > 0 or @blocks.shapes.size > 0 }

// Whether what it was given has been packed. A block can only have grown, so one that was too
// large to merge with the next still is.
pub spec fn Packer.has_packed(self, disk: Disk) -> Bool {
  is_packed(@row(), disk.block_size) and match @given.last() {
    none => @row().is_empty()
    some(last) => (last.height > 0 or @ends_in_data()) and @ends_as(leaves(@given), disk)
  }
}

spec fn Packer.ends_as(self, row: [Leaf], disk: Disk) -> Bool {
  last = row.last() else return false
  if last.is_loose {
    not @would_top_up(disk)
  } else {
    @row().size > 0 and @last_size() >= last.bytes.size
  }
}

// The data blocks that have been written or begun.
spec fn Packer.spent(self, batch: Batch) -> Int {
  batch.data_writes() + if @unwritten.is_empty() { 0 } else { 1 }
}

// Whether more bytes would have a stored block written again.
spec fn Packer.would_top_up(self, disk: Disk) -> Bool { @unwritten.is_empty() and @room(disk) > 0 }

// The batch's data writes, less the most that the packer may make. This never grows.
pub spec fn Packer.excess(self, batch: Batch, disk: Disk) -> Int {
  row = leaves(@given)
  owed = if @would_top_up(disk) { 1 - top_up(row, disk.block_size) } else { 0 }
  @spent(batch) + owed - most_writes(row, disk.block_size)
}

// How many blocks will be free once the unwritten one has been written.
spec fn Packer.free(self, batch: Batch, disk: Disk) -> Int {
  batch.free(disk) - if @unwritten.is_empty() { 0 } else { 1 }
}

// The free blocks, with those that the packer may have taken put back. This never shrinks. If the
// last block was merged into another, the one that it freed is held back for any bytes that would
// have fitted in it.
pub spec fn Packer.budget(self, batch: Batch, disk: Disk) -> Int {
  row = leaves(@given)
  was_merged = row.last() is some(last)
    and not last.is_loose
    and @ends_in_data()
    and @last_size() > last.bytes.size
  @free(batch, disk) + new_blocks(row, disk.block_size) - if was_merged { 1 } else { 0 }
}

// Whether it has kept the nodes that it was given, with no new dip among them.
pub spec fn Packer.has_kept_nodes(self) -> Bool {
  identical(nodes_in(shapes_of(@runs)), nodes_in(@given)) and every level: Size {
    every after: Bool {
      dips(shapes_of(@runs), level, true, after and not @ends_in_data())
        <= dips(@given, level, true, after)
    }
  }
}

// Whether all that the packer may yet read is on the disk.
pub spec fn Packer.is_ready(self, disk: Disk) -> Bool {
  are_old_above(@runs, 0, disk)
    and @unwritten.size < disk.block_size
    and if @unwritten.is_empty() and @blocks.shapes.last() is some(last) {
      last.size >= disk.block_size or last.is_on(disk)
    }
}

proof fn room_is_left(packer: Packer, disk: Disk) {
  claim if packer.ends_in_data() {
    packer.row().size > 0 and packer.room(disk) == disk.block_size - packer.last_size()
  } else {
    packer.room(disk) == 0
  }

  if packer.blocks.shapes.size > 0 { ends(packer.stored()) }
}
