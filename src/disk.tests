fn write_one(edit disk: Disk, byte: u8) -> Block {
  var batch = Batch.new(disk)
  block = batch.write(disk, :data_block, [byte])
  disk.apply(batch)
  block
}

test "a block holds what was written, padded with zeros" {
  var disk = Disk.new(2, 40)
  first = write_one(edit disk, 7)
  second = write_one(edit disk, 8)
  expect disk.bytes_of(first) == [u8(7)] + List.filled(39, u8(0))
  expect disk.bytes_of(second)[0] == 8
  expect disk.used_blocks() == 2 and disk.data_writes == 2 and disk.node_writes == 0
}

test "a full disk takes a write only in place of a block that the batch releases" {
  var disk = Disk.new(1, 40), batch = Batch.new(disk)
  block = write_one(edit disk, 7)
  expect batch.write(disk, :tree_node, [9]) fails DiskFull {}

  batch.release(disk, block)
  expect batch.write(disk, :tree_node, [9]) == block
  expect disk.bytes_of(block)[0] == 7
  disk.apply(batch)
  expect disk.bytes_of(block)[0] == 9 and disk.used_blocks() == 1 and disk.node_writes == 1
}

type Few = Int where 0 <= it <= 5

test "no block in use is given out again, and every free one can be" (rounds: List<(Few, Few)>) {
  var disk = Disk.new(8, 40), held = List<Block>()
  for (releases, writes) in rounds {
    var batch = Batch.new(disk)
    for _ in 0..min(releases, held.size) { batch.release(disk, held.remove(0)) }
    for _ in 0..writes {
      if held.size == 8 {
        expect batch.write(disk, :data_block, []) fails DiskFull {}
        break
      }

      block = batch.write(disk, :data_block, [])
      expect u32(block) < 8 and not held.has(block)
      held.push(block)
    }

    disk.apply(batch)
    expect disk.used_blocks() == held.size
  }
}
