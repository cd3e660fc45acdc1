import ./disk { Batch }

fn encoded(children: [Entry]) -> List<u8> {
  var node = List<u8>()
  encode_node(children, edit node)
  node
}

test "a node has the layout that's documented" {
  node = encoded([Entry { block: Block(0x0102), size: 0x05_0000_0304 }])
  expect node == [1, 0, 0, 0, 2, 1, 0, 0, 4, 3, 0, 0, 5, 0, 0, 0]
}

test "a node reads back as it was written" (children: List<Entry>, padding: List<u8>) {
  expect decode_node(encoded(children) + padding) == children
}

fn data_block(edit batch: Batch, disk: Disk, text: Str) -> Entry {
  Entry { block: batch.write(disk, :data_block, copy text.bytes), size: text.size }
}

fn node(edit batch: Batch, disk: Disk, children: [Entry]) -> Entry {
  block = batch.write(disk, :tree_node, encoded(children))
  Entry { block, size: children.sum(child => child.size) }
}

// Stores "chiffchaff" in four partly filled blocks, under two levels of nodes.
fn sample(edit disk: Disk) -> Entry {
  var batch = Batch.new(disk)
  blocks = ["chi", "f", "fcha", "ff"].map(text => data_block(edit batch, disk, text))
  halves = [node(edit batch, disk, blocks[..2]), node(edit batch, disk, blocks[2..])]
  root = node(edit batch, disk, halves)
  disk.apply(batch)
  root
}

test "every range is read across partly filled blocks" {
  var disk = Disk.new(7, 40)
  tree = Tree { root: sample(edit disk), height: 2 }
  for end in 0..=10 {
    for start in 0..=end {
      expect tree.bytes(disk, start, end) == "chiffchaff".bytes[start..end]
    }
  }

  expect Tree {}.bytes(disk, 0, 0).is_empty()
}

test "the data blocks' sizes are listed in order" {
  var disk = Disk.new(7, 40)
  tree = Tree { root: sample(edit disk), height: 2 }
  expect tree.block_sizes(disk) == [3, 1, 4, 2]
}

test "releasing a tree frees its nodes and its data blocks" {
  var disk = Disk.new(7, 40)
  root = sample(edit disk)
  tree = Tree { root, height: 2 }
  var batch = Batch.new(disk)
  release(disk, root.block, 2, edit batch, proof_only(tree.shapes[0]))
  disk.apply(batch)
  expect disk.used_blocks() == 0
}
