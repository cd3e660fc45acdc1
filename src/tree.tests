import ./disk { Batch }

fn encoded(children: [Entry]) -> List<u8> {
  var node = List<u8>()
  encode_node(children, edit node)
  node
}

test "a node has the layout that's documented" {
  node = encoded([Entry { block: Block(0x0102), size: 0x05_0000_0304 }])
  expect node == [1, 0, 0, 0, 2, 1, 0, 0, 4, 3, 0, 0, 5, 0, 0, 0]
}

test "a node reads back as it was written" (children: List<Entry>, padding: List<u8>) {
  expect decode_node(encoded(children) + padding) == children
}

fn data_block(edit batch: Batch, disk: Disk, text: Str) -> Entry {
  Entry { block: batch.write(disk, :data_block, copy text.bytes), size: text.size }
}

fn node(edit batch: Batch, disk: Disk, children: [Entry]) -> Entry {
  block = batch.write(disk, :tree_node, encoded(children))
  Entry { block, size: children.sum(child => child.size) }
}

// Stores "chiffchaff" in four partly filled blocks, under two levels of nodes.
fn sample(edit disk: Disk) -> Entry {
  var batch = Batch.new(disk)
  blocks = ["chi", "f", "fcha", "ff"].map(text => data_block(edit batch, disk, text))
  halves = [node(edit batch, disk, blocks[..2]), node(edit batch, disk, blocks[2..])]
  root = node(edit batch, disk, halves)
  disk.apply(batch)
  root
}

test "every range is read across partly filled blocks" {
  var disk = Disk.new(7, 40)
  tree = Tree { root: sample(edit disk), height: 2 }
  for end in 0..=10 {
    for start in 0..=end {
      expect tree.bytes(disk, start, end) == "chiffchaff".bytes[start..end]
    }
  }

  expect Tree {}.bytes(disk, 0, 0).is_empty()
}

test "a walk visits each node before its children" {
  var disk = Disk.new(7, 40), seen = List<(Int, Int)>()
  root = sample(edit disk)
  walk(disk, root, 2, (entry, height) => seen.push((height, entry.size)))
  expect seen == [(2, 10), (1, 4), (0, 3), (0, 1), (1, 6), (0, 4), (0, 2)]
}
