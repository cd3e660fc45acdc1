// Checks what's on the disk, for other tests. It reads the nodes by itself, from their documented
// layout, so that it shares no mistake with the code.
import ./disk { Block, Disk }
import ./tree { Entry, Tree }

// What one tree holds: its bytes, the size of each data block, and all of its blocks.
pub data Contents { bytes: List<u8> = [], sizes: List<Int> = [], blocks: List<Block> = [] }

// Expects true counts, and nodes that are at least half full, apart from the root. Blocks have
// to be padded to their full size, unless the disk has some that were loaded from a file.
pub fn contents_of(disk: Disk, tree: Tree, was_loaded: Bool = false) -> Contents {
  var contents = Contents {}
  if tree.root is some(root) {
    gather(disk, root.block, root.size, tree.height, 2, edit contents)
  }

  for block in contents.blocks {
    size = disk.bytes_of(block).size
    expect size == disk.block_size or (was_loaded and size < disk.block_size)
  }

  contents
}

fn gather(disk: Disk, block: Block, size: Int, height: Int, fewest: Int, edit into: Contents) {
  bytes = disk.bytes_of(block)
  expect size > 0
  into.blocks.push(block)
  if height == 0 {
    into.sizes.push(size)
    return into.bytes.extend(bytes[..size])
  }

  size_before = into.bytes.size
  half = ((disk.block_size - 4) / 12).ceil_div(2)
  children = children_of(disk, block)
  expect children.size >= fewest
  for child in children {
    gather(disk, child.block, child.size, height - 1, half, edit into)
  }

  expect into.bytes.size - size_before == size
}

pub fn children_of(disk: Disk, node: Block) -> List<Entry> {
  bytes = disk.bytes_of(node)
  List.filled_by(bytes.load_le32(0), index => Entry {
    block: Block(bytes.load_le32(4 + 12 * index)),
    size: Int(bytes.load_le64(8 + 12 * index)),
  })
}

// Expects that these are the disk's used blocks, and that none is used twice.
pub fn expect_only_used(disk: Disk, blocks: [Block]) {
  expect Set.of(blocks).size == blocks.size
  expect disk.used_blocks() == blocks.size
}
