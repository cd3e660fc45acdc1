// The counted tree that holds one recording, and how to read it.
//
// A data block holds some of the recording's bytes at its start, and nothing else. A node is a
// block that lists its children, each with the number of bytes beneath it:
//
//     child count: u32, then for each child, block: u32, bytes beneath: u64   (all little-endian)
//
// All data blocks are at the same depth. Every node but the root is at least half full.
//
// There are two bounds on the levels of nodes. Each level at least doubles the data blocks, and a
// disk has at most 2^32, so no tree has more than 32. The code relies on that, but it isn't proved.
// `levels_are_few` in splice.stet counts bytes and not blocks, and a recording has at most 2^56. So
// the bound that's proved is the looser one, of 56.
import ./disk { Batch, Block, BlockSize, Cell, Disk }
import ./proofs/seams
import ./proofs/shapes {
  Shape, are_kept, are_on, count, describes, is_balanced, leaves, sizes_of, sound, total_size,
}

const header_size = 4
const entry_size = 12

// A data block or a node, and the number of bytes in or beneath it.
pub data Entry { block: Block, size: Size }

// The height is 0 if the root is a data block. An empty recording has no root.
pub type Tree {
  pub readonly root: Entry? = none,
  pub readonly height: Size = 0,
  pub readonly shapes: ProofOnly<List<Shape>> = proof_only([]),
}
  claim if @root is some(root) {
    describes(@shapes, [root], @height)
  } else {
    @shapes.is_empty() and @height == 0
  }

pub fn Tree.empty() -> Tree { Tree {} }

pub fn Tree.new(root: Entry, height: Size, take shapes: ProofOnly<List<Shape>>) -> Tree {
  proved require describes(shapes, [root], height)

  Tree { root, height, shapes }
}

// The recording as a plain array.
pub spec fn Tree.sound(self) -> [u8] { sound(@shapes) }

pub spec fn Tree.is_packed(self, disk: Disk) -> Bool {
  seams.is_packed(leaves(@shapes), disk.block_size)
}

pub fn Tree.size(self) -> Size {
  claim result == total_size(@shapes) and result == sound(@shapes).size

  proof shapes.size_of_sound(@shapes)
  @root?.size else 0
}

pub fn max_children(block_size: BlockSize) -> Int { (block_size - header_size) / entry_size }

// This is the most that each half is sure to get when a node overflows.
pub fn min_children(block_size: BlockSize) -> Int { (max_children(block_size) + 1) / 2 }

// Fills an empty buffer with the node that has these children.
pub fn encode_node(children: [Entry], edit node: List<u8>) {
  require node.is_empty()
  claim node.size == header_size + children.size * entry_size
  claim lists(node, children)

  node.grow_to(header_size + children.size * entry_size, 0)
  node.store_le32(0, u32(children.size))
  for index, child in children {
    invariant every done in 0..index { has_child(node, done, children[done]) }

    at = header_size + index * entry_size
    node.store_le32(at, u32(child.block))
    node.store_le64(at + 4, u64(child.size))
  }
}

pub fn decode_node(node: [u8]) -> List<Entry> {
  claim lists(node, result)

  List.filled_by(child_count(node), index => child_at(node, index))
}

// Whether these bytes are a node with these children, in the layout that's given above.
pub spec fn lists(node: [u8], children: [Entry]) -> Bool {
  node.size >= 4 + 12 * children.size
    and node.load_le32(0) == children.size
    and every index, child in children { has_child(node, index, child) }
}

pub spec fn has_child(node: [u8], index: Int, child: Entry) -> Bool {
  index >= 0
    and node.size >= 16 + 12 * index
    and node.load_le32(4 + 12 * index) == u32(child.block)
    and node.load_le64(8 + 12 * index) == child.size
}

// A node reads back as it was written, whatever follows it in its block.
pub proof fn reads_back(node: [u8], padding: [u8], written: [Entry], found: [Entry]) {
  require lists(node, written), lists(node + padding, found)
  claim found == written
}

fn child_count(node: [u8]) -> Size { node.load_le32(0) }

fn child_at(node: [u8], index: Int) -> Entry {
  at = header_size + index * entry_size
  Entry { block: Block(node.load_le32(at)), size: Int(node.load_le64(at + 4)) }
}

// Returns the bytes from `start` up to `end`.
pub fn Tree.bytes(self, disk: Disk, start: Int, end: Int) -> List<u8> {
  require 0 <= start <= end <= @size()
  proved require are_on(@shapes, disk)
  claim result == sound(@shapes)[start..end]

  var out = List<u8>()
  out.reserve_exact(end - start)
  if @root is some(root) {
    copy_range(disk, root.block, @height, start, end, edit out, proof_only(@shapes[0]))
  }

  out
}

// allow(deep-input): A tree has at most 32 levels, as the top of this file explains.
fn copy_range(
  disk: Disk,
  block: Block,
  height: Size,
  start: Int,
  end: Int,
  edit out: List<u8>,
  shape: ProofOnly<Shape>,
) {
  proved require shape.block == block and shape.height == height and shape.is_on(disk)
  proved require 0 <= start <= end <= sound([shape]).size
  claim out == old out + sound([shape])[start..end]
  claim terminates

  proof shapes.sound_of_one(shape)
  bytes = disk.bytes_of(block)
  if height == 0 { return out.extend(bytes[start..end]) }

  spec whole = sound(shape.children)
  proof shapes.size_of_sound(shape.children)
  var offset = 0
  for index in 0..child_count(bytes) {
    invariant offset == total_size(shape.children[..index])
    invariant out == old out + whole[start..max(start, min(offset, end))]

    if offset >= end { break }
    child = child_at(bytes, index)
    proof shapes.sound_at(shape.children, index)
    prove child == shape.entries[index]
    if offset + child.size > start {
      child_start = max(start - offset, 0)
      child_end = min(end - offset, child.size)
      below: ProofOnly<Shape> = proof_only(shape.children[index])
      copy_range(disk, child.block, height - 1, child_start, child_end, edit out, below)
    }

    offset += child.size
  }
}

// Returns how many bytes each data block holds, in order. It reads no data block.
pub fn Tree.block_sizes(self, disk: Disk) -> List<Size> {
  proved require are_on(@shapes, disk)
  claim result == sizes_of(leaves(@shapes))

  var sizes = List<Size>()
  if @root is some(root) {
    list_sizes(disk, root, @height, edit sizes, proof_only(@shapes[0]))
  }

  sizes
}

// allow(deep-input): A tree has at most 32 levels, as the top of this file explains.
fn list_sizes(
  disk: Disk,
  top: Entry,
  height: Size,
  edit sizes: List<Size>,
  shape: ProofOnly<Shape>,
) {
  proved require describes([shape], [top], height) and shape.is_on(disk)
  claim sizes == old sizes + sizes_of(leaves([shape]))
  claim terminates

  proof shapes.sound_of_one(shape)
  if height == 0 { return sizes.push(top.size) }

  node = disk.bytes_of(top.block)
  for index in 0..child_count(node) {
    invariant sizes == old sizes + sizes_of(leaves(shape.children[..index]))

    proof shapes.one_more(shape.children, index)
    list_sizes(
      disk,
      child_at(node, index),
      height - 1,
      edit sizes,
      proof_only(shape.children[index]),
    )
  }
}

// Releases every block of a subtree. It reads no data block.
// allow(deep-input): A tree has at most 32 levels, as the top of this file explains.
pub fn release(disk: Disk, block: Block, height: Size, edit batch: Batch, shape: ProofOnly<Shape>) {
  proved require shape.block == block and shape.height == height and shape.is_on(disk)
  proved require are_kept([shape], batch, disk)
  claim is_balanced([shape], [], old batch, batch, disk)
  claim terminates

  spec top = Cell { block, bytes: shape.bytes }
  prove count([shape], top) > 0
  batch.release(disk, block)
  if height == 0 { return }

  spec was = batch
  node = disk.bytes_of(block)
  for index in 0..child_count(node) {
    invariant is_balanced(shape.children[..index], [], was, batch, disk)

    proof shapes.one_more(shape.children, index)
    release(
      disk,
      child_at(node, index).block,
      height - 1,
      edit batch,
      proof_only(shape.children[index]),
    )
  }
}

pub proof fn children_fit(node: Shape, disk: Disk) {
  require node.is_on(disk)
  claim node.children.size <= max_children(disk.block_size)
}
