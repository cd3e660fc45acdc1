// The counted tree that holds one recording, and how to read it.
//
// A data block holds some of the recording's bytes at its start, and nothing else. A node is a
// block that lists its children, each with the number of bytes beneath it:
//
//     child count: u32, then for each child, block: u32, bytes beneath: u64   (all little-endian)
//
// All data blocks are at the same depth. Every node but the root is at least half full.
import ./disk { Block, BlockSize, Disk }

const header_size = 4
const entry_size = 12

// A data block or a node, and the number of bytes in or beneath it.
pub data Entry { block: Block, size: Size }

// The height is 0 if the root is a data block. An empty recording has no root.
pub data Tree { root: Entry? = none, height: Size = 0 }

pub fn Tree.size(self) -> Size { @root?.size else 0 }

pub fn max_children(block_size: BlockSize) -> Int { (block_size - header_size) / entry_size }

// This is the most that each half is sure to get when a node overflows.
pub fn min_children(block_size: BlockSize) -> Int { (max_children(block_size) + 1) / 2 }

// Fills an empty buffer with the node that has these children.
pub fn encode_node(children: [Entry], edit node: List<u8>) {
  require node.is_empty()
  claim node.size == header_size + children.size * entry_size
  claim lists(node, children)

  node.grow_to(header_size + children.size * entry_size, 0)
  node.store_le32(0, u32(children.size))
  for index, child in children {
    invariant every done in 0..index { has_child(node, done, children[done]) }

    at = header_size + index * entry_size
    node.store_le32(at, u32(child.block))
    node.store_le64(at + 4, u64(child.size))
  }
}

pub fn decode_node(node: [u8]) -> List<Entry> {
  claim lists(node, result)

  List.filled_by(child_count(node), index => child_at(node, index))
}

// Whether these bytes are a node with these children, in the layout that's given above.
pub spec fn lists(node: [u8], children: [Entry]) -> Bool {
  node.size >= 4 + 12 * children.size
    and node.load_le32(0) == children.size
    and every index, child in children { has_child(node, index, child) }
}

pub spec fn has_child(node: [u8], index: Int, child: Entry) -> Bool {
  index >= 0
    and node.size >= 16 + 12 * index
    and node.load_le32(4 + 12 * index) == u32(child.block)
    and node.load_le64(8 + 12 * index) == child.size
}

// A node reads back as it was written, whatever follows it in its block.
pub proof fn reads_back(node: [u8], padding: [u8], written: [Entry], found: [Entry]) {
  require lists(node, written), lists(node + padding, found)
  claim found == written
}

fn child_count(node: [u8]) -> Size { node.load_le32(0) }

fn child_at(node: [u8], index: Int) -> Entry {
  at = header_size + index * entry_size
  Entry { block: Block(node.load_le32(at)), size: Int(node.load_le64(at + 4)) }
}

// Returns the bytes from `start` up to `end`.
pub fn Tree.bytes(self, disk: Disk, start: Int, end: Int) -> List<u8> {
  require 0 <= start <= end <= @size()

  var out = List<u8>()
  out.reserve_exact(end - start)
  if @root is some(root) { copy_range(disk, root.block, @height, start, end, edit out) }
  out
}

// allow(deep-input): Each level at least doubles the blocks, so the height is at most 32.
fn copy_range(disk: Disk, block: Block, height: Size, start: Int, end: Int, edit out: List<u8>) {
  claim terminates

  bytes = disk.bytes_of(block)
  if height == 0 { return out.extend(bytes[start..end]) }

  var offset = 0
  for index in 0..child_count(bytes) {
    if offset >= end { break }
    child = child_at(bytes, index)
    if offset + child.size > start {
      child_end = min(end - offset, child.size)
      copy_range(disk, child.block, height - 1, max(start - offset, 0), child_end, edit out)
    }

    offset += child.size
  }
}

// Visits every block of a subtree with its height, from left to right. It reads no data block.
// allow(deep-input): Each level at least doubles the blocks, so the height is at most 32.
pub fn walk(disk: Disk, top: Entry, height: Size, visit: fn(Entry, Size)) {
  claim terminates

  visit(top, height)
  if height == 0 { return }

  node = disk.bytes_of(top.block)
  for index in 0..child_count(node) { walk(disk, child_at(node, index), height - 1, visit) }
}
