// What the proofs know of a subtree. None of this is built into a program.
//
// A Shape is a whole subtree as a plain value, so what's true of it stays true while the disk
// changes. Each Tree and Run carries the shapes of its entries, and a Volume's claim ties those to
// the disk: together they have exactly the disk's cells.
import ../disk { Batch, Block, Cell, Disk }
import ../tree { Entry, Tree }

pub spec type Shape {
  // This is none for loose bytes, which count as a data block.
  pub readonly block: Block?,

  // All that's in the block. Only the first `size` bytes of a data block are the recording's.
  pub readonly bytes: List<u8>,
  pub readonly size: Int,
  pub readonly height: Int = 0,
  pub readonly entries: List<Entry> = [],
  pub readonly children: List<Shape> = [],
}
  claim @size > 0 and @height >= 0
  claim if @height == 0 { @size <= @bytes.size and @children.is_empty() }
  claim if @height > 0 {
    @block is not none
      and @children.size >= 2
      and tree.lists(@bytes, @entries)
      and describes(@children, @entries, @height - 1)
      and @size == total_size(@children)
  }

pub spec fn Shape.data(block: Block?, bytes: [u8], size: Int) -> Shape {
  require 0 < size <= bytes.size

  Shape { block, bytes, size }
}

pub spec fn Shape.node(block: Block, bytes: [u8], entries: [Entry], children: [Shape]) -> Shape {
  require children.size >= 2
  require tree.lists(bytes, entries), describes(children, entries, children[0].height)

  Shape {
    block,
    bytes,
    size: total_size(children),
    height: children[0].height + 1,
    entries,
    children,
  }
}

// Whether these are the shapes of these entries.
pub spec fn describes(shapes: [Shape], entries: [Entry], height: Int) -> Bool {
  shapes.size == entries.size and every at in 0..shapes.size {
    shapes[at].block == entries[at].block
      and shapes[at].size == entries[at].size
      and shapes[at].height == height
  }
}

pub spec fn total_size(shapes: [Shape]) -> Int { shapes.sum(shape => shape.size) }

// The part of a recording that's in one data block, or some loose bytes that have no block yet.
pub spec data Leaf { bytes: List<u8>, is_loose: Bool }

pub spec fn Shape.leaves(self) -> [Leaf] {
  claim result.size > 0

  if @height == 0 {
    return [Leaf { bytes: @bytes[..@size], is_loose: @block is none }]
  }

  @children.flat_map(child => child.leaves())
}

pub spec fn leaves(shapes: [Shape]) -> [Leaf] { shapes.flat_map(shape => shape.leaves()) }

// The bytes beneath some subtrees, as a plain array.
pub spec fn sound(shapes: [Shape]) -> [u8] { leaves(shapes).flat_map(leaf => leaf.bytes) }

pub spec fn sizes_of(row: [Leaf]) -> [Int] { row.map(leaf => leaf.bytes.size) }

// How many of a subtree's blocks are this cell.
pub spec fn Shape.count(self, cell: Cell) -> Int {
  claim result >= 0

  own = if @block == cell.block and @bytes == cell.bytes { 1 } else { 0 }
  own + @children.sum(child => child.count(cell))
}

pub spec fn count(shapes: [Shape], cell: Cell) -> Int {
  claim result >= 0

  shapes.sum(shape => shape.count(cell))
}

// How many of a subtree's blocks are higher than this level.
pub spec fn Shape.blocks_above(self, level: Int) -> Int {
  claim result >= 0

  own = if @block is not none and @height > level { 1 } else { 0 }
  own + @children.sum(child => child.blocks_above(level))
}

pub spec fn blocks_above(shapes: [Shape], level: Int) -> Int {
  claim result >= 0

  shapes.sum(shape => shape.blocks_above(level))
}

pub spec fn blocks(shapes: [Shape]) -> Int { blocks_above(shapes, -1) }

pub spec fn total_blocks(trees: Map<Text, Tree>) -> Int {
  trees.entry_list().sum(entry => blocks(entry.value.shapes))
}

pub spec fn total_count(trees: Map<Text, Tree>, cell: Cell) -> Int {
  trees.entry_list().sum(entry => count(entry.value.shapes, cell))
}

// Whether a subtree can be read from the disk. One that a batch has just written can't be.
pub spec fn Shape.is_on(self, disk: Disk) -> Bool {
  (@block is not some(block) or disk.contents(block) == @bytes)
    and every child in @children { child.is_on(disk) }
}

pub spec fn are_on(shapes: [Shape], disk: Disk) -> Bool {
  every shape in shapes { shape.is_on(disk) }
}

// Whether these subtrees share no block, and would all be on the disk after the batch.
pub spec fn are_kept(shapes: [Shape], batch: Batch, disk: Disk) -> Bool {
  batch.is_for(disk) and every cell: Cell { count(shapes, cell) <= batch.count(disk, cell) }
}

// Whether a batch has released the blocks that some subtrees lost, has written those that they
// gained, and has touched no others.
pub spec fn is_balanced(
  before: [Shape],
  after: [Shape],
  was: Batch,
  batch: Batch,
  disk: Disk,
) -> Bool {
  batch.is_for(disk)
    and blocks(after) - blocks(before) == was.free(disk) - batch.free(disk)
    and every cell: Cell {
      count(after, cell) - count(before, cell) == batch.count(disk, cell) - was.count(disk, cell)
    }
}

// The subtrees that result from replacing one node with its children.
pub spec fn opened(shapes: [Shape], index: Int) -> [Shape] {
  require 0 <= index < shapes.size

  shapes[..index] + shapes[index].children + shapes[index + 1..]
}

proof fn count_joined(first: [Shape], second: [Shape], cell: Cell) {
  about count(first + second, cell)
  claim count(first + second, cell) == count(first, cell) + count(second, cell)
}

proof fn blocks_joined(first: [Shape], second: [Shape], level: Int) {
  about blocks_above(first + second, level)
  claim blocks_above(first + second, level)
    == blocks_above(first, level) + blocks_above(second, level)
}

pub proof fn joined(first: [Shape], second: [Shape]) {
  claim leaves(first + second) == leaves(first) + leaves(second)
  claim sound(first + second) == sound(first) + sound(second)
  claim total_size(first + second) == total_size(first) + total_size(second)
  claim every cell: Cell {
    count(first + second, cell) == count(first, cell) + count(second, cell)
  }

  claim blocks(first + second) == blocks(first) + blocks(second)
}

pub proof fn joined_three(first: [Shape], second: [Shape], third: [Shape]) {
  spec all = first + second + third
  claim leaves(all) == leaves(first) + leaves(second) + leaves(third)
  claim sound(all) == sound(first) + sound(second) + sound(third)
  claim total_size(all) == total_size(first) + total_size(second) + total_size(third)
  claim every cell: Cell {
    count(all, cell) == count(first, cell) + count(second, cell) + count(third, cell)
  }

  claim blocks(all) == blocks(first) + blocks(second) + blocks(third)
}

// The subtrees of one item of a list, and those on either side of it.
pub proof fn around<T: Exact>(items: [T], at: Int, shapes: fn(T) -> List<Shape>) {
  require 0 <= at < items.size

  spec (before, after) = (items[..at].flat_map(shapes), items[at + 1..].flat_map(shapes))
  spec (own, all) = (shapes(items[at]), items.flat_map(shapes))
  claim identical(items[..at + 1].flat_map(shapes), before + own)
  claim identical(all, before + own + after)
  claim leaves(all) == leaves(before) + leaves(own) + leaves(after)
  claim every cell: Cell {
    count(all, cell) == count(before, cell) + count(own, cell) + count(after, cell)
  }

  claim blocks(all) == blocks(before) + blocks(own) + blocks(after)
}

// The same, once that item has been replaced by some others.
pub proof fn replaced<T: Exact>(items: [T], at: Int, others: [T], shapes: fn(T) -> List<Shape>) {
  require 0 <= at < items.size

  spec (before, after) = (items[..at].flat_map(shapes), items[at + 1..].flat_map(shapes))
  spec (own, all) =
    (others.flat_map(shapes), (items[..at] + others + items[at + 1..]).flat_map(shapes))
  claim identical(all, before + own + after)
  claim leaves(all) == leaves(before) + leaves(own) + leaves(after)
  claim every cell: Cell {
    count(all, cell) == count(before, cell) + count(own, cell) + count(after, cell)
  }

  claim blocks(all) == blocks(before) + blocks(own) + blocks(after)
}

pub proof fn sound_of_one(shape: Shape) {
  claim leaves([shape]) == shape.leaves()
  claim if shape.height == 0 { sound([shape]) == shape.bytes[..shape.size] }
  claim if shape.height > 0 { leaves([shape]) == leaves(shape.children) }
  claim if shape.height > 0 { sound([shape]) == sound(shape.children) }
  claim blocks([shape]) == blocks(shape.children) + if shape.block is none { 0 } else { 1 }
}

pub proof fn size_of_sound(shapes: [Shape]) {
  claim sound(shapes).size == total_size(shapes)

  size_of_sound_below(shapes, shapes.sum(shape => shape.height))
}

proof fn size_of_sound_below(shapes: [Shape], height: Int) {
  require height >= 0, every shape in shapes { shape.height <= height }
  decreases (height, shapes.size)
  claim sound(shapes).size == total_size(shapes)

  if shapes.last() is some(last) {
    size_of_sound_below(shapes[..shapes.size - 1], height)
    if last.height > 0 { size_of_sound_below(last.children, height - 1) }
  }
}

// What a loop over some subtrees needs to know as it takes the one at `index`.
pub proof fn one_more(shapes: [Shape], index: Int) {
  require 0 <= index < shapes.size

  spec (done, next) = (shapes[..index], shapes[index])
  claim leaves(shapes[..index + 1]) == leaves(done) + leaves([next])
  claim sound(shapes[..index + 1]) == sound(done) + sound([next])
  claim total_size(shapes[..index + 1]) == total_size(done) + next.size <= total_size(shapes)
  claim every cell: Cell {
    count(shapes[..index + 1], cell) == count(done, cell) + next.count(cell) <= count(shapes, cell)
  }

  claim blocks(shapes[..index + 1]) == blocks(done) + blocks([next])
}

// Where one subtree's bytes are among those of all.
pub proof fn sound_at(shapes: [Shape], index: Int) {
  require 0 <= index < shapes.size

  spec start = total_size(shapes[..index])
  claim 0 <= start and start + shapes[index].size <= sound(shapes).size
  claim sound(shapes)[start..start + shapes[index].size] == sound([shapes[index]])

  joined(shapes[..index] + [shapes[index]], shapes[index + 1..])
  size_of_sound(shapes[..index])
}

pub proof fn counted_is_on(shape: Shape, disk: Disk) {
  require every cell: Cell { shape.count(cell) <= disk.count(cell) }
  claim shape.is_on(disk)

  if shape.block is some(block) { prove shape.count(Cell { block, bytes: shape.bytes }) > 0 }
  prove every child in shape.children { child.is_on(disk) } by { counted_is_on(child, disk) }
}

pub proof fn on_joined(first: [Shape], second: [Shape], third: [Shape], disk: Disk) {
  require are_on(first + second + third, disk)
  claim are_on(second, disk)
}

pub proof fn opened_within(first: [Shape], second: [Shape], third: [Shape], index: Int) {
  require 0 <= index < second.size
  claim identical(
    opened(first + second + third, first.size + index),
    first + opened(second, index) + third,
  )
}

// Opening a node keeps what's beneath it.
pub proof fn opening(shapes: [Shape], index: Int, disk: Disk) {
  require 0 <= index < shapes.size and shapes[index].height > 0
  claim leaves(opened(shapes, index)) == leaves(shapes)
  claim total_size(opened(shapes, index)) == total_size(shapes)
  claim if are_on(shapes, disk) { are_on(opened(shapes, index), disk) }

  joined_three(shapes[..index], [shapes[index]], shapes[index + 1..])
  joined_three(shapes[..index], shapes[index].children, shapes[index + 1..])
}

// No subtree is empty, so only the first has the first byte, and only the last has the last.
pub proof fn sizes_are_positive(shapes: [Shape]) {
  claim total_size(shapes) >= shapes.size
  claim every at in 0..shapes.size {
    total_size(shapes[..at]) >= at
      and total_size(shapes) - total_size(shapes[..at]) - shapes[at].size >= shapes.size - at - 1
  }
}

// Whether these subtrees are on the disk, and share no block.
pub spec fn are_stored(shapes: [Shape], disk: Disk) -> Bool {
  every cell: Cell { count(shapes, cell) <= disk.count(cell) }
}

// Whether a disk has lost the blocks of some subtrees, has gained those of some others, and has
// kept all the rest as they were.
pub spec fn is_traded(before: [Shape], after: [Shape], was: Disk, disk: Disk) -> Bool {
  blocks(after) - blocks(before) == was.free() - disk.free()
    and disk.block_size == was.block_size
    and disk.block_count == was.block_count
    and every cell: Cell {
      count(after, cell) - count(before, cell) == disk.count(cell) - was.count(cell)
    }
}

pub proof fn stored_are_on(shapes: [Shape], disk: Disk) {
  require are_stored(shapes, disk)
  claim are_on(shapes, disk)

  prove every shape in shapes { shape.is_on(disk) } by { counted_is_on(shape, disk) }
}

pub proof fn sizes_add_up(row: [Leaf]) {
  claim sizes_of(row).sum() == row.flat_map(leaf => leaf.bytes).size
}

// Each level at least doubles the bytes.
pub proof fn height_is_small(shape: Shape) {
  claim 1 << shape.height <= shape.size

  if shape.height > 0 {
    height_is_small(shape.children[0])
    height_is_small(shape.children[1])
  }
}

pub proof fn silence_has_no_leaves(shapes: [Shape]) {
  require sound(shapes).is_empty()
  claim leaves(shapes).is_empty()

  size_of_sound(shapes)
  sizes_are_positive(shapes)
}

// Only a shape that stands alone can be loose bytes, since a node lists its children's blocks.
pub proof fn none_are_loose(shape: Shape) {
  require shape.block is not none
  claim every leaf in shape.leaves() { not leaf.is_loose }

  prove every child in shape.children {
    every leaf in child.leaves() { not leaf.is_loose }
  } by {
    none_are_loose(child)
  }
}
