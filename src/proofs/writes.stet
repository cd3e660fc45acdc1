// How the proofs count the data blocks that an edit writes. None of this is built into a program.
import ./seams { is_packed }
import ./shapes { Leaf }

// The most data blocks that the packer writes for a row. Loose bytes cost the blocks that they
// would fill, and one more if they start by topping up a stored block. A stored block costs one if
// it may be merged into the one before it.
pub spec fn most_writes(row: [Leaf], block_size: Int) -> Int {
  require block_size > 0

  last = row.last() else return 0
  front = row[..row.size - 1]
  most_writes(front, block_size)
    + if last.is_loose {
      last.bytes.size.ceil_div(block_size) + top_up(front, block_size)
    } else if may_merge(row, block_size) {
      1
    } else {
      0
    }
}

// Whether a row ends with two stored blocks that would fit in one.
pub spec fn may_merge(row: [Leaf], block_size: Int) -> Bool {
  row is [.., before, last]
    and not before.is_loose
    and not last.is_loose
    and before.bytes.size + last.bytes.size <= block_size
}

// What it costs to add bytes to a row's last block, which is nothing if that's paid for already.
pub spec fn top_up(row: [Leaf], block_size: Int) -> Int {
  if row.last() is some(last) and not last.is_loose and not may_merge(row, block_size) {
    1
  } else {
    0
  }
}

// The most writes for a row that more bytes will follow.
pub spec fn most_writes_before(row: [Leaf], block_size: Int) -> Int {
  require block_size > 0

  most_writes(row, block_size) + top_up(row, block_size)
}

// Whether `left` and `right` are `whole` divided, either between two blocks or within one.
pub spec fn is_divided(whole: [Leaf], left: [Leaf], right: [Leaf]) -> Bool {
  opaque

  at = left.size - 1
  whole == left + right
    or (0 <= at < whole.size
      and right.size > 0
      and left[..at] == whole[..at]
      and right[1..] == whole[at + 1..]
      and not left[at].is_loose
      and right[0].is_loose
      and left[at].bytes.size + right[0].bytes.size == whole[at].bytes.size)
}

// Whether a row is packed, except that its last block may have been cut short.
pub spec fn is_front(row: [Leaf], block_size: Int) -> Bool {
  last = row.last() else return true
  is_packed(row[..row.size - 1], block_size) and not last.is_loose and last.bytes.size <= block_size
}

// The loose rest of a block, if a row starts with one.
spec fn lead(row: [Leaf], block_size: Int) -> Int {
  if row.first() is some(first) and first.is_loose and first.bytes.size <= block_size {
    1
  } else {
    0
  }
}

// Whether a row is packed, except that it may start with the loose rest of a block.
pub spec fn is_back(row: [Leaf], block_size: Int) -> Bool {
  is_packed(row[lead(row, block_size)..], block_size)
}

// Whether a row is packed, apart from both of those.
pub spec fn is_middle(row: [Leaf], block_size: Int) -> Bool {
  is_front(row[lead(row, block_size)..], block_size)
}

pub proof fn dividing(whole: [Leaf], left: [Leaf], right: [Leaf], block_size: Int) {
  require is_divided(whole, left, right) and is_front(whole, block_size)
  claim is_front(left, block_size) and is_middle(right, block_size)
  claim if is_packed(whole, block_size) { is_back(right, block_size) }
}

pub proof fn adding_one(row: [Leaf], next: Leaf, block_size: Int) {
  require block_size > 0
  claim most_writes(row + [next], block_size)
    == most_writes(row, block_size)
      + if next.is_loose {
        next.bytes.size.ceil_div(block_size) + top_up(row, block_size)
      } else if may_merge(row + [next], block_size) {
        1
      } else {
        0
      }
}

// Blocks that are packed cost at most the merge of the first.
pub proof fn adding_packed(row: [Leaf], more: [Leaf], block_size: Int) {
  require block_size > 0 and is_packed(more, block_size)

  spec merge = if row.last() is some(last) and not last.is_loose { 1 } else { 0 }
  claim most_writes(row, block_size) <= most_writes(row + more, block_size)
  claim most_writes(row + more, block_size) <= most_writes(row, block_size) + merge

  if more.last() is some(next) {
    spec front = more[..more.size - 1]
    adding_packed(row, front, block_size)
  }
}

pub proof fn adding_front(row: [Leaf], more: [Leaf], block_size: Int) {
  require block_size > 0 and is_front(more, block_size)

  spec merge = if row.last() is some(last) and not last.is_loose { 1 } else { 0 }
  claim most_writes_before(row + more, block_size) <= most_writes(row, block_size) + merge + 1
}

// Each end of a piece of a recording costs at most one write.
pub proof fn adding_piece(row: [Leaf], piece: [Leaf], block_size: Int) {
  require block_size > 0

  spec before = most_writes_before(row, block_size)
  claim if is_back(piece, block_size) { most_writes(row + piece, block_size) <= before + 1 }
  claim if is_middle(piece, block_size) {
    most_writes_before(row + piece, block_size) <= before + 2
  }

  spec start = lead(piece, block_size)

  if is_middle(piece, block_size) {
    adding_front(row + piece[..start], piece[start..], block_size)
  }
}

// The most free blocks that the packer takes for a row. Only loose bytes take any, and not those
// that fit in the block before them.
pub spec fn new_blocks(row: [Leaf], block_size: Int) -> Int {
  require block_size > 0
  claim result >= 0

  last = row.last() else return 0
  front = row[..row.size - 1]
  new_blocks(front, block_size) + blocks_for(front, last, block_size)
}

pub spec fn blocks_for(row: [Leaf], next: Leaf, block_size: Int) -> Int {
  require block_size > 0

  fits = row.last() is some(last)
    and not last.is_loose
    and last.bytes.size + next.bytes.size <= block_size
  if next.is_loose and not fits { next.bytes.size.ceil_div(block_size) } else { 0 }
}

pub proof fn new_blocks_joined(row: [Leaf], more: [Leaf], block_size: Int) {
  require block_size > 0

  spec (before, after) = (new_blocks(row, block_size), new_blocks(row + more, block_size))
  claim after >= before
  claim if every at in 1..more.size { not more[at].is_loose } {
    after
      == before + if more.first() is some(first) { blocks_for(row, first, block_size) } else { 0 }
  }

  if more.size > 0 { new_blocks_joined(row, more[..more.size - 1], block_size) }
}

// A piece of a recording takes at most one free block.
pub proof fn piece_blocks(row: [Leaf], piece: [Leaf], block_size: Int) {
  require block_size > 0 and (is_middle(piece, block_size) or is_back(piece, block_size))

  spec added = new_blocks(row + piece, block_size) - new_blocks(row, block_size)
  claim added <= 1
  claim if piece.first() is not some(first) or blocks_for(row, first, block_size) == 0 {
    added == 0
  }
}

pub proof fn stored_blocks(row: [Leaf], block_size: Int) {
  require block_size > 0 and is_front(row, block_size)
  claim new_blocks(row, block_size) == 0
}

// A cut only takes a block if it has freed one. Otherwise it began and ended in the same block, and
// what follows it still fits there.
pub proof fn cutting(
  whole: [Leaf],
  up_to_end: [Leaf],
  kept: [Leaf],
  removed: [Leaf],
  rest: [Leaf],
  block_size: Int,
) {
  require block_size > 0 and is_packed(whole, block_size)
  require is_divided(whole, up_to_end, rest) and is_divided(up_to_end, kept, removed)
  claim new_blocks(kept + rest, block_size) <= removed.count(leaf => not leaf.is_loose)

  dividing(whole, up_to_end, rest, block_size)
  piece_blocks(kept, rest, block_size)
}
