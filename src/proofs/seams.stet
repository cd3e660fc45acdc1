// What the proofs know of the places where data blocks meet. None of this is built into a program.
import ./shapes { Leaf, Shape, joined, leaves, opened, sound_of_one }

// Whether these are all data blocks, and no two neighbors would fit in one.
pub spec fn is_packed(row: [Leaf], block_size: Int) -> Bool {
  (every at in 0..row.size { not row[at].is_loose and row[at].bytes.size <= block_size })
    and every at in 1..row.size { row[at - 1].bytes.size + row[at].bytes.size > block_size }
}

// Whether the last data block of one row and the first of the next wouldn't fit in one.
pub spec fn are_apart(left: [Leaf], right: [Leaf], block_size: Int) -> Bool {
  left.size > 0
    and right.size > 0
    and not left[left.size - 1].is_loose
    and not right[0].is_loose
    and left[left.size - 1].bytes.size + right[0].bytes.size > block_size
}

// Whether two subtrees can stand side by side in a draft. The packer doesn't look inside nodes, so
// if they meet at blocks that may have to be merged, neither can be a node.
pub spec fn can_meet(left: Shape, right: Shape, block_size: Int) -> Bool {
  opaque

  (left.height == 0 and right.height == 0) or are_apart(left.leaves(), right.leaves(), block_size)
}

pub spec fn is_packed_inside(shape: Shape, block_size: Int) -> Bool {
  opaque

  shape.block is none or is_packed(shape.leaves(), block_size)
}

// Whether the packer would see every block that may have to be merged.
pub spec fn shows_seams(shapes: [Shape], block_size: Int) -> Bool {
  (every at in 0..shapes.size { is_packed_inside(shapes[at], block_size) })
    and every at in 1..shapes.size { can_meet(shapes[at - 1], shapes[at], block_size) }
}

pub proof fn packed_joined(left: [Leaf], right: [Leaf], block_size: Int) {
  claim is_packed(left + right, block_size)
    == (is_packed(left, block_size)
      and is_packed(right, block_size)
      and (left.is_empty() or right.is_empty() or are_apart(left, right, block_size)))
}

pub proof fn seams_joined(left: [Shape], right: [Shape], block_size: Int) {
  claim shows_seams(left + right, block_size)
    == (shows_seams(left, block_size)
      and shows_seams(right, block_size)
      and (left.is_empty()
        or right.is_empty()
        or can_meet(left[left.size - 1], right[0], block_size)))
}

// A row of subtrees starts and ends with the data blocks of its first and last.
pub proof fn ends(shapes: [Shape]) {
  require shapes.size > 0

  spec row = leaves(shapes)
  spec last = shapes[shapes.size - 1].leaves()
  claim row.size > 0
    and row[0] == shapes[0].leaves()[0]
    and row[row.size - 1] == last[last.size - 1]

  prove identical(shapes, [shapes[0]] + shapes[1..])
  prove identical(shapes, shapes[..shapes.size - 1] + [shapes[shapes.size - 1]])
}

// Subtrees that are packed show their seams, since they have none. Nodes that show theirs are
// packed.
pub proof fn packed_shows_seams(shapes: [Shape], block_size: Int) {
  claim if is_packed(leaves(shapes), block_size) { shows_seams(shapes, block_size) }
  claim if shows_seams(shapes, block_size) and (every shape in shapes { shape.height > 0 }) {
    is_packed(leaves(shapes), block_size)
  }

  if shapes.last() is some(last) {
    spec front = shapes[..shapes.size - 1]
    packed_shows_seams(front, block_size)
    joined(front, [last])
    sound_of_one(last)
    if front.size > 0 { ends(front) }
    packed_joined(leaves(front), last.leaves(), block_size)
    seams_joined(front, [last], block_size)
  }
}

pub proof fn opening_shows_seams(shapes: [Shape], index: Int, block_size: Int) {
  require 0 <= index < shapes.size and shapes[index].height > 0 and shows_seams(shapes, block_size)
  claim shows_seams(opened(shapes, index), block_size)

  spec (node, children) = (shapes[index], shapes[index].children)
  packed_shows_seams(children, block_size)
  ends(children)
  if index + 1 < shapes.size { prove can_meet(node, shapes[index + 1], block_size) }
}
