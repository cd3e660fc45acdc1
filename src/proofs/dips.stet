// How the proofs count the places where a tree has been opened. None of this is built into a
// program.
//
// The heights of a draft's subtrees fall to 0 at each seam, and rise again after it. At each level
// of the new tree, every such dip gets nodes of its own, so each may cost a node that's not full.
import ./shapes { Shape, opened, total_size }

// How often the heights fall from above `level` to no more than that. It counts as if there were
// another subtree at each end, which is above that level or isn't.
pub spec fn dips(shapes: [Shape], level: Int, high_before: Bool, high_after: Bool) -> Int {
  claim result >= 0

  last = shapes.last() else return if high_before and not high_after { 1 } else { 0 }
  is_high = last.height > level
  dips(shapes[..shapes.size - 1], level, high_before, is_high)
    + if is_high and not high_after { 1 } else { 0 }
}

// Whether some subtrees dip no more often than others did, if a seam is to follow them.
pub spec fn is_no_worse_front(shapes: [Shape], was: [Shape]) -> Bool {
  every level: Size {
    dips(shapes, level, true, false) <= dips(was, level, true, false)
      and dips(shapes, level, false, false) <= dips(was, level, false, false)
  }
}

// The same, if they're to follow a seam.
pub spec fn is_no_worse_back(shapes: [Shape], was: [Shape]) -> Bool {
  every level: Size {
    dips(shapes, level, false, true) <= dips(was, level, false, true)
      and dips(shapes, level, false, false) <= dips(was, level, false, false)
  }
}

pub spec fn starts_high(shapes: [Shape], level: Int, high_after: Bool) -> Bool {
  if shapes.first() is some(first) { first.height > level } else { high_after }
}

pub spec fn ends_high(shapes: [Shape], level: Int, high_before: Bool) -> Bool {
  if shapes.last() is some(last) { last.height > level } else { high_before }
}

// What the subtrees at the two ends add to the count.
pub proof fn dips_at_ends(shapes: [Shape], level: Int, before: Bool, after: Bool) {
  claim dips(shapes, level, before, after)
    == dips(shapes, level, false, after)
      + if before and not starts_high(shapes, level, after) { 1 } else { 0 }
  claim dips(shapes, level, before, after)
    == dips(shapes, level, before, true)
      + if ends_high(shapes, level, before) and not after { 1 } else { 0 }

  if shapes.last() is some(last) {
    dips_at_ends(shapes[..shapes.size - 1], level, before, last.height > level)
  }
}

pub proof fn dips_joined(left: [Shape], right: [Shape], level: Int, before: Bool, after: Bool) {
  spec all = dips(left + right, level, before, after)
  claim all
    == dips(left, level, before, starts_high(right, level, after))
      + dips(right, level, false, after)
  claim all
    == dips(left, level, before, true) + dips(right, level, ends_high(left, level, before), after)
  claim all <= dips(left, level, before, false) + dips(right, level, false, after)

  if right.last() is some(last) {
    dips_joined(left, right[..right.size - 1], level, before, last.height > level)
  }
}

pub proof fn dips_of_run(shapes: [Shape], height: Int, level: Int, before: Bool, after: Bool) {
  require shapes.size > 0, every shape in shapes { shape.height == height }
  claim dips(shapes, level, before, after)
    == if (if height > level { not after } else { before }) { 1 } else { 0 }

  if shapes.size > 1 {
    dips_of_run(shapes[..shapes.size - 1], height, level, before, height > level)
  }
}

pub proof fn dips_within(
  left: [Shape],
  middle: [Shape],
  right: [Shape],
  level: Int,
  before: Bool,
  after: Bool,
) {
  claim dips(left + middle + right, level, before, after)
    == dips(left, level, before, true)
      + dips(middle, level, ends_high(left, level, before), starts_high(right, level, after))
      + dips(right, level, false, after)

  dips_joined(left, middle, level, before, starts_high(right, level, after))
}

pub proof fn parts_are_no_worse(shapes: [Shape], at: Int) {
  require 0 <= at <= shapes.size
  claim is_no_worse_front(shapes[..at], shapes) and is_no_worse_back(shapes[at..], shapes)

  spec (left, right) = (shapes[..at], shapes[at..])
  prove is_no_worse_front(left, shapes) by {
    prove every level: Size {
      every before: Bool {
        dips(left, level, before, false) <= dips(shapes, level, before, false)
      }
    } by {
      dips_joined(left, right, level, before, false)
      high_start_dips(right, level)
    }
  }
}

proof fn high_start_dips(shapes: [Shape], level: Int) {
  claim if starts_high(shapes, level, false) { dips(shapes, level, false, false) > 0 }

  if shapes.size > 1 { high_start_dips(shapes[..shapes.size - 1], level) }
}

// A data block next to a seam adds no dip.
pub proof fn data_is_no_worse(shapes: [Shape], block: Shape) {
  require block.height == 0
  claim is_no_worse_front(shapes + [block], shapes) and is_no_worse_back([block] + shapes, shapes)

  prove every level: Size {
    every after: Bool {
      dips([block] + shapes, level, false, after) <= dips(shapes, level, false, after)
    }
  } by {
    dips_joined([block], shapes, level, false, after)
  }
}

// Opening the node above a byte adds no dip before that byte, and none after it.
pub proof fn descending(shapes: [Shape], was: Int, now: Int, position: Int) {
  require 0 <= was < shapes.size and shapes[was].height > 0

  spec next = opened(shapes, was)

  require 0 <= now < next.size
  require total_size(shapes[..was]) <= position < total_size(shapes[..was]) + shapes[was].size
  require total_size(next[..now]) <= position < total_size(next[..now]) + next[now].size

  claim is_no_worse_front(next[..now + 1], shapes[..was + 1])
  claim is_no_worse_back(next[now..], shapes[was..])

  spec (left, node, children, right) =
    (shapes[..was], shapes[was], shapes[was].children, shapes[was + 1..])
  prove identical(next[..was], left) and identical(next[..was + children.size], left + children)
  if now < was { sizes_grow(next, now + 1, was) }
  if now >= was + children.size { sizes_grow(next, was + children.size, now) }
  lower_ends(left, node, children[..now - was + 1])
  lower_ends(right, node, children[now - was..])
}

proof fn sizes_grow(shapes: [Shape], from: Int, to: Int) {
  require 0 <= from <= to <= shapes.size
  claim total_size(shapes[..from]) <= total_size(shapes[..to])
}

proof fn lower_ends(others: [Shape], node: Shape, children: [Shape]) {
  require children.size > 0, every child in children { child.height == node.height - 1 }
  claim is_no_worse_front(others + children, others + [node])
  claim is_no_worse_back(children + others, [node] + others)

  prove every level: Size {
    every before: Bool {
      dips(others + children, level, before, false) <= dips(others + [node], level, before, false)
    }
  } by {
    dips_joined(others, children, level, before, false)
    dips_of_run(children, node.height - 1, level, ends_high(others, level, before), false)
  }

  prove every level: Size {
    every after: Bool {
      dips(children + others, level, false, after) <= dips([node] + others, level, false, after)
    }
  } by {
    dips_joined(children, others, level, false, after)
    dips_joined([node], others, level, false, after)
    dips_of_run(children, node.height - 1, level, false, starts_high(others, level, after))
  }
}
