// How the proofs count the free blocks that building a tree needs. None of this is built into a
// program.
import ./dips { dips, dips_of_run, dips_within, ends_high, starts_high }
import ./shapes { Shape, blocks, opened }

// Limits on a draft: how high its subtrees are, and how many dips it has at any level.
pub spec data Plan { height: Size = 0, seams: Int = 1 }

// For a caller that needs no limit on the free blocks.
pub fn no_plan() -> ProofOnly<Plan> { proof_only(Plan {}) }

pub spec fn Plan.suits(self, shapes: [Shape], lowest: Int) -> Bool {
  @seams > 0
    and (every shape in shapes { shape.height <= max(@height, lowest) })
    and every level: Size { dips(shapes, level, true, true) <= @seams }
}

// How many of these subtrees have this height, leaving out loose bytes.
pub spec fn tops(subtrees: [Shape], level: Int) -> Int {
  claim result >= 0

  subtrees.count(shape => shape.height == level and shape.block is not none)
}

// The most nodes that are written above a level, if that level has `added` more subtrees than
// these. A node has room for `width` children.
pub spec fn most_nodes(shapes: [Shape], level: Int, added: Int, plan: Plan, width: Int) -> Int {
  require width >= 3
  decreases max(plan.height - level, 0)

  children = tops(shapes, level) + added
  if level >= plan.height { return max(children - 1, 0) }
  parents = children.ceil_div(width) + plan.seams - 1
  parents + most_nodes(shapes, level + 1, parents, plan, width)
}

// Fewer subtrees need no more nodes.
pub proof fn fewer(
  shapes: [Shape],
  added: Int,
  was: [Shape],
  was_added: Int,
  level: Int,
  plan: Plan,
  width: Int,
) {
  require width >= 3 and tops(shapes, level) + added <= tops(was, level) + was_added
  require every above in level + 1..plan.height + 1 { tops(shapes, above) <= tops(was, above) }
  decreases max(plan.height - level, 0)
  claim most_nodes(shapes, level, added, plan, width)
    <= most_nodes(was, level, was_added, plan, width)

  if level < plan.height {
    spec parents = (tops(shapes, level) + added).ceil_div(width) + plan.seams - 1
    spec was_parents = (tops(was, level) + was_added).ceil_div(width) + plan.seams - 1
    fewer(shapes, parents, was, was_parents, level + 1, plan, width)
  }
}

pub proof fn nodes_are_counted(shapes: [Shape], level: Int, added: Int, plan: Plan, width: Int) {
  require width >= 3 and added >= 0 and plan.seams > 0
  decreases max(plan.height - level, 0)
  claim most_nodes(shapes, level, added, plan, width) >= 0

  if level < plan.height {
    nodes_are_counted(
      shapes,
      level + 1,
      (tops(shapes, level) + added).ceil_div(width) + plan.seams - 1,
      plan,
      width,
    )
  }
}

// Levels that have no subtrees can be passed over.
pub proof fn skipping(shapes: [Shape], level: Int, lowest: Int, plan: Plan, width: Int) {
  require width >= 3 and plan.seams > 0 and level <= lowest <= max(plan.height, level)
  decreases lowest - level
  claim most_nodes(shapes, lowest, 0, plan, width) <= most_nodes(shapes, level, 0, plan, width)

  if level < lowest {
    skipping(shapes, level + 1, lowest, plan, width)
    fewer(
      shapes,
      0,
      shapes,
      tops(shapes, level).ceil_div(width) + plan.seams - 1,
      level + 1,
      plan,
      width,
    )
  }
}

// Opening a node frees its block, and its children need at most one parent more.
proof fn one_opened(
  shapes: [Shape],
  was: [Shape],
  height: Int,
  level: Int,
  added: Int,
  plan: Plan,
  width: Int,
) {
  require width >= 3 and level < height <= plan.height
  require every at in level..plan.height + 1 {
    tops(shapes, at)
      <= tops(was, at) + if at == height - 1 { width } else if at == height { -1 } else { 0 }
  }

  decreases height - level
  claim most_nodes(shapes, level, added, plan, width)
    <= most_nodes(was, level, added, plan, width) + 1

  spec parents = (tops(shapes, level) + added).ceil_div(width) + plan.seams - 1
  spec was_parents = (tops(was, level) + added).ceil_div(width) + plan.seams - 1
  if level == height - 1 {
    prove parents <= was_parents + 1
    fewer(shapes, parents, was, was_parents, height, plan, width)
  } else {
    fewer(shapes, parents, shapes, was_parents, level + 1, plan, width)
    one_opened(shapes, was, height, level + 1, was_parents, plan, width)
  }
}

pub proof fn tops_within(left: [Shape], middle: [Shape], right: [Shape], height: Int, level: Int) {
  require every shape in middle { shape.height == height and shape.block is not none }
  claim tops(left + middle + right, level)
    == tops(left, level) + tops(right, level) + if level == height { middle.size } else { 0 }
}

// Opening the node next to one of the lowest subtrees keeps to the plan.
pub proof fn opening_beside(shapes: [Shape], index: Int, lowest: Int, plan: Plan, width: Int) {
  require width >= 3 and 0 <= index < shapes.size and plan.suits(shapes, lowest)
  require shapes[index].height > lowest >= 0 and shapes[index].children.size <= width
  require (index > 0 and shapes[index - 1].height == lowest)
    or (index + 1 < shapes.size and shapes[index + 1].height == lowest)

  spec next = opened(shapes, index)
  claim plan.suits(next, lowest)
  claim most_nodes(next, lowest, 0, plan, width) <= most_nodes(shapes, lowest, 0, plan, width) + 1

  spec (left, node, right) = (shapes[..index], shapes[index], shapes[index + 1..])
  prove every level: Size {
    dips(next, level, true, true) <= dips(shapes, level, true, true)
  } by {
    dips_within(left, [node], right, level, true, true)
    dips_within(left, node.children, right, level, true, true)
    dips_of_run(
      node.children,
      node.height - 1,
      level,
      ends_high(left, level, true),
      starts_high(right, level, true),
    )
  }

  prove every at in lowest..plan.height + 1 {
    tops(next, at)
      <= tops(shapes, at)
        + if at == node.height - 1 { width } else if at == node.height { -1 } else { 0 }
  } by {
    tops_within(left, node.children, right, node.height - 1, at)
  }

  one_opened(next, shapes, node.height, lowest, 0, plan, width)
}

// Whether some parents have taken the place of some of the lowest subtrees, and nothing above those
// has changed.
pub spec fn is_raised(shapes: [Shape], was: [Shape], lowest: Int, parents: Int) -> Bool {
  (every level: Size {
    if level > lowest {
      tops(shapes, level) == tops(was, level) + if level == lowest + 1 { parents } else { 0 }
    }
  })
    and every level: Size {
      if level > lowest {
        dips(shapes, level, true, true) == dips(was, level, true, true)
      }
    }
}

pub proof fn raising_run(
  left: [Shape],
  children: [Shape],
  parents: [Shape],
  right: [Shape],
  lowest: Int,
) {
  require children.size > 0,
    every child in children { child.height == lowest and child.block is not none }
  require parents.size > 0,
    every parent in parents { parent.height == lowest + 1 and parent.block is not none }

  spec was = left + children + right
  spec now = left + parents + right
  claim is_raised(now, was, lowest, parents.size)

  prove every level: Size {
    if level > lowest {
      tops(now, level) == tops(was, level) + if level == lowest + 1 { parents.size } else { 0 }
    }
  } by {
    tops_within(left, children, right, lowest, level)
  }

  prove every level: Size {
    if level > lowest { dips(now, level, true, true) == dips(was, level, true, true) }
  } by {
    dips_within(left, children, right, level, true, true)
    dips_within(left, parents, right, level, true, true)
    dips_of_run(
      children,
      lowest,
      level,
      ends_high(left, level, true),
      starts_high(right, level, true),
    )
    dips_of_run(
      parents,
      lowest + 1,
      level,
      ends_high(left, level, true),
      starts_high(right, level, true),
    )
  }
}

// Whether this many parents for the lowest subtrees are within the plan. At the top of the tree
// there's only one run, so each parent has at least two children.
pub spec fn Plan.allows(self, shapes: [Shape], lowest: Int, parents: Int, width: Int) -> Bool {
  if lowest >= @height {
    1 <= parents and 2 * parents <= tops(shapes, lowest)
  } else {
    parents * width <= tops(shapes, lowest) + (width - 1) * @seams
  }
}

pub proof fn parents_are_counted(was: [Shape], lowest: Int, parents: Int, plan: Plan, width: Int) {
  require width >= 3 and plan.seams > 0 and plan.allows(was, lowest, parents, width)

  spec most = tops(was, lowest).ceil_div(width) + plan.seams - 1
  claim if lowest < plan.height { parents <= most }
  claim parents <= most_nodes(was, lowest, 0, plan, width)

  nodes_are_counted(was, lowest + 1, most, plan, width)
}

// Raising the lowest subtrees keeps to the plan.
pub proof fn raising(
  shapes: [Shape],
  was: [Shape],
  lowest: Int,
  parents: Int,
  plan: Plan,
  width: Int,
) {
  require width >= 3 and 0 <= lowest < 1 << 56 and is_raised(shapes, was, lowest, parents)
  require plan.suits(was, lowest) and plan.allows(was, lowest, parents, width)
  require every shape in shapes { lowest < shape.height <= max(plan.height, lowest + 1) }
  claim plan.suits(shapes, lowest + 1)
  claim parents + most_nodes(shapes, lowest + 1, 0, plan, width)
    <= most_nodes(was, lowest, 0, plan, width)

  prove every level: Size { dips(shapes, level, true, true) <= plan.seams } by {
    if level <= lowest { no_dips_below(shapes, level) }
  }

  if lowest < plan.height {
    fewer(
      shapes,
      0,
      was,
      tops(was, lowest).ceil_div(width) + plan.seams - 1,
      lowest + 1,
      plan,
      width,
    )
  }
}

proof fn no_dips_below(shapes: [Shape], level: Int) {
  require every shape in shapes { shape.height > level }
  claim dips(shapes, level, true, true) == 0
}

pub spec fn nodes_in(shapes: [Shape]) -> [Shape] { shapes.filter(shape => shape.height > 0) }

// Whether two rows of subtrees differ only in their data blocks, which make no new dip.
pub spec fn is_repacked(shapes: [Shape], was: [Shape]) -> Bool {
  identical(nodes_in(shapes), nodes_in(was)) and every level: Size {
    dips(shapes, level, true, true) <= dips(was, level, true, true)
  }
}

proof fn only_nodes(shapes: [Shape], height: Size) {
  claim blocks(shapes) == tops(shapes, 0) + blocks(nodes_in(shapes))
  claim every level in 1..height + 1 { tops(shapes, level) == tops(nodes_in(shapes), level) }
  claim (every shape in shapes { shape.height <= height })
    == every node in nodes_in(shapes) { node.height <= height }

  if shapes.last() is some(last) {
    prove identical(shapes, shapes[..shapes.size - 1] + [last])
    only_nodes(shapes[..shapes.size - 1], height)
  }
}

// Packing the data keeps to the plan.
pub proof fn repacking(shapes: [Shape], was: [Shape], added: Int, plan: Plan, width: Int) {
  require width >= 3 and plan.suits(was, 0)
  require is_repacked(shapes, was) and blocks(shapes) <= blocks(was) + added
  claim plan.suits(shapes, 0)
  claim most_nodes(shapes, 0, 0, plan, width) <= most_nodes(was, 0, added, plan, width)

  only_nodes(shapes, plan.height)
  only_nodes(was, plan.height)
  fewer(shapes, 0, was, added, 0, plan, width)
}
