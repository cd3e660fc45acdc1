// How the proofs compare the nodes that an edit writes with those that it has released. None of
// this is built into a program.
//
// The subtrees that have lost their parents fitted in the nodes that were released. So at each
// level, only new subtrees and extra dips need more nodes than that.
import ../disk { Disk }
import ../tree
import ./shapes { Shape, are_on, blocks, blocks_above, joined, leaves, opened, sound_of_one }
import ./space { Plan, most_nodes, tops }

// How many more children the nodes just above this level have room for.
spec fn vacancies_in(shape: Shape, level: Int, width: Int) -> Int {
  claim result >= 0

  own = if shape.height > 0 and shape.height == level + 1 {
    max(width - shape.children.size, 0)
  } else {
    0
  }

  own + shape.children.sum(child => vacancies_in(child, level, width))
}

pub spec fn vacancies(shapes: [Shape], level: Int, width: Int) -> Int {
  claim result >= 0

  shapes.sum(shape => vacancies_in(shape, level, width))
}

pub spec fn blocks_at(shapes: [Shape], level: Int) -> Int {
  blocks_above(shapes, level - 1) - blocks_above(shapes, level)
}

// Whether some subtrees could be what's left of others, once nodes have been opened and pieces
// dropped.
pub spec fn is_left_of(shapes: [Shape], was: [Shape], disk: Disk) -> Bool {
  width = tree.max_children(disk.block_size)
  blocks_at(shapes, 0) <= blocks_at(was, 0)
    and (every level: Int { blocks_above(shapes, level) <= blocks_above(was, level) })
    and every level: Int {
      vacancies(shapes, level, width) <= vacancies(was, level, width)
    }
}

proof fn vacancies_joined(first: [Shape], second: [Shape], level: Int, width: Int) {
  about vacancies(first + second, level, width)
  claim vacancies(first + second, level, width)
    == vacancies(first, level, width) + vacancies(second, level, width)
}

pub proof fn opening_leaves_less(shapes: [Shape], index: Int, disk: Disk) {
  require 0 <= index < shapes.size and shapes[index].height > 0
  claim is_left_of(opened(shapes, index), shapes, disk)

  prove identical(shapes, shapes[..index] + [shapes[index]] + shapes[index + 1..])
}

// Each block is either at the top, or takes one of the places in a node. No node on the disk has
// more children than places.
proof fn places(shapes: [Shape], level: Int, disk: Disk, height: Int) {
  require level >= 0 and height >= 0, every shape in shapes { shape.height <= height }
  decreases (height, shapes.size)

  spec width = tree.max_children(disk.block_size)
  spec filled = blocks_at(shapes, level) - tops(shapes, level)
  claim filled + vacancies(shapes, level, width) >= width * blocks_at(shapes, level + 1)
  claim if are_on(shapes, disk) {
    filled + vacancies(shapes, level, width) == width * blocks_at(shapes, level + 1)
  }

  claim blocks_above(shapes, height) == 0
    and (level < height or blocks_above(shapes, level + 1) == 0)
  claim blocks_at(shapes, 0) == leaves(shapes).count(leaf => not leaf.is_loose)

  if shapes.last() is some(last) {
    spec front = shapes[..shapes.size - 1]
    prove identical(shapes, front + [last])
    places(front, level, disk, height)
    joined(front, [last])
    sound_of_one(last)
    if last.height > 0 {
      places(last.children, level, disk, height - 1)
      places(last.children, height, disk, height - 1)
      prove tops(last.children, level)
        == if last.height == level + 1 { last.children.size } else { 0 }
      if last.is_on(disk) { tree.children_fit(last, disk) }
    }
  }
}

pub proof fn data_blocks_are_leaves(shapes: [Shape], disk: Disk) {
  claim blocks_at(shapes, 0) == leaves(shapes).count(leaf => not leaf.is_loose)
}

// What an edit starts from: one or two trees, of which `low_roots` may be lower than the plan's
// height.
pub spec data Start { roots: Int = 1, low_roots: Int = 0 }

// The most nodes that some levels gain, if the level below them gains `extra` blocks.
pub spec fn growth(extra: Int, levels: Int, start: Start, seams: Int, width: Int) -> Int {
  require width >= 3

  if levels <= 0 { return max(extra + start.roots - 1, 0) }
  parents = (extra + start.low_roots).ceil_div(width) + seams - 1
  parents + growth(parents, levels - 1, start, seams, width)
}

pub spec fn Start.describes(self, trees: [Shape], height: Int, disk: Disk) -> Bool {
  are_on(trees, disk)
    and (every top in trees { top.height <= height })
    and trees.size <= @roots
    and trees.count(top => top.height < height) <= @low_roots
}

proof fn growth_above(
  shapes: [Shape],
  trees: [Shape],
  level: Int,
  added: Int,
  extra: Int,
  start: Start,
  plan: Plan,
  disk: Disk,
) {
  require 0 <= level <= plan.height, every shape in shapes { shape.height <= plan.height }
  require is_left_of(shapes, trees, disk) and start.describes(trees, plan.height, disk)
  require blocks_at(shapes, level) + added <= blocks_at(trees, level) + extra
  decreases plan.height - level

  spec width = tree.max_children(disk.block_size)
  claim most_nodes(shapes, level, added, plan, width)
    <= blocks_above(trees, level)
      - blocks_above(shapes, level)
      + growth(extra, plan.height - level, start, plan.seams, width)

  places(shapes, level, disk, plan.height)
  places(trees, level, disk, plan.height)
  spec released = blocks_at(trees, level + 1) - blocks_at(shapes, level + 1)
  prove tops(shapes, level) + added <= extra + tops(trees, level) + width * released
  if level < plan.height {
    prove tops(trees, level) <= start.low_roots
    spec parents = (tops(shapes, level) + added).ceil_div(width)
    spec more = (extra + start.low_roots).ceil_div(width)
    growth_above(
      shapes,
      trees,
      level + 1,
      parents + plan.seams - 1,
      more + plan.seams - 1,
      start,
      plan,
      disk,
    )
  }
}

// What's left of some trees is built again in the blocks that they've lost, and `growth` more.
pub proof fn rebuilding(
  shapes: [Shape],
  trees: [Shape],
  added: Int,
  extra: Int,
  start: Start,
  plan: Plan,
  disk: Disk,
) {
  require is_left_of(shapes, trees, disk) and start.describes(trees, plan.height, disk)
  require blocks_at(shapes, 0) + added <= blocks_at(trees, 0) + extra

  spec width = tree.max_children(disk.block_size)
  claim every shape in shapes { shape.height <= plan.height }
  claim added + most_nodes(shapes, 0, added, plan, width)
    <= blocks(trees) - blocks(shapes) + extra + growth(extra, plan.height, start, plan.seams, width)

  places(trees, 0, disk, plan.height)
  prove blocks_above(shapes, plan.height) == 0

  growth_above(shapes, trees, 0, added, extra, start, plan, disk)
}

// If a level gains no more than the one below it, none above it does.
pub proof fn steady_growth(
  extra: Int,
  most: Int,
  levels: Int,
  start: Start,
  seams: Int,
  width: Int,
) {
  require width >= 3
    and levels >= 0
    and 0 <= extra <= most
    and start.roots > 0
    and start.low_roots >= 0
  require seams > 0 and (most + start.low_roots).ceil_div(3) + seams - 1 <= most
  claim growth(extra, levels, start, seams, width) <= most * (levels + 1) + start.roots - 1

  if levels > 0 {
    spec parents = (extra + start.low_roots).ceil_div(width)
    steady_growth(parents + seams - 1, most, levels - 1, start, seams, width)
  }
}

// However many blocks are added in one place, each level gains about half of that at most.
pub proof fn halving_growth(extra: Int, levels: Int, width: Int) {
  require width >= 3 and levels >= 0 and extra > 0

  spec start = Start { low_roots: 1 }
  claim growth(extra, levels, start, 1, width) <= extra + levels
  claim if levels > 0 {
    growth(extra, levels, start, 1, width) < 2 * (extra + 1).ceil_div(width) + levels
  }

  if levels > 0 {
    spec parents = (extra + 1).ceil_div(width)
    halving_growth(parents, levels - 1, width)
  }
}

// Two trees need no more nodes than one would that had the dips of both.
pub proof fn two_trees(
  left: [Shape],
  left_added: Int,
  right: [Shape],
  right_added: Int,
  level: Int,
  height: Size,
  width: Int,
) {
  require width >= 3 and left_added >= 0 and right_added >= 0
  decreases max(height - level, 0)

  spec one = Plan { height }
  spec both = Plan { height, seams: 2 }
  claim most_nodes(left, level, left_added, one, width)
      + most_nodes(right, level, right_added, one, width)
    <= most_nodes(left + right, level, left_added + right_added, both, width)

  if level < height {
    spec (on_left, on_right) = (tops(left, level) + left_added, tops(right, level) + right_added)
    spec (parents, together) =
      (on_left.ceil_div(width) + on_right.ceil_div(width), (on_left + on_right).ceil_div(width) + 1)
    two_trees(
      left,
      on_left.ceil_div(width),
      right,
      on_right.ceil_div(width),
      level + 1,
      height,
      width,
    )
    space.fewer(left + right, parents, left + right, together, level + 1, both, width)
  }
}
