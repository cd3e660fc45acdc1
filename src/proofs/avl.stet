// What the proofs know of a forest. None of this is built into a program.

part of avl

// Each slot's whole position, and the rank that orders it among others at that position.
spec data Places { positions: List<Int> = [], ranks: List<Int> = [] }

spec fn Places.shifted(self, slots: [Slot], distance: Int) -> Places {
  opaque

  claim result.positions.size == @positions.size and result.ranks == @ranks
  claim every slot: Slot {
    if slot < @positions.size {
      result.positions[slot] == @positions[slot] + if slots.has(slot) { distance } else { 0 }
    }
  }

  Places {
    positions: range_list(0, @positions.size)
      .map(at => @positions[at] + if slots.any(slot => slot == at) { distance } else { 0 }),
    ranks: @ranks,
  }
}

pub spec fn Forest.position(self, slot: Slot) -> Int { @places.positions.get(slot) else 0 }

pub spec fn Forest.rank(self, slot: Slot) -> Int { @places.ranks.get(slot) else 0 }

// Whether one node belongs before another: by position, and then by rank.
pub spec fn Forest.is_before(self, first: Slot, second: Slot) -> Bool {
  @position(first) < @position(second)
    or (@position(first) == @position(second) and @rank(first) < @rank(second))
}

// The position that a node's offset is from.
spec fn Forest.base(self, slot: Slot) -> Int { @position(slot) - (@nodes.get(slot)?.offset else 0) }

spec fn Forest.parent(self, slot: Slot) -> Slot? {
  if @nodes.get(slot) is some(node) { node.parent } else { none }
}

spec fn slots_before(slots: [Slot], top: Slot) -> [Slot] { slots[..slots.find(top) else 0] }

spec fn slots_after(slots: [Slot], top: Slot) -> [Slot] {
  if slots.find(top) is some(at) { slots[at + 1..] } else { [] }
}

spec fn Forest.stored_height(self, root: Slot?) -> Int {
  if root is some(slot) and @nodes.get(slot) is some(node) { node.height } else { 0 }
}

spec fn is_balanced(height: Int, left: Int, right: Int) -> Bool {
  height == max(left, right) + 1 and -1 <= left - right <= 1
}

// Whether the links from `root` down make a balanced tree of these slots, and the offsets give
// their positions.
spec fn Forest.holds(self, root: Slot?, parent: Slot?, base: Int, slots: [Slot]) -> Bool {
  decreases slots.size

  top = root else return slots.is_empty()
  node = @nodes.get(top) else return false
  slots.has(top)
    and node.parent == parent
    and @position(top) == base + node.offset
    and is_balanced(node.height, @stored_height(node.left), @stored_height(node.right))
    and @holds(node.left, top, @position(top), slots_before(slots, top))
    and @holds(node.right, top, @position(top), slots_after(slots, top))
}

// How many nodes are on the longest path from `root` down.
spec fn Forest.levels(self, root: Slot?, slots: [Slot]) -> Int {
  decreases slots.size
  claim result >= 0

  top = root else return 0
  node = @nodes.get(top) else return 0
  if not slots.has(top) { return 0 }
  1 + max(
    @levels(node.left, slots_before(slots, top)),
    @levels(node.right, slots_after(slots, top)),
  )
}

// Whether a tree has at most about twice the fewest levels that could hold its nodes.
pub spec fn Forest.is_shallow(self, tree: LabelTree) -> Bool {
  1 << (@levels(tree.root, tree.slots) / 2) <= tree.slots.size + 1
}

// Whether these slots all differ, and are in order of position and rank.
pub spec fn Forest.is_ordered(self, slots: [Slot]) -> Bool {
  every later in 0..slots.size {
    every at in 0..later { @is_before(slots[at], slots[later]) }
  }
}

pub spec fn Forest.precedes(self, first: [Slot], second: [Slot]) -> Bool {
  every a: Slot {
    every b: Slot {
      if first.has(a) and second.has(b) { @is_before(a, b) }
    }
  }
}

// Whether this is a whole search tree.
pub spec fn Forest.has(self, tree: LabelTree) -> Bool {
  @has_subtree(tree) and (tree.root is not some(top) or (@parent(top) is none and @base(top) == 0))
}

// Whether these are two whole trees, and a loose node that belongs between them. A loose node is in
// no tree, and has its whole position.
spec fn Forest.can_link(self, left: LabelTree, middle: Slot, right: LabelTree) -> Bool {
  @has(left)
    and @has(right)
    and middle < @nodes.size
    and @base(middle) == 0
    and @separates(left.slots, middle, right.slots)
}

spec fn Forest.separates(self, left: [Slot], middle: Slot, right: [Slot]) -> Bool {
  not left.has(middle) and not right.has(middle) and every slot: Slot {
    (not left.has(slot) or (@is_before(slot, middle) and not right.has(slot)))
      and (not right.has(slot) or @is_before(middle, slot))
  }
}

spec fn Forest.has_subtree(self, tree: LabelTree) -> Bool {
  opaque

  claim if result {
    if tree.root is some(top) {
      tree.slots.has(top) and top < @nodes.size and tree.height > 0
    } else {
      tree.slots.is_empty() and tree.height == 0
    }
  }

  claim if tree.root is none and tree.slots.is_empty() and tree.height == 0 { result }

  top = tree.root else return tree.slots.is_empty() and tree.height == 0
  @holds(top, @parent(top), @base(top), tree.slots)
    and @is_ordered(tree.slots)
    and tree.height == @stored_height(top)
}

spec fn Forest.slots_within(self, slots: [Slot], start: Int, end: Int) -> [Slot] {
  slots.filter(slot => start <= @position(slot) < end)
}

// Whether only these slots may have changed.
pub spec fn Forest.differs_in(self, was: Forest, slots: [Slot]) -> Bool {
  every slot: Slot {
    if not slots.has(slot) {
      @nodes.get(slot) == was.nodes.get(slot)
        and @position(slot) == was.position(slot)
        and @rank(slot) == was.rank(slot)
    }
  }
}

pub spec fn Forest.keeps_ranks(self, was: Forest) -> Bool { @places.ranks == was.places.ranks }

// Whether only the links of these slots may have changed, and no position.
pub spec fn Forest.is_relinked(self, was: Forest, slots: [Slot]) -> Bool {
  @differs_in(was, slots) and identical(@places, was.places)
}

proof fn ordered_joined(forest: Forest, first: [Slot], second: [Slot]) {
  claim forest.is_ordered(first + second)
    == (forest.is_ordered(first) and forest.is_ordered(second) and forest.precedes(first, second))
}

proof fn ordered_around(forest: Forest, left: [Slot], middle: Slot, right: [Slot]) {
  claim forest.is_ordered(left + [middle] + right)
    == (forest.is_ordered(left)
      and forest.is_ordered(right)
      and forest.separates(left, middle, right))

  ordered_joined(forest, left + [middle], right)
}

// The slots on each side of a tree's top.
proof fn parts(forest: Forest, slots: [Slot], top: Slot) {
  require slots.has(top) and forest.is_ordered(slots)

  spec left = slots_before(slots, top)
  spec right = slots_after(slots, top)
  claim slots == left + [top] + right and forest.separates(left, top, right)
}

proof fn assembling(forest: Forest, left: [Slot], top: Slot, right: [Slot]) {
  require top < forest.nodes.size and not left.has(top)
  require forest.holds(forest.nodes[top].left, top, forest.position(top), left)
  require forest.holds(forest.nodes[top].right, top, forest.position(top), right)
  require is_balanced(
    forest.nodes[top].height,
    forest.stored_height(forest.nodes[top].left),
    forest.stored_height(forest.nodes[top].right),
  )
  claim forest.holds(top, forest.parent(top), forest.base(top), left + [top] + right)
}

// A tree whose nodes are as they were is still a tree, even if all their positions have moved.
proof fn moving(
  forest: Forest,
  was: Forest,
  root: Slot?,
  parent: Slot?,
  base: Int,
  slots: [Slot],
  distance: Int,
) {
  require was.holds(root, parent, base, slots)
  require every slot in slots {
    forest.nodes.get(slot) == was.nodes.get(slot)
      and forest.position(slot) == was.position(slot) + distance
  }

  decreases slots.size
  claim forest.holds(root, parent, base + distance, slots)
  claim forest.stored_height(root) == was.stored_height(root)

  if root is some(top) {
    moving(
      forest,
      was,
      was.nodes[top].left,
      top,
      was.position(top),
      slots_before(slots, top),
      distance,
    )
    moving(
      forest,
      was,
      was.nodes[top].right,
      top,
      was.position(top),
      slots_after(slots, top),
      distance,
    )
  }
}

// The same, if its root has a new parent or offset.
proof fn rerooting(forest: Forest, was: Forest, tree: LabelTree, distance: Int) {
  require was.has_subtree(tree)
  require tree.root is some(top)
    and forest.nodes.get(top) is some(node)
    and node.height == was.nodes[top].height
    and node.left == was.nodes[top].left
    and node.right == was.nodes[top].right
  require every slot in tree.slots {
    (slot == tree.root or forest.nodes.get(slot) == was.nodes.get(slot))
      and forest.position(slot) == was.position(slot) + distance
      and forest.rank(slot) == was.rank(slot)
  }

  claim forest.has_subtree(tree)

  if tree.root is some(top) {
    moving(
      forest,
      was,
      was.nodes[top].left,
      top,
      was.position(top),
      slots_before(tree.slots, top),
      distance,
    )
    moving(
      forest,
      was,
      was.nodes[top].right,
      top,
      was.position(top),
      slots_after(tree.slots, top),
      distance,
    )
  }
}

// A change to some slots leaves alone any tree that has none of them.
proof fn leaving_alone(forest: Forest, was: Forest, changed: [Slot], tree: LabelTree) {
  about forest.differs_in(was, changed), was.has_subtree(tree)

  require forest.differs_in(was, changed) and was.has_subtree(tree)
  require every slot: Slot { not (tree.slots.has(slot) and changed.has(slot)) }

  claim forest.has_subtree(tree)

  if tree.root is not none { rerooting(forest, was, tree, 0) }
}

proof fn are_nodes(forest: Forest, root: Slot?, parent: Slot?, base: Int, slots: [Slot]) {
  require forest.holds(root, parent, base, slots)
  decreases slots.size
  claim every slot in slots { slot < forest.nodes.size }

  if root is some(top) {
    are_nodes(forest, forest.nodes[top].left, top, forest.position(top), slots_before(slots, top))
    are_nodes(forest, forest.nodes[top].right, top, forest.position(top), slots_after(slots, top))
  }
}

// Every node but the root has its parent in the tree.
proof fn climbing(
  forest: Forest,
  root: Slot?,
  parent: Slot?,
  base: Int,
  slots: [Slot],
  slot: Slot,
) {
  require forest.holds(root, parent, base, slots) and slots.has(slot)
  decreases slots.size
  claim slot < forest.nodes.size and forest.stored_height(slot) <= forest.stored_height(root)
  claim if slot == root {
    forest.parent(slot) == parent and forest.base(slot) == base
  } else {
    forest.parent(slot) is some(above)
      and slots.has(above)
      and forest.base(slot) == forest.position(above)
      and forest.stored_height(slot) < forest.stored_height(above) <= forest.stored_height(root)
  }

  if root is some(top) and top != slot {
    if slots_before(slots, top).has(slot) {
      climbing(
        forest,
        forest.nodes[top].left,
        top,
        forest.position(top),
        slots_before(slots, top),
        slot,
      )
    } else {
      climbing(
        forest,
        forest.nodes[top].right,
        top,
        forest.position(top),
        slots_after(slots, top),
        slot,
      )
    }
  }
}

proof fn within_parts(
  forest: Forest,
  left: [Slot],
  top: Slot,
  right: [Slot],
  start: Int,
  end: Int,
) {
  require forest.is_ordered(left + [top] + right)

  spec position = forest.position(top)
  claim forest.slots_within(left + [top] + right, start, end)
    == (if start <= position { forest.slots_within(left, start, end) } else { [] })
      + (if start <= position < end { [top] } else { [] })
      + (if position < end { forest.slots_within(right, start, end) } else { [] })

  prove every slot in left { forest.position(slot) <= position }
}

// A node's height is that of its subtree, and every two levels at least double the nodes.
proof fn growing(forest: Forest, root: Slot?, parent: Slot?, base: Int, slots: [Slot]) {
  require forest.holds(root, parent, base, slots)
  decreases slots.size

  spec height = forest.stored_height(root)
  claim forest.levels(root, slots) == height and 1 << (height / 2) <= slots.size + 1

  if root is some(top) {
    growing(forest, forest.nodes[top].left, top, forest.position(top), slots_before(slots, top))
    growing(forest, forest.nodes[top].right, top, forest.position(top), slots_after(slots, top))
  }
}

pub proof fn trees_are_shallow(forest: Forest, tree: LabelTree) {
  require forest.has(tree)
  claim forest.is_shallow(tree)

  growing(forest, tree.root, none, 0, tree.slots)
}

pub proof fn slots_exist(forest: Forest, tree: LabelTree) {
  require forest.has(tree)
  claim every slot: Slot {
    if tree.slots.has(slot) { slot < forest.size() }
  }

  are_nodes(forest, tree.root, none, 0, tree.slots)
}
