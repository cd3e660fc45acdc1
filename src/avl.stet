// Search trees of positions, whose nodes are the numbered slots of one forest.
//
// They're AVL trees: the heights of a node's two subtrees differ by at most one. Each node stores
// its distance from its parent, so changing the root shifts all of them. An edit is then a few
// splits and merges, whose time grows with the logarithm of the number of nodes.

part proofs/avl

pub type Slot = u32

type Node {
  height: Size = 1,

  // The position, less the parent's. A root has its whole position.
  offset: Int,
  parent: Slot? = none,
  left: Slot? = none,
  right: Slot? = none,
}

pub type Forest { nodes: List<Node> = [], places: ProofOnly<Places> = proof_only(Places {}) }
  claim @places.positions.size == @nodes.size and @places.ranks.size == @nodes.size

// One tree of a forest, and for proofs, its slots in order.
pub type LabelTree {
  pub readonly root: Slot? = none,
  height: Size = 0,
  pub readonly slots: ProofOnly<List<Slot>> = proof_only([]),
}

pub data Found { slot: Slot, position: Int }

pub fn Forest.new() -> Forest { Forest {} }

pub fn LabelTree.empty() -> LabelTree { LabelTree {} }

pub fn Forest.size(self) -> Size { @nodes.size }

// Makes a tree of one node, in a slot that no tree has, or in the next new one.
pub fn Forest.plant(edit self, slot: Slot, position: Int, rank: ProofOnly<Int>) -> LabelTree {
  require slot <= @nodes.size
  claim @has(result) and result.slots == [slot]
  claim @position(slot) == position and @rank(slot) == rank
  claim @size() == max((old self).size(), slot + 1) and @differs_in(old self, [slot])

  node = Node { offset: position }
  if slot == @nodes.size {
    @nodes.push(node)
    @places = proof_only(
      Places { positions: @places.positions + [position], ranks: @places.ranks + [rank] }
    )
  } else {
    @nodes[slot] = node
    @places = proof_only(
      Places {
        positions: @places.positions.with_item_at(slot, position),
        ranks: @places.ranks.with_item_at(slot, rank),
      }
    )
  }

  LabelTree { root: slot, height: 1, slots: proof_only([slot]) }
}

// Returns the root above a slot, and the slot's position.
pub fn Forest.locate(self, slot: Slot, tree: ProofOnly<LabelTree>) -> (Slot, Int) {
  proved require @has(tree) and tree.slots.has(slot)
  claim terminates
  claim tree.root == result.0 and result.1 == @position(slot)

  var top = slot, position = @nodes[slot].offset
  while @nodes[top].parent is some(parent) {
    invariant tree.slots.has(top) and position == @position(slot) - @base(top)
    decreases tree.height - @stored_height(top)

    proof climbing(self, tree.root, none, 0, tree.slots, top)
    top = parent
    position += @nodes[top].offset
  }

  proof climbing(self, tree.root, none, 0, tree.slots, top)
  (top, position)
}

// Returns the nodes on a range, in order.
pub fn Forest.within(self, tree: LabelTree, start: Int, end: Int) -> List<Found> {
  proved require @has(tree)
  claim every found in result { tree.slots.has(found.slot) and start <= found.position < end }
  claim every slot: Slot {
    if tree.slots.has(slot) and start <= @position(slot) < end {
      any found in result { found.slot == slot }
    }
  }

  claim every later in 0..result.size {
    every at in 0..later { @is_before(result[at].slot, result[later].slot) }
  }

  claim every found in result { found.position == @position(found.slot) }

  var out = List<Found>()
  @collect(tree, 0, start, end, edit out)

  out
}

// `base` is the position of the subtree's parent.
// allow(deep-input): Each call goes a level down, and a tree is shallow.
fn Forest.collect(self, tree: LabelTree, base: Int, start: Int, end: Int, edit out: List<Found>) {
  proved require @has_subtree(tree) and (tree.root is not some(top) or @base(top) == base)
  proved require every found in out { found.position == @position(found.slot) }
  decreases tree.height
  claim terminates
  claim out.map(found => found.slot)
    == (old out).map(found => found.slot) + @slots_within(tree.slots, start, end)
  claim every found in out { found.position == @position(found.slot) }

  slot = tree.root else return
  position = base + @nodes[slot].offset
  (left, right) = (@left_of(tree, slot), @right_of(tree, slot))
  proof within_parts(self, left.slots, slot, right.slots, start, end)
  if start <= position { @collect(left, position, start, end, edit out) }
  if start <= position < end { out.push(Found { slot, position }) }
  if position < end { @collect(right, position, start, end, edit out) }
}

pub fn Forest.shift(edit self, tree: LabelTree, distance: Int) {
  proved require @has(tree)
  claim @has(tree) and @differs_in(old self, tree.slots) and @size() == (old self).size()
  claim @keeps_ranks(old self)
  claim every slot: Slot {
    @position(slot) == (old self).position(slot) + if tree.slots.has(slot) { distance } else { 0 }
  }

  root = tree.root else return
  proof are_nodes(self, tree.root, none, 0, tree.slots)
  @nodes[root].offset += distance
  @places = proof_only(@places.shifted(tree.slots, distance))
  proof rerooting(self, old self, tree, distance)
}

// Splits a tree into the nodes before `at`, and the rest.
// allow(deep-input): Each call goes a level down, and a tree is shallow.
pub fn Forest.split(edit self, tree: LabelTree, at: Int) -> (LabelTree, LabelTree) {
  proved require @has(tree)
  decreases tree.height
  claim terminates
  claim @has(result.0) and @has(result.1) and @is_relinked(old self, tree.slots)
  claim result.0.slots + result.1.slots == tree.slots
  claim every slot: Slot {
    result.0.slots.has(slot) == (tree.slots.has(slot) and @position(slot) < at)
      and result.1.slots.has(slot) == (tree.slots.has(slot) and @position(slot) >= at)
  }

  if tree.root is none { return (tree, tree) }
  (left, top, right) = @unlink(tree)
  if @nodes[top].offset < at {
    (before, after) = @split(right, at)
    (@merge_around(left, top, before), after)
  } else {
    (before, after) = @split(left, at)
    (before, @merge_around(after, top, right))
  }
}

// Merges two trees, where no node of the first is past any of the second.
pub fn Forest.merge(edit self, first: LabelTree, second: LabelTree) -> LabelTree {
  proved require @has(first) and @has(second) and @precedes(first.slots, second.slots)
  claim @has(result) and result.slots == first.slots + second.slots
  claim @is_relinked(old self, result.slots)

  if first.root is none { return second }
  if second.root is none { return first }
  (top, rest) = @take_first(second)
  @merge_around(first, top, rest)
}

// Swaps the nodes from `start` up to `middle` with those from `middle` up to `end`.
pub fn Forest.swap_ranges(
  edit self,
  tree: LabelTree,
  start: Int,
  middle: Int,
  end: Int,
) -> LabelTree {
  proved require @has(tree) and start <= middle <= end
  claim @has(result) and @differs_in(old self, tree.slots) and @size() == (old self).size()
  claim @keeps_ranks(old self)
  claim every slot: Slot { result.slots.has(slot) == tree.slots.has(slot) }
  claim every slot: Slot {
    was = (old self).position(slot)
    @position(slot)
      == was
        + if not (tree.slots.has(slot) and start <= was < end) {
          0
        } else if was < middle {
          end - middle
        } else {
          start - middle
        }
  }

  (up_to_end, after) = @split(tree, end)
  (up_to_middle, second) = @split(up_to_end, middle)
  (before, first) = @split(up_to_middle, start)
  @shift(first, end - middle)
  @shift(second, start - middle)
  prove @has(before) and @has(first) and @has(after) and @differs_in(old self, tree.slots)
  head = @merge(before, second)
  tail = @merge(first, after)
  @merge(head, tail)
}

// Takes one node out of a tree, and leaves the rest in the order that they were in.
// allow(deep-input): Each call goes a level down, and a tree is shallow.
pub fn Forest.remove(edit self, tree: LabelTree, slot: Slot) -> LabelTree {
  proved require @has(tree) and tree.slots.has(slot)
  decreases tree.height
  claim terminates
  claim @has(result) and @is_relinked(old self, tree.slots)
  claim every each: Slot {
    result.slots.has(each) == (tree.slots.has(each) and each != slot)
  }

  claim result.slots == tree.slots.filter(each => each != slot)

  (left, top, right) = @unlink(tree)
  if top == slot { return @merge(left, right) }

  // Nodes can share a position, so it takes the links to tell which side this one is on.
  (root, _) = @locate(slot, proof_only(if left.slots.has(slot) { left } else { right }))
  if root == left.root {
    rest = @remove(left, slot)
    @merge_around(rest, top, right)
  } else {
    rest = @remove(right, slot)
    @merge_around(left, top, rest)
  }
}

// Returns a tree's first node, now loose, and a tree of the rest.
// allow(deep-input): Each call goes a level down, and a tree is shallow.
fn Forest.take_first(edit self, tree: LabelTree) -> (Slot, LabelTree) {
  proved require @has(tree) and tree.root is not none
  decreases tree.height
  claim terminates
  claim @can_link(LabelTree {}, result.0, result.1) and [result.0] + result.1.slots == tree.slots
  claim @is_relinked(old self, tree.slots)

  (left, top, right) = @unlink(tree)
  if left.root is none { return (top, right) }
  (first, rest) = @take_first(left)
  (first, @merge_around(rest, top, right))
}

// Makes one tree of a loose node and the trees on each side of it, which can be of any heights.
// allow(deep-input): Each call goes a level down, and a tree is shallow.
fn Forest.merge_around(edit self, left: LabelTree, middle: Slot, right: LabelTree) -> LabelTree {
  proved require @can_link(left, middle, right)
  decreases left.height + right.height
  claim terminates
  claim @has(result) and result.slots == left.slots + [middle] + right.slots
  claim @is_relinked(old self, result.slots)
  claim 0 <= result.height - max(left.height, right.height) <= 1

  if left.height > right.height + 1 {
    (outer, top, inner) = @unlink(left)
    merged = @merge_around(inner, middle, right)
    @rebalance(outer, top, merged)
  } else if right.height > left.height + 1 {
    (inner, top, outer) = @unlink(right)
    merged = @merge_around(left, middle, inner)
    @rebalance(merged, top, outer)
  } else {
    @link(left, middle, right)
  }
}

// The same, for trees whose heights differ by at most two.
fn Forest.rebalance(edit self, left: LabelTree, middle: Slot, right: LabelTree) -> LabelTree {
  proved require @can_link(left, middle, right) and -2 <= left.height - right.height <= 2
  claim @has(result) and result.slots == left.slots + [middle] + right.slots
  claim @is_relinked(old self, result.slots)
  claim min(left.height, right.height) < result.height
  claim 0 <= result.height - max(left.height, right.height) <= 1
  claim if -1 <= left.height - right.height <= 1 { result.height > max(left.height, right.height) }

  if left.height > right.height + 1 { return @rotate_right(left, middle, right) }
  if right.height > left.height + 1 { return @rotate_left(left, middle, right) }
  @link(left, middle, right)
}

fn Forest.rotate_right(edit self, left: LabelTree, middle: Slot, right: LabelTree) -> LabelTree {
  proved require @can_link(left, middle, right) and left.height == right.height + 2
  claim @has(result) and result.slots == left.slots + [middle] + right.slots
  claim @is_relinked(old self, result.slots) and 0 <= result.height - left.height <= 1

  (outer, top, inner) = @unlink(left)
  prove @can_link(inner, middle, right) and @separates(outer.slots, middle, right.slots)
  if inner.height <= outer.height {
    lowered = @link(inner, middle, right)
    return @link(outer, top, lowered)
  }

  (before, pivot, after) = @unlink(inner)
  prove @can_link(after, middle, right)
  prove @separates(outer.slots + [top] + before.slots, pivot, after.slots + [middle] + right.slots)
  head = @link(outer, top, before)
  prove @can_link(after, middle, right) and @base(pivot) == 0
  tail = @link(after, middle, right)
  @link(head, pivot, tail)
}

fn Forest.rotate_left(edit self, left: LabelTree, middle: Slot, right: LabelTree) -> LabelTree {
  proved require @can_link(left, middle, right) and right.height == left.height + 2
  claim @has(result) and result.slots == left.slots + [middle] + right.slots
  claim @is_relinked(old self, result.slots) and 0 <= result.height - right.height <= 1

  (inner, top, outer) = @unlink(right)
  prove @can_link(left, middle, inner) and @separates(left.slots, middle, outer.slots)
  if inner.height <= outer.height {
    lowered = @link(left, middle, inner)
    return @link(lowered, top, outer)
  }

  (before, pivot, after) = @unlink(inner)
  prove @can_link(after, top, outer)
  prove @separates(left.slots + [middle] + before.slots, pivot, after.slots + [top] + outer.slots)
  head = @link(left, middle, before)
  prove @can_link(after, top, outer) and @base(pivot) == 0
  tail = @link(after, top, outer)
  @link(head, pivot, tail)
}

// Takes a tree apart into its root, now loose, and the two trees that were beneath it.
fn Forest.unlink(edit self, tree: LabelTree) -> (LabelTree, Slot, LabelTree) {
  proved require @has(tree) and tree.root is not none
  claim @can_link(result.0, result.1, result.2) and @is_relinked(old self, tree.slots)
  claim result.0.slots + [result.1] + result.2.slots == tree.slots
  claim is_balanced(tree.height, result.0.height, result.2.height)

  top = tree.root else panic("the tree isn't empty")
  (left, right) = (@left_of(tree, top), @right_of(tree, top))
  proof parts(self, tree.slots, top)
  @detach(top, left)
  @detach(top, right)
  proof {
    if left.root is not none { rerooting(self, old self, left, 0) }
    if right.root is not none { rerooting(self, old self, right, 0) }
  }

  (left, top, right)
}

// Puts two trees, whose heights differ by at most one, beneath a loose node.
fn Forest.link(edit self, left: LabelTree, top: Slot, right: LabelTree) -> LabelTree {
  proved require @can_link(left, top, right) and -1 <= left.height - right.height <= 1
  claim @has(result) and result.slots == left.slots + [top] + right.slots
  claim @is_relinked(old self, result.slots) and result.height == max(left.height, right.height) + 1

  proof ordered_around(self, left.slots, top, right.slots)
  height = max(left.height, right.height) + 1
  @attach(top, left)
  @attach(top, right)
  @nodes[top] = Node { height, offset: @nodes[top].offset, left: left.root, right: right.root }
  proof {
    if left.root is not none { rerooting(self, old self, left, 0) }
    if right.root is not none { rerooting(self, old self, right, 0) }
    assembling(self, left.slots, top, right.slots)
  }

  LabelTree { root: top, height, slots: proof_only(left.slots + [top] + right.slots) }
}

fn Forest.left_of(self, tree: LabelTree, top: Slot) -> LabelTree {
  proved require @has_subtree(tree) and tree.root == top
  claim @holds(result.root, top, @position(top), result.slots) and @has_subtree(result)
  claim result.root == @nodes[top].left and result.slots == slots_before(tree.slots, top)
  claim result.height < tree.height

  root = @nodes[top].left
  LabelTree { root, height: @height(root), slots: proof_only(slots_before(tree.slots, top)) }
}

fn Forest.right_of(self, tree: LabelTree, top: Slot) -> LabelTree {
  proved require @has_subtree(tree) and tree.root == top
  claim @holds(result.root, top, @position(top), result.slots) and @has_subtree(result)
  claim result.root == @nodes[top].right and result.slots == slots_after(tree.slots, top)
  claim result.height < tree.height

  root = @nodes[top].right
  LabelTree { root, height: @height(root), slots: proof_only(slots_after(tree.slots, top)) }
}

fn Forest.height(self, root: Slot?) -> Size {
  if root is some(slot) { @nodes[slot].height } else { 0 }
}

// Makes a child a root, at the same position. The parent's link to it is left stale.
fn Forest.detach(edit self, parent: Slot, child: LabelTree) {
  slot = child.root else return
  @nodes[slot].offset += @nodes[parent].offset
  @nodes[slot].parent = none
}

fn Forest.attach(edit self, parent: Slot, child: LabelTree) {
  slot = child.root else return
  @nodes[slot].offset -= @nodes[parent].offset
  @nodes[slot].parent = parent
}
