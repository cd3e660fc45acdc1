// Search trees of positions, whose nodes are the numbered slots of one forest.
//
// A treap is a search tree that's kept shallow by random priorities. Each node stores its distance
// from its parent, so changing the root shifts all of them. An edit is then a few splits and
// merges, whose time grows with the logarithm of the number of nodes.

part proofs/treaps

pub type Slot = u32

type Node {
  priority: u64,

  // The position, less the parent's. A root has its whole position.
  offset: Int,
  parent: Slot? = none,
  left: Slot? = none,
  right: Slot? = none,
}

pub type Forest { nodes: List<Node> = [], places: ProofOnly<Places> = proof_only(Places {}) }
  claim @places.positions.size == @nodes.size

// One tree of a forest, and for proofs, its slots in order.
pub type Treap {
  pub readonly root: Slot? = none,
  pub readonly slots: ProofOnly<List<Slot>> = proof_only([]),
}

pub data Found { slot: Slot, position: Int }

pub fn Forest.new() -> Forest { Forest {} }

pub fn Treap.empty() -> Treap { Treap {} }

pub fn Forest.size(self) -> Size { @nodes.size }

// Makes a tree of one node, in a slot that no tree has, or in the next new one.
pub fn Forest.plant(edit self, slot: Slot, position: Int, priority: u64) -> Treap {
  require slot <= @nodes.size
  claim @has(result) and result.slots == [slot] and @position(slot) == position
  claim @size() == max((old self).size(), slot + 1) and @differs_in(old self, [slot])

  node = Node { priority, offset: position }
  if slot == @nodes.size {
    @nodes.push(node)
    @places = proof_only(Places { positions: @places.positions + [position] })
  } else {
    @nodes[slot] = node
    @places = proof_only(Places { positions: @places.positions.with_item_at(slot, position) })
  }

  Treap { root: slot, slots: proof_only([slot]) }
}

// Returns the root above a slot, and the slot's position.
pub fn Forest.locate(self, slot: Slot, tree: ProofOnly<Treap>) -> (Slot, Int) {
  proved require @has(tree) and tree.slots.has(slot)
  claim tree.root == result.0 and result.1 == @position(slot)

  var top = slot, position = @nodes[slot].offset
  while @nodes[top].parent is some(parent) {
    invariant tree.slots.has(top) and position == @position(slot) - @base(top)

    proof climbing(self, tree.root, none, 0, tree.slots, top)
    top = parent
    position += @nodes[top].offset
  }

  proof climbing(self, tree.root, none, 0, tree.slots, top)
  (top, position)
}

// Returns the nodes on a range, in order.
pub fn Forest.within(self, tree: Treap, start: Int, end: Int) -> List<Found> {
  proved require @has(tree)
  claim every found in result { tree.slots.has(found.slot) and start <= found.position < end }
  claim every slot: Slot {
    if tree.slots.has(slot) and start <= @position(slot) < end {
      any found in result { found.slot == slot }
    }
  }

  claim every later in 0..result.size {
    every at in 0..later {
      result[at].slot != result[later].slot and result[at].position <= result[later].position
    }
  }

  claim every found in result { found.position == @position(found.slot) }

  var out = List<Found>()
  @collect(tree, 0, start, end, edit out)

  out
}

// `base` is the position of the subtree's parent.
// allow(may-not-terminate): Each call goes down a tree that its priorities keep shallow.
fn Forest.collect(self, tree: Treap, base: Int, start: Int, end: Int, edit out: List<Found>) {
  proved require @has_subtree(tree) and (tree.root is not some(top) or @base(top) == base)
  proved require every found in out { found.position == @position(found.slot) }
  claim out.map(found => found.slot)
    == (old out).map(found => found.slot) + @slots_within(tree.slots, start, end)
  claim every found in out { found.position == @position(found.slot) }

  slot = tree.root else return
  position = base + @nodes[slot].offset
  (left, right) = (@left_of(tree, slot), @right_of(tree, slot))
  proof within_parts(self, left.slots, slot, right.slots, start, end)
  if start <= position { @collect(left, position, start, end, edit out) }
  if start <= position < end { out.push(Found { slot, position }) }
  if position < end { @collect(right, position, start, end, edit out) }
}

pub fn Forest.shift(edit self, tree: Treap, distance: Int) {
  proved require @has(tree)
  claim @has(tree) and @differs_in(old self, tree.slots) and @size() == (old self).size()
  claim every slot: Slot {
    @position(slot) == (old self).position(slot) + if tree.slots.has(slot) { distance } else { 0 }
  }

  root = tree.root else return
  proof are_nodes(self, tree.root, none, 0, tree.slots)
  @nodes[root].offset += distance
  @places = proof_only(@places.shifted(tree.slots, distance))
  proof rerooting(self, old self, tree, distance)
}

// Splits a tree into the nodes before `at`, and the rest.
// allow(may-not-terminate): Each call goes down a tree that its priorities keep shallow.
pub fn Forest.split(edit self, tree: Treap, at: Int) -> (Treap, Treap) {
  proved require @has(tree)
  claim @has(result.0) and @has(result.1) and @is_relinked(old self, tree.slots)
  claim result.0.slots + result.1.slots == tree.slots
  claim every slot: Slot {
    result.0.slots.has(slot) == (tree.slots.has(slot) and @position(slot) < at)
      and result.1.slots.has(slot) == (tree.slots.has(slot) and @position(slot) >= at)
  }

  top = tree.root else return (Treap {}, Treap {})
  if @nodes[top].offset < at {
    (stem, right) = @take_right(tree, top)
    (before, after) = @split(right, at)
    (@put_right(stem, top, before), after)
  } else {
    (left, stem) = @take_left(tree, top)
    (before, after) = @split(left, at)
    (before, @put_left(after, stem, top))
  }
}

// Merges two trees, where no node of the first is past any of the second.
pub fn Forest.merge(edit self, first: Treap, second: Treap) -> Treap {
  proved require @has(first) and @has(second) and @precedes(first.slots, second.slots)
  claim @has(result) and result.slots == first.slots + second.slots
  claim @is_relinked(old self, result.slots)

  @merge_from(first, second, proof_only(Base {}))
}

// The offsets of the two roots, and of the result's, are all from `base`.
// allow(may-not-terminate): Each call goes down a tree that its priorities keep shallow.
fn Forest.merge_from(edit self, first: Treap, second: Treap, base: ProofOnly<Base>) -> Treap {
  proved require @has_from(first, base.position) and @has_from(second, base.position)
  proved require @precedes(first.slots, second.slots)
  claim @has_from(result, base.position) and result.slots == first.slots + second.slots
  claim @is_relinked(old self, result.slots)

  a = first.root else return second
  b = second.root else return first
  if @nodes[a].priority > @nodes[b].priority {
    (stem, right) = @take_right(first, a)
    merged = @merge_from(right, second, base)
    @put_right(stem, a, merged)
  } else {
    (left, stem) = @take_left(second, b)
    merged = @merge_from(first, left, base)
    @put_left(merged, stem, b)
  }
}

// Swaps the nodes from `start` up to `middle` with those from `middle` up to `end`.
pub fn Forest.swap_ranges(edit self, tree: Treap, start: Int, middle: Int, end: Int) -> Treap {
  proved require @has(tree) and start <= middle <= end
  claim @has(result) and @differs_in(old self, tree.slots) and @size() == (old self).size()
  claim every slot: Slot { result.slots.has(slot) == tree.slots.has(slot) }
  claim every slot: Slot {
    was = (old self).position(slot)
    @position(slot)
      == was
        + if not (tree.slots.has(slot) and start <= was < end) {
          0
        } else if was < middle {
          end - middle
        } else {
          start - middle
        }
  }

  (up_to_end, after) = @split(tree, end)
  (up_to_middle, second) = @split(up_to_end, middle)
  (before, first) = @split(up_to_middle, start)
  @shift(first, end - middle)
  @shift(second, start - middle)
  prove @has(before) and @has(first) and @has(after) and @differs_in(old self, tree.slots)
  head = @merge(before, second)
  tail = @merge(first, after)
  @merge(head, tail)
}

// Takes one node out of a tree.
pub fn Forest.remove(edit self, tree: Treap, slot: Slot) -> Treap {
  proved require @has(tree) and tree.slots.has(slot)
  claim @has(result) and @is_relinked(old self, tree.slots)
  claim result.slots == without(tree.slots, slot)

  subtree = Treap { root: slot, slots: proof_only(@span(tree.root, tree.slots, slot)) }
  proof spanning(self, tree.root, none, 0, tree.slots, slot)
  proof climbing(self, tree.root, none, 0, tree.slots, slot)
  proof dropping(self, tree.slots, slot)
  above = @nodes[slot].parent
  heir = @merge_children(subtree, slot)
  parent = above else return heir

  // The heir's offset is from this parent already.
  spec merged = self
  if heir.root is some(child) { @nodes[child].parent = parent }
  edit node = @nodes[parent]
  if node.left == slot { node.left = heir.root } else { node.right = heir.root }
  proof {
    if heir.root is not none { rerooting(self, merged, heir, 0) }
    replacing(self, old self, tree.root, none, 0, tree.slots, slot, parent, heir.root)
  }

  Treap { root: tree.root, slots: proof_only(without(tree.slots, slot)) }
}

// Returns one tree of the nodes beneath `top`.
fn Forest.merge_children(edit self, tree: Treap, top: Slot) -> Treap {
  proved require @has_subtree(tree) and tree.root == top
  claim @has_from(result, (old self).base(top)) and @is_relinked(old self, tree.slots)
  claim result.slots == without(tree.slots, top)

  spec base = Base { position: @base(top) }
  (left, rest) = @take_left(tree, top)
  (stem, right) = @take_right(rest, top)
  prove stem.slots == [top]
  proof without_middle(left.slots, top, right.slots)
  @merge_from(left, right, proof_only(base))
}

fn Forest.left_of(self, tree: Treap, top: Slot) -> Treap {
  proved require @has_subtree(tree) and tree.root == top
  claim @holds(result.root, top, @position(top), result.slots) and @has_subtree(result)
  claim result.root == @nodes[top].left and result.slots == slots_before(tree.slots, top)

  Treap { root: @nodes[top].left, slots: proof_only(slots_before(tree.slots, top)) }
}

fn Forest.right_of(self, tree: Treap, top: Slot) -> Treap {
  proved require @has_subtree(tree) and tree.root == top
  claim @holds(result.root, top, @position(top), result.slots) and @has_subtree(result)
  claim result.root == @nodes[top].right and result.slots == slots_after(tree.slots, top)

  Treap { root: @nodes[top].right, slots: proof_only(slots_after(tree.slots, top)) }
}

// Returns the left subtree as a tree of its own, and what's left.
fn Forest.take_left(edit self, tree: Treap, top: Slot) -> (Treap, Treap) {
  proved require @has_subtree(tree) and tree.root == top
  claim @has_from(result.0, @base(top)) and @has_subtree(result.1) and result.1.root == top
  claim result.0.slots + result.1.slots == tree.slots and @precedes(result.0.slots, result.1.slots)
  claim result.1.slots.first() == top
    and @stays(old self, top)
    and @is_relinked(old self, tree.slots)

  left = @left_of(tree, top)
  spec right = slots_after(tree.slots, top)
  proof parts(self, tree.slots, top)
  @detach(top, left)
  @nodes[top].left = none
  proof {
    if left.root is not none { rerooting(self, old self, left, 0) }
    moving(self, old self, @nodes[top].right, top, @position(top), right, 0)
    assembling(self, [], top, right)
  }

  (left, Treap { root: top, slots: proof_only([top] + right) })
}

// Returns what's left, and the right subtree as a tree of its own.
fn Forest.take_right(edit self, tree: Treap, top: Slot) -> (Treap, Treap) {
  proved require @has_subtree(tree) and tree.root == top
  claim @has_from(result.1, @base(top)) and @has_subtree(result.0) and result.0.root == top
  claim result.0.slots + result.1.slots == tree.slots and @precedes(result.0.slots, result.1.slots)
  claim result.0.slots.last() == top
    and @stays(old self, top)
    and @is_relinked(old self, tree.slots)

  right = @right_of(tree, top)
  spec left = slots_before(tree.slots, top)
  proof parts(self, tree.slots, top)
  @detach(top, right)
  @nodes[top].right = none
  proof {
    if right.root is not none { rerooting(self, old self, right, 0) }
    moving(self, old self, @nodes[top].left, top, @position(top), left, 0)
    assembling(self, left, top, [])
  }

  (Treap { root: top, slots: proof_only(left + [top]) }, right)
}

fn Forest.put_left(edit self, left: Treap, stem: Treap, top: Slot) -> Treap {
  proved require @has_subtree(stem) and stem.root == top and stem.slots.first() == top
  proved require @has_from(left, @base(top)) and @precedes(left.slots, stem.slots)
  claim @has_subtree(result) and result.root == top and result.slots == left.slots + stem.slots
  claim @stays(old self, top) and @is_relinked(old self, result.slots)

  spec right = slots_after(stem.slots, top)
  proof ordered_joined(self, left.slots, stem.slots)
  @attach(top, left)
  @nodes[top].left = left.root
  proof {
    if left.root is not none { rerooting(self, old self, left, 0) }
    moving(self, old self, @nodes[top].right, top, @position(top), right, 0)
    prove left.slots + stem.slots == left.slots + [top] + right
    assembling(self, left.slots, top, right)
  }

  Treap { root: top, slots: proof_only(left.slots + stem.slots) }
}

fn Forest.put_right(edit self, stem: Treap, top: Slot, right: Treap) -> Treap {
  proved require @has_subtree(stem) and stem.root == top and stem.slots.last() == top
  proved require @has_from(right, @base(top)) and @precedes(stem.slots, right.slots)
  claim @has_subtree(result) and result.root == top and result.slots == stem.slots + right.slots
  claim @stays(old self, top) and @is_relinked(old self, result.slots)

  spec left = slots_before(stem.slots, top)
  proof parts(self, stem.slots, top)
  proof ordered_joined(self, stem.slots, right.slots)
  @attach(top, right)
  @nodes[top].right = right.root
  proof {
    if right.root is not none { rerooting(self, old self, right, 0) }
    moving(self, old self, @nodes[top].left, top, @position(top), left, 0)
    assembling(self, left, top, right.slots)
  }

  Treap { root: top, slots: proof_only(stem.slots + right.slots) }
}

// Makes a child a root, at the same position. The caller replaces the parent's link to it.
fn Forest.detach(edit self, parent: Slot, child: Treap) {
  slot = child.root else return
  @nodes[slot].offset += @nodes[parent].offset
  @nodes[slot].parent = none
}

fn Forest.attach(edit self, parent: Slot, child: Treap) {
  slot = child.root else return
  @nodes[slot].offset -= @nodes[parent].offset
  @nodes[slot].parent = parent
}
