// The labels of every recording.
//
// A recording's labels form a treap, which is a search tree that's kept shallow by random
// priorities. Each node stores its distance from its parent, so changing the root shifts all of
// them. An edit is then a few splits and merges, whose time grows with the logarithm of the number
// of labels.

// Refers to one label of one volume. The serial number tells it from later labels in the same slot.
pub type Label { slot: Slot, serial: Int }

Label is Equal

// A label as it is now or, if it's reported as removed, as it was just before that.
pub data Mark { label: Label, text: Text, recording: Text, position: Int }

type Slot = u32

type Node {
  // This is none while the slot is vacant.
  serial: Int?,
  text: Text,
  priority: u64,

  // The position, less the parent's. A root has its whole position.
  offset: Int,
  parent: Slot? = none,
  left: Slot? = none,
  right: Slot? = none,
}

pub type Labels {
  nodes: List<Node> = [],
  vacant: List<Slot> = [],
  issued: Int = 0,

  // Each is the other's inverse. A recording that has no labels is in neither.
  roots: Map<Text, Slot> = Map(),
  recordings: Map<Slot, Text> = Map(),
}

pub fn Labels.new() -> Labels { Labels {} }

// Adds a label, after any others that its byte has.
pub fn Labels.add(edit self, recording: Str, position: Size, text: Str) -> Label {
  serial = @issued
  @issued += 1
  node = Node { serial, text, priority: scramble(serial), offset: position }
  slot = @vacant.pop() else { u32(@nodes.size) }
  if slot == @nodes.size { @nodes.push(node) } else { @nodes[slot] = node }

  root = @take_root(recording)
  (before, after) = @split_tree(root, position + 1)
  @put_root(recording, [before, slot, after])
  Label { slot, serial }
}

// Returns none if the label has been removed.
pub fn Labels.find(self, label: Label) -> Mark? {
  node = try @nodes.get(label.slot)
  if node.serial != label.serial { return none }

  var top = label.slot, position = node.offset
  while @nodes[top].parent is some(parent) {
    top = parent
    position += @nodes[top].offset
  }

  recording = @recordings.get(top) else panic("every root is a recording's")
  Mark { label, text: node.text, recording, position }
}

// Returns the labels on a range, in order.
pub fn Labels.within(self, recording: Str, start: Int, end: Int) -> List<Mark> {
  var marks = List<Mark>()
  @collect(@roots.get(recording), 0, recording, start, end, edit marks)
  marks
}

// Removes one label and returns it, or returns none if it had already been removed.
pub fn Labels.remove(edit self, label: Label) -> Mark? {
  mark = try @find(label)
  slot = label.slot
  left = @detach(slot, @nodes[slot].left)
  right = @detach(slot, @nodes[slot].right)
  if @nodes[slot].parent is some(parent) {
    // The children's offsets are now from this parent.
    heir = @merge(left, right)
    if heir is some(child) { @nodes[child].parent = parent }
    edit above = @nodes[parent]
    if above.left == slot { above.left = heir } else { above.right = heir }
  } else {
    _ = @take_root(mark.recording)
    @put_root(mark.recording, [left, right])
  }

  @vacate(slot)
  mark
}

// The next five follow the edits of the same names.

pub fn Labels.insert(edit self, recording: Str, at: Int, count: Size) {
  root = @take_root(recording)
  (before, after) = @split_tree(root, at)
  @shift(after, count)
  @put_root(recording, [before, after])
}

// Returns the labels that were on the range.
pub fn Labels.cut(edit self, recording: Str, start: Int, end: Int) -> List<Mark> {
  removed = @within(recording, start, end)
  root = @take_root(recording)
  (head, after) = @split_tree(root, end)
  (before, _) = @split_tree(head, start)
  @shift(after, start - end)
  @put_root(recording, [before, after])
  for mark in removed { @vacate(mark.label.slot) }
  removed
}

pub fn Labels.swap_ranges(edit self, recording: Str, start: Int, middle: Int, end: Int) {
  root = @take_root(recording)
  (up_to_end, after) = @split_tree(root, end)
  (up_to_middle, second) = @split_tree(up_to_end, middle)
  (before, first) = @split_tree(up_to_middle, start)
  @shift(first, end - middle)
  @shift(second, start - middle)
  @put_root(recording, [before, second, first, after])
}

pub fn Labels.split(edit self, recording: Str, at: Int, new_recording: Str) {
  root = @take_root(recording)
  (before, after) = @split_tree(root, at)
  @shift(after, -at)
  @put_root(recording, [before])
  @put_root(new_recording, [after])
}

// `size` is that of `recording` before the join.
pub fn Labels.join(edit self, recording: Str, size: Size, other: Str) {
  first = @take_root(recording)
  second = @take_root(other)
  @shift(second, size)
  @put_root(recording, [first, second])
}

fn Labels.shift(edit self, tree: Slot?, distance: Int) {
  if tree is some(root) { @nodes[root].offset += distance }
}

fn Labels.vacate(edit self, slot: Slot) {
  @nodes[slot] = Node { serial: none, text: "", priority: 0, offset: 0 }
  @vacant.push(slot)
}

// Adds a subtree's labels on a range to `marks`. `base` is the position of its parent.
// allow(may-not-terminate): Each call goes down a tree that its priorities keep shallow.
fn Labels.collect(
  self,
  tree: Slot?,
  base: Int,
  recording: Str,
  start: Int,
  end: Int,
  edit marks: List<Mark>,
) {
  slot = tree else return
  node = @nodes[slot]
  position = base + node.offset
  if start <= position {
    @collect(node.left, position, recording, start, end, edit marks)
  }

  if start <= position < end {
    serial = node.serial else panic("a tree has no vacant slots")
    marks.push(Mark { label: Label { slot, serial }, text: node.text, recording, position })
  }

  if position < end {
    @collect(node.right, position, recording, start, end, edit marks)
  }
}

fn Labels.take_root(edit self, recording: Str) -> Slot? {
  root = try @roots.swap_remove(recording)
  _ = @recordings.swap_remove(root)
  root
}

// Gives a recording that has no labels these trees, which are in order of position.
fn Labels.put_root(edit self, recording: Str, trees: [Slot?]) {
  var merged: Slot? = none
  for tree in trees { merged = @merge(merged, tree) }
  root = merged else return
  @roots[recording] = root
  @recordings[root] = recording
}

// Splits a tree into the labels before `at`, and the rest.
// allow(may-not-terminate): Each call goes down a tree that its priorities keep shallow.
fn Labels.split_tree(edit self, tree: Slot?, at: Int) -> (Slot?, Slot?) {
  top = tree else return (none, none)
  if @nodes[top].offset < at {
    right = @detach(top, @nodes[top].right)
    (before, after) = @split_tree(right, at)
    @set_right(top, before)
    (top, after)
  } else {
    left = @detach(top, @nodes[top].left)
    (before, after) = @split_tree(left, at)
    @set_left(top, after)
    (before, top)
  }
}

// Merges two trees, where no label of the first is past any of the second.
// allow(may-not-terminate): Each call goes down a tree that its priorities keep shallow.
fn Labels.merge(edit self, first: Slot?, second: Slot?) -> Slot? {
  a = first else return second
  b = second else return first
  if @nodes[a].priority > @nodes[b].priority {
    right = @detach(a, @nodes[a].right)
    merged = @merge(right, b)
    @set_right(a, merged)
    a
  } else {
    left = @detach(b, @nodes[b].left)
    merged = @merge(a, left)
    @set_left(b, merged)
    b
  }
}

// Makes a child a root, at the same position. The caller replaces the parent's link to it.
fn Labels.detach(edit self, parent: Slot, child: Slot?) -> Slot? {
  slot = try child
  @nodes[slot].offset += @nodes[parent].offset
  @nodes[slot].parent = none
  slot
}

fn Labels.attach(edit self, parent: Slot, child: Slot?) {
  slot = child else return
  @nodes[slot].offset -= @nodes[parent].offset
  @nodes[slot].parent = parent
}

fn Labels.set_left(edit self, parent: Slot, child: Slot?) {
  @attach(parent, child)
  @nodes[parent].left = child
}

fn Labels.set_right(edit self, parent: Slot, child: Slot?) {
  @attach(parent, child)
  @nodes[parent].right = child
}

// SplitMix64's output function, which makes consecutive numbers look unrelated.
fn scramble(serial: Int) -> u64 {
  var bits = u64(serial) *% 0x9e37_79b9_7f4a_7c15
  bits = (bits ^ (bits >> 30)) *% 0xbf58_476d_1ce4_e5b9
  bits = (bits ^ (bits >> 27)) *% 0x94d0_49bb_1331_11eb
  bits ^ (bits >> 31)
}
