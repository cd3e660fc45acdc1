// The labels of every recording. Each recording's are one tree, and each label is one slot.

part proofs/labels

import ./avl { Forest, Slot, LabelTree }

// Refers to one label of one volume. They're numbered from 1, as they're made.
pub type Label { pub readonly number: Int }

Label is Equal

// A label as it is now or, if it's reported as removed, as it was just before that.
pub data Mark { label: Label, text: Text, recording: Text, position: Int }

// What has become of the label that has some number.
pub type Lookup = found(Mark) | removed | never_made

type Tag { number: Int, text: Text }

pub type Labels {
  forest: Forest = Forest.new(),

  // A slot has none while it's vacant.
  tags: List<Tag?> = [],
  vacant: List<Slot> = [],

  // The latest label's number.
  pub readonly issued: Int = 0,

  // Label n is in slot n - 1 unless it's listed here, so this is empty until a slot is used again.
  displaced: Map<Int, Slot> = Map(),

  // Each recording's tree, and each root's recording. A recording that has no labels is in neither.
  trees: Map<Text, LabelTree> = Map(),
  recordings: Map<Slot, Text> = Map(),

  // The recording that each slot's tree belongs to.
  homes: ProofOnly<List<Text?>> = proof_only([]),
}

// Where a label is.
pub spec data Place { text: Text, recording: Text, position: Int }

pub spec fn Mark.place(self) -> Place {
  Place { text: @text, recording: @recording, position: @position }
}

// This is none if the label has been removed.
pub spec fn Labels.place(self, label: Label) -> Place? {
  slot = try @slot(label)
  tag = try @tag(slot)
  recording = try @home(slot)
  Place { text: tag.text, recording, position: @forest.position(slot) }
}

pub spec fn Labels.has_issued(self, label: Label) -> Bool { 1 <= label.number <= @issued }

pub spec fn is_on(place: Place?, recording: Str, start: Int, end: Int) -> Bool {
  place is some(at) and at.recording == recording and start <= at.position < end
}

// Whether a label is on a recording, at `start` or later.
pub spec fn is_from(place: Place?, recording: Str, start: Int) -> Bool {
  place is some(at) and at.recording == recording and start <= at.position
}

pub spec fn moved(place: Place?, recording: Text, distance: Int) -> Place? {
  at = try place
  Place { text: at.text, recording, position: at.position + distance }
}

// Whether a mark is listed before another: by position, and on one byte, oldest first.
pub spec fn Mark.is_before(self, other: Mark) -> Bool {
  @position < other.position or (@position == other.position and @label.number < other.label.number)
}

// Whether these are all the labels on a range, each once, in order.
pub spec fn Labels.lists(self, marks: [Mark], recording: Str, start: Int, end: Int) -> Bool {
  (every mark in marks {
    @place(mark.label) == mark.place() and is_on(mark.place(), recording, start, end)
  })
    and (every label: Label {
      if is_on(@place(label), recording, start, end) {
        any mark in marks { mark.label == label }
      }
    })
    and every later in 0..marks.size {
      every at in 0..later {
        marks[at].label != marks[later].label and marks[at].is_before(marks[later])
      }
    }
}

pub fn Labels.new() -> Labels {
  claim result.is_valid() and every label: Label { result.place(label) is none }
  claim result.issued == 0

  Labels {}
}

// Adds a label, after any others that its byte has.
pub fn Labels.add(edit self, recording: Str, position: Size, text: Str) -> Label {
  proved require @is_valid()
  claim @is_valid() and (old self).place(result) is none
  claim @place(result) == Place { text, recording, position }
  claim every label: Label { label == result or @place(label) == (old self).place(label) }
  claim result.number == @issued and @issued == old @issued + 1

  @issued += 1
  number = @issued
  tree = @take_tree(recording)
  spec opened = self
  slot = @vacant.pop() else {
    @tags.push(none)
    @homes = proof_only(@homes + [none])
    u32(@tags.size - 1)
  }

  @occupy(slot, Tag { number, text })
  prove (old self).home(slot) is none and not tree.slots.has(slot)
  added = @forest.plant(slot, position, proof_only(number))
  (before, after) = @forest.split(tree, position + 1)
  head = @forest.merge(before, added)
  whole = @forest.merge(head, after)
  proof staying_linked(self, opened, whole.slots)
  @put_tree(recording, whole)
  Label { number }
}

// Uses up the numbers through this one, as if their labels had been made and removed.
pub fn Labels.skip_through(edit self, number: Int) {
  proved require @is_valid() and number >= @issued
  claim @is_valid() and @issued == number
  claim every label: Label { @place(label) == (old self).place(label) }

  @issued = number
}

// Returns none if the label has been removed.
pub fn Labels.find(self, label: Label) -> Mark? {
  proved require @is_valid()
  claim match result {
    some(mark) => mark.label == label and @place(label) == mark.place()
    none => @place(label) is none
  }

  slot = try @slot(label)
  tag = @tags[slot] else panic("a label's slot isn't vacant")
  (root, position) = @forest.locate(slot, proof_only(@tree_with(slot)))
  recording = @recordings.get(root) else panic("every root is a recording's")
  Mark { label, text: tag.text, recording, position }
}

pub fn Labels.look_up(self, number: Int) -> Lookup {
  proved require @is_valid()
  claim (result is :never_made) == not 1 <= number <= @issued
  claim if result is :found(mark) {
    mark.label.number == number and @place(mark.label) == mark.place()
  } else {
    every label: Label { label.number != number or @place(label) is none }
  }

  if not 1 <= number <= @issued { return :never_made }
  if @find(Label { number }) is some(mark) { :found(mark) } else { :removed }
}

// Returns the labels on a range, in order.
pub fn Labels.within(self, recording: Str, start: Int, end: Int) -> List<Mark> {
  proved require @is_valid()
  claim @lists(result, recording, start, end)

  tree = @trees.get(recording) else return []
  all = @forest.within(tree, start, end)
  var marks = List<Mark>()
  marks.reserve_exact(all.size)
  for done, found in all {
    invariant marks.size == done and every at in 0..done {
      @slot(marks[at].label) == all[at].slot
        and marks[at].position == all[at].position
        and marks[at].recording == recording
        and @place(marks[at].label) == marks[at].place()
    }

    tag = @tags[found.slot] else panic("a tree has no vacant slots")
    label = Label { number: tag.number }
    marks.push(Mark { label, text: tag.text, recording, position: found.position })
  }

  marks
}

// Removes one label and returns it, or returns none if it had already been removed.
pub fn Labels.remove(edit self, label: Label) -> Mark? {
  proved require @is_valid()
  claim @is_valid() and @place(label) is none
  claim every other: Label { other == label or @place(other) == (old self).place(other) }
  claim match result {
    some(mark) => mark.label == label and (old self).place(label) == mark.place()
    none => (old self).place(label) is none
  }

  slot = try @slot(label)
  mark = try @find(label)
  tree = @take_tree(mark.recording)
  spec opened = self
  rest = @forest.remove(tree, slot)
  proof staying_linked(self, opened, tree.slots)
  @put_tree(mark.recording, rest)
  @vacate(label)
  mark
}

// The next five follow the edits of the same names.

pub fn Labels.insert(edit self, recording: Str, at: Int, count: Size) {
  proved require @is_valid()
  claim @is_valid()
  claim every label: Label {
    was = (old self).place(label)
    @place(label) == if is_from(was, recording, at) { moved(was, recording, count) } else { was }
  }

  tree = @take_tree(recording)
  spec opened = self
  (before, after) = @forest.split(tree, at)
  @forest.shift(after, count)
  whole = @forest.merge(before, after)
  proof staying_linked(self, opened, tree.slots)
  @put_tree(recording, whole)
}

// Returns the labels that were on the range.
pub fn Labels.cut(edit self, recording: Str, start: Int, end: Int) -> List<Mark> {
  proved require @is_valid() and start <= end
  claim @is_valid() and (old self).lists(result, recording, start, end)
  claim every label: Label {
    was = (old self).place(label)
    @place(label)
      == if is_on(was, recording, start, end) {
        none
      } else if is_from(was, recording, end) {
        moved(was, recording, start - end)
      } else {
        was
      }
  }

  removed = @within(recording, start, end)
  tree = @take_tree(recording)
  spec opened = self
  (head, after) = @forest.split(tree, end)
  (before, _gone) = @forest.split(head, start)
  @forest.shift(after, start - end)
  whole = @forest.merge(before, after)
  proof staying_linked(self, opened, tree.slots)
  @put_tree(recording, whole)
  proof listed_slots(old self, removed, recording, start, end)
  prove every slot: Slot { _gone.slots.has(slot) == (old self).is_listed(removed, slot) }
  @vacate_all(removed)
  removed
}

pub fn Labels.swap_ranges(edit self, recording: Str, start: Int, middle: Int, end: Int) {
  proved require @is_valid() and start <= middle <= end
  claim @is_valid()
  claim every label: Label {
    was = (old self).place(label)
    @place(label)
      == if is_on(was, recording, start, middle) {
        moved(was, recording, end - middle)
      } else if is_on(was, recording, middle, end) {
        moved(was, recording, start - middle)
      } else {
        was
      }
  }

  tree = @take_tree(recording)
  spec opened = self
  whole = @forest.swap_ranges(tree, start, middle, end)
  proof staying_linked(self, opened, tree.slots)
  @put_tree(recording, whole)
}

pub fn Labels.split(edit self, recording: Str, at: Int, new_recording: Str) {
  proved require @is_valid() and new_recording != recording
  proved require every label: Label { @place(label)?.recording != new_recording }
  claim @is_valid()
  claim every label: Label {
    was = (old self).place(label)
    @place(label) == if is_from(was, recording, at) { moved(was, new_recording, -at) } else { was }
  }

  proof unlabeled(self, new_recording)
  tree = @take_tree(recording)
  spec opened = self
  (before, after) = @forest.split(tree, at)
  @forest.shift(after, -at)
  proof staying_linked(self, opened, tree.slots)
  @put_tree(recording, before)
  @put_tree(new_recording, after)
}

// `size` is that of `recording` before the join.
pub fn Labels.join(edit self, recording: Str, size: Size, other: Str) {
  proved require @is_valid() and other != recording
  proved require every label: Label {
    if @place(label) is some(at) {
      at.position >= 0 and (at.recording != recording or at.position < size)
    }
  }

  claim @is_valid()
  claim every label: Label {
    was = (old self).place(label)
    @place(label) == if is_from(was, other, 0) { moved(was, recording, size) } else { was }
  }

  prove every slot: Slot {
    if @home(slot) is some(home) {
      @forest.position(slot) >= 0 and (home != recording or @forest.position(slot) < size)
    }
  } by {
    labeled(self, slot)
  }

  first = @take_tree(recording)
  second = @take_tree(other)
  spec opened = self
  @forest.shift(second, size)
  whole = @forest.merge(first, second)
  proof staying_linked(self, opened, whole.slots)
  @put_tree(recording, whole)
}

// Returns none if the label has been removed.
fn Labels.slot(self, label: Label) -> Slot? {
  if 1 <= label.number <= @tags.size and Slot.of(label.number - 1) is some(usual) {
    if @tags[usual]?.number == label.number { return usual }
  }

  @displaced.get(label.number)
}

fn Labels.occupy(edit self, slot: Slot, take tag: Tag) {
  proved require @is_numbered() and slot < @tags.size and @tag(slot) is none and tag.number >= 1
  proved require every other: Slot { @tag(other)?.number != tag.number }
  claim @is_numbered() and @tags == (old @tags).with_item_at(slot, tag)
  claim every label: Label {
    @slot(label) == if label.number == tag.number { slot } else { (old self).slot(label) }
  }

  if slot != tag.number - 1 { @displaced[tag.number] = slot }
  @tags[slot] = tag
}

fn Labels.vacate(edit self, label: Label) {
  slot = @slot(label) else panic("a label is only removed once")
  _ = @displaced.swap_remove(label.number)
  @tags[slot] = none
  @vacant.push(slot)
}

fn Labels.vacate_all(edit self, marks: [Mark]) {
  proved require @has_sound_vacancies() and @is_numbered()
  proved require every mark in marks { @slot(mark.label) is not none }
  proved require every later in 0..marks.size {
    every at in 0..later { marks[at].label != marks[later].label }
  }

  claim @has_sound_vacancies() and @is_numbered() and @tags.size == old @tags.size
  claim every slot: Slot {
    @tag(slot) == if (old self).is_listed(marks, slot) { none } else { (old self).tag(slot) }
  }

  for done, mark in marks {
    invariant @has_sound_vacancies() and @is_numbered()
    invariant every slot: Slot {
      @tag(slot)
        == if (old self).is_listed(marks[..done], slot) { none } else { (old self).tag(slot) }
    }

    @vacate(mark.label)
  }
}

// Takes a recording's tree from it, which is empty if it has no labels.
fn Labels.take_tree(edit self, recording: Str) -> LabelTree {
  proved require @is_linked()
  claim @is_linked() and @forest.has(result) and not @trees.has(recording)
  claim every slot: Slot {
    result.slots.has(slot) == ((old self).home(slot) == recording)
      and @home(slot) == if result.slots.has(slot) { none } else { (old self).home(slot) }
  }

  claim every name: Text {
    if @trees.has(name) { (old @trees).has(name) }
  }

  tree = @trees.swap_remove(recording) else return LabelTree.empty()
  if tree.root is some(root) { _ = @recordings.swap_remove(root) }
  @homes = proof_only(rehomed(@homes, tree.slots, none))
  tree
}

// Gives a tree to a recording that has none.
fn Labels.put_tree(edit self, recording: Str, take tree: LabelTree) {
  proved require @is_linked() and @forest.has(tree) and not @trees.has(recording)
  proved require every slot: Slot {
    if tree.slots.has(slot) { @home(slot) is none }
  }

  claim @is_linked()
  claim every slot: Slot {
    @home(slot) == if tree.slots.has(slot) { recording } else { (old self).home(slot) }
  }

  claim every name: Text {
    name == recording or @trees.has(name) == (old @trees).has(name)
  }

  proof avl.slots_exist(@forest, tree)
  root = tree.root else return
  @homes = proof_only(rehomed(@homes, tree.slots, recording))
  @trees[recording] = tree
  @recordings[root] = recording
}
