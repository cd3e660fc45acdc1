// What the proofs know of the labels' records. None of this is built into a program.

part of labels

spec fn Labels.tag(self, slot: Slot) -> Tag? {
  if slot < @tags.size { @tags[slot] } else { none }
}

spec fn Labels.home(self, slot: Slot) -> Text? {
  if slot < @homes.size { @homes[slot] } else { none }
}

spec fn Labels.slots_of(self, recording: Str) -> [Slot] {
  if @trees.get(recording) is some(tree) { tree.slots } else { [] }
}

spec fn Labels.tree_with(self, slot: Slot) -> LabelTree {
  if @home(slot) is some(home) and @trees.get(home) is some(tree) {
    tree
  } else {
    LabelTree.empty()
  }
}

spec fn rehomed(homes: [Text?], slots: [Slot], home: Text?) -> [Text?] {
  opaque

  claim result.size == homes.size
  claim every slot: Slot {
    if slot < homes.size {
      result[slot] == if slots.has(slot) { home } else { homes[slot] }
    }
  }

  range_list(0, homes.size).map(at => if slots.any(slot => slot == at) { home } else { homes[at] })
}

// Whether each recording has a whole tree of the slots that belong to it, whose root leads back to
// it.
spec fn Labels.is_linked(self) -> Bool {
  @homes.size == @forest.size()
    and (every slot: Slot { @home(slot) is not some(home) or @trees.has(home) })
    and (every name: Text {
      if @trees.get(name) is some(tree) {
        @forest.has(tree) and tree.root is some(root) and @recordings.get(root) == name
      }
    })
    and every name: Text {
      every slot: Slot { @slots_of(name).has(slot) == (@home(slot) == name) }
    }
}

spec fn Labels.has_sound_vacancies(self) -> Bool {
  every slot: Slot {
    @vacant.count_of(slot) <= if slot < @tags.size and @tags[slot] is none { 1 } else { 0 }
  }
}

// Whether each number leads to the slot that has it, and each slot's number leads back.
spec fn Labels.is_numbered(self) -> Bool {
  (every number: Int {
    @displaced.get(number) is not some(slot) or @tag(slot)?.number == number
  })
    and every slot: Slot {
      @tag(slot) is not some(tag) or @slot(Label { number: tag.number }) == slot
    }
}

pub spec fn Labels.is_valid(self) -> Bool {
  @is_linked()
    and @has_sound_vacancies()
    and @is_numbered()
    and @issued >= 0
    and @tags.size == @homes.size
    and (every slot: Slot { (@tag(slot) is none) == (@home(slot) is none) })
    and every slot: Slot {
      if @tag(slot) is some(tag) {
        @forest.rank(slot) == tag.number and 1 <= tag.number <= @issued
      }
    }
}

pub spec fn Labels.are_shallow(self, recording: Str) -> Bool {
  @trees.get(recording) is not some(tree) or @forest.is_shallow(tree)
}

spec fn Labels.is_listed(self, marks: [Mark], slot: Slot) -> Bool {
  any mark in marks { @slot(mark.label) == slot }
}

// A change to slots that belong to no recording leaves every recording's tree alone.
proof fn staying_linked(labels: Labels, was: Labels, changed: [Slot]) {
  require was.is_linked() and labels.forest.differs_in(was.forest, changed)
  require identical(labels.trees, was.trees) and identical(labels.recordings, was.recordings)
  require labels.homes.size == labels.forest.size()
  require every slot: Slot {
    labels.home(slot) == was.home(slot) and (not changed.has(slot) or was.home(slot) is none)
  }

  claim labels.is_linked()
}

// Every slot that belongs to a recording is some label's.
proof fn labeled(labels: Labels, slot: Slot) {
  require labels.is_valid()
  claim if labels.home(slot) is some(recording) {
    labels.tag(slot) is some(tag)
      and labels.place(Label { number: tag.number })
        == Place { text: tag.text, recording, position: labels.forest.position(slot) }
  }
}

proof fn unlabeled(labels: Labels, recording: Str) {
  require labels.is_valid(), every label: Label { labels.place(label)?.recording != recording }
  claim not labels.trees.has(recording)

  if labels.trees.get(recording) is some(tree) and tree.root is some(root) { labeled(labels, root) }
}

proof fn listed_slots(labels: Labels, marks: [Mark], recording: Str, start: Int, end: Int) {
  require labels.is_valid() and labels.lists(marks, recording, start, end)
  claim every slot: Slot {
    labels.is_listed(marks, slot)
      == (labels.home(slot) == recording and start <= labels.forest.position(slot) < end)
  } by {
    labeled(labels, slot)
  }
}

pub proof fn trees_are_shallow(labels: Labels, recording: Str) {
  require labels.is_valid()
  claim labels.are_shallow(recording)

  if labels.trees.get(recording) is some(tree) { avl.trees_are_shallow(labels.forest, tree) }
}
