// A file system for huge recordings that are edited in the middle.
//
// A Volume keeps named recordings on a simulated disk. An edit rewrites a few blocks, however long
// the recording is. Positions count bytes from 0, and a range runs from `start` up to but not
// including `end`. An edit that's refused has changed nothing. A save that fails leaves the
// recordings and labels as they were, but its file may open as the save before or as this one.

pub module

import grants
import io
import ./src/disk { Cell, Disk }
import ./src/edits
import ./src/known_files { KnownFiles }
import ./src/labels { Labels, is_from, is_on, moved }
import ./src/opening { Loaded }
import ./src/records
import ./src/saves
import ./src/tree { Tree }
import ./src/proofs/shapes { are_on, are_stored, total_blocks, total_count }
import ./src/proofs/stretches { blocks_under }

pub type BlockSize = disk.BlockSize
pub type BlockCount = disk.BlockCount
pub type Label = labels.Label
pub type Lookup = labels.Lookup
pub type Mark = labels.Mark
pub type Place = labels.Place
pub type OpenError = records.OpenError
pub type SaveError = known_files.SaveError

pub type Volume { disk: Disk, trees: Map<Text, Tree>, labels: Labels, files: KnownFiles }
  // Every block in use is in just one recording, once, and holds what that recording put there.
  claim every cell: Cell { total_count(@trees, cell) == @disk.count(cell) }
  claim total_blocks(@trees) + @disk.free() == @disk.block_count

  // No two neighboring blocks of a recording would fit in one.
  claim every _, recording in @trees { recording.is_packed(@disk) }

  // Every label is on a byte of a recording.
  claim @labels.is_valid()
  claim every label: Label {
    if @labels.place(label) is some(at) {
      @trees.get(at.recording) is some(recording) and 0 <= at.position < recording.sound().size
    }
  }

  // No call but `overwrite` leaves a label on a byte of another value, or changes its text. That
  // one claims which bytes it changes, and that every label keeps its text and place.
  claim every pub method except [overwrite] { @keeps_labeled_bytes(old self) }

  // Only three calls remove labels, and they each claim to report them.
  claim every pub method except [cut, delete, remove_label] {
    every label: Label { (old self).place(label) is none or @place(label) is not none }
  }

  // A label that has been removed never comes back, and is never given out again.
  claim every pub method {
    every label: Label {
      if (old self).has_issued(label) {
        @has_issued(label) and ((old self).place(label) is not none or @place(label) is none)
      }
    }
  }

  // Only `add_label` uses up a number.
  claim every pub method except [add_label] { @labels_made() == (old self).labels_made() }

  // A call that's refused has changed nothing. A failed save remembers that it may have reached the
  // file, and has its own claim.
  claim every pub method except [save] {
    if fails { identical(self, old self) }
  }

  // The disk keeps its size, so a block that leaves a recording is free again.
  claim every pub method {
    @block_size() == (old self).block_size() and @disk.block_count == old @disk.block_count
  }

pub type Refusal =
  | no_such_recording(Text)
  | name_taken(Text)
  | out_of_range
  | into_itself
  | disk_full

Refusal is Shown {
  fn text(self) -> Text {
    match self {
      :no_such_recording(name) => "there's no recording named {name}"
      :name_taken(name) => "there's already a recording named {name}"
      :out_of_range => "the position or range isn't inside the recording"
      :into_itself => "a range can't be moved into itself, or a recording joined to itself"
      :disk_full => "the disk is full"
    }
  }
}

// How full the disk is, and how many blocks of each kind have been written since it was new or
// opened.
pub data Usage { used_blocks: Int, free_blocks: Int, data_writes: Int, node_writes: Int }

// Makes an empty volume. A block takes no memory until it's first written.
pub fn Volume.new(block_count: BlockCount, block_size: BlockSize = 4096) -> Volume {
  claim every name: Text { not result.has(name) }
  claim result.block_size() == block_size
  claim result.free_blocks() == block_count
  claim every label: Label { result.place(label) is none }
  claim result.labels_made() == 0

  Volume {
    disk: Disk.new(block_count, block_size),
    trees: Map(),
    labels: Labels.new(),
    files: KnownFiles.new(),
  }
}

// Loads the latest save in a file, which it never changes.
pub fn Volume.open(take folder: grants.Readable, name: Str) -> Volume fails OpenError
    uses files.read {
  claim never uses files except [files.read]
  claim if succeeds {
    result.usage().data_writes == 0 and result.usage().node_writes == 0
  }

  Loaded { disk, trees, labels, files } = opening.load(folder, name) catch io.Error(cause) {
    if cause.reason is :missing | :not_folder { fail OpenError.missing }
    fail OpenError.unreadable(cause)
  }

  Volume { disk, trees, labels, files }
}

// Saves the volume, and returns how many bytes that wrote. A file that exists has to be one that
// this volume opened or wrote under that name, and that nobody else has saved to since. Of saves to
// one file that overlap, just one succeeds.
pub fn Volume.save(edit self, folder: grants.Writable, name: Str) -> Size fails SaveError
    uses Random, files {
  claim identical(@trees, old @trees) and identical(@labels, old @labels)
  claim @disk.has_blocks_of(old @disk)

  saves.save(folder, name, edit @disk, @trees, @labels, edit @files) catch io.Error(cause) {
    fail SaveError.failed(cause)
  }
}

// Makes an empty recording.
pub fn Volume.create(edit self, name: Str) fails Refusal {
  // When it's refused.
  claim fails == (old self).has(name)

  // The bytes.
  claim if succeeds { @has(name) and @bytes(name).is_empty() }
  claim @keeps_others(old self, name, name)

  // The data blocks that it writes.
  claim @data_writes() == (old self).data_writes()

  // The labels.
  claim every label: Label { @place(label) == (old self).place(label) }

  @check_unused(name)
  @trees[name] = Tree.empty()
}

// Removes a recording, and frees its blocks. Returns the labels that it had.
pub fn Volume.delete(edit self, name: Str) -> List<Mark> fails Refusal {
  // When it's refused.
  claim succeeds == (old self).has(name)

  // The bytes.
  claim not @has(name) and @keeps_others(old self, name, name)

  // The data blocks that it writes.
  claim @data_writes() == (old self).data_writes()

  // The labels.
  claim if succeeds {
    every label: Label {
      place = (old self).place(label)
      @place(label) == if is_from(place, name, 0) { none } else { place }
    }
  }

  claim if succeeds {
    (old self).lists(result, name, 0, (old self).bytes(name).size)
  }

  removed = @cut(name, 0, @size(name))
  proof shapes.size_of_sound(@trees[name].shapes)
  prove @trees[name].shapes.is_empty()
  _ = @trees.swap_remove(name)
  removed
}

// Returns the names of the recordings, sorted.
pub fn Volume.names(self) -> List<Text> { @trees.keys().sorted() }

pub fn Volume.has(self, name: Str) -> Bool { @trees.has(name) }

pub fn Volume.size(self, name: Str) -> Size fails Refusal {
  claim if @has(name) { succeeds and result == @bytes(name).size } else { fails }

  @tree(name).size()
}

pub fn Volume.read(self, name: Str, start: Int, end: Int) -> List<u8> fails Refusal {
  claim if @has_range(name, start, end) {
    succeeds and result == @bytes(name)[start..end]
  } else {
    fails
  }

  found = @tree(name)
  check_range(found, start, end)
  proof stored(self, name)
  found.bytes(@disk, start, end)
}

// Puts bytes before the one at `at`, or at the end if `at` is the recording's size.
pub fn Volume.insert(edit self, name: Str, at: Int, bytes: [u8]) fails Refusal {
  // When it's refused.
  claim if (old self).has_range(name, at, at) { succeeds or fails :disk_full } else { fails }
  claim if fails :disk_full {
    @free_blocks() < edits.insert_needs(bytes.size, @levels(name), @block_size())
  }

  // The bytes.
  spec was = (old self).bytes(name)
  claim if succeeds { @has(name) and @bytes(name) == was[..at] + bytes + was[at..] }
  claim @keeps_others(old self, name, name)

  // The data blocks that it writes.
  claim @data_writes() <= (old self).data_writes() + bytes.size.ceil_div(@block_size()) + 2

  // The labels.
  claim if succeeds {
    every label: Label {
      place = (old self).place(label)
      @place(label) == if is_from(place, name, at) { moved(place, name, bytes.size) } else { place }
    }
  }

  before = @tree(name)
  check_range(before, at, at)
  if bytes.is_empty() { return }

  proof stored(self, name)
  @trees[name] = edits.insert(edit @disk, before, at, bytes) catch disk.DiskFull(_) {
    fail :disk_full
  }

  @labels.insert(name, at, bytes.size)
}

pub fn Volume.append(edit self, name: Str, bytes: [u8]) fails Refusal {
  // When it's refused.
  claim if (old self).has(name) { succeeds or fails :disk_full } else { fails }
  claim if fails :disk_full {
    @free_blocks() < edits.insert_needs(bytes.size, @levels(name), @block_size())
  }

  // The bytes.
  claim if succeeds {
    @has(name) and @bytes(name) == (old self).bytes(name) + bytes
  }

  claim @keeps_others(old self, name, name)

  // The data blocks that it writes.
  claim @data_writes() <= (old self).data_writes() + bytes.size.ceil_div(@block_size()) + 2

  // The labels.
  claim every label: Label { @place(label) == (old self).place(label) }

  @insert(name, @size(name), bytes)
}

// Puts bytes in place of as many from `at` on, which all have to be in the recording. Labels stay
// where they are, even on those bytes. It works even if the disk is full.
pub fn Volume.overwrite(edit self, name: Str, at: Int, bytes: [u8]) fails Refusal {
  // When it's refused.
  spec end = at + bytes.size
  claim succeeds == (old self).has_range(name, at, end)
  claim if not (old self).has(name) {
    fails :no_such_recording(_)
  } else {
    succeeds or fails :out_of_range
  }

  // The bytes.
  spec was = (old self).bytes(name)
  claim if succeeds {
    @has(name) and @bytes(name) == was[..at] + bytes + was[end..]
  }

  claim @keeps_others(old self, name, name)

  // The data blocks that it writes, and the blocks that it uses.
  claim @data_writes() <= (old self).data_writes() + blocks_under((old self).sizes(name), at, end)
  claim if bytes.is_empty() { identical(self, old self) }
  claim @blocks_in_use() == (old self).blocks_in_use()

  // The labels.
  claim identical(@labels, old @labels)
  claim every label: Label { @place(label) == (old self).place(label) }

  before = @tree(name)
  if not 0 <= at <= before.size() - bytes.size { fail :out_of_range }
  if bytes.is_empty() { return }

  proof stored(self, name)
  @trees[name] = edits.overwrite(edit @disk, before, at, bytes) catch disk.DiskFull(_) {
    fail :disk_full  // The claims prove that this can't happen.
  }
}

// Removes a range, and closes the gap. Returns the labels that were on it, in order. It works even
// if the disk is full.
pub fn Volume.cut(edit self, name: Str, start: Int, end: Int) -> List<Mark> fails Refusal {
  // When it's refused.
  claim succeeds == (old self).has_range(name, start, end)

  // The bytes.
  spec was = (old self).bytes(name)
  claim if succeeds { @has(name) and @bytes(name) == was[..start] + was[end..] }
  claim @keeps_others(old self, name, name)

  // The data blocks that it writes.
  claim @data_writes() <= (old self).data_writes() + 2
  claim if start == 0 and end == was.size { @data_writes() == (old self).data_writes() }

  // The labels.
  claim if succeeds {
    every label: Label {
      place = (old self).place(label)
      @place(label)
        == if is_on(place, name, start, end) {
          none
        } else if is_from(place, name, end) {
          moved(place, name, start - end)
        } else {
          place
        }
    }
  }

  claim if succeeds { (old self).lists(result, name, start, end) }

  before = @tree(name)
  check_range(before, start, end)
  if start == end { return [] }

  proof stored(self, name)
  @trees[name] = edits.cut(edit @disk, before, start, end) catch disk.DiskFull(_) {
    fail :disk_full  // The claims prove that this can't happen.
  }

  @labels.cut(name, start, end)
}

// Moves a range to just before the byte that's now at `to`, or to the end if `to` is the
// recording's size.
pub fn Volume.move(edit self, name: Str, start: Int, end: Int, to: Int) fails Refusal {
  // When it's refused.
  spec is_valid = (old self).has_range(name, start, end)
    and (old self).has_range(name, to, to)
    and not start < to < end
  claim if is_valid { succeeds or fails :disk_full } else { fails }
  claim if fails :disk_full { @free_blocks() < 3 * @levels(name) + 6 }

  // The bytes.
  spec was = (old self).bytes(name)
  claim if succeeds and to <= start {
    @bytes(name) == was[..to] + was[start..end] + was[to..start] + was[end..]
  }

  claim if succeeds and to >= end {
    @bytes(name) == was[..start] + was[end..to] + was[start..end] + was[to..]
  }

  claim @has(name) == (old self).has(name) and @keeps_others(old self, name, name)

  // The data blocks that it writes.
  claim @data_writes() <= (old self).data_writes() + 6

  // The labels.
  claim if succeeds {
    every label: Label {
      place = (old self).place(label)
      @place(label)
        == if is_on(place, name, start, end) {
          moved(place, name, if to <= start { to - start } else { to - end })
        } else if is_on(place, name, to, start) {
          moved(place, name, end - start)
        } else if is_on(place, name, end, to) {
          moved(place, name, start - end)
        } else {
          place
        }
    }
  }

  before = @tree(name)
  check_range(before, start, end)
  check_range(before, to, to)
  if start < to < end { fail :into_itself }
  if start == end or to == start or to == end { return }

  (low, middle, high) = if to < start { (to, start, end) } else { (start, end, to) }
  proof stored(self, name)
  @trees[name] = edits.swap_ranges(edit @disk, before, low, middle, high) catch disk.DiskFull(_) {
    fail :disk_full
  }

  @labels.swap_ranges(name, low, middle, high)
}

// Moves the bytes from `at` on into a new recording.
pub fn Volume.split(edit self, name: Str, at: Int, new_name: Str) fails Refusal {
  // When it's refused.
  spec is_valid = (old self).has_range(name, at, at) and not (old self).has(new_name)
  claim if is_valid { succeeds or fails :disk_full } else { fails }
  claim if fails :disk_full { @free_blocks() < 2 * @levels(name) + 3 }

  // The bytes.
  spec was = (old self).bytes(name)
  claim if succeeds { @has(name) and @bytes(name) == was[..at] }
  claim if succeeds { @has(new_name) and @bytes(new_name) == was[at..] }
  claim @keeps_others(old self, name, new_name)

  // The data blocks that it writes.
  claim @data_writes() <= (old self).data_writes() + 2

  // The labels.
  claim if succeeds {
    every label: Label {
      place = (old self).place(label)
      @place(label) == if is_from(place, name, at) { moved(place, new_name, -at) } else { place }
    }
  }

  before = @tree(name)
  check_range(before, at, at)
  @check_unused(new_name)

  proof stored(self, name)
  (kept, rest) = edits.split(edit @disk, before, at) catch disk.DiskFull(_) { fail :disk_full }
  @trees[name] = kept
  @trees[new_name] = rest
  @labels.split(name, at, new_name)
}

// Moves all of `other` to the end of `name`. The name `other` is then free.
pub fn Volume.join(edit self, name: Str, other: Str) fails Refusal {
  // When it's refused.
  spec is_valid = (old self).has(name) and (old self).has(other) and name != other
  claim if is_valid { succeeds or fails :disk_full } else { fails }
  claim if fails :disk_full { @free_blocks() < max(@levels(name), @levels(other)) + 2 }

  // The bytes.
  claim if succeeds {
    @has(name) and @bytes(name) == (old self).bytes(name) + (old self).bytes(other)
  }

  claim if succeeds { not @has(other) }
  claim @keeps_others(old self, name, other)

  // The data blocks that it writes.
  claim @data_writes() <= (old self).data_writes() + 1

  // The labels.
  claim if succeeds {
    every label: Label {
      place = (old self).place(label)
      @place(label)
        == if is_from(place, other, 0) {
          moved(place, name, (old self).bytes(name).size)
        } else {
          place
        }
    }
  }

  first = @tree(name)
  second = @tree(other)
  if name == other { fail :into_itself }

  proof stored_apart(self, name, other)
  @trees[name] = edits.join(edit @disk, first, second) catch disk.DiskFull(_) { fail :disk_full }
  _ = @trees.swap_remove(other)
  @labels.join(name, first.size(), other)
}

// Labels the byte at `at`. The label follows that byte through every edit, even into another
// recording. A byte can have several labels, and their texts needn't differ.
pub fn Volume.add_label(edit self, name: Str, at: Int, text: Str) -> Label fails Refusal {
  claim succeeds == (old self).has_range(name, at, at + 1)
  claim if succeeds {
    (old self).place(result) is none
      and @place(result) == Place { text, recording: name, position: at }
  }

  claim if succeeds {
    every label: Label { label == result or @place(label) == (old self).place(label) }
  }

  claim identical(@trees, old @trees) and identical(@disk, old @disk)
  claim if succeeds {
    result.number == @labels_made() == (old self).labels_made() + 1
  }

  size = @size(name)
  if not 0 <= at < size { fail :out_of_range }
  @labels.add(name, at, text)
}

// Returns where a label is now, or none if it or its byte has been removed.
pub fn Volume.find_label(self, label: Label) -> Mark? {
  claim result?.place() == @place(label) and (result is not some(mark) or mark.label == label)

  @labels.find(label)
}

// Returns the label that has a number and where it is now, or else why there's none.
pub fn Volume.look_up_label(self, number: Int) -> Lookup {
  claim (result is :never_made) == not 1 <= number <= @labels_made()
  claim if result is :found(mark) {
    mark.label.number == number and @place(mark.label) == mark.place()
  } else {
    every label: Label { label.number != number or @place(label) is none }
  }

  @labels.look_up(number)
}

// Returns the labels on a range, in order of position, and oldest first on the same byte.
pub fn Volume.labels_in(self, name: Str, start: Int, end: Int) -> List<Mark> fails Refusal {
  claim if @has_range(name, start, end) {
    succeeds and @lists(result, name, start, end)
  } else {
    fails
  }

  check_range(@tree(name), start, end)
  @labels.within(name, start, end)
}

// Takes a label off its byte. Returns where it was, or none if it had already been removed.
pub fn Volume.remove_label(edit self, label: Label) -> Mark? {
  claim result?.place() == (old self).place(label)
    and (result is not some(mark) or mark.label == label)
  claim every each: Label {
    @place(each) == if each == label { none } else { (old self).place(each) }
  }

  claim identical(@trees, old @trees) and identical(@disk, old @disk)

  // The others are listed in the order that they were, even on one byte.
  claim every name: Text {
    every was: List<Mark> {
      every now: List<Mark> {
        size = @bytes(name).size
        if (old self).lists(was, name, 0, size) and @lists(now, name, 0, size) {
          are_in_same_order(was, now)
        }
      }
    }
  }

  @labels.remove(label)
}

pub fn Volume.usage(self) -> Usage {
  claim result.data_writes == @data_writes()
  claim result.used_blocks == @blocks_in_use() and result.free_blocks == @free_blocks()

  used_blocks = @disk.used_blocks()
  Usage {
    used_blocks,
    free_blocks: @disk.block_count - used_blocks,
    data_writes: @disk.data_writes,
    node_writes: @disk.node_writes,
  }
}

// Returns how many bytes each of a recording's data blocks holds, in order.
pub fn Volume.block_sizes(self, name: Str) -> List<Size> fails Refusal {
  claim succeeds == @has(name)
  claim if succeeds { result == @sizes(name) and result.sum() == @bytes(name).size }
  claim if succeeds {
    every at in 1..result.size { result[at - 1] + result[at] > @block_size() }
  }

  found = @tree(name)
  proof stored(self, name)
  proof shapes.sizes_add_up(shapes.leaves(found.shapes))
  found.block_sizes(@disk)
}

fn Volume.tree(self, name: Str) -> Tree fails Refusal {
  @trees.get(name) else fail :no_such_recording(name)
}

fn Volume.check_unused(self, name: Str) fails Refusal {
  if @trees.has(name) { fail :name_taken(name) }
}

fn check_range(recording: Tree, start: Int, end: Int) fails Refusal {
  if not 0 <= start <= end <= recording.size() { fail :out_of_range }
}

// A recording as a plain array. `read` and `size` say that this is what's on the disk.
pub spec fn Volume.bytes(self, name: Str) -> [u8] {
  if @trees.get(name) is some(found) { found.sound() } else { [] }
}

// How many bytes each of a recording's data blocks holds. `block_sizes` says that it returns this.
pub spec fn Volume.sizes(self, name: Str) -> [Int] {
  if @trees.get(name) is some(found) { shapes.sizes_of(shapes.leaves(found.shapes)) } else { [] }
}

pub spec fn Volume.block_size(self) -> BlockSize { @disk.block_size }

pub spec fn Volume.data_writes(self) -> Int { @disk.data_writes }

// How many levels of nodes are above a recording's data blocks.
pub spec fn Volume.levels(self, name: Str) -> Int {
  if @trees.get(name) is some(found) { found.height } else { 0 }
}

// Where a label is, or none if it has been removed. `find_label` says that this is what it returns.
pub spec fn Volume.place(self, label: Label) -> Place? { @labels.place(label) }

pub spec fn Volume.labels_made(self) -> Int { @labels.issued }

pub spec fn Volume.has_issued(self, label: Label) -> Bool { @labels.has_issued(label) }

// Whether these are all the labels on a range, each once, in order of position, and oldest first on
// the same byte.
pub spec fn Volume.lists(self, marks: [Mark], name: Str, start: Int, end: Int) -> Bool {
  @labels.lists(marks, name, start, end)
}

// Whether any two labels that are in both lists come in the same order in each.
pub spec fn are_in_same_order(was: [Mark], now: [Mark]) -> Bool {
  every a, first in was {
    every b, second in was {
      every c, third in now {
        every d, fourth in now {
          if first.label == third.label and second.label == fourth.label { (a < b) == (c < d) }
        }
      }
    }
  }
}

pub spec fn Volume.keeps_labeled_bytes(self, before: Volume) -> Bool {
  every label: Label {
    if before.place(label) is some(was) and @place(label) is some(now) {
      now.text == was.text
        and @bytes(now.recording).get(now.position) == before.bytes(was.recording).get(was.position)
    }
  }
}

// Whether the recording is there, and has all of this range.
pub spec fn Volume.has_range(self, name: Str, start: Int, end: Int) -> Bool {
  @has(name) and 0 <= start <= end <= @bytes(name).size
}

// Whether all recordings but these two are as they were.
pub spec fn Volume.keeps_others(self, before: Volume, first: Str, second: Str) -> Bool {
  every name: Text {
    if name != first and name != second {
      @has(name) == before.has(name) and @bytes(name) == before.bytes(name)
    }
  }
}

// How many blocks the recordings have, counting their nodes.
pub spec fn Volume.blocks_in_use(self) -> Int { total_blocks(@trees) }

pub spec fn Volume.free_blocks(self) -> Int { @disk.free() }

// A tree is never tall, so the free blocks that an edit may need are always few. A recording has at
// most 2^56 bytes, which makes this 56 levels. src/tree.stet says why there are really at most 32.
pub proof fn levels_are_few(volume: Volume, name: Str) {
  claim 1 << volume.levels(name) <= max(volume.bytes(name).size, 1)

  if volume.trees.get(name) is some(found) and found.shapes is [top] {
    shapes.height_is_small(top)
    shapes.size_of_sound(found.shapes)
  }
}

// Nor is the tree of a recording's labels, whatever order they were added or moved in.
pub proof fn labels_are_shallow(volume: Volume, name: Str) {
  claim volume.labels.are_shallow(name)

  labels.trees_are_shallow(volume.labels, name)
}

proof fn stored(volume: Volume, name: Str) {
  require volume.has(name)

  spec found = volume.trees[name].shapes
  claim are_stored(found, volume.disk) and are_on(found, volume.disk)

  shapes.stored_are_on(found, volume.disk)
}

proof fn stored_apart(volume: Volume, name: Str, other: Str) {
  require volume.has(name) and volume.has(other) and name != other
  claim are_stored(volume.trees[name].shapes + volume.trees[other].shapes, volume.disk)
}
