// The edits, on trees. Each uses up the trees that it's given, unless it fails because the disk is
// full, and then it has changed nothing.
import ./disk { Batch, Disk, DiskFull }
import ./draft { Draft }
import ./shapes { Leaf, leaves, are_stored, is_traded, stored_are_on }
import ./tree { Tree }
import ./writes {
  adding_front, adding_one, adding_packed, adding_piece, dividing, most_writes, most_writes_before,
}

pub fn insert(edit disk: Disk, tree: Tree, at: Int, bytes: [u8]) -> Tree {
  proved require are_stored(tree.shapes, disk) and 0 <= at <= tree.size()
  proved require tree.is_packed(disk)
  claim if succeeds { is_traded(tree.shapes, result.shapes, old disk, disk) }
  claim if succeeds {
    result.sound() == tree.sound()[..at] + bytes + tree.sound()[at..]
  }

  claim if succeeds { result.is_packed(disk) }
  claim disk.data_writes <= old disk.data_writes + bytes.size.ceil_div(disk.block_size) + 2

  proof stored_are_on(tree.shapes, disk)
  var batch = Batch.new(disk)
  var draft = Draft.of_tree(tree, disk, edit batch)
  rest = draft.split_off(at, edit batch)
  proof dividing(leaves(tree.shapes), draft.row(), rest.row(), disk.block_size)
  proof adding_front([], draft.row(), disk.block_size)
  proof adding_one(draft.row(), Leaf { bytes, is_loose: true }, disk.block_size)
  draft.append(Draft.of_bytes(bytes, disk), edit batch)
  proof adding_piece(draft.row(), rest.row(), disk.block_size)
  draft.append(rest, edit batch)
  edited = draft.finish(edit batch)
  disk.apply(batch)
  edited
}

// This works on a full disk. A cut leaves one seam, and at each level of the tree, what's written
// there fits in the blocks that were released before it.
pub fn cut(edit disk: Disk, tree: Tree, start: Int, end: Int) -> Tree {
  proved require are_stored(tree.shapes, disk) and 0 <= start <= end <= tree.size()
  proved require tree.is_packed(disk)
  claim is_traded(tree.shapes, result.shapes, old disk, disk)
  claim result.sound() == tree.sound()[..start] + tree.sound()[end..]
  claim result.is_packed(disk)
  claim disk.data_writes <= old disk.data_writes + 2

  proof stored_are_on(tree.shapes, disk)
  var batch = Batch.new(disk)
  var draft = Draft.of_tree(tree, disk, edit batch)
  rest = draft.split_off(end, edit batch)
  proof dividing(leaves(tree.shapes), draft.row(), rest.row(), disk.block_size)
  spec up_to_end = draft.row()
  removed = draft.split_off(start, edit batch)
  proof dividing(up_to_end, draft.row(), removed.row(), disk.block_size)
  removed.discard(edit batch)
  proof adding_front([], draft.row(), disk.block_size)
  proof adding_piece(draft.row(), rest.row(), disk.block_size)
  draft.append(rest, edit batch)
  edited = draft.finish(edit batch) catch DiskFull(_) { panic("a cut needs no free block") }
  disk.apply(batch)
  edited
}

pub fn split(edit disk: Disk, tree: Tree, at: Int) -> (Tree, Tree) {
  proved require are_stored(tree.shapes, disk) and 0 <= at <= tree.size()
  proved require tree.is_packed(disk)
  claim if succeeds {
    is_traded(tree.shapes, result.0.shapes + result.1.shapes, old disk, disk)
  }

  claim if succeeds {
    result.0.sound() == tree.sound()[..at] and result.1.sound() == tree.sound()[at..]
  }

  claim if succeeds { result.0.is_packed(disk) and result.1.is_packed(disk) }
  claim disk.data_writes <= old disk.data_writes + 2

  proof stored_are_on(tree.shapes, disk)
  var batch = Batch.new(disk)
  var draft = Draft.of_tree(tree, disk, edit batch)
  rest = draft.split_off(at, edit batch)
  proof dividing(leaves(tree.shapes), draft.row(), rest.row(), disk.block_size)
  proof adding_front([], draft.row(), disk.block_size)
  proof adding_piece([], rest.row(), disk.block_size)
  halves = (draft.finish(edit batch), rest.finish(edit batch))
  disk.apply(batch)
  halves
}

pub fn join(edit disk: Disk, first: Tree, second: Tree) -> Tree {
  proved require are_stored(first.shapes + second.shapes, disk)
  proved require first.is_packed(disk) and second.is_packed(disk)
  claim if succeeds {
    is_traded(first.shapes + second.shapes, result.shapes, old disk, disk)
  }

  claim if succeeds { result.sound() == first.sound() + second.sound() }
  claim if succeeds { result.is_packed(disk) }
  claim disk.data_writes <= old disk.data_writes + 1

  proof stored_are_on(first.shapes, disk)
  proof stored_are_on(second.shapes, disk)
  var batch = Batch.new(disk)
  var draft = Draft.of_tree(first, disk, edit batch)
  proof adding_packed([], draft.row(), disk.block_size)
  proof adding_packed(draft.row(), leaves(second.shapes), disk.block_size)
  draft.append(Draft.of_tree(second, disk, edit batch), edit batch)
  joined = draft.finish(edit batch)
  disk.apply(batch)
  joined
}

// Swaps the bytes from `start` up to `middle` with those from `middle` up to `end`. Every move is
// such a swap, of the range with the bytes that it passes over.
pub fn swap_ranges(edit disk: Disk, tree: Tree, start: Int, middle: Int, end: Int) -> Tree {
  proved require are_stored(tree.shapes, disk) and 0 <= start <= middle <= end <= tree.size()
  proved require tree.is_packed(disk)

  spec was = tree.sound()
  claim if succeeds { is_traded(tree.shapes, result.shapes, old disk, disk) }
  claim if succeeds {
    result.sound() == was[..start] + was[middle..end] + was[start..middle] + was[end..]
  }

  claim if succeeds { result.is_packed(disk) }
  claim disk.data_writes <= old disk.data_writes + 6

  proof stored_are_on(tree.shapes, disk)
  var batch = Batch.new(disk)
  var draft = Draft.of_tree(tree, disk, edit batch)
  rest = draft.split_off(end, edit batch)
  proof dividing(leaves(tree.shapes), draft.row(), rest.row(), disk.block_size)
  spec up_to_end = draft.row()
  second = draft.split_off(middle, edit batch)
  proof dividing(up_to_end, draft.row(), second.row(), disk.block_size)
  spec up_to_middle = draft.row()
  first = draft.split_off(start, edit batch)
  proof dividing(up_to_middle, draft.row(), first.row(), disk.block_size)
  proof adding_front([], draft.row(), disk.block_size)
  proof adding_piece(draft.row(), second.row(), disk.block_size)
  draft.append(second, edit batch)
  proof adding_piece(draft.row(), first.row(), disk.block_size)
  draft.append(first, edit batch)
  proof adding_piece(draft.row(), rest.row(), disk.block_size)
  draft.append(rest, edit batch)
  edited = draft.finish(edit batch)
  disk.apply(batch)
  edited
}
