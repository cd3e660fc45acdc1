// The edits, on trees. Each uses up the trees that it's given, unless it fails because the disk is
// full, and then it has changed nothing.
import ./disk { Batch, BlockSize, Disk, DiskFull }
import ./draft { Draft }
import ./overwriting { overwritten }
import ./runs { Run }
import ./tree { Tree, max_children }
import ./proofs/dips { dips, dips_at_ends }
import ./proofs/growth {
  Start, data_blocks_are_leaves, halving_growth, rebuilding, steady_growth, two_trees,
}
import ./proofs/shapes { Leaf, are_stored, is_traded, leaves, sizes_of, stored_are_on }
import ./proofs/space { Plan, nodes_are_counted }
import ./proofs/stretches { blocks_under, stays_packed }
import ./proofs/writes {
  adding_front, adding_one, adding_packed, adding_piece, cutting, dividing, new_blocks,
  new_blocks_joined, piece_blocks, stored_blocks,
}

// The most free blocks that an insert needs: those that its bytes fill, the nodes above them, and
// one more for each level of the tree.
pub spec fn insert_needs(size: Int, levels: Int, block_size: BlockSize) -> Int {
  filled = size.ceil_div(block_size)
  filled + 2 * (filled + 2).ceil_div(max_children(block_size)) + levels + 1
}

pub fn insert(edit disk: Disk, tree: Tree, at: Int, bytes: [u8]) -> Tree {
  proved require are_stored(tree.shapes, disk) and 0 <= at <= tree.size()
  proved require tree.is_packed(disk)
  claim if succeeds { is_traded(tree.shapes, result.shapes, old disk, disk) }
  claim if succeeds {
    result.sound() == tree.sound()[..at] + bytes + tree.sound()[at..]
  }

  claim if succeeds { result.is_packed(disk) }
  claim disk.data_writes <= old disk.data_writes + bytes.size.ceil_div(disk.block_size) + 2
  claim if (old disk).free() >= insert_needs(bytes.size, tree.height, disk.block_size) { succeeds }

  proof stored_are_on(tree.shapes, disk)
  var batch = Batch.new(disk)
  var draft = Draft.of_tree(tree, disk, edit batch)
  rest = draft.split_off(at, edit batch)
  proof dividing(leaves(tree.shapes), draft.row(), rest.row(), disk.block_size)
  proof adding_front([], draft.row(), disk.block_size)
  proof stored_blocks(draft.row(), disk.block_size)
  proof new_blocks_joined(draft.row(), [Leaf { bytes, is_loose: true }], disk.block_size)
  proof adding_one(draft.row(), Leaf { bytes, is_loose: true }, disk.block_size)
  draft.append(Draft.of_bytes(bytes, disk), edit batch)
  proof adding_piece(draft.row(), rest.row(), disk.block_size)
  proof piece_blocks(draft.row(), rest.row(), disk.block_size)
  draft.append(rest, edit batch)

  spec plan = Plan { height: max(tree.height, 1) }
  proof {
    spec data = new_blocks(draft.row(), disk.block_size)
    spec extra = bytes.size.ceil_div(disk.block_size) + 1
    rebuilding(draft.shapes(), tree.shapes, data, extra, Start { low_roots: 1 }, plan, disk)
    halving_growth(extra, plan.height, max_children(disk.block_size))
    prove plan.suits(draft.shapes(), 0)
    prove draft.most_blocks(plan)
      <= batch.free(disk) - disk.free() + insert_needs(bytes.size, tree.height, disk.block_size)
  }

  edited = draft.finish(edit batch, proof_only(plan))
  disk.apply(batch)
  edited
}

// This works on a full disk, since it writes one block for each that it releases.
pub fn overwrite(edit disk: Disk, tree: Tree, at: Int, bytes: [u8]) -> Tree fails DiskFull {
  proved require are_stored(tree.shapes, disk) and 0 <= at < at + bytes.size <= tree.size()
  proved require tree.is_packed(disk)

  spec sizes = sizes_of(leaves(tree.shapes))
  claim succeeds and disk.free() == (old disk).free()
  claim if succeeds { is_traded(tree.shapes, result.shapes, old disk, disk) }
  claim if succeeds {
    result.sound() == tree.sound()[..at] + bytes + tree.sound()[at + bytes.size..]
  }

  claim if succeeds { result.is_packed(disk) }
  claim disk.data_writes <= old disk.data_writes + blocks_under(sizes, at, at + bytes.size)

  proof stored_are_on(tree.shapes, disk)
  var batch = Batch.new(disk)
  top = overwritten(Run.of_root(tree), at, bytes, disk, edit batch)
  proof stays_packed(top.shapes[0], tree.shapes, disk.block_size)
  disk.apply(batch)
  Tree.new(top.entries[0], top.height, top.shapes)
}

// This works on a full disk. A cut leaves one seam, and at each level of the tree, what's written
// there fits in the blocks that were released before it. So it never fails, as its claim proves.
pub fn cut(edit disk: Disk, tree: Tree, start: Int, end: Int) -> Tree fails DiskFull {
  proved require are_stored(tree.shapes, disk) and 0 <= start <= end <= tree.size()
  proved require tree.is_packed(disk)
  claim succeeds
  claim if succeeds { is_traded(tree.shapes, result.shapes, old disk, disk) }
  claim if succeeds {
    result.sound() == tree.sound()[..start] + tree.sound()[end..]
  }

  claim if succeeds { result.is_packed(disk) }
  claim disk.data_writes <= old disk.data_writes + 2
  claim if start == 0 and end == tree.size() { disk.data_writes == old disk.data_writes }

  proof stored_are_on(tree.shapes, disk)
  var batch = Batch.new(disk)
  var draft = Draft.of_tree(tree, disk, edit batch)
  rest = draft.split_off(end, edit batch)
  proof dividing(leaves(tree.shapes), draft.row(), rest.row(), disk.block_size)
  spec up_to_end = draft.row()
  removed = draft.split_off(start, edit batch)
  proof dividing(up_to_end, draft.row(), removed.row(), disk.block_size)
  proof cutting(
    leaves(tree.shapes),
    up_to_end,
    draft.row(),
    removed.row(),
    rest.row(),
    disk.block_size,
  )
  proof data_blocks_are_leaves(removed.shapes(), disk)
  removed.discard(edit batch)
  proof adding_front([], draft.row(), disk.block_size)
  proof adding_piece(draft.row(), rest.row(), disk.block_size)
  draft.append(rest, edit batch)

  proof if start == 0 and end == tree.size() { shapes.silence_has_no_leaves(draft.shapes()) }
  spec plan = Plan { height: tree.height }
  proof {
    spec data = new_blocks(draft.row(), disk.block_size)
    rebuilding(draft.shapes(), tree.shapes, data, 0, Start {}, plan, disk)
    steady_growth(0, 0, plan.height, Start {}, 1, max_children(disk.block_size))
  }

  edited = draft.finish(edit batch, proof_only(plan))
  disk.apply(batch)
  edited
}

pub fn split(edit disk: Disk, tree: Tree, at: Int) -> (Tree, Tree) {
  proved require are_stored(tree.shapes, disk) and 0 <= at <= tree.size()
  proved require tree.is_packed(disk)
  claim if succeeds {
    is_traded(tree.shapes, result.0.shapes + result.1.shapes, old disk, disk)
  }

  claim if succeeds {
    result.0.sound() == tree.sound()[..at] and result.1.sound() == tree.sound()[at..]
  }

  claim if succeeds { result.0.is_packed(disk) and result.1.is_packed(disk) }
  claim disk.data_writes <= old disk.data_writes + 2
  claim if (old disk).free() >= 2 * tree.height + 3 { succeeds }

  proof stored_are_on(tree.shapes, disk)
  var batch = Batch.new(disk)
  var draft = Draft.of_tree(tree, disk, edit batch)
  rest = draft.split_off(at, edit batch)
  proof dividing(leaves(tree.shapes), draft.row(), rest.row(), disk.block_size)
  proof adding_front([], draft.row(), disk.block_size)
  proof adding_piece([], rest.row(), disk.block_size)

  spec plan = Plan { height: tree.height }
  proof {
    spec (left, right) = (draft.shapes(), rest.shapes())
    spec data = new_blocks(rest.row(), disk.block_size)
    spec width = max_children(disk.block_size)
    stored_blocks(draft.row(), disk.block_size)
    piece_blocks([], rest.row(), disk.block_size)
    two_trees(left, 0, right, data, 0, plan.height, width)
    nodes_are_counted(right, 0, data, plan, width)
    rebuilding(left + right, tree.shapes, data, 1, Start {}, Plan { ..plan, seams: 2 }, disk)
    steady_growth(1, 2, plan.height, Start {}, 2, width)
    prove every level: Size {
      dips(left, level, true, true) <= 1 and dips(right, level, true, true) <= 1
    } by {
      dips_at_ends(left, level, true, false)
      dips_at_ends(right, level, true, true)
    }

    prove every index in 0..right.size {
      identical(right[index], (left + right)[left.size + index])
    }

    prove plan.suits(left, 0) and plan.suits(right, 0)
  }

  halves = (draft.finish(edit batch, proof_only(plan)), rest.finish(edit batch, proof_only(plan)))
  disk.apply(batch)
  halves
}

pub fn join(edit disk: Disk, first: Tree, second: Tree) -> Tree {
  proved require are_stored(first.shapes + second.shapes, disk)
  proved require first.is_packed(disk) and second.is_packed(disk)
  claim if succeeds {
    is_traded(first.shapes + second.shapes, result.shapes, old disk, disk)
  }

  claim if succeeds { result.sound() == first.sound() + second.sound() }
  claim if succeeds { result.is_packed(disk) }
  claim disk.data_writes <= old disk.data_writes + 1
  claim if (old disk).free() >= max(first.height, second.height) + 2 { succeeds }

  proof stored_are_on(first.shapes, disk)
  proof stored_are_on(second.shapes, disk)
  var batch = Batch.new(disk)
  var draft = Draft.of_tree(first, disk, edit batch)
  proof adding_packed([], draft.row(), disk.block_size)
  proof adding_packed(draft.row(), leaves(second.shapes), disk.block_size)
  proof stored_blocks(draft.row(), disk.block_size)
  proof piece_blocks(draft.row(), leaves(second.shapes), disk.block_size)
  draft.append(Draft.of_tree(second, disk, edit batch), edit batch)

  spec plan = Plan { height: max(first.height, second.height) }
  proof {
    spec data = new_blocks(draft.row(), disk.block_size)
    spec start = Start { roots: 2, low_roots: 1 }
    rebuilding(draft.shapes(), first.shapes + second.shapes, data, 0, start, plan, disk)
    steady_growth(0, 1, plan.height, start, 1, max_children(disk.block_size))
  }

  joined = draft.finish(edit batch, proof_only(plan))
  disk.apply(batch)
  joined
}

// Swaps the bytes from `start` up to `middle` with those from `middle` up to `end`. Every move is
// such a swap, of the range with the bytes that it passes over.
pub fn swap_ranges(edit disk: Disk, tree: Tree, start: Int, middle: Int, end: Int) -> Tree {
  proved require are_stored(tree.shapes, disk) and 0 <= start <= middle <= end <= tree.size()
  proved require tree.is_packed(disk)

  spec was = tree.sound()
  claim if succeeds { is_traded(tree.shapes, result.shapes, old disk, disk) }
  claim if succeeds {
    result.sound() == was[..start] + was[middle..end] + was[start..middle] + was[end..]
  }

  claim if succeeds { result.is_packed(disk) }
  claim disk.data_writes <= old disk.data_writes + 6
  claim if (old disk).free() >= 3 * tree.height + 6 { succeeds }

  proof stored_are_on(tree.shapes, disk)
  var batch = Batch.new(disk)
  var draft = Draft.of_tree(tree, disk, edit batch)
  rest = draft.split_off(end, edit batch)
  proof dividing(leaves(tree.shapes), draft.row(), rest.row(), disk.block_size)
  spec up_to_end = draft.row()
  second = draft.split_off(middle, edit batch)
  proof dividing(up_to_end, draft.row(), second.row(), disk.block_size)
  spec up_to_middle = draft.row()
  first = draft.split_off(start, edit batch)
  proof dividing(up_to_middle, draft.row(), first.row(), disk.block_size)
  proof adding_front([], draft.row(), disk.block_size)
  proof stored_blocks(draft.row(), disk.block_size)
  proof adding_piece(draft.row(), second.row(), disk.block_size)
  proof piece_blocks(draft.row(), second.row(), disk.block_size)
  draft.append(second, edit batch)
  proof adding_piece(draft.row(), first.row(), disk.block_size)
  proof piece_blocks(draft.row(), first.row(), disk.block_size)
  draft.append(first, edit batch)
  proof adding_piece(draft.row(), rest.row(), disk.block_size)
  proof piece_blocks(draft.row(), rest.row(), disk.block_size)
  draft.append(rest, edit batch)

  spec plan = Plan { height: tree.height, seams: 3 }
  proof {
    spec data = new_blocks(draft.row(), disk.block_size)
    rebuilding(draft.shapes(), tree.shapes, data, 3, Start {}, plan, disk)
    steady_growth(3, 3, plan.height, Start {}, 3, max_children(disk.block_size))
  }

  edited = draft.finish(edit batch, proof_only(plan))
  disk.apply(batch)
  edited
}
