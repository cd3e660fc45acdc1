import random { Rng }
import ./disk as disks

// Returns a tree of full blocks that has then had some moves, which leave blocks and nodes of all
// sizes.
fn worn_tree(edit disk: Disk, edit rng: Rng, blocks: Int, moves: Int) -> Tree {
  var worn = insert(edit disk, Tree {}, 0, rng.bytes(blocks * disk.block_size))
  for _ in 0..moves {
    at = some_positions(edit rng, worn)
    worn = swap_ranges(edit disk, worn, at[0], at[1], at[2])
  }

  worn
}

fn some_positions(edit rng: Rng, tree: Tree) -> List<Int> {
  List.filled_by(3, _ => rng.below(tree.size() + 1)).sorted()
}

type Edit = insert | swap | split | join

fn make_edit(edit disk: Disk, kind: Edit, trees: [Tree], at: [Int]) fails DiskFull {
  match kind {
    :insert => _ = insert(edit disk, trees[0], at[1], List.filled(at[0] / 4 + 1, u8(1)))
    :swap => _ = swap_ranges(edit disk, trees[0], at[0], at[1], at[2])
    :split => _ = split(edit disk, trees[0], at[1])
    :join => _ = join(edit disk, trees[0], trees[1])
  }
}

test "an edit only needs the free blocks that it keeps, and a move one more" (seed: Int) {
  var rng = random.new(seed), disk = Disk.new(10_000, [40, 52, 64, 128][rng.below(4)])
  trees = List.filled_by(2, _ => {
    (blocks, moves) = (1 + rng.below(60), rng.below(30))
    worn_tree(edit disk, edit rng, blocks, moves)
  })

  for kind in Edit.all {
    at = some_positions(edit rng, trees[0])
    var roomy = copy disk, tight = copy disk
    make_edit(edit roomy, kind, trees, at)
    growth = max(roomy.used_blocks() - disk.used_blocks(), 0)
    if growth > 0 {
      _ = disks.leave_free(edit tight, growth - 1)
      expect make_edit(edit tight, kind, trees, at) fails DiskFull {}
    }

    _ = disks.leave_free(edit tight, if kind == :swap { growth + 1 } else { growth })
    expect make_edit(edit tight, kind, trees, at) succeeds
  }
}
