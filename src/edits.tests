import random { Rng }
import ./audit
import ./disk as disks

// Returns a tree of full blocks that has then had some moves, which leave blocks and nodes of all
// sizes.
fn worn_tree(edit disk: Disk, edit rng: Rng, blocks: Int, moves: Int) -> Tree {
  var worn = insert(edit disk, Tree.empty(), 0, rng.bytes(blocks * disk.block_size))
  for _ in 0..moves {
    at = some_positions(edit rng, worn)
    worn = swap_ranges(edit disk, worn, at[0], at[1], at[2])
  }

  worn
}

fn some_positions(edit rng: Rng, tree: Tree) -> List<Int> {
  List.filled_by(3, _ => rng.below(tree.size() + 1)).sorted()
}

type Edit = insert | swap | split | join

fn make_edit(edit disk: Disk, kind: Edit, trees: [Tree], at: [Int]) fails DiskFull {
  match kind {
    :insert => _ = insert(edit disk, trees[0], at[1], List.filled(at[0] / 4 + 1, u8(1)))
    :swap => _ = swap_ranges(edit disk, trees[0], at[0], at[1], at[2])
    :split => _ = split(edit disk, trees[0], at[1])
    :join => _ = join(edit disk, trees[0], trees[1])
  }
}

test "an edit only needs the free blocks that it keeps, and a move one more" (seed: Int) {
  var rng = random.new(seed), disk = Disk.new(10_000, [40, 52, 64, 128][rng.below(4)])
  trees = List.filled_by(2, _ => {
    (blocks, moves) = (1 + rng.below(60), rng.below(30))
    worn_tree(edit disk, edit rng, blocks, moves)
  })

  for kind in Edit.all {
    at = some_positions(edit rng, trees[0])
    var roomy = copy disk, tight = copy disk
    make_edit(edit roomy, kind, trees, at)
    growth = max(roomy.used_blocks() - disk.used_blocks(), 0)
    if growth > 0 {
      _ = disks.leave_free(edit tight, growth - 1)
      expect make_edit(edit tight, kind, trees, at) fails DiskFull {}
    }

    _ = disks.leave_free(edit tight, if kind == :swap { growth + 1 } else { growth })
    expect make_edit(edit tight, kind, trees, at) succeeds
  }
}

// Often at or beside the edge of a node of any height, since a cut there opens the most nodes.
fn some_edge(edit rng: Rng, disk: Disk, recording: Tree) -> Int {
  var entry = recording.root else return 0, start = 0
  for _ in 0..rng.below(recording.height + 1) {
    children = audit.children_of(disk, entry.block)
    index = rng.below(children.size)
    start += children[..index].sum(child => child.size)
    entry = children[index]
  }

  nudge = [0, 1, disk.block_size, rng.below(entry.size)][rng.below(4)]
  (start + if rng.chance(0.5) { nudge } else { -nudge }).clamp(0, recording.size())
}

test "cuts work on a full disk, with large blocks and with tall trees" {
  // Some of these fill every node, and some are one block past that.
  (block_size, blocks) =
    each((40, 2187), (40, 2188), (64, 3125), (128, 3000), (512, 1765), (4096, 1023))
  moves = each(0, 150)
  var rng = random.new(blocks + moves), disk = Disk.new(4 * blocks, block_size), hidden = 0
  var recording = worn_tree(edit disk, edit rng, blocks, moves)
  var plain = recording.bytes(disk, 0, recording.size())
  for round in 0..400 {
    at = some_edge(edit rng, disk, recording)
    length = if round % 100 == 99 {
      (at - some_edge(edit rng, disk, recording)).abs()
    } else {
      rng.below([3, block_size, 4 * block_size][rng.below(3)])
    }

    start = if rng.chance(0.5) { at } else { max(at - length, 0) }
    end = min(start + length, plain.size)
    hidden += disks.leave_free(edit disk, 0)
    recording = cut(edit disk, recording, start, end)
    plain.remove_range(start, end)
    if round % 100 == 98 {
      contents = audit.contents_of(disk, recording)
      expect contents.bytes == plain and Set.of(contents.blocks).size == disk.used_blocks() - hidden
    }
  }

  hidden += disks.leave_free(edit disk, 0)
  expect cut(edit disk, recording, 0, plain.size).root is none
  expect disk.used_blocks() == hidden
}

test "a cut to the edge of any block works on a full disk" (seed: Int) {
  var rng = random.new(seed), disk = Disk.new(200, [40, 52, 64][rng.below(3)])
  (blocks, moves) = (1 + rng.below(28), rng.below(8))
  recording = worn_tree(edit disk, edit rng, blocks, moves)
  _ = disks.leave_free(edit disk, 0)

  // Each block's first byte, its second and its last.
  var places = List<Int>(), start = 0
  for size in audit.contents_of(disk, recording).sizes {
    places.extend([start, start + 1, start + size - 1])
    start += size
  }

  at = places[rng.below(places.size)]
  for other in places + [start] {
    var full = copy disk
    left = cut(edit full, recording, min(at, other), max(at, other))
    expect left.size() == start - (at - other).abs()
  }
}
