// Takes trees apart into runs of whole subtrees, and builds a balanced tree from such runs.
//
// An edit opens just the nodes near the places that it changes. The subtrees between those places
// go into the new tree as they are, without being read.

part proofs/runs

import ./disk { Batch, BlockSize, Cell, Disk }
import ./tree { Entry, Tree }
import ./proofs/dips { dips, dips_joined, dips_of_run, ends_high }
import ./proofs/shapes {
  Shape, are_kept, are_on, around, count, describes, is_balanced, joined, joined_three, leaves,
  one_more, opened, replaced, sound_of_one, total_size,
}
import ./proofs/space {
  Plan, is_raised, most_nodes, opening_beside, parents_are_counted, raising, raising_run, skipping,
  tops,
}

// Neighboring subtrees of one height that have no parent yet. Their nodes are all at least half
// full, so a root can't be one of them if they're given to `build`.
pub type Run {
  pub readonly height: Size,
  pub readonly size: Size = 0,
  pub readonly entries: List<Entry> = [],
  pub readonly shapes: ProofOnly<List<Shape>> = proof_only([]),
}
  claim describes(@shapes, @entries, @height) and @size == total_size(@shapes)

pub fn Run.empty(height: Size) -> Run { Run { height } }

pub fn Run.of_block(entry: Entry, shape: ProofOnly<Shape>) -> Run {
  proved require describes([shape], [entry], 0)
  claim identical(result.shapes, [shape])

  Run { height: 0, size: entry.size, entries: [entry], shapes: proof_only([shape]) }
}

// Returns a run of just a tree's root, or an empty one if it has none.
pub fn Run.of_root(whole: Tree) -> Run {
  claim identical(result.shapes, whole.shapes) and result.height == whole.height

  root = whole.root else return Run.empty(0)
  Run { height: whole.height, size: root.size, entries: [root], shapes: whole.shapes }
}

// Releases a node, and returns its children.
pub fn Run.under(
  node: Entry,
  height: Size,
  disk: Disk,
  edit batch: Batch,
  shape: ProofOnly<Shape>,
) -> Run {
  require height > 0
  proved require describes([shape], [node], height) and shape.is_on(disk)
  proved require are_kept([shape], batch, disk)
  claim identical(result.shapes, shape.children) and result.height == height - 1
  claim is_balanced([shape], shape.children, old batch, batch, disk)

  batch.release(disk, node.block)
  entries = tree.decode_node(disk.bytes_of(node.block))
  Run { height: height - 1, size: node.size, entries, shapes: proof_only(shape.children) }
}

// Removes and returns the subtrees from `index` on.
pub fn Run.split_off(edit self, index: Int) -> Run {
  require 0 <= index <= @entries.size
  claim identical(@shapes, (old @shapes)[..index]) and @height == old @height
  claim identical(result.shapes, (old @shapes)[index..]) and result.height == @height

  entries = @entries.split_off(index)
  size = entries.sum(entry => entry.size)
  proof sizes_agree(@shapes[index..], entries, @height)
  rest = Run { height: @height, size, entries, shapes: proof_only(@shapes[index..]) }
  @size -= size
  @shapes = proof_only(@shapes[..index])
  rest
}

pub fn Run.push(edit self, entry: Entry, shape: ProofOnly<Shape>) {
  proved require describes([shape], [entry], @height)
  claim identical(@shapes, old @shapes + [shape]) and @height == old @height

  @entries.push(entry)
  @size += entry.size
  @shapes = proof_only(@shapes + [shape])
}

pub fn Run.pop(edit self) -> Entry {
  claim old @shapes.size > 0 and describes([(old @shapes)[@shapes.size]], [result], @height)
  claim identical(@shapes, (old @shapes)[..old @shapes.size - 1]) and @height == old @height

  last = @entries.pop() else panic("the run has a subtree")
  @size -= last.size
  @shapes = proof_only(@shapes[..@entries.size])
  last
}

// Replaces one node with its children. Returns the runs that result, none of which is empty.
pub fn Run.open(take self, index: Int, disk: Disk, edit batch: Batch) -> List<Run> {
  require 0 <= index < @entries.size and @height > 0
  proved require are_on(@shapes, disk) and are_kept(@shapes, batch, disk)
  claim identical(shapes_of(result), opened(@shapes, index))
  claim leaves(shapes_of(result)) == leaves(@shapes)
  claim is_balanced(@shapes, shapes_of(result), old batch, batch, disk)
  claim every run in result {
    not run.entries.is_empty() and run.height >= @height - 1 and are_on(run.shapes, disk)
  }

  claim batch.free(disk) == (old batch).free(disk) + 1

  spec all = @shapes
  proof {
    prove identical(all, all[..index] + [all[index]] + all[index + 1..])
    joined_three(all[..index], [all[index]], all[index + 1..])
    joined_three(all[..index], all[index].children, all[index + 1..])
    sound_of_one(all[index])
  }

  after = @split_off(index + 1)
  children = Run.under(@pop(), @height, disk, edit batch, proof_only(all[index]))
  var runs: List<Run> = [self, children, after]
  prove identical(shapes_of(runs), opened(all, index))
  proof filter_flat_map(runs, run => not run.entries.is_empty(), run => run.shapes)
  runs.retain(run => not run.entries.is_empty())
  runs
}

// Releases every block of the subtrees.
pub fn Run.release(self, disk: Disk, edit batch: Batch) {
  proved require are_on(@shapes, disk) and are_kept(@shapes, batch, disk)
  claim is_balanced(@shapes, [], old batch, batch, disk)

  for done, top in @entries {
    invariant is_balanced(@shapes[..done], [], old batch, batch, disk)

    tree.release(disk, top.block, @height, edit batch, proof_only(@shapes[done]))
  }
}

// Builds the tree that has these subtrees in this order. It works upward a level at a time, so each
// new node is written once, and none has to be read back before it's on the disk.
pub fn build(
  take runs: List<Run>,
  disk: Disk,
  edit batch: Batch,
  plan: ProofOnly<Plan> = space.no_plan(),
) -> Tree {
  proved require are_kept(shapes_of(runs), batch, disk) and are_old_above(runs, 0, disk)
  claim if succeeds { leaves(result.shapes) == leaves(shapes_of(runs)) }
  claim if succeeds {
    is_balanced(shapes_of(runs), result.shapes, old batch, batch, disk)
  }

  claim if succeeds { batch.data_writes() == (old batch).data_writes() }

  spec width = tree.max_children(disk.block_size)
  spec spare = (old batch).free(disk) - most_nodes(shapes_of(old runs), 0, 0, plan, width)
  spec has_room = plan.suits(shapes_of(old runs), 0) and spare >= 0
  claim if has_room { succeeds and batch.free(disk) >= spare }

  spec given = shapes_of(runs)
  spec var level = 0
  fewest = tree.min_children(disk.block_size)
  loop {
    invariant leaves(shapes_of(runs)) == leaves(given) and are_old_above(runs, level, disk)
    invariant is_balanced(given, shapes_of(runs), old batch, batch, disk)
    invariant if has_room {
      plan.suits(shapes_of(runs), level)
        and batch.free(disk) >= spare + most_nodes(shapes_of(runs), level, 0, plan, width)
    }

    proof if has_room {
      space.nodes_are_counted(shapes_of(runs), level, 0, plan, width)
    }

    runs = joined_by_height(runs, disk, proof_only(level))
    lowest = runs.min_by(run => run.height)?.height else return Tree.empty()
    if runs is [only] and only.entries is [root] {
      prove identical(shapes_of(runs), only.shapes)
      return Tree.new(root, lowest, only.shapes)
    }

    prove are_old_above(runs, lowest, disk)
    spec all = shapes_of(runs)
    proof if has_room {
      heights_of_runs(runs, 0, max(plan.height, level))
      skipping(all, level, lowest, plan, width)
    }

    short = runs.find_where(run => run.height == lowest and run.entries.size < fewest)
    if runs.size > 1 and short is some(at) {
      open_neighbor(edit runs, at, disk, edit batch, plan)
      spec level = lowest
    } else {
      spec parents = parents_for(runs, lowest, width)
      proof if has_room {
        parents_are_allowed(runs, lowest, plan, width)
        parents_are_counted(all, lowest, parents, plan, width)
      }

      raise(edit runs, lowest, disk, edit batch)
      proof if has_room {
        heights_of_runs(runs, lowest + 1, max(plan.height, lowest + 1))
        raising(shapes_of(runs), all, lowest, parents, plan, width)
      }

      spec level = lowest + 1
    }
  }
}

fn joined_by_height(take runs: List<Run>, disk: Disk, level: ProofOnly<Int>) -> List<Run> {
  proved require are_old_above(runs, level, disk)
  claim identical(shapes_of(result), shapes_of(runs)) and are_old_above(result, level, disk)
  claim every at in 1..result.size { result[at - 1].height != result[at].height }

  var merged = List<Run>()
  for done, run in take runs {
    invariant identical(shapes_of(merged), shapes_of((old runs)[..done]))
    invariant are_old_above(merged, level, disk)
    invariant every at in 1..merged.size { merged[at - 1].height != merged[at].height }

    proof around(old runs, done, each => each.shapes)
    if edit merged.last() is some(last) and last.height == run.height {
      last.size += run.size
      last.entries.extend(run.entries)
      last.shapes = proof_only(last.shapes + run.shapes)
    } else {
      merged.push(run)
    }
  }

  merged
}

// Opens the node next to a run that's too short to fill half a node, so that the run can grow.
fn open_neighbor(
  edit runs: List<Run>,
  short: Int,
  disk: Disk,
  edit batch: Batch,
  plan: ProofOnly<Plan>,
) {
  require 0 <= short < runs.size and runs.size > 1
  proved require every at in 1..runs.size { runs[at - 1].height != runs[at].height }
  proved require are_kept(shapes_of(runs), batch, disk)
    and are_old_above(runs, runs[short].height, disk)
  claim leaves(shapes_of(runs)) == leaves(shapes_of(old runs))
  claim is_balanced(shapes_of(old runs), shapes_of(runs), old batch, batch, disk)
  claim are_old_above(runs, (old runs)[short].height, disk)

  spec width = tree.max_children(disk.block_size)
  spec lowest = (old runs)[short].height
  claim if plan.suits(shapes_of(old runs), lowest) {
    plan.suits(shapes_of(runs), lowest)
      and batch.free(disk) - most_nodes(shapes_of(runs), lowest, 0, plan, width)
        >= (old batch).free(disk) - most_nodes(shapes_of(old runs), lowest, 0, plan, width)
  }

  (at, index) = if short > 0 { (short - 1, runs[short - 1].entries.size - 1) } else { (1, 0) }
  proof around(runs, at, run => run.shapes)
  proof tree.children_fit(runs[at].shapes[index], disk)
  pieces = runs.remove(at).open(index, disk, edit batch)
  proof replaced(old runs, at, pieces, run => run.shapes)
  spec wanted = (old runs)[..at] + pieces + (old runs)[at + 1..]
  runs.replace_range(at, at, pieces)
  prove identical(runs, wanted)
  proof {
    spec (left, own, right) =
      (shapes_of((old runs)[..at]), (old runs)[at].shapes, shapes_of((old runs)[at + 1..]))
    shapes.opened_within(left, own, right, index)
    neighbors(old runs, if short > 0 { at } else { 0 })
    if plan.suits(shapes_of(old runs), lowest) {
      opening_beside(shapes_of(old runs), left.size + index, lowest, plan, width)
    }
  }
}

// Gives parents to all the subtrees of the lowest height.
fn raise(edit runs: List<Run>, lowest: Size, disk: Disk, edit batch: Batch) {
  proved require batch.is_for(disk) and are_old_above(runs, lowest, disk)
  proved require every run in runs { run.height != lowest or run.entries.size >= 2 }
  claim if succeeds { leaves(shapes_of(runs)) == leaves(shapes_of(old runs)) }
  claim if succeeds {
    is_balanced(shapes_of(old runs), shapes_of(runs), old batch, batch, disk)
  }

  claim if succeeds { are_old_above(runs, lowest + 1, disk) }
  claim if succeeds { batch.data_writes() == (old batch).data_writes() }

  spec width = tree.max_children(disk.block_size)
  spec parents = parents_for(old runs, lowest, width)
  claim if (old batch).free(disk) >= parents { succeeds }
  claim if succeeds { batch.free(disk) == (old batch).free(disk) - parents }
  claim if succeeds {
    is_raised(shapes_of(runs), shapes_of(old runs), lowest, parents)
  }

  claim if succeeds {
    runs.size == old runs.size
      and every at in 0..runs.size { runs[at].height == max((old runs)[at].height, lowest + 1) }
  }

  for at in 0..runs.size {
    invariant is_balanced(shapes_of(old runs), shapes_of(runs), old batch, batch, disk)
    invariant are_old_above(runs[..at], lowest + 1, disk)

    invariant batch.free(disk)
      == (old batch).free(disk) - parents_for((old runs)[..at], lowest, width)
    invariant is_raised(
      shapes_of(runs),
      shapes_of(old runs),
      lowest,
      parents_for((old runs)[..at], lowest, width),
    )

    prove identical(runs[at], (old runs)[at])
    proof parents_so_far(old runs, at, lowest, width)
    if runs[at].height == lowest {
      spec before = runs
      runs[at] = write_parents(runs[at], disk, edit batch)
      prove identical(runs, before[..at] + [runs[at]] + before[at + 1..])
      proof around(before, at, run => run.shapes)
      proof replaced(before, at, [runs[at]], run => run.shapes)
      proof raising_run(
        shapes_of(before[..at]),
        before[at].shapes,
        runs[at].shapes,
        shapes_of(before[at + 1..]),
        lowest,
      )
    }
  }
}

// Shares a run's subtrees evenly among as few new nodes as will hold them.
fn write_parents(run: Run, disk: Disk, edit batch: Batch) -> Run {
  proved require batch.is_for(disk)
  proved require run.entries.size >= 2
  claim if succeeds {
    result.height == run.height + 1 and leaves(result.shapes) == leaves(run.shapes)
  }

  claim if succeeds {
    is_balanced(run.shapes, result.shapes, old batch, batch, disk)
  }

  claim if succeeds { batch.data_writes() == (old batch).data_writes() }

  spec needed = run.entries.size.ceil_div(tree.max_children(disk.block_size))
  claim if (old batch).free(disk) >= needed { succeeds }
  claim if succeeds {
    result.shapes.size == needed and batch.free(disk) == (old batch).free(disk) - needed
  }

  children = run.entries.size
  nodes = children.ceil_div(tree.max_children(disk.block_size))
  var parents = Run.empty(run.height + 1), start = 0
  for index in 0..nodes {
    invariant start == share_start(children, nodes, index) and 0 <= start <= children
    invariant parents.height == run.height + 1
      and leaves(parents.shapes) == leaves(run.shapes[..start])
    invariant is_balanced(run.shapes[..start], parents.shapes, old batch, batch, disk)
    invariant parents.shapes.size == index and batch.free(disk) == (old batch).free(disk) - index

    end = share_start(children, nodes, index + 1)
    spec before = parents.shapes
    parents.push_node(run.entries[start..end], disk, edit batch, proof_only(run.shapes[start..end]))
    prove identical(run.shapes[..end], run.shapes[..start] + run.shapes[start..end])
    start = end
  }

  parents
}

// Writes a node that has these children, and adds it to the run.
pub fn Run.push_node(
  edit self,
  children: [Entry],
  disk: Disk,
  edit batch: Batch,
  below: ProofOnly<List<Shape>>,
) {
  proved require batch.is_for(disk)
    and children.size >= 2
    and describes(below, children, @height - 1)
  claim @height == old @height
  claim if succeeds { leaves(@shapes) == leaves(old @shapes) + leaves(below) }
  claim if succeeds {
    is_balanced(old @shapes + below, @shapes, old batch, batch, disk)
  }

  claim if succeeds { batch.data_writes() == (old batch).data_writes() }
  claim succeeds == ((old batch).free(disk) > 0)
  claim if succeeds {
    @shapes.size == old @shapes.size + 1 and batch.free(disk) == (old batch).free(disk) - 1
  }

  claim if succeeds {
    @shapes.last() is some(last)
      and identical(@shapes, old @shapes + [last])
      and identical(last.children, below)
  }

  var node = disk.new_buffer()
  tree.encode_node(children, edit node)
  spec bytes = disk.padded(node)
  block = batch.write(disk, :tree_node, node)
  spec shape = Shape.node(block, bytes, children, below)
  proof { sound_of_one(shape) }

  @push(Entry { block, size: children.sum(child => child.size) }, proof_only(shape))
}

// Returns the first child of node number `index`. The first nodes take any that are left over.
fn share_start(children: Int, nodes: Int, index: Int) -> Int {
  children / nodes * index + min(index, children % nodes)
}
