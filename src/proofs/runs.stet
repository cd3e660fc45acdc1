// What the proofs know of runs. None of this is built into a program.

part of runs

pub spec fn shapes_of(runs: [Run]) -> [Shape] { runs.flat_map(run => run.shapes) }

// Whether no run is empty or below this level, and those above it can be read from the disk.
pub spec fn are_old_above(runs: [Run], level: Int, disk: Disk) -> Bool {
  every run in runs {
    run.shapes.size > 0
      and (run.height == level or (run.height > level and are_on(run.shapes, disk)))
  }
}

// The shares take every child once. Each fits in a node, and fills at least half of it unless the
// whole run is shorter than that, which only a root's can be.
pub proof fn shares_fit(block_size: BlockSize, children: Size, index: Size) {
  spec nodes = children.ceil_div(tree.max_children(block_size))

  require index < nodes

  spec share = share_start(children, nodes, index + 1) - share_start(children, nodes, index)
  claim share_start(children, nodes, 0) == 0 and share_start(children, nodes, nodes) == children
  claim 4 + 12 * share <= block_size
  claim share >= min(children, tree.min_children(block_size))
}

proof fn sizes_agree(shapes: [Shape], entries: [Entry], height: Int) {
  require describes(shapes, entries, height)
  claim total_size(shapes) == entries.sum(entry => entry.size)
}

// How many parents the lowest runs get.
spec fn parents_for(runs: [Run], lowest: Int, width: Int) -> Int {
  require width > 0
  claim result >= 0

  runs.sum(run => if run.height == lowest { run.entries.size.ceil_div(width) } else { 0 })
}

proof fn parents_so_far(runs: [Run], at: Int, lowest: Int, width: Int) {
  require 0 <= at < runs.size and width > 0

  spec own = if runs[at].height == lowest { runs[at].entries.size.ceil_div(width) } else { 0 }
  claim parents_for(runs[..at + 1], lowest, width) == parents_for(runs[..at], lowest, width) + own
  claim parents_for(runs[..at + 1], lowest, width) <= parents_for(runs, lowest, width)
}

pub proof fn heights_of_runs(runs: [Run], low: Int, high: Int) {
  require every run in runs { run.shapes.size > 0 }
  claim (every run in runs { low <= run.height <= high })
    == every shape in shapes_of(runs) { low <= shape.height <= high }

  if runs.last() is some(last) {
    spec front = runs[..runs.size - 1]
    heights_of_runs(front, low, high)
  }
}

// Where one run ends and the next begins.
proof fn neighbors(runs: [Run], at: Int) {
  require 0 <= at < runs.size - 1 and runs[at].shapes.size > 0 and runs[at + 1].shapes.size > 0

  spec next = shapes_of(runs[..at + 1]).size
  claim next == shapes_of(runs[..at]).size + runs[at].shapes.size and next < shapes_of(runs).size
  claim shapes_of(runs)[next - 1].height == runs[at].height
  claim shapes_of(runs)[next].height == runs[at + 1].height

  around(runs, at + 1, run => run.shapes)
}

// Each of the lowest runs is a dip, and has at most one parent that's not full.
proof fn parents_by_dips(runs: [Run], lowest: Int, width: Int) {
  require width >= 3, every run in runs { run.shapes.size > 0 and run.height >= lowest }
  require every at in 1..runs.size { runs[at - 1].height != runs[at].height }

  spec all = shapes_of(runs)
  claim parents_for(runs, lowest, width) * width
    <= tops(all, lowest) + (width - 1) * dips(all, lowest, true, true)
  claim ends_high(all, lowest, true) == (runs.last() is not some(last) or last.height > lowest)

  if runs.last() is some(last) {
    spec front = runs[..runs.size - 1]
    parents_by_dips(front, lowest, width)
    parents_so_far(runs, runs.size - 1, lowest, width)
    dips_joined(shapes_of(front), last.shapes, lowest, true, true)
    dips_of_run(last.shapes, last.height, lowest, ends_high(shapes_of(front), lowest, true), true)
    space.tops_within(shapes_of(front), last.shapes, [], last.height, lowest)
  }
}

proof fn parents_are_allowed(runs: [Run], lowest: Size, plan: Plan, width: Int) {
  require width >= 3,
    every run in runs {
      run.shapes.size > 0 and lowest <= run.height <= max(plan.height, lowest)
    }

  require every at in 1..runs.size { runs[at - 1].height != runs[at].height }
  require plan.suits(shapes_of(runs), lowest)
    and (runs.size > 1 or (runs.size == 1 and runs[0].entries.size > 1))
  claim plan.allows(shapes_of(runs), lowest, parents_for(runs, lowest, width), width)

  parents_by_dips(runs, lowest, width)
  if lowest >= plan.height { prove identical(shapes_of(runs), runs[0].shapes) }
}
