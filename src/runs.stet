// Takes trees apart into runs of whole subtrees, and builds a balanced tree from such runs.
//
// An edit opens just the nodes near the places that it changes. The subtrees between those places
// go into the new tree as they are, without being read.
import ./disk { Batch, BlockSize, Disk }
import ./tree { Entry, Tree }

// Neighboring subtrees of one height that have no parent yet. Their nodes are all at least half
// full, so a root can't be one of them.
pub type Run {
  pub readonly height: Size,
  pub readonly size: Size,
  pub readonly entries: List<Entry>,
}

pub fn Run.new(height: Size, take entries: List<Entry>) -> Run {
  Run { height, size: entries.sum(entry => entry.size), entries }
}

// Releases a node, and returns its children.
pub fn Run.under(node: Entry, height: Size, disk: Disk, edit batch: Batch) -> Run {
  require height > 0

  batch.release(disk, node.block)
  Run { height: height - 1, size: node.size, entries: tree.decode_node(disk.bytes_of(node.block)) }
}

// Removes and returns the subtrees from `index` on.
pub fn Run.split_off(edit self, index: Int) -> Run {
  rest = Run.new(@height, @entries.split_off(index))
  @size -= rest.size
  rest
}

pub fn Run.push(edit self, entry: Entry) {
  @entries.push(entry)
  @size += entry.size
}

pub fn Run.pop(edit self) -> Entry {
  last = @entries.pop() else panic("the run has a subtree")
  @size -= last.size
  last
}

// Replaces one node with its children. Returns the runs that result, none of which is empty.
pub fn Run.open(take self, index: Int, disk: Disk, edit batch: Batch) -> List<Run> {
  after = @split_off(index + 1)
  children = Run.under(@pop(), @height, disk, edit batch)
  var runs: List<Run> = [self, children, after]
  runs.retain(run => not run.entries.is_empty())
  runs
}

// Builds the tree that has these subtrees in this order. It works upward a level at a time, so each
// new node is written once, and none has to be read back before it's on the disk.
pub fn build(take runs: List<Run>, disk: Disk, edit batch: Batch) -> Tree {
  fewest = tree.min_children(disk.block_size)
  loop {
    runs = joined_by_height(runs)
    lowest = runs.min_by(run => run.height)?.height else return Tree {}
    if runs is [only] and only.entries is [root] { return Tree { root, height: lowest } }

    short = runs.find_where(run => run.height == lowest and run.entries.size < fewest)
    if runs.size > 1 and short is some(at) {
      open_neighbor(edit runs, at, disk, edit batch)
    } else {
      for edit run in runs {
        if run.height == lowest { run = write_parents(run, disk, edit batch) }
      }
    }
  }
}

fn joined_by_height(take runs: List<Run>) -> List<Run> {
  var joined = List<Run>()
  for run in take runs {
    if edit joined.last() is some(last) and last.height == run.height {
      last.size += run.size
      last.entries.extend(run.entries)
    } else {
      joined.push(run)
    }
  }

  joined
}

// Opens the node next to a run that's too short to fill half a node, so that the run can grow.
fn open_neighbor(edit runs: List<Run>, short: Int, disk: Disk, edit batch: Batch) {
  (at, index) = if short > 0 { (short - 1, runs[short - 1].entries.size - 1) } else { (1, 0) }
  opened = runs.remove(at).open(index, disk, edit batch)
  runs.replace_range(at, at, opened)
}

// Shares a run's subtrees evenly among as few new nodes as will hold them.
fn write_parents(run: Run, disk: Disk, edit batch: Batch) -> Run {
  children = run.entries.size
  nodes = children.ceil_div(tree.max_children(disk.block_size))
  parents = List.filled_by(nodes, index => {
    share =
      run.entries[share_start(children, nodes, index)..share_start(children, nodes, index + 1)]
    var node = disk.new_buffer()
    tree.encode_node(share, edit node)
    Entry { block: batch.write(disk, :tree_node, node), size: share.sum(child => child.size) }
  })

  Run { height: run.height + 1, size: run.size, entries: parents }
}

// Returns the first child of node number `index`. The first nodes take any that are left over.
fn share_start(children: Int, nodes: Int, index: Int) -> Int {
  children / nodes * index + min(index, children % nodes)
}

// The shares take every child once. Each fits in a node, and fills at least half of it unless the
// whole run is shorter than that, which only a root's can be.
pub proof fn shares_fit(block_size: BlockSize, children: Size, index: Size) {
  spec nodes = children.ceil_div(tree.max_children(block_size))

  require index < nodes

  spec share = share_start(children, nodes, index + 1) - share_start(children, nodes, index)
  claim share_start(children, nodes, 0) == 0 and share_start(children, nodes, nodes) == children
  claim 4 + 12 * share <= block_size
  claim share >= min(children, tree.min_children(block_size))
}
