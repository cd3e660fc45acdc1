// A recording in the middle of an edit.
//
// Every edit opens recordings as drafts, splits and appends those, and then finishes them as trees.
// No block is written until the finish, so each is written once, whatever the edit did.
//
// In a finished tree, no two neighboring data blocks would fit in one. That can only stop being
// true where a block has shrunk or has a new neighbor. So a draft opens the tree down to the blocks
// on both sides of each such place, and the finish merges those that fit.
import ./disk { Batch, Disk }
import ./packer { Packer }
import ./runs { Run }
import ./tree { Entry, Tree }

pub type Draft { disk: read Disk, parts: List<Part>, size: Size }

// Loose bytes have no block yet. They're new, or they're from a block that was split. No part is
// empty.
type Part = stored(Run) | loose([u8])

fn Part.size(self) -> Size {
  match self {
    :stored(run) => run.size
    :loose(bytes) => bytes.size
  }
}

pub fn Draft.of_tree(tree: Tree, disk: Disk, edit batch: Batch) -> Draft {
  root = tree.root else return Draft { disk, parts: [], size: 0 }
  run = if tree.height == 0 {
    Run.new(0, [root])
  } else {
    Run.under(root, tree.height, disk, edit batch)
  }

  Draft { disk, parts: [:stored(run)], size: root.size }
}

pub fn Draft.of_bytes(bytes: [u8], disk: Disk) -> Draft {
  Draft { disk, parts: if bytes.is_empty() { [] } else { [:loose(bytes)] }, size: bytes.size }
}

// Where a byte is: in which part and which of its subtrees, and which bytes of the draft that
// subtree holds. Loose bytes count as one data block.
data Spot { part: Size, index: Size, start: Size, end: Size }

fn Draft.find(self, position: Int) -> Spot {
  require 0 <= position < @size

  var start = 0
  for part, each in @parts {
    if position >= start + each.size() {
      start += each.size()
      continue
    }

    :stored(run) = each else return Spot { part, index: 0, start, end: start + each.size() }
    for index, entry in run.entries {
      if position < start + entry.size {
        return Spot { part, index, start, end: start + entry.size }
      }

      start += entry.size
    }
  }

  panic("a draft's size is that of its parts")
}

// Opens the nodes above a byte, and returns where its data block is.
fn Draft.expose(edit self, position: Int, edit batch: Batch) -> Spot {
  loop {
    spot = @find(position)
    if not (@parts[spot.part] is :stored(found) and found.height > 0) { return spot }

    :stored(run) = @parts.remove(spot.part) else panic("it was just found")
    for offset, opened in take run.open(spot.index, @disk, edit batch) {
      @parts.insert(spot.part + offset, :stored(opened))
    }
  }
}

// Removes and returns the bytes from `at` on. Only stored bytes can be split, so an edit that
// splits in several places goes from right to left.
pub fn Draft.split_off(edit self, at: Int, edit batch: Batch) -> Draft {
  require 0 <= at <= @size

  if at == @size { return Draft { disk: @disk, parts: [], size: 0 } }
  block = @expose(at, edit batch)
  if block.start < at {
    // Each half of the block may now fit in with its other neighbor.
    if block.start > 0 { _ = @expose(block.start - 1, edit batch) }
    if block.end < @size { _ = @expose(block.end, edit batch) }
  }

  spot = @find(at)
  later_parts = @parts.split_off(spot.part + 1)
  some(:stored(found)) = @parts.pop() else panic("a draft isn't split in its loose bytes")
  var run = found, rest = Draft { disk: @disk, parts: [], size: @size - at }
  later_blocks = run.split_off(if spot.start < at { spot.index + 1 } else { spot.index })
  if spot.start < at {
    // The first half stays where it is, so it needn't be written again.
    whole = run.pop()
    kept = at - spot.start
    run.push(Entry { block: whole.block, size: kept })
    rest.parts.push(:loose(@disk.bytes_of(whole.block)[kept..whole.size]))
  }

  if run.size > 0 { @parts.push(:stored(run)) }
  if later_blocks.size > 0 { rest.parts.push(:stored(later_blocks)) }
  rest.parts.append(later_parts)
  @size = at
  rest
}

pub fn Draft.append(edit self, take next: Draft, edit batch: Batch) {
  if @size > 0 and next.size > 0 {
    _ = @expose(@size - 1, edit batch)
    _ = next.expose(0, edit batch)
  }

  @size += next.size
  @parts.append(take next.parts)
}

// Releases every block. It reads the nodes, but none of the data.
pub fn Draft.discard(take self, edit batch: Batch) {
  for part in @parts {
    :stored(run) = part else continue
    for top in run.entries {
      tree.walk(@disk, top, run.height, (entry, _) => batch.release(@disk, entry.block))
    }
  }
}

// Writes the blocks that changed, and the nodes above them.
pub fn Draft.finish(take self, edit batch: Batch) -> Tree {
  var packer = Packer.new()
  for part in take @parts {
    match take part {
      :stored(run) => packer.add_run(run, @disk, edit batch)
      :loose(bytes) => packer.add_bytes(bytes, @disk, edit batch)
    }
  }

  runs.build(packer.finish(@disk, edit batch), @disk, edit batch)
}
