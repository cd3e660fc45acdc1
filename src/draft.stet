// A recording in the middle of an edit.
//
// Every edit opens recordings as drafts, splits and appends those, and then finishes them as trees.
// No block is written until the finish, so each is written once, whatever the edit did.
//
// In a finished tree, no two neighboring data blocks would fit in one. That can only stop being
// true where a block has shrunk or has a new neighbor. So a draft opens the tree down to the blocks
// on both sides of each such place, and the finish merges those that fit.

part proofs/draft

import ./disk { Batch, Cell, Disk }
import ./packer { Packer }
import ./runs { Run, shapes_of }
import ./tree { Entry, Tree }
import ./proofs/dips {
  data_is_no_worse, descending, dips, dips_joined, dips_of_run, is_no_worse_back, is_no_worse_front,
  parts_are_no_worse,
}
import ./proofs/growth { is_left_of, opening_leaves_less }
import ./proofs/seams {
  can_meet, is_packed, is_packed_inside, opening_shows_seams, packed_shows_seams, seams_joined,
  shows_seams,
}
import ./proofs/shapes {
  Leaf, Shape, are_kept, are_on, around, blocks, count, describes, is_balanced, joined, leaves,
  on_joined, opened, opened_within, opening, replaced, size_of_sound, sizes_are_positive, sound,
  sound_of_one, total_size,
}
import ./proofs/space { Plan, most_nodes, nodes_are_counted, repacking }
import ./proofs/writes { is_divided, most_writes, new_blocks, new_blocks_joined }

pub type Draft { pub readonly disk: read Disk, parts: List<Part>, size: Size }
  claim @size == total_size(in_parts(@parts)) and are_on(in_parts(@parts), @disk)
  claim shows_seams(in_parts(@parts), @disk.block_size)
  claim every part in @parts { not part.shapes().is_empty() }

// Loose bytes have no block yet. They're new, or they're from a block that was split.
type Part = stored(Run) | loose([u8])

fn Part.size(self) -> Size {
  claim result == total_size(@shapes())

  match self {
    :stored(run) => run.size
    :loose(bytes) => bytes.size
  }
}

pub fn Draft.of_tree(tree: Tree, disk: Disk, edit batch: Batch) -> Draft {
  proved require are_on(tree.shapes, disk) and are_kept(tree.shapes, batch, disk)
  proved require is_packed(leaves(tree.shapes), disk.block_size)
  claim identical(result.disk, disk) and leaves(result.shapes()) == leaves(tree.shapes)
  claim is_balanced(tree.shapes, result.shapes(), old batch, batch, disk)
  claim every level: Size {
    dips(result.shapes(), level, true, false) <= 1
      and dips(result.shapes(), level, false, false) <= 1
      and dips(result.shapes(), level, false, true) == 0
  }

  claim is_left_of(result.shapes(), tree.shapes, disk)

  root = tree.root else return Draft { disk, parts: [], size: 0 }
  prove identical(tree.shapes, [tree.shapes[0]])
  proof sound_of_one(tree.shapes[0])
  run = if tree.height == 0 {
    Run.of_block(root, proof_only(tree.shapes[0]))
  } else {
    Run.under(root, tree.height, disk, edit batch, proof_only(tree.shapes[0]))
  }

  prove identical(in_parts([:stored(run)]), run.shapes)
  proof packed_shows_seams(run.shapes, disk.block_size)
  prove every level: Size {
    every before: Bool {
      every after: Bool {
        dips(run.shapes, level, before, after) <= if before or not after { 1 } else { 0 }
      }
    }
  } by {
    dips_of_run(run.shapes, run.height, level, before, after)
  }

  Draft { disk, parts: [:stored(run)], size: root.size }
}

pub fn Draft.of_bytes(bytes: [u8], disk: Disk) -> Draft {
  claim identical(result.disk, disk) and sound(result.shapes()) == bytes
  claim every cell: Cell { count(result.shapes(), cell) == 0 }
  claim result.row() == if bytes.is_empty() { [] } else { [Leaf { bytes, is_loose: true }] }
  claim every level: Size { dips(result.shapes(), level, false, false) == 0 }
  claim blocks(result.shapes()) == 0
  claim is_left_of(result.shapes(), [], disk)

  proof if not bytes.is_empty() {
    prove identical(in_parts([:loose(bytes)]), [Shape.data(none, bytes, bytes.size)])
  }

  Draft { disk, parts: if bytes.is_empty() { [] } else { [:loose(bytes)] }, size: bytes.size }
}

// Where a byte is: in which part and which of its subtrees, and where in the draft that subtree
// starts. Loose bytes count as one data block.
data Spot { part: Size, index: Size, start: Size }

fn Draft.find(self, position: Int) -> Spot {
  require 0 <= position < @size
  claim result.has(@parts, position)

  var start = 0
  for part, each in @parts {
    invariant start == total_size(in_parts(@parts[..part])) and start <= position

    proof around(@parts, part, item => item.shapes())
    if position >= start + each.size() {
      start += each.size()
      continue
    }

    spec before = in_parts(@parts[..part])
    prove identical(@shapes()[..before.size], before)
    :stored(run) = each else return Spot { part, index: 0, start }
    for index, entry in run.entries {
      invariant start == total_size(before) + total_size(run.shapes[..index]) and start <= position

      prove identical(@shapes()[..before.size + index], before + run.shapes[..index])
      if position < start + entry.size { return Spot { part, index, start } }
      start += entry.size
    }
  }

  panic("a draft's size is that of its parts")
}

// Opens the nodes above a byte, and returns where its data block is.
fn Draft.expose(edit self, position: Int, edit batch: Batch) -> Spot {
  proved require are_kept(@shapes(), batch, @disk)
  claim @is_same_as(old self, old batch, batch)
  claim result.has(@parts, position) and @shapes()[result.number(@parts)].height == 0
  claim is_no_worse_front(@shapes()[..result.number(@parts) + 1], (old self).shapes())
  claim is_no_worse_back(@shapes()[result.number(@parts)..], (old self).shapes())

  var spot = @find(position)
  proof parts_are_no_worse(@shapes(), spot.number(@parts))
  proof parts_are_no_worse(@shapes(), spot.number(@parts) + 1)
  while @parts[spot.part] is :stored(found) and found.height > 0 {
    invariant @is_same_as(old self, old batch, batch) and spot.has(@parts, position)
    invariant is_no_worse_front(@shapes()[..spot.number(@parts) + 1], (old self).shapes())
    invariant is_no_worse_back(@shapes()[spot.number(@parts)..], (old self).shapes())

    spec (all, number) = (@shapes(), spot.number(@parts))
    @open(spot.part, spot.index, edit batch)
    spot = @find(position)
    proof descending(all, number, spot.number(@parts), position)
  }

  spot
}

// Replaces one node with its children.
fn Draft.open(edit self, part: Size, index: Size, edit batch: Batch) {
  proved require are_kept(@shapes(), batch, @disk)
  claim @is_same_as(old self, old batch, batch)
  claim part < old @parts.size
    and in_parts((old @parts)[..part]).size + index < (old self).shapes().size
  claim identical(
    @shapes(),
    opened((old self).shapes(), in_parts((old @parts)[..part]).size + index),
  )

  spec was = @parts
  :stored(run) = @parts.remove(part) else panic("only a run has nodes")
  spec (before, own, after) = (in_parts(was[..part]), run.shapes, in_parts(was[part + 1..]))
  proof around(was, part, item => item.shapes())
  prove are_on(own, @disk) by { on_joined(before, own, after, @disk) }
  pieces = run.open(index, @disk, edit batch)
  spec new_shapes = shapes_of(pieces)
  new_parts = as_parts(pieces)
  spec wanted = was[..part] + new_parts + was[part + 1..]
  proof replaced(was, part, new_parts, item => item.shapes())
  @parts.replace_range(part, part, new_parts)
  proof {
    prove identical(@parts, wanted)
    prove identical(in_parts(@parts), before + new_shapes + after)
    opened_within(before, own, after, index)
    opening(before + own + after, before.size + index, @disk)
    opening_leaves_less(before + own + after, before.size + index, @disk)
    opening_shows_seams(before + own + after, before.size + index, @disk.block_size)
  }
}

fn as_parts(take pieces: List<Run>) -> List<Part> {
  proved require every run in pieces { not run.entries.is_empty() }
  claim identical(in_parts(result), shapes_of(pieces))
  claim every part in result { not part.shapes().is_empty() }

  var parts = List<Part>()
  for run in take pieces { parts.push(:stored(run)) }

  parts
}

// Opens the nodes above the first data block.
fn Draft.expose_first(edit self, edit batch: Batch) {
  proved require are_kept(@shapes(), batch, @disk)
  claim @is_same_as(old self, old batch, batch)
  claim if @shapes().first() is some(first) { first.height == 0 }
  claim is_no_worse_back(@shapes(), (old self).shapes())

  if @size > 0 { _ = @expose(0, edit batch) }
  proof sizes_are_positive(@shapes())
}

// Opens the nodes above the last data block.
fn Draft.expose_last(edit self, edit batch: Batch) {
  proved require are_kept(@shapes(), batch, @disk)
  claim @is_same_as(old self, old batch, batch)
  claim if @shapes().last() is some(last) { last.height == 0 }
  claim is_no_worse_front(@shapes(), (old self).shapes())

  if @size > 0 { _ = @expose(@size - 1, edit batch) }
  proof sizes_are_positive(@shapes())
}

// Removes and returns the subtrees from one of a run's on, without opening any.
fn Draft.divide(edit self, part: Size, index: Size, start: Size) -> Draft {
  proved require part < @parts.size and index < @parts[part].shapes().size
  proved require start
    == total_size(@shapes()[..min(in_parts(@parts[..part]).size + index, @shapes().size)])

  spec all = (old self).shapes()
  spec number = in_parts((old @parts)[..part]).size + index
  claim number < all.size
  claim identical(@shapes(), all[..number]) and identical(result.shapes(), all[number..])
  claim identical(@disk, old @disk) and identical(result.disk, @disk)

  spec was = @parts
  var later_parts = @parts.split_off(part + 1)
  some(:stored(found)) = @parts.pop() else panic("a draft isn't split in its loose bytes")
  spec (before, own, after) = (in_parts(was[..part]), found.shapes, in_parts(was[part + 1..]))
  proof around(was, part, item => item.shapes())
  prove identical(@parts, was[..part])
  var run = found
  later = run.split_off(index)
  prove identical(all[..number], before + own[..index])
    and identical(all[number..], own[index..] + after)
  if not run.entries.is_empty() { @parts.push(:stored(run)) }
  if not later.entries.is_empty() { later_parts.insert(0, :stored(later)) }
  prove identical(in_parts(@parts), before + own[..index])
  prove identical(in_parts(later_parts), own[index..] + after)
  rest = Draft { disk: @disk, parts: later_parts, size: @size - start }
  @size = start
  rest
}

// Removes and returns the bytes from `at` on. Only stored bytes can be split, so an edit that
// splits in several places goes from right to left.
pub fn Draft.split_off(edit self, at: Int, edit batch: Batch) -> Draft {
  require 0 <= at <= @size
  proved require are_kept(@shapes(), batch, @disk)

  spec whole = sound((old self).shapes())
  claim identical(@disk, old @disk) and identical(result.disk, @disk)
  claim at <= whole.size
    and sound(@shapes()) == whole[..at]
    and sound(result.shapes()) == whole[at..]
  claim is_balanced((old self).shapes(), @shapes() + result.shapes(), old batch, batch, @disk)
  claim is_divided((old self).row(), @row(), result.row())
  claim is_no_worse_front(@shapes(), (old self).shapes())
  claim is_no_worse_back(result.shapes(), (old self).shapes())
  claim is_left_of(@shapes() + result.shapes(), (old self).shapes(), @disk)

  proof size_of_sound(@shapes())
  if at == @size { return Draft { disk: @disk, parts: [], size: 0 } }
  spot = @expose(at, edit batch)
  spec (all, number) = (@shapes(), spot.number(@parts))
  proof {
    prove identical(all, all[..number] + all[number..])
    joined(all[..number], all[number..])
    size_of_sound(all[..number])
    parts_are_no_worse(all[..number + 1], number)
    prove identical(all[..number + 1][..number], all[..number])
  }

  var rest = @divide(spot.part, spot.index, spot.start)
  if spot.start < at { @take_head(edit rest, at - spot.start, edit batch) }
  proof joined(@shapes(), rest.shapes())
  rest
}

// Takes some bytes from the first data block of the draft that follows this one.
fn Draft.take_head(edit self, edit rest: Draft, kept: Int, edit batch: Batch) {
  proved require identical(rest.disk, @disk) and are_kept(@shapes() + rest.shapes(), batch, @disk)
  proved require rest.shapes().first() is some(first)
    and first.height == 0
    and 0 < kept < first.size

  spec front = (old self).shapes()
  spec back = (old rest).shapes()
  claim identical(@disk, old @disk) and identical(rest.disk, @disk)
  claim kept <= sound(back).size and sound(@shapes()) == sound(front) + sound(back)[..kept]
  claim sound(rest.shapes()) == sound(back)[kept..]
  claim is_balanced(front + back, @shapes() + rest.shapes(), old batch, batch, @disk)
  claim is_divided(leaves(front) + leaves(back), @row(), rest.row())
  claim is_no_worse_front(@shapes(), front) and is_no_worse_back(rest.shapes(), back)
  claim is_left_of(@shapes() + rest.shapes(), front + back, @disk)

  whole = rest.pop_first()
  spec head = Shape.data(whole.block, back[0].bytes, kept)
  spec tail = Shape.data(none, back[0].bytes[kept..whole.size], whole.size - kept)
  proof {
    prove identical(back, [back[0]] + back[1..])
    joined([back[0]], back[1..])
    prove is_packed_inside(back[0], @disk.block_size)
    joined(front, back)
    sound_of_one(back[0])
    sound_of_one(head)
    sound_of_one(tail)
    prove is_left_of([head], [back[0]], @disk) and is_left_of([tail], [], @disk)
    prove blocks([head]) == blocks([back[0]]) and blocks([tail]) == 0
    prove every cell: Cell {
      count([head], cell) == count([back[0]], cell) and count([tail], cell) == 0
    }
  }

  // Each half of the block may now fit in with its other neighbor.
  @expose_last(edit batch)
  rest.expose_first(edit batch)

  // The first half stays where it is, so it needn't be written again.
  spec (left, right) = (@shapes(), rest.shapes())
  @push_block(Entry { block: whole.block, size: kept }, proof_only(head))
  rest.prepend_bytes(@disk.bytes_of(whole.block)[kept..whole.size])
  proof {
    joined(left, [head])
    joined([tail], right)
    parts_are_no_worse(back, 1)
    data_is_no_worse(left, head)
    data_is_no_worse(right, tail)
    joined(@shapes(), rest.shapes())
  }
}

fn Draft.pop_first(edit self) -> Entry {
  spec all = (old self).shapes()
  claim all.size > 0 and all[0].block == result.block and all[0].size == result.size
  claim identical(@shapes(), all[1..]) and identical(@disk, old @disk)

  spec was = @parts
  :stored(found) = @parts.remove(0) else panic("a draft isn't split in its loose bytes")
  proof around(was, 0, item => item.shapes())
  prove identical(@parts, was[1..]) and identical(all, found.shapes + in_parts(@parts))
  var run = found
  later = run.split_off(1)
  if not later.entries.is_empty() { @parts.insert(0, :stored(later)) }
  prove identical(in_parts(@parts), all[1..])
  first = run.pop()
  @size -= first.size
  first
}

fn Draft.push_block(edit self, entry: Entry, shape: ProofOnly<Shape>) {
  proved require describes([shape], [entry], 0) and shape.is_on(@disk)
  proved require shape.size <= @disk.block_size
    and (@shapes().last() is not some(last) or last.height == 0)
  claim identical(@shapes(), (old self).shapes() + [shape]) and identical(@disk, old @disk)

  @parts.push(:stored(Run.of_block(entry, shape)))
  @size += entry.size
}

fn Draft.prepend_bytes(edit self, bytes: [u8]) {
  from bytes

  proved require bytes.size > 0
  proved require @shapes().first() is not some(first) or first.height == 0
  claim identical(@shapes(), [Shape.data(none, bytes, bytes.size)] + (old self).shapes())
  claim identical(@disk, old @disk)

  @parts.insert(0, :loose(bytes))
  @size += bytes.size
}

pub fn Draft.append(edit self, take next: Draft, edit batch: Batch) {
  proved require identical(next.disk, @disk) and are_kept(@shapes() + next.shapes(), batch, @disk)
  claim identical(@disk, old @disk)
  claim sound(@shapes()) == sound((old self).shapes()) + sound(next.shapes())
  claim is_balanced((old self).shapes() + next.shapes(), @shapes(), old batch, batch, @disk)
  claim @row() == (old self).row() + next.row()
  claim every level: Size {
    every after: Bool {
      dips(@shapes(), level, true, after)
        <= dips((old self).shapes(), level, true, false) + dips(next.shapes(), level, false, after)
    }
  }

  claim is_left_of(@shapes(), (old self).shapes() + next.shapes(), @disk)

  proof joined(@shapes(), next.shapes())
  if @size > 0 and next.size > 0 {
    @expose_last(edit batch)
    next.expose_first(edit batch)
  }

  spec (left, right) = (@shapes(), next.shapes())
  proof sizes_are_positive(left)
  proof sizes_are_positive(right)
  @size += next.size
  @parts.append(take next.parts)
  prove identical(in_parts(@parts), left + right)
  proof joined(left, right)
  prove every level: Size {
    every after: Bool {
      dips(left + right, level, true, after)
        <= dips(left, level, true, false) + dips(right, level, false, after)
    }
  } by {
    dips_joined(left, right, level, true, after)
  }
}

// Releases every block. It reads the nodes, but none of the data.
pub fn Draft.discard(take self, edit batch: Batch) {
  proved require are_kept(@shapes(), batch, @disk)
  claim is_balanced(@shapes(), [], old batch, batch, @disk)

  for done, part in @parts {
    invariant is_balanced(in_parts(@parts[..done]), [], old batch, batch, @disk)

    proof {
      around(@parts, done, item => item.shapes())
      on_joined(in_parts(@parts[..done]), part.shapes(), in_parts(@parts[done + 1..]), @disk)
    }

    if part is :stored(run) { run.release(@disk, edit batch) }
  }
}

// Writes the blocks that changed, and the nodes above them.
pub fn Draft.finish(take self, edit batch: Batch, plan: ProofOnly<Plan> = space.no_plan()) -> Tree {
  proved require are_kept(@shapes(), batch, @disk)
  claim if succeeds { sound(result.shapes) == sound(@shapes()) }
  claim if succeeds {
    is_balanced(@shapes(), result.shapes, old batch, batch, @disk)
  }

  claim if succeeds { is_packed(leaves(result.shapes), @disk.block_size) }
  claim if succeeds {
    batch.data_writes() <= (old batch).data_writes() + most_writes(@row(), @disk.block_size)
  }

  spec spare = (old batch).free(old @disk) - (old self).most_blocks(plan)
  spec has_room = plan.suits((old self).shapes(), 0) and spare >= 0
  claim if has_room { succeeds and batch.free(@disk) >= spare }

  Draft { disk, parts, .. } = take self
  spec all = parts
  spec data = new_blocks(leaves(in_parts(all)), disk.block_size)
  spec width = tree.max_children(disk.block_size)
  proof if plan.seams > 0 { nodes_are_counted(in_parts(all), 0, data, plan, width) }
  var packer = Packer.new()
  for done, part in take parts {
    invariant packer.is_ready(disk) and packer.sound() == sound(in_parts(all[..done]))
    invariant is_balanced(in_parts(all[..done]), packer.stored(), old batch, batch, disk)
    invariant packer.has_packed(disk) and identical(packer.given, in_parts(all[..done]))
    invariant packer.excess(batch, disk) <= (old batch).data_writes()
    invariant packer.budget(batch, disk) >= (old batch).free(disk) and packer.has_kept_nodes()

    proof {
      around(all, done, item => item.shapes())
      joined(in_parts(all[..done]), part.shapes())
      joined(packer.stored(), part.shapes())
      on_joined(in_parts(all[..done]), part.shapes(), in_parts(all[done + 1..]), disk)
      sound_of_one(part.shapes()[0])
      new_blocks_joined(
        leaves(packer.given + part.shapes()),
        leaves(in_parts(all[done + 1..])),
        disk.block_size,
      )
      seams_joined(packer.given + part.shapes(), in_parts(all[done + 1..]), disk.block_size)
    }

    match take part {
      :stored(run) => packer.add_run(run, disk, edit batch)
      :loose(bytes) => packer.add_bytes(bytes, disk, edit batch)
    }
  }

  packed = packer.finish(disk, edit batch)
  proof if plan.suits(in_parts(all), 0) {
    repacking(shapes_of(packed), in_parts(all), data, plan, width)
  }

  runs.build(packed, disk, edit batch, plan)
}
