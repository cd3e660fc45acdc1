// Packs a recording's data from left to right, so that no two neighboring blocks would fit in one.
// A block that's already on the disk is only rewritten if something is added to it.

part proofs/packer

import ./disk { Batch, Cell, Disk }
import ./runs { Run, are_old_above, shapes_of }
import ./tree { Entry }
import ./proofs/dips { dips, dips_joined, dips_of_run }
import ./proofs/seams {
  are_apart, ends, is_packed, packed_joined, packed_shows_seams, seams_joined, shows_seams,
}
import ./proofs/shapes {
  Leaf, Shape, are_kept, are_on, count, describes, is_balanced, joined, leaves, one_more, sound,
  sound_of_one,
}
import ./proofs/space { is_repacked, nodes_in }
import ./proofs/writes {
  adding_one, adding_packed, most_writes, new_blocks, new_blocks_joined, top_up,
}

pub type Packer {
  // Everything before the latest run of data blocks.
  runs: List<Run> = [],

  // That run. Its last block can still be added to, unless there are unwritten bytes after it.
  blocks: Run = Run.empty(0),

  // The start of a block that hasn't been written yet.
  unwritten: List<u8> = [],

  // All that the packer has been given.
  pub readonly given: ProofOnly<List<Shape>> = proof_only([]),
}
  claim @blocks.height == 0

pub fn Packer.new() -> Packer {
  claim result.stored().is_empty() and result.sound().is_empty()
  claim every disk: Disk { result.is_ready(disk) }
  claim result.given.is_empty() and every disk: Disk { result.has_packed(disk) }
  claim every disk: Disk {
    every batch: Batch { result.excess(batch, disk) == batch.data_writes() }
  }

  claim result.has_kept_nodes()
  claim every disk: Disk {
    every batch: Batch { result.budget(batch, disk) == batch.free(disk) }
  }

  Packer {}
}

// Adds subtrees that are on the disk. Data blocks are merged where they fit, and nodes are left
// alone.
pub fn Packer.add_run(edit self, take run: Run, disk: Disk, edit batch: Batch) {
  proved require @is_ready(disk) and are_on(run.shapes, disk)
  proved require are_kept(@stored() + run.shapes, batch, disk)
  proved require @has_packed(disk) and shows_seams(@given + run.shapes, disk.block_size)
  proved require run.shapes.size > 0
  proved require @has_kept_nodes()
  claim if succeeds {
    @is_ready(disk) and @sound() == (old self).sound() + sound(run.shapes)
  }

  claim if succeeds {
    is_balanced((old self).stored() + run.shapes, @stored(), old batch, batch, disk)
  }

  claim if succeeds {
    @has_packed(disk) and identical(@given, old @given + run.shapes)
  }

  claim if succeeds { @excess(batch, disk) <= (old self).excess(old batch, disk) }

  spec budget = (old self).budget(old batch, disk)
  claim if budget >= new_blocks(leaves(old @given + run.shapes), disk.block_size) { succeeds }
  claim if succeeds { @budget(batch, disk) >= budget and @has_kept_nodes() }

  spec (given, had) = (run.shapes, @stored())
  proof joined(@given, given)
  proof new_blocks_joined(leaves(@given), leaves(given), disk.block_size)
  if run.height > 0 {
    @end_data_run(disk, edit batch)
    spec before = @stored()
    @runs.push(run)
    prove identical(@stored(), before + given)
    @given = proof_only(@given + given)
    proof {
      joined(before, given)
      seams_joined(old @given, given, disk.block_size)
      packed_shows_seams(given, disk.block_size)
      ends(given)
      if old @given.size > 0 { ends(old @given) }
      prove (old self).row().is_empty()
        or are_apart((old self).row(), leaves(given), disk.block_size)
      packed_joined((old self).row(), leaves(given), disk.block_size)
      adding_packed(leaves(old @given), leaves(given), disk.block_size)
      prove identical(shapes_of(@runs), before + given)
      prove every level: Size {
        every after: Bool {
          dips(before + given, level, true, after) <= dips(@given, level, true, after)
        }
      } by {
        dips_joined(before, given, level, true, after)
        dips_joined(old @given, given, level, true, after)
      }
    }

    return
  }

  for done, entry in run.entries {
    invariant @is_ready(disk) and @sound() == (old self).sound() + sound(given[..done])
    invariant is_balanced(had + given[..done], @stored(), old batch, batch, disk)

    proof {
      one_more(given, done)
      joined(had, given[..done])
      prove identical(old @given + given, @given + [given[done]] + given[done + 1..])
      new_blocks_joined(leaves(@given + [given[done]]), leaves(given[done + 1..]), disk.block_size)
    }

    @add_block(entry, disk, edit batch, proof_only(given[done]))
  }
}

fn Packer.add_block(
  edit self,
  entry: Entry,
  disk: Disk,
  edit batch: Batch,
  shape: ProofOnly<Shape>,
) {
  proved require @is_ready(disk) and describes([shape], [entry], 0) and shape.is_on(disk)
  proved require are_kept(@stored() + [shape], batch, disk)
  proved require @has_packed(disk) and shows_seams(@given + [shape], disk.block_size)
  proved require @has_kept_nodes()
  claim if succeeds {
    @is_ready(disk) and @sound() == (old self).sound() + sound([shape])
  }

  claim if succeeds {
    is_balanced((old self).stored() + [shape], @stored(), old batch, batch, disk)
  }

  claim if succeeds {
    @has_packed(disk) and identical(@given, old @given + [shape])
  }

  claim if succeeds { @excess(batch, disk) <= (old self).excess(old batch, disk) }

  spec budget = (old self).budget(old batch, disk)
  claim if budget >= new_blocks(leaves(old @given + [shape]), disk.block_size) { succeeds }
  claim if succeeds { @budget(batch, disk) >= budget and @has_kept_nodes() }

  proof {
    joined(@stored(), [shape])
    sound_of_one(shape)
    seams_joined(@given, [shape], disk.block_size)
    prove is_packed(shape.leaves(), disk.block_size)
    room_is_left(self, disk)
    if @given.size > 0 { ends(@given) }
    joined(@given, [shape])
    prove leaves(@given + [shape]) == leaves(@given) + [shape.leaves()[0]]
    new_blocks_joined(leaves(@given), shape.leaves(), disk.block_size)
    prove identical((@given + [shape])[..@given.size], @given)
    prove @ends_in_data() or @row().is_empty() or are_apart(@row(), shape.leaves(), disk.block_size)
  }

  if entry.size <= @room(disk) {
    prove count([shape], Cell { block: entry.block, bytes: shape.bytes }) > 0
    batch.release(disk, entry.block)
    @fill(disk.bytes_of(entry.block)[..entry.size], disk, edit batch)
  } else {
    @flush(disk, edit batch)
    spec before = @stored()
    @blocks.push(entry, shape)
    prove identical(@stored(), before + [shape])
    proof joined(before, [shape])
    proof packed_joined((old self).row(), shape.leaves(), disk.block_size)
  }

  @given = proof_only(@given + [shape])
}

// Adds bytes that have no block. They fill up the last block first, so that a recording which is
// written in small pieces still has full blocks.
pub fn Packer.add_bytes(edit self, bytes: [u8], disk: Disk, edit batch: Batch) {
  proved require @is_ready(disk) and are_kept(@stored(), batch, disk) and bytes.size > 0

  spec shape = Shape.data(none, bytes, bytes.size)
  proved require @has_packed(disk) and shows_seams(@given + [shape], disk.block_size)
  proved require @has_kept_nodes()
  claim if succeeds { @is_ready(disk) and @sound() == (old self).sound() + bytes }
  claim if succeeds {
    is_balanced((old self).stored(), @stored(), old batch, batch, disk)
  }

  claim if succeeds {
    @has_packed(disk) and identical(@given, old @given + [shape])
  }

  claim if succeeds { @excess(batch, disk) <= (old self).excess(old batch, disk) }

  spec budget = (old self).budget(old batch, disk)
  claim if budget >= new_blocks(leaves(old @given + [shape]), disk.block_size) { succeeds }
  claim if succeeds { @budget(batch, disk) >= budget and @has_kept_nodes() }

  proof {
    seams_joined(@given, [shape], disk.block_size)
    joined(@given, [shape])
    prove leaves(@given + [shape]) == leaves(@given) + [Leaf { bytes, is_loose: true }]
    adding_one(leaves(@given), Leaf { bytes, is_loose: true }, disk.block_size)
    new_blocks_joined(leaves(@given), [Leaf { bytes, is_loose: true }], disk.block_size)
    prove identical((@given + [shape])[..@given.size], @given)
    room_is_left(self, disk)
  }

  @fill(bytes, disk, edit batch)
  @given = proof_only(@given + [shape])
}

fn Packer.fill(edit self, bytes: [u8], disk: Disk, edit batch: Batch) {
  proved require @is_ready(disk) and are_kept(@stored(), batch, disk)
  proved require is_packed(@row(), disk.block_size) and bytes.size > 0
  proved require @ends_in_data() or @row().is_empty()
  claim if succeeds { @is_ready(disk) and @sound() == (old self).sound() + bytes }
  claim if succeeds {
    is_balanced((old self).stored(), @stored(), old batch, batch, disk)
  }

  spec fits = bytes.size <= (old self).room(disk)
  claim if succeeds { is_packed(@row(), disk.block_size) and @ends_in_data() }
  claim if succeeds and fits { @last_size() >= bytes.size }
  claim identical(@given, old @given)

  spec spent = (old self).spent(old batch)
  spec rewrite = if (old self).would_top_up(disk) { 1 } else { 0 }
  claim if succeeds { not @would_top_up(disk) }
  claim if succeeds {
    @spent(batch) <= spent + rewrite + bytes.size.ceil_div(disk.block_size)
  }

  claim if succeeds and fits { @spent(batch) <= spent + rewrite }

  spec free = (old self).free(old batch, disk)
  spec needed = if fits { 0 } else { bytes.size.ceil_div(disk.block_size) }
  claim if free >= needed { succeeds }
  claim if succeeds {
    @free(batch, disk) >= free - needed and identical(@runs, old @runs)
  }

  var rest = bytes
  while not rest.is_empty() {
    invariant @is_ready(disk) and @sound() + rest == (old self).sound() + bytes
    invariant is_balanced((old self).stored(), @stored(), old batch, batch, disk)
    invariant is_packed(@row(), disk.block_size) and identical(@given, old @given)
    invariant @ends_in_data() or (@row().is_empty() and rest.size > 0)
    invariant if fits {
      if rest.is_empty() {
        @last_size() >= bytes.size
      } else {
        rest.size == bytes.size <= @room(disk)
      }
    }

    invariant if rest.size == bytes.size {
      @spent(batch) == spent and @would_top_up(disk) == (rewrite == 1)
    } else {
      not @would_top_up(disk) and (not fits or @spent(batch) <= spent + rewrite)
    }

    invariant rest.size == bytes.size
      or (@spent(batch) - spent - rewrite) * disk.block_size
        <= bytes.size - rest.size + max(@room(disk), 0)
    invariant identical(@runs, old @runs)
    invariant if fits or rest.size == bytes.size {
      @free(batch, disk) == free
    } else {
      (free - @free(batch, disk)) * disk.block_size <= bytes.size - rest.size + max(@room(disk), 0)
    }

    decreases rest.size

    proof room_is_left(self, disk)
    if @unwritten.is_empty() { @start_block(disk, edit batch) }
    size = min(rest.size, disk.block_size - @unwritten.size)
    @unwritten.extend(rest[..size])
    prove is_packed(@row(), disk.block_size)
    rest = rest[size..]
    if @unwritten.size == disk.block_size { @flush(disk, edit batch) }
  }
}

pub fn Packer.finish(take self, disk: Disk, edit batch: Batch) -> List<Run> {
  proved require @is_ready(disk) and batch.is_for(disk)
  proved require @has_kept_nodes()
  claim if succeeds {
    are_old_above(result, 0, disk) and sound(shapes_of(result)) == @sound()
  }

  claim if succeeds {
    is_balanced(@stored(), shapes_of(result), old batch, batch, disk)
  }

  claim if succeeds { leaves(shapes_of(result)) == @row() }
  claim if succeeds { batch.data_writes() == @spent(old batch) }

  spec spare = (old self).budget(old batch, disk) - new_blocks(leaves(old @given), disk.block_size)
  claim if spare >= 0 { succeeds }
  claim if succeeds {
    batch.free(disk) >= spare and is_repacked(shapes_of(result), @given)
  }

  @end_data_run(disk, edit batch)
  @runs
}

// Returns how many bytes could be added to the last data block, or 0 if a node came last.
fn Packer.room(self, disk: Disk) -> Int {
  if not @unwritten.is_empty() { return disk.block_size - @unwritten.size }
  last = @blocks.entries.last() else return 0
  disk.block_size - last.size
}

// Starts a block to write, which replaces the last one if that has room.
fn Packer.start_block(edit self, disk: Disk, edit batch: Batch) {
  proved require @is_ready(disk) and @unwritten.is_empty() and are_kept(@stored(), batch, disk)
  claim @is_ready(disk) and @sound() == (old self).sound()
  claim is_balanced((old self).stored(), @stored(), old batch, batch, disk)
  claim @row() == (old self).row() and identical(@given, old @given)
  claim if (old self).room(disk) > 0 {
    @unwritten.size == disk.block_size - (old self).room(disk)
  } else {
    @unwritten.is_empty()
  }

  claim @free(batch, disk) == (old self).free(old batch, disk)

  @unwritten = disk.new_buffer()
  if @room(disk) > 0 {
    last = @blocks.pop()
    spec shape = (old @blocks.shapes)[@blocks.shapes.size]
    proof {
      prove identical((old self).stored(), @stored() + [shape])
      joined(@stored(), [shape])
      sound_of_one(shape)
      prove count([shape], Cell { block: last.block, bytes: shape.bytes }) > 0
    }

    @unwritten.extend(disk.bytes_of(last.block)[..last.size])
    batch.release(disk, last.block)
  }
}

fn Packer.flush(edit self, disk: Disk, edit batch: Batch) {
  proved require batch.is_for(disk)
  claim if succeeds { @unwritten.is_empty() and @sound() == (old self).sound() }
  claim if succeeds {
    is_balanced((old self).stored(), @stored(), old batch, batch, disk)
  }

  claim if succeeds and old @unwritten.size > 0 {
    @blocks.shapes.last() is some(last) and last.size == old @unwritten.size
  }

  claim if succeeds {
    @row() == (old self).row() and @ends_in_data() == (old self).ends_in_data()
  }

  claim identical(@given, old @given)
  claim if succeeds { batch.data_writes() == (old self).spent(old batch) }
  claim if (old self).free(old batch, disk) >= 0 { succeeds }
  claim if succeeds { batch.free(disk) == (old self).free(old batch, disk) }

  size = @unwritten.size
  if size == 0 { return }
  spec bytes = disk.padded(@unwritten)
  block = batch.write(disk, :data_block, @unwritten.take())
  spec shape = Shape.data(block, bytes, size)
  @blocks.push(Entry { block, size }, proof_only(shape))
  proof {
    prove identical(@stored(), (old self).stored() + [shape])
    joined((old self).stored(), [shape])
  }
}

fn Packer.end_data_run(edit self, disk: Disk, edit batch: Batch) {
  proved require @is_ready(disk) and batch.is_for(disk)
  proved require @has_kept_nodes()
  claim if succeeds {
    @is_ready(disk) and @unwritten.is_empty() and @blocks.shapes.is_empty()
  }

  claim if succeeds { @sound() == (old self).sound() }
  claim if succeeds {
    is_balanced((old self).stored(), @stored(), old batch, batch, disk)
  }

  claim if succeeds { @row() == (old self).row() }
  claim identical(@given, old @given)
  claim if succeeds { batch.data_writes() == (old self).spent(old batch) }
  claim if (old self).free(old batch, disk) >= 0 { succeeds }
  claim if succeeds { batch.free(disk) == (old self).free(old batch, disk) }
  claim if succeeds { @has_kept_nodes() }

  @flush(disk, edit batch)
  spec before = @stored()
  spec (nodes, data) = (shapes_of(@runs), @blocks.shapes)
  prove nodes_in(data).is_empty()
  prove every level: Size {
    every after: Bool {
      dips(nodes + data, level, true, after) == dips(nodes, level, true, after and data.is_empty())
    }
  } by {
    dips_joined(nodes, data, level, true, after)
    if data.size > 0 { dips_of_run(data, 0, level, false, after) }
  }

  if not @blocks.entries.is_empty() { @runs.push(replace(edit @blocks, Run.empty(0))) }
  prove identical(@stored(), before)
  prove identical(shapes_of(@runs), nodes + data)
}
