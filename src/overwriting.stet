// Puts new bytes in place of old ones. No block changes size, so the tree keeps its shape, and
// there's nothing to merge or balance.
//
// Each block is released before the one that replaces it is written, so this needs no free block.
import ./disk { Batch, Disk, DiskFull }
import ./runs { Run }
import ./tree { Entry }
import ./proofs/shapes {
  Shape, are_kept, are_on, describes, is_balanced, joined, leaves, one_more, size_of_sound,
  sound_of_one,
}
import ./proofs/stretches { are_overwritten, overwritten_joined }

// Returns the run with these bytes from `at` on. Any that fall outside it are left out, so `at` is
// negative if they start in an earlier run.
// allow(deep-input): A tree has at most 32 levels, as the top of src/tree.stet explains.
pub fn overwritten(run: Run, at: Int, bytes: [u8], disk: Disk, edit batch: Batch) -> Run
    fails DiskFull {
  proved require are_on(run.shapes, disk) and are_kept(run.shapes, batch, disk)
  decreases run.height
  claim succeeds
  claim if succeeds {
    result.height == run.height and result.shapes.size == run.shapes.size
  }

  claim if succeeds {
    are_overwritten(
      result.shapes,
      run.shapes,
      at,
      bytes,
      batch.data_writes() - (old batch).data_writes(),
    )
  }

  claim if succeeds {
    is_balanced(run.shapes, result.shapes, old batch, batch, disk)
  }

  claim if succeeds { batch.free(disk) == (old batch).free(disk) }

  var done = Run.empty(run.height)
  for index, entry in run.entries {
    invariant done.height == run.height and done.shapes.size == index
    invariant are_overwritten(
      done.shapes,
      run.shapes[..index],
      at,
      bytes,
      batch.data_writes() - (old batch).data_writes(),
    )
    invariant is_balanced(run.shapes[..index], done.shapes, old batch, batch, disk)

    shape: ProofOnly<Shape> = proof_only(run.shapes[index])
    spec (before, written) = (done.shapes, batch.data_writes())
    proof {
      one_more(run.shapes, index)
      sound_of_one(shape)
      size_of_sound([shape])
      prove are_kept([shape], batch, disk)
    }

    start = at - done.size
    if max(start, 0) >= min(start + bytes.size, entry.size) {
      done.push(entry, shape)
    } else if run.height == 0 {
      push_block(edit done, entry, start, bytes, disk, edit batch, shape)
    } else {
      // The node lists the same sizes as before, but a save only looks beneath those that have been
      // written.
      children = Run.under(entry, run.height, disk, edit batch, shape)
      changed = overwritten(children, start, bytes, disk, edit batch)
      done.push_node(changed.entries, disk, edit batch, changed.shapes)
    }

    proof {
      spec last = done.shapes[index]
      joined(before, [last])
      prove are_overwritten([last], [shape], start, bytes, batch.data_writes() - written)
      overwritten_joined(
        before,
        run.shapes[..index],
        written - (old batch).data_writes(),
        [last],
        [shape],
        batch.data_writes() - written,
        at,
        bytes,
      )
    }
  }

  done
}

// Overwrites one data block in the same way, and adds it to a run.
fn push_block(
  edit run: Run,
  entry: Entry,
  at: Int,
  bytes: [u8],
  disk: Disk,
  edit batch: Batch,
  shape: ProofOnly<Shape>,
) fails DiskFull {
  proved require run.height == 0 and describes([shape], [entry], 0)
  proved require shape.is_on(disk) and are_kept([shape], batch, disk)
  proved require max(at, 0) < min(at + bytes.size, entry.size)

  spec count = old run.shapes.size
  claim succeeds and run.height == 0
  claim run.shapes.size == count + 1 and identical(run.shapes, old run.shapes + [run.shapes[count]])
  claim are_overwritten(
    [run.shapes[count]],
    [shape],
    at,
    bytes,
    batch.data_writes() - (old batch).data_writes(),
  )
  claim is_balanced([shape], [run.shapes[count]], old batch, batch, disk)
  claim batch.free(disk) == (old batch).free(disk)

  (start, end) = (max(at, 0), min(at + bytes.size, entry.size))
  was = disk.bytes_of(entry.block)
  var buffer = disk.new_buffer()
  buffer.extend(was[..start])
  buffer.extend(bytes[start - at..end - at])
  buffer.extend(was[end..entry.size])

  spec padded = disk.padded(buffer)
  batch.release(disk, entry.block)
  block = batch.write(disk, :data_block, buffer)
  spec new_shape = Shape.data(block, padded, entry.size)
  proof sound_of_one(shape)
  proof sound_of_one(new_shape)
  run.push(Entry { block, size: entry.size }, proof_only(new_shape))
}
