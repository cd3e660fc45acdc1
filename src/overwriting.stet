// Puts new bytes in place of old ones. No block changes size, so the tree keeps its shape, and
// there's nothing to merge or balance.
//
// Each block is released before the one that replaces it is written, so this needs no free block.
import ./disk { Batch, Disk, DiskFull }
import ./runs { Run }
import ./tree { Entry }
import ./proofs/shapes { Shape }

// Returns the run with these bytes from `at` on. Any that fall outside it are left out, so `at` is
// negative if they start in an earlier run.
// allow(deep-input): Each level at least doubles the blocks, so the height is at most 32.
pub fn overwritten(run: Run, at: Int, bytes: [u8], disk: Disk, edit batch: Batch) -> Run
    fails DiskFull {
  decreases run.height

  var done = Run.empty(run.height)
  for index, entry in run.entries {
    shape: ProofOnly<Shape> = proof_only(run.shapes[index])
    start = at - done.size
    if max(start, 0) >= min(start + bytes.size, entry.size) {
      done.push(entry, shape)
    } else if run.height == 0 {
      push_block(edit done, entry, start, bytes, disk, edit batch, shape)
    } else {
      // The node lists the same sizes as before, but a save only looks beneath those that have been
      // written.
      children = Run.under(entry, run.height, disk, edit batch, shape)
      changed = overwritten(children, start, bytes, disk, edit batch)
      done.push_node(changed.entries, disk, edit batch, changed.shapes)
    }
  }

  done
}

// Overwrites one data block in the same way, and adds it to a run.
fn push_block(
  edit run: Run,
  entry: Entry,
  at: Int,
  bytes: [u8],
  disk: Disk,
  edit batch: Batch,
  shape: ProofOnly<Shape>,
) fails DiskFull {
  (start, end) = (max(at, 0), min(at + bytes.size, entry.size))
  was = disk.bytes_of(entry.block)
  var buffer = disk.new_buffer()
  buffer.extend(was[..start])
  buffer.extend(bytes[start - at..end - at])
  buffer.extend(was[end..entry.size])

  spec padded = disk.padded(buffer)
  batch.release(disk, entry.block)
  block = batch.write(disk, :data_block, buffer)
  run.push(Entry { block, size: entry.size }, proof_only(Shape.data(block, padded, entry.size)))
}
