// What the proofs know of a draft. None of this is built into a program.

part of draft

spec fn Part.shapes(self) -> [Shape] {
  match self {
    :stored(run) => run.shapes
    :loose(bytes) => if bytes.is_empty() { [] } else { [Shape.data(none, bytes, bytes.size)] }
  }
}

spec fn in_parts(parts: [Part]) -> [Shape] { parts.flat_map(part => part.shapes()) }

pub spec fn Draft.shapes(self) -> [Shape] { in_parts(@parts) }

pub spec fn Draft.row(self) -> [Leaf] { leaves(@shapes()) }

// Which of the draft's subtrees a spot is in.
spec fn Spot.number(self, parts: [Part]) -> Int {
  in_parts(parts[..min(@part, parts.size)]).size + @index
}

spec fn Spot.has(self, parts: [Part], position: Int) -> Bool {
  (all, number) = (in_parts(parts), @number(parts))
  @part < parts.size
    and @index < parts[@part].shapes().size
    and number < all.size
    and identical(all[number], parts[@part].shapes()[@index])
    and @start == total_size(all[..number])
    and @start <= position < @start + all[number].size
}

// Whether a draft has the data blocks and loose bytes that it had, and has released any nodes that
// it has opened.
spec fn Draft.is_same_as(self, before: Draft, was: Batch, batch: Batch) -> Bool {
  identical(@disk, before.disk)
    and @size == before.size
    and leaves(@shapes()) == leaves(before.shapes())
    and is_left_of(@shapes(), before.shapes(), @disk)
    and is_balanced(before.shapes(), @shapes(), was, batch, @disk)
}

// The most free blocks that finishing the draft takes.
pub spec fn Draft.most_blocks(self, plan: Plan) -> Int {
  data = new_blocks(@row(), @disk.block_size)
  data + most_nodes(@shapes(), 0, data, plan, tree.max_children(@disk.block_size))
}
