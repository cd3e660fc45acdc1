// What the proofs know of a stretch that's overwritten. None of this is built into a program.
import ./seams { is_packed }
import ./shapes {
  Leaf, Shape, joined, leaves, size_of_sound, sizes_add_up, sizes_of, sound, total_size,
}

// Whether `now` is `was` with these bytes from `at` on, leaving out any that fall outside it.
pub spec fn is_overlaid(now: [u8], was: [u8], at: Int, bytes: [u8]) -> Bool {
  now.size == was.size and every position in 0..was.size {
    now[position]
      == if at <= position < at + bytes.size { bytes[position - at] } else { was[position] }
  }
}

// How many blocks of these sizes, laid end to end from 0, have a byte of a range.
pub spec fn blocks_under(sizes: [Int], start: Int, end: Int) -> Int {
  claim result >= 0

  last = sizes.last() else return 0
  front = sizes[..sizes.size - 1]
  own = if max(start, front.sum()) < min(end, front.sum() + last) { 1 } else { 0 }
  blocks_under(front, start, end) + own
}

// Whether some subtrees are others overwritten, with data blocks of the same sizes, by no more
// writes than the stretch has data blocks.
pub spec fn are_overwritten(now: [Shape], was: [Shape], at: Int, bytes: [u8], writes: Int) -> Bool {
  is_overlaid(sound(now), sound(was), at, bytes)
    and sizes_of(leaves(now)) == sizes_of(leaves(was))
    and writes <= blocks_under(sizes_of(leaves(was)), at, at + bytes.size)
}

proof fn under_joined(first: [Int], second: [Int], start: Int, end: Int) {
  claim blocks_under(first + second, start, end)
    == blocks_under(first, start, end)
      + blocks_under(second, start - first.sum(), end - first.sum())

  if second.size > 0 { under_joined(first, second[..second.size - 1], start, end) }
}

// Overwriting one subtree after another overwrites them all.
pub proof fn overwritten_joined(
  now: [Shape],
  was: [Shape],
  writes: Int,
  next_now: [Shape],
  next_was: [Shape],
  next_writes: Int,
  at: Int,
  bytes: [u8],
) {
  require are_overwritten(now, was, at, bytes, writes)
  require are_overwritten(next_now, next_was, at - total_size(now), bytes, next_writes)
  claim are_overwritten(now + next_now, was + next_was, at, bytes, writes + next_writes)

  joined(now, next_now)
  joined(was, next_was)
  size_of_sound(now)
  sizes_add_up(leaves(was))
  under_joined(sizes_of(leaves(was)), sizes_of(leaves(next_was)), at, at + bytes.size)
}

// Whether blocks are packed depends only on their sizes.
pub proof fn stays_packed(now: Shape, was: [Shape], block_size: Int) {
  require now.block is not none and is_packed(leaves(was), block_size)
  require sizes_of(leaves([now])) == sizes_of(leaves(was))
  claim is_packed(leaves([now]), block_size)

  shapes.none_are_loose(now)
}
