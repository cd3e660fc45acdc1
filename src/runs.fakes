// Returns a run of data blocks. It has no shapes, which only proofs need.
pub fn of_blocks(take entries: List<Entry>) -> Run {
  Run { height: 0, size: entries.sum(entry => entry.size), entries }
}
