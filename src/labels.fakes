// Labels have no `==`, since they hold values that only proofs can read.
pub fn are_same(first: Labels, second: Labels) -> Bool {
  avl.are_same(first.forest, second.forest)
    and first.tags == second.tags
    and first.vacant == second.vacant
    and first.issued == second.issued
    and first.displaced == second.displaced
    and first.recordings == second.recordings
    and roots_of(first) == roots_of(second)
}

fn roots_of(labels: Labels) -> List<(Text, Slot?)> {
  labels.trees.map((name, tree) => (name, tree.root))
}
