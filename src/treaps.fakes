// Lets tests look at the links of a forest.

pub fn depth(forest: Forest, root: Slot?) -> Int {
  slot = root else return 0
  1 + max(depth(forest, forest.nodes[slot].left), depth(forest, forest.nodes[slot].right))
}

// Whether no node of a tree outranks its parent, which is what keeps it shallow.
pub fn is_ranked(forest: Forest, root: Slot?) -> Bool {
  slot = root else return true
  node = forest.nodes[slot]
  (node.parent is not some(parent) or node.priority <= forest.nodes[parent].priority)
    and is_ranked(forest, node.left)
    and is_ranked(forest, node.right)
}

pub fn are_same(first: Forest, second: Forest) -> Bool { first.nodes == second.nodes }
