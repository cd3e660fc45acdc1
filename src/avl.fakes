// Lets tests look at the links of a forest.

pub fn depth(forest: Forest, root: Slot?) -> Int {
  slot = root else return 0
  1 + max(depth(forest, forest.nodes[slot].left), depth(forest, forest.nodes[slot].right))
}

// Whether the two sides of every node differ in depth by at most one, which keeps a tree shallow.
pub fn is_even(forest: Forest, root: Slot?) -> Bool {
  slot = root else return true
  node = forest.nodes[slot]
  (depth(forest, node.left) - depth(forest, node.right)).abs() <= 1
    and is_even(forest, node.left)
    and is_even(forest, node.right)
}

pub fn are_same(first: Forest, second: Forest) -> Bool { first.nodes == second.nodes }
