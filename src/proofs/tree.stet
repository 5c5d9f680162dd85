// Shows that a tree and the two lists that store it say the same thing.

part of tree

pub proof fn lists_give_tree(tree: Tree) {
  claim is_tree(tree.nodes()) and tree_of(tree.nodes(), tree.levels()) == tree

  if tree is :node(left, _, right) {
    lists_give_tree(left)
    lists_give_tree(right)
  }
}

pub proof fn tree_gives_lists(nodes: [Int], levels: [Int]) {
  require is_stored(nodes, levels)
  decreases nodes.size
  claim tree_of(nodes, levels).nodes() == nodes and tree_of(nodes, levels).levels() == levels

  if nodes.first() is some(root) {
    tree_gives_lists(nodes[1..1 + root], levels[..root])
    tree_gives_lists(nodes[1 + root..], levels[root + 1..])
  }
}
