// Shows that inserting or removing a key leaves a tree.

part of shape

proof fn leaf_keeps_tree(nodes: [Int], gap: Int) {
  require is_tree(nodes)
  decreases nodes.size
  claim is_tree(with_leaf(nodes, gap))

  if nodes.first() is some(left_size) {
    left = nodes[1..1 + left_size]
    right = nodes[1 + left_size..]
    leaf_keeps_tree(left, gap)
    leaf_keeps_tree(right, gap - left_size - 1)
  }
}

proof fn removal_keeps_tree(nodes: [Int], key: Int) {
  require is_tree(nodes) and 0 <= key < nodes.size
  decreases nodes.size
  claim is_tree(without_key(nodes, key)) and without_key(nodes, key).size == nodes.size - 1

  left_size = nodes[0]
  left = nodes[1..1 + left_size]
  right = nodes[1 + left_size..]
  if key > left_size {
    removal_keeps_tree(right, key - left_size - 1)
  } else if left_size > 0 {
    removal_keeps_tree(left, min(key, left_size - 1))
  }
}

proof fn leaf_is_stored(tree: Tree, gap: Int) {
  require 0 <= gap <= tree.size()
  claim tree.with_leaf(gap).nodes() == with_leaf(tree.nodes(), gap)
  claim tree.with_leaf(gap).levels() == tree.levels()[..gap] + [1] + tree.levels()[gap..]

  if tree is :node(left, _, right) {
    if gap <= left.size() {
      leaf_is_stored(left, gap)
    } else {
      leaf_is_stored(right, gap - left.size() - 1)
    }
  }
}

proof fn removal_is_stored(tree: Tree, key: Int) {
  require 0 <= key < tree.size()

  spec unlinked = unlinked_key(tree.nodes(), key)
  claim tree.without_key(key).nodes() == without_key(tree.nodes(), key)
  claim 0 <= unlinked <= key and tree.without_key(key).levels() == tree.levels().without(unlinked)

  if tree is :node(left, _, right) {
    if key > left.size() {
      removal_is_stored(right, key - left.size() - 1)
    } else if left.size() > 0 {
      removal_is_stored(left, min(key, left.size() - 1))
    }
  }
}
