// Shows that inserting or removing a key leaves a tree, and carries what's proved of a Tree over to
// the lists that store it.

part of shape

proof fn leaf_keeps_tree(nodes: [Int], gap: Int) {
  require is_tree(nodes)
  decreases nodes.size
  claim is_tree(with_leaf(nodes, gap))

  if nodes.first() is some(left_size) {
    left = nodes[1..1 + left_size]
    right = nodes[1 + left_size..]
    leaf_keeps_tree(left, gap)
    leaf_keeps_tree(right, gap - left_size - 1)
  }
}

proof fn removal_keeps_tree(nodes: [Int], key: Int) {
  require is_tree(nodes) and 0 <= key < nodes.size
  decreases nodes.size
  claim is_tree(without_key(nodes, key)) and without_key(nodes, key).size == nodes.size - 1

  left_size = nodes[0]
  left = nodes[1..1 + left_size]
  right = nodes[1 + left_size..]
  if key > left_size {
    removal_keeps_tree(right, key - left_size - 1)
  } else if left_size > 0 {
    removal_keeps_tree(left, min(key, left_size - 1))
  }
}

proof fn leaf_is_stored(tree: Tree, gap: Int) {
  require 0 <= gap <= tree.size()
  claim tree.with_leaf(gap).nodes() == with_leaf(tree.nodes(), gap)
  claim tree.with_leaf(gap).levels() == tree.levels()[..gap] + [1] + tree.levels()[gap..]

  if tree is :node(left, _, right) {
    if gap <= left.size() {
      leaf_is_stored(left, gap)
    } else {
      leaf_is_stored(right, gap - left.size() - 1)
    }
  }
}

proof fn removal_is_stored(tree: Tree, key: Int) {
  require 0 <= key < tree.size()

  spec unlinked = unlinked_key(tree.nodes(), key)
  claim tree.without_key(key).nodes() == without_key(tree.nodes(), key)
  claim 0 <= unlinked <= key and tree.without_key(key).levels() == tree.levels().without(unlinked)

  if tree is :node(left, _, right) {
    if key > left.size() {
      removal_is_stored(right, key - left.size() - 1)
    } else if left.size() > 0 {
      removal_is_stored(left, min(key, left.size() - 1))
    }
  }
}

pub proof fn every_depth_is_within_limit(balance: Balance, shape: Shape) {
  require balance.fits(shape)
  claim every slot in 0..=gap_slot(shape.nodes.size) {
    depth(shape.nodes, slot) <= balance.history.limit()
  } by {
    tree_gives_lists(shape.nodes, balance.levels)
    limit.depth_is_within_limit(balance.history, tree_of(shape.nodes, balance.levels), slot)
  }
}

proof fn insert_spares_others(before: Balance, nodes: [Int], after: Balance, gap: Int) {
  require is_tree(nodes) and before.levels.size == nodes.size and 0 <= gap <= nodes.size

  spec tree = tree_of(nodes, before.levels)

  require before.history.allows(tree) and after.levels == tree.with_key(gap).levels()

  claim after.has_spared_others(tree.with_key(gap).nodes(), before, nodes, gap)

  tree_gives_lists(nodes, before.levels)
  placed = tree.with_key(gap).nodes()
  prove every slot in 0..=gap_slot(placed.size) {
    depth(placed, slot) <= depth(nodes, slot_before_insert(slot, gap)) + 1
  } by {
    limit.insert_adds_at_most_one(before.history, tree, gap, slot)
  }

  prove every key in 0..nodes.size {
    if before.is_built(key) {
      after.is_built(key_after_insert(key, gap))
        and depth(placed, key_slot(key_after_insert(key, gap))) == depth(nodes, key_slot(key))
    }
  } by {
    if before.is_built(key) {
      limit.insert_leaves_built_key(before.history, tree, gap, key)
    }
  }
}

proof fn removal_spares_others(before: Balance, nodes: [Int], after: Balance, removed: Int) {
  require is_tree(nodes) and before.levels.size == nodes.size and 0 <= removed < nodes.size

  spec tree = tree_of(nodes, before.levels)

  require before.history.allows(tree) and after.levels == tree.without_key(removed).levels()

  claim after.has_only_lifted(tree.without_key(removed).nodes(), before, nodes, removed)

  tree_gives_lists(nodes, before.levels)
  prove every key in 0..nodes.size {
    if key != removed {
      depth(tree.without_key(removed).nodes(), key_slot(key_after_removal(key, removed)))
          <= depth(nodes, key_slot(key))
        and (after.is_built(key_after_removal(key, removed)) or not before.is_built(key))
    }
  } by {
    if key != removed {
      limit.removal_leaves_other_key(before.history, tree, removed, key)
    }
  }
}
