// Shows what an insert or a removal does to the depths of the other keys and gaps.

part of limit

spec fn depth_in(tree: Tree, slot: Int) -> Int {
  claim result >= 0

  :node(left, _, right) = tree else return 0
  root = key_slot(left.size())
  if slot == root { return 1 }
  1 + if slot < root { depth_in(left, slot) } else { depth_in(right, slot - root - 1) }
}

proof fn depth_is_stored(tree: Tree, slot: Int) {
  claim depth(tree.nodes(), slot) == depth_in(tree, slot)

  if tree is :node(left, _, right) {
    depth_is_stored(left, slot)
    depth_is_stored(right, slot - gap_slot(left.size() + 1))
  }
}

pub proof fn insert_adds_at_most_one(history: History, tree: Tree, gap: Int, slot: Int) {
  require history.allows(tree) and 0 <= gap <= tree.size()
  require 0 <= slot <= gap_slot(tree.size() + 1)
  claim depth(tree.with_key(gap).nodes(), slot)
    <= depth(tree.nodes(), slot_before_insert(slot, gap)) + 1

  depth_is_stored(tree, slot_before_insert(slot, gap))
  depth_is_stored(tree.with_key(gap), slot)  // The lists match the tree afterward too.
  settling_adds_at_most_one(tree, gap, slot)
}

proof fn settling_adds_at_most_one(tree: Tree, gap: Int, slot: Int) {
  require is_layered(tree) and 0 <= gap <= tree.size()
  require 0 <= slot <= gap_slot(tree.size() + 1)
  claim depth_in(tree.with_key(gap), slot) <= depth_in(tree, slot_before_insert(slot, gap)) + 1

  if tree is :node(left, 0, right) {
    if gap <= left.size() {
      if slot <= gap_slot(left.size() + 1) { settling_adds_at_most_one(left, gap, slot) }
    } else if slot >= gap_slot(left.size() + 1) {
      settling_adds_at_most_one(right, gap - left.size() - 1, slot - gap_slot(left.size() + 1))
    }
  } else {
    rebalancing_adds_at_most_one(tree, gap, slot)
  }
}

// A subtree is only mended if its child has risen, and nothing was rotated in a child that has. So
// just one subtree is ever rotated, and that takes only the side without the new key down.
proof fn rebalancing_adds_at_most_one(tree: Tree, gap: Int, slot: Int) {
  require is_layered(tree) and is_added(tree) and 0 <= gap <= tree.size()
  require 0 <= slot <= gap_slot(tree.size() + 1)

  spec after = tree.with_leaf(gap).rebalanced(gap)
  spec depth_before = depth_in(tree, slot_before_insert(slot, gap))
  claim depth_in(after, slot) <= depth_before + 1
  claim if after.level() > tree.level() and not (gap_slot(gap) <= slot <= gap_slot(gap + 1)) {
    depth_in(after, slot) <= depth_before
  }

  if tree is :node(left, level, right) {
    if gap <= left.size() {
      if slot <= gap_slot(left.size() + 1) { rebalancing_adds_at_most_one(left, gap, slot) }

      // Any rotation here takes only the right side down.
      mending_lowers_one_side(left.with_leaf(gap).rebalanced(gap), level, right, gap, slot)
    } else {
      key = gap - left.size() - 1
      inner = slot - gap_slot(left.size() + 1)
      if inner >= 0 { rebalancing_adds_at_most_one(right, key, inner) }
      mending_lowers_one_side(left, level, right.with_leaf(key).rebalanced(key), gap, slot)
    }
  }
}

proof fn mending_lowers_one_side(left: Tree, level: Int, right: Tree, leaf: Int, slot: Int) {
  spec after = mended(left, level, right, leaf)
  spec root = key_slot(left.size())
  spec is_on_leaf_side = if leaf < left.size() { slot < root } else { slot > root }
  spec is_rotated = max(left.level(), right.level()) >= level and after.level() == level
  claim level <= after.level()
  claim depth_in(after, slot)
    <= depth_in(:node(left, level, right), slot)
      + if is_rotated and not is_on_leaf_side { 1 } else { 0 }
}

pub proof fn insert_leaves_built_key(history: History, tree: Tree, gap: Int, key: Int) {
  require history.allows(tree) and 0 <= gap <= tree.size()
  require 0 <= key < tree.size() and tree.levels()[key] == 0

  spec moved = key_after_insert(key, gap)
  claim tree.with_key(gap).levels()[moved] == 0
  claim depth(tree.with_key(gap).nodes(), key_slot(moved)) == depth(tree.nodes(), key_slot(key))

  depth_is_stored(tree, key_slot(key))
  depth_is_stored(tree.with_key(gap), key_slot(moved))  // The lists match the tree afterward too.
  settling_leaves_built_key(tree, gap, key)
}

proof fn settling_leaves_built_key(tree: Tree, gap: Int, key: Int) {
  require is_layered(tree) and 0 <= gap <= tree.size()
  require 0 <= key < tree.size() and tree.levels()[key] == 0

  spec moved = key_after_insert(key, gap)
  claim tree.with_key(gap).levels()[moved] == 0
  claim depth_in(tree.with_key(gap), key_slot(moved)) == depth_in(tree, key_slot(key))

  built_key_is_under_built_root(tree, key)
  if tree is :node(left, _, right) {
    skipped = left.size() + 1
    if gap < skipped and key < left.size() { settling_leaves_built_key(left, gap, key) }
    if gap >= skipped and key >= skipped {
      settling_leaves_built_key(right, gap - skipped, key - skipped)
    }
  }
}

proof fn built_key_is_under_built_root(tree: Tree, key: Int) {
  require is_layered(tree) and 0 <= key < tree.size() and tree.levels()[key] == 0
  claim tree.level() == 0

  if tree is :node(left, _, right) {
    if key < left.size() { built_key_is_under_built_root(left, key) }
    if key > left.size() { built_key_is_under_built_root(right, key - left.size() - 1) }
  }
}

pub proof fn removal_leaves_other_key(history: History, tree: Tree, removed: Int, key: Int) {
  require history.allows(tree) and 0 <= removed < tree.size()
  require 0 <= key < tree.size() and key != removed

  spec after = tree.without_key(removed)
  spec moved = key_after_removal(key, removed)
  claim depth(after.nodes(), key_slot(moved)) <= depth(tree.nodes(), key_slot(key))
  claim if tree.levels()[key] == 0 { after.levels()[moved] == 0 }

  depth_is_stored(tree, key_slot(key))
  depth_is_stored(after, key_slot(moved))  // The lists match the tree afterward too.
  removal_only_lifts(tree, removed, key)
}

proof fn removal_only_lifts(tree: Tree, removed: Int, key: Int) {
  require is_layered(tree) and 0 <= removed < tree.size()
  require 0 <= key < tree.size() and key != removed

  spec after = tree.without_key(removed)
  spec moved = key_after_removal(key, removed)
  claim depth_in(after, key_slot(moved)) <= depth_in(tree, key_slot(key))
  claim if tree.levels()[key] == 0 { after.levels()[moved] == 0 }

  if tree.levels()[key] == 0 { built_key_is_under_built_root(tree, key) }
  if tree is :node(left, _, right) {
    skipped = left.size() + 1
    target = min(removed, left.size() - 1)
    if removed < skipped and key < left.size() and key != target {
      removal_only_lifts(left, target, key)
    }

    if removed >= skipped and key >= skipped {
      removal_only_lifts(right, removed - skipped, key - skipped)
    }
  }
}
