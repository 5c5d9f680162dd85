// Shows that no lookup goes over the limit. The credits are Sen and Tarjan's.

part of limit

// Whether all that's below an added node is added too, and at a lower level.
spec fn is_layered(tree: Tree) -> Bool {
  claim if result { tree.level() >= 0 }

  :node(left, level, right) = tree else return true
  is_layered(left)
    and is_layered(right)
    and (level == 0 or (can_hang_under(left, level) and can_hang_under(right, level) and level > 0))
}

spec fn is_added(tree: Tree) -> Bool { tree is :empty or tree.level() > 0 }

spec fn can_hang_under(tree: Tree, level: Int) -> Bool { is_added(tree) and tree.level() < level }

spec fn built_height(tree: Tree) -> Int {
  claim result >= 0

  :node(left, 0, right) = tree else return 0
  1 + max(built_height(left), built_height(right))
}

spec fn highest_level(tree: Tree) -> Int {
  claim if is_layered(tree) { result >= 0 }

  :node(left, 0, right) = tree else return tree.level()
  max(highest_level(left), highest_level(right))
}

// A node can only go up if both of its children are just below it, so only those hold credit.
spec fn credit(tree: Tree) -> Int {
  claim result >= 0

  :node(left, level, right) = tree else return 0
  is_even = left.level() == level - 1 and right.level() == level - 1
  credit(left) + credit(right) + if is_even { fibonacci(level - 1) } else { 0 }
}

spec fn fibonacci(n: Int) -> Int {
  decreases n
  claim result >= 0

  if n <= 0 { 0 } else if n == 1 { 1 } else { fibonacci(n - 1) + fibonacci(n - 2) }
}

proof fn fibonacci_rises(low: Int, high: Int) {
  require low <= high
  decreases high - low
  claim fibonacci(low) <= fibonacci(high)

  if low < high { fibonacci_rises(low, high - 1) }
}

proof fn fibonacci_doubles(n: Int) {
  decreases n
  claim n <= fibonacci(2 * ceil_log2(n) + 1)

  if n > 1 { fibonacci_doubles((n + 1) / 2) }
}

pub proof fn depth_is_within_limit(history: History, tree: Tree, slot: Int) {
  require history.allows(tree)
  claim depth(tree.nodes(), slot) <= history.limit()

  depth_is_within_levels(tree, slot)
  fibonacci_doubles(history.added + 1)
  too_high = 2 * ceil_log2(history.added + 1) + 1
  if highest_level(tree) >= too_high { fibonacci_rises(too_high, highest_level(tree)) }
}

proof fn depth_is_within_levels(tree: Tree, slot: Int) {
  require is_layered(tree)
  claim depth(tree.nodes(), slot) <= built_height(tree) + highest_level(tree)

  if tree is :node(left, _, right) {
    depth_is_within_levels(left, slot)
    depth_is_within_levels(right, slot - gap_slot(left.size() + 1))
  }
}

spec fn deepest_slot(nodes: [Int]) -> Int {
  decreases nodes.size

  left_size = nodes.first() else return 0
  if not (0 <= left_size < nodes.size) { return 0 }
  left = nodes[1..1 + left_size]
  right = nodes[1 + left_size..]
  if height(left) >= height(right) { return deepest_slot(left) }
  gap_slot(left_size + 1) + deepest_slot(right)
}

// So the limit starts from what a lookup really took, and not from anything looser.
pub proof fn height_is_greatest_depth(nodes: [Int]) {
  require is_tree(nodes)
  decreases nodes.size
  claim every slot in 0..=gap_slot(nodes.size) { depth(nodes, slot) <= height(nodes) }
  claim 0 <= deepest_slot(nodes) <= gap_slot(nodes.size)
    and depth(nodes, deepest_slot(nodes)) == height(nodes)

  if nodes.first() is some(left_size) {
    height_is_greatest_depth(nodes[1..1 + left_size])
    height_is_greatest_depth(nodes[1 + left_size..])
  }
}

pub proof fn build_is_allowed(nodes: [Int], levels: [Int]) {
  require is_tree(nodes) and levels.size == nodes.size, every level in levels { level == 0 }
  decreases nodes.size
  claim History { built_height: height(nodes), added: 0 }.allows(tree_of(nodes, levels))
  claim tree_of(nodes, levels).level() == 0 and highest_level(tree_of(nodes, levels)) == 0

  if nodes.first() is some(root) {
    build_is_allowed(nodes[1..1 + root], levels[..root])
    build_is_allowed(nodes[1 + root..], levels[root + 1..])
  }
}

pub proof fn insert_is_allowed(history: History, tree: Tree, gap: Int) {
  require history.allows(tree) and 0 <= gap <= tree.size()
  claim History { ..history, added: history.added + 1 }.allows(tree.with_key(gap))

  insert_is_paid_for(tree, gap)
}

proof fn insert_is_paid_for(tree: Tree, gap: Int) {
  require is_layered(tree) and 0 <= gap <= tree.size()

  spec after = tree.with_key(gap)
  claim is_layered(after) and built_height(after) == built_height(tree)
  claim credit(after) <= credit(tree) + 1 and highest_level(after) >= highest_level(tree)
  claim highest_level(after) == highest_level(tree)
    or fibonacci(highest_level(after)) <= credit(tree) + 1

  if tree is :node(left, 0, right) {
    if gap <= left.size() {
      insert_is_paid_for(left, gap)
    } else {
      insert_is_paid_for(right, gap - left.size() - 1)
    }
  } else {
    rebalancing_is_paid_for(tree, gap)
  }
}

// Whether an insert's one credit has paid for this change to an added subtree. If its level has
// risen, the credit for that is in hand, and it leans toward the new key.
spec fn is_paid_for(before: Tree, after: Tree, key: Int) -> Bool {
  :node(left, level, right) = after else return false
  if not (is_layered(after) and level > 0) { return false }
  if level == before.level() { return credit(after) <= credit(before) + 1 }
  level == before.level() + 1
    and credit(after) + fibonacci(level) <= credit(before) + 1
    and (level == 1
      or (key < left.size() and left.level() == level - 1 and right.level() == level - 2)
      or (key > left.size() and left.level() == level - 2 and right.level() == level - 1))
}

proof fn rebalancing_is_paid_for(tree: Tree, gap: Int) {
  require is_layered(tree) and is_added(tree) and 0 <= gap <= tree.size()
  claim is_paid_for(tree, tree.with_leaf(gap).rebalanced(gap), gap)

  if tree is :node(left, level, right) {
    if gap <= left.size() {
      rebalancing_is_paid_for(left, gap)
      mending_left_is_paid_for(left, level, right, left.with_leaf(gap).rebalanced(gap), gap)
    } else {
      key = gap - left.size() - 1
      rebalancing_is_paid_for(right, key)
      mending_right_is_paid_for(left, level, right, right.with_leaf(key).rebalanced(key), key)
    }
  }
}

proof fn mending_left_is_paid_for(left: Tree, level: Int, right: Tree, grown: Tree, key: Int) {
  require is_layered(:node(left, level, right)) and level > 0
  require is_paid_for(left, grown, key) and key < grown.size()
  claim is_paid_for(:node(left, level, right), mended(grown, level, right, key), key)
}

proof fn mending_right_is_paid_for(left: Tree, level: Int, right: Tree, grown: Tree, key: Int) {
  require is_layered(:node(left, level, right)) and level > 0
  require is_paid_for(right, grown, key) and key >= 0

  spec leaf = left.size() + 1 + key
  claim is_paid_for(:node(left, level, right), mended(left, level, grown, leaf), leaf)
}

pub proof fn removal_is_allowed(history: History, tree: Tree, key: Int) {
  require history.allows(tree) and 0 <= key < tree.size()
  claim history.allows(tree.without_key(key))

  removal_costs_nothing(tree, key)
  fibonacci_rises(highest_level(tree.without_key(key)), highest_level(tree))
}

proof fn removal_costs_nothing(tree: Tree, key: Int) {
  require is_layered(tree) and 0 <= key < tree.size()

  spec after = tree.without_key(key)
  claim is_layered(after) and built_height(after) <= built_height(tree)
  claim credit(after) <= credit(tree) and highest_level(after) <= highest_level(tree)
  claim if is_added(tree) { is_added(after) }

  if tree is :node(left, _, right) {
    if key > left.size() {
      removal_costs_nothing(right, key - left.size() - 1)
    } else if left.size() > 0 {
      removal_costs_nothing(left, min(key, left.size() - 1))
    }
  }
}
