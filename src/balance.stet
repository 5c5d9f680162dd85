// Keeps new keys from forming a chain. The tree that was built stays as it is, and the keys that
// are added in each of its gaps form an AVL tree there. A removal rebalances nothing, since that
// would make other keys dearer. The height still grows only with the log of the number of inserts,
// as Sen and Tarjan show in "Deletion without rebalancing in balanced binary trees".

part of shape

// An added node starts at level 1, and is always at a higher level than its children. That's the
// height of its subtree, until removals leave that shorter.
type Level = u8

// This marks a node of the tree that was built. No rotation moves one.
const built: Level = 0

pub type Balance {
  levels: List<Level>,  // Of each key's node, in key order.
  pub readonly history: ProofOnly<History>,
}

// Starts afresh from a tree that has just been built.
pub fn Balance.new(shape: Shape) -> Balance {
  claim result.fits(shape) and result.is_fresh(shape)

  levels = List.filled(shape.key_count(), built)
  proof limit.build_is_allowed(shape.nodes, levels)
  Balance { levels, history: proof_only(History { built_height: height(shape.nodes), added: 0 }) }
}

// Puts a new key in a gap of the tree, and returns its depth.
//
// This is `internal` because a release proves each `proved require` on a `pub` function that it
// reaches. Any program that inserted a key would then have to prove the map's claims again, with
// its own order, and couldn't be released if that order defeated the prover.
internal fn Balance.insert_key(edit self, edit shape: Shape, gap: Size) -> Size {
  require gap <= shape.key_count()
  proved require @fits(shape)
  claim @fits(shape) and shape.key_count() == (old shape).key_count() + 1
  claim shape.nodes == (old self).placed(old shape, gap)
  claim result == depth(shape.nodes, key_slot(gap))
  claim @has_one_more_added(old self)
    and @has_spared_others(shape.nodes, old self, old shape.nodes, gap)

  spec before = tree_of(shape.nodes, @levels)
  proof tree_gives_lists(shape.nodes, @levels)
  proof leaf_is_stored(before, gap)
  proof lists_give_tree(before.with_key(gap))
  proof limit.insert_is_allowed(@history, before, gap)

  shape.add_leaf(gap)
  @levels.insert(gap, 1)
  @history = proof_only(History { ..@history, added: @history.added + 1 })
  spec var subtree = before.with_leaf(gap)

  // The built part of the tree can be too deep to recurse through.
  var at: Size = 0, first: Size = 0, size = shape.key_count()
  while @levels[first + shape.nodes[at]] == built {
    invariant first <= gap < first + size
      and at + size <= shape.nodes.size
      and first + size <= @levels.size
    invariant shape.nodes[at..at + size] == subtree.nodes()
      and @levels[first..first + size] == subtree.levels()
    invariant shape.nodes[..at] + subtree.settled(gap - first).nodes() + shape.nodes[at + size..]
      == before.with_key(gap).nodes()
    invariant @levels[..first] + subtree.settled(gap - first).levels() + @levels[first + size..]
      == before.with_key(gap).levels()

    left_size = shape.nodes[at]
    spec subtree = subtree.child(gap < first + left_size)
    if gap < first + left_size {
      at += 1
      size = left_size
    } else {
      at += left_size + 1
      first += left_size + 1
      size -= left_size + 1
    }
  }

  proof lists_give_tree(subtree)
  proof lists_give_tree(subtree.rebalanced(gap - first))
  rebalance(edit shape.nodes[at..at + size], edit @levels[first..first + size], gap - first)
  proof insert_spares_others(old self, old shape.nodes, self, gap)
  shape.search(key => order.natural(gap, key)).comparisons
}

// Takes a key out of the tree. A key that moves up into its node takes that node's level. This is
// `internal` for the same reason as `insert_key`.
internal fn Balance.remove_key(edit self, edit shape: Shape, key: Size) {
  require key < shape.key_count()
  proved require @fits(shape)
  claim @fits(shape) and shape.nodes == without_key(old shape.nodes, key)
  claim shape.key_count() == (old shape).key_count() - 1 and @history == old @history
  claim @has_only_lifted(shape.nodes, old self, old shape.nodes, key)

  spec before = tree_of(shape.nodes, @levels)
  proof tree_gives_lists(shape.nodes, @levels)
  proof removal_is_stored(before, key)
  proof lists_give_tree(before.without_key(key))
  proof limit.removal_is_allowed(@history, before, key)

  _ = @levels.remove(shape.remove_key(key))
  proof removal_spares_others(old self, old shape.nodes, self, key)
}

// Mends the levels on the path to a new leaf, from the bottom up. Where a child has reached its
// parent's level, the parent goes up a level if its other child is just below it. If not, the
// subtree is rotated, which keeps its level, so that nothing above it has to change.
fn rebalance(edit nodes: [Size], edit levels: [Level], leaf: Size) {
  proved require is_stored(nodes, levels) and leaf < nodes.size
  decreases nodes.size
  claim is_stored(nodes, levels)
  claim tree_of(nodes, levels) == tree_of(old nodes, old levels).rebalanced(leaf)

  root = nodes[0]
  if leaf == root { return }

  // allow(deep-input): each call is a level lower, and levels grow with the log of the inserts.
  if leaf < root {
    rebalance(edit nodes[1..1 + root], edit levels[..root], leaf)
  } else {
    rebalance(edit nodes[1 + root..], edit levels[root + 1..], leaf - root - 1)
  }

  left = top_level(nodes[1..1 + root], levels[..root])
  right = top_level(nodes[1 + root..], levels[root + 1..])
  if max(left, right) < levels[root] { return }
  if min(left, right) + 1 == levels[root] {
    levels[root] += 1
  } else if leaf < root {
    if leaf > nodes[1] { rotate_left(edit nodes[1..1 + root], edit levels[..root]) }
    rotate_right(edit nodes, edit levels)
  } else {
    if leaf < root + 1 + nodes[1 + root] {
      rotate_right(edit nodes[1 + root..], edit levels[root + 1..])
    }

    rotate_left(edit nodes, edit levels)
  }
}

// The level of a subtree's root, or 0 if it's empty.
fn top_level(nodes: [Size], levels: [Level]) -> Level {
  root = nodes.first() else return 0
  levels[root]
}

// The root's left child takes its place and its level, and the root goes down one.
fn rotate_right(edit nodes: [Size], edit levels: [Level]) {
  proved require is_stored(nodes, levels) and nodes.size > 0 and nodes[0] > 0
  claim is_stored(nodes, levels)
  claim tree_of(nodes, levels) == tree_of(old nodes, old levels).rotated_right()

  root = nodes[0]
  child = nodes[1]
  levels[child] = levels[root]
  levels[root] -= 1
  nodes[0] = root - child - 1
  nodes[..child + 2].rotate_left(1)
}

// The same, for its right child.
fn rotate_left(edit nodes: [Size], edit levels: [Level]) {
  proved require is_stored(nodes, levels) and nodes.size > 0 and nodes[0] < nodes.size - 1
  claim is_stored(nodes, levels)
  claim tree_of(nodes, levels) == tree_of(old nodes, old levels).rotated_left()

  root = nodes[0]
  child = root + 1 + nodes[1 + root]
  levels[child] = levels[root]
  levels[root] -= 1
  nodes[1 + root] = child
  nodes[..root + 2].rotate_right(1)
}

// Whether these are the levels of that tree, and they keep it within the limit.
pub spec fn Balance.fits(self, shape: Shape) -> Bool {
  @levels.size == shape.nodes.size and @history.allows(tree_of(shape.nodes, @levels))
}

// Whether the limit starts from this tree, with no key added.
pub spec fn Balance.is_fresh(self, shape: Shape) -> Bool {
  @history == History { built_height: height(shape.nodes), added: 0 }
    and every key in 0..shape.nodes.size { @is_built(key) }
}

// Whether a key's node is part of the tree that was built. Each key from that build is in one.
pub spec fn Balance.is_built(self, key: Int) -> Bool {
  0 <= key < @levels.size and @levels[key] == built
}

pub spec fn Balance.has_one_more_added(self, before: Balance) -> Bool {
  @history == History { ..before.history, added: before.history.added + 1 }
}

// The tree's nodes once a new key has been placed in this gap.
pub spec fn Balance.placed(self, shape: Shape, gap: Int) -> [Int] {
  tree_of(shape.nodes, @levels).with_key(gap).nodes()
}

// Whether a new key in this gap has added at most one comparison to any hit or miss, and has left
// each built key as it was.
pub spec fn Balance.has_spared_others(
  self,
  nodes: [Int],
  before: Balance,
  old_nodes: [Int],
  gap: Int,
) -> Bool {
  are_all_near = every slot in 0..=gap_slot(nodes.size) {
    depth(nodes, slot) <= depth(old_nodes, slot_before_insert(slot, gap)) + 1
  }

  are_all_near and every key in 0..old_nodes.size {
    if before.is_built(key) {
      @is_built(key_after_insert(key, gap))
        and depth(nodes, key_slot(key_after_insert(key, gap))) == depth(old_nodes, key_slot(key))
    }
  }
}

// Whether a removal has made no other key deeper, and has left each built key built.
pub spec fn Balance.has_only_lifted(
  self,
  nodes: [Int],
  before: Balance,
  old_nodes: [Int],
  removed: Int,
) -> Bool {
  every key in 0..old_nodes.size {
    if key != removed {
      depth(nodes, key_slot(key_after_removal(key, removed))) <= depth(old_nodes, key_slot(key))
        and (@is_built(key_after_removal(key, removed)) or not before.is_built(key))
    }
  }
}

// Whether moving a key has left each other built key built and no deeper, and has added at most one
// comparison for the rest.
pub spec fn Balance.has_spared_unmoved(
  self,
  nodes: [Int],
  before: Balance,
  old_nodes: [Int],
  from: Int,
  to: Int,
) -> Bool {
  every key in 0..old_nodes.size {
    moved = key_after_move(key, from, to)
    added = depth(nodes, key_slot(moved)) - depth(old_nodes, key_slot(key))
    key == from or if before.is_built(key) { @is_built(moved) and added <= 0 } else { added <= 1 }
  }
}
