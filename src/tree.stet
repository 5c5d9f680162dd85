// The tree that a Shape and its Balance store, as a value that proofs can take apart, and what an
// insert or a removal makes of it. None of this runs.

part proofs/tree

import ./shape { is_tree }

// A node has its left subtree, its level and its right subtree.
pub spec type Tree = empty | node(Tree, Int, Tree)

pub spec fn tree_of(nodes: [Int], levels: [Int]) -> Tree {
  decreases nodes.size

  claim if is_stored(nodes, levels) { result.size() == nodes.size }

  root = nodes.first() else return :empty
  if not (0 <= root < nodes.size and levels.size == nodes.size) { return :empty }
  :node(
    tree_of(nodes[1..1 + root], levels[..root]),
    levels[root],
    tree_of(nodes[1 + root..], levels[root + 1..]),
  )
}

pub spec fn Tree.size(self) -> Int {
  claim result >= 0

  :node(left, _, right) = self else return 0
  left.size() + 1 + right.size()
}

pub spec fn Tree.nodes(self) -> [Int] {
  claim result.size == @size()

  :node(left, _, right) = self else return []
  [left.size()] + left.nodes() + right.nodes()
}

pub spec fn Tree.levels(self) -> [Int] {
  claim result.size == @size()

  :node(left, level, right) = self else return []
  left.levels() + [level] + right.levels()
}

pub spec fn Tree.level(self) -> Int {
  if self is :node(_, level, _) { level } else { 0 }
}

pub spec fn Tree.root(self) -> Int {
  if self is :node(left, _, _) { left.size() } else { 0 }
}

pub spec fn Tree.child(self, is_left: Bool) -> Tree {
  :node(left, _, right) = self else return self
  if is_left { left } else { right }
}

// What `Balance.insert_key` makes of a tree.
pub spec fn Tree.with_key(self, gap: Int) -> Tree { @with_leaf(gap).settled(gap) }

pub spec fn Tree.with_leaf(self, gap: Int) -> Tree {
  claim result.size() == @size() + 1

  :node(left, level, right) = self else return :node(:empty, 1, :empty)
  if gap <= left.size() { return :node(left.with_leaf(gap), level, right) }
  :node(left, level, right.with_leaf(gap - left.size() - 1))
}

// Passes the built nodes on the way to a new leaf, and rebalances what's below them.
pub spec fn Tree.settled(self, leaf: Int) -> Tree {
  claim result.size() == @size()

  :node(left, 0, right) = self else return @rebalanced(leaf)
  if leaf < left.size() { return :node(left.settled(leaf), 0, right) }
  :node(left, 0, right.settled(leaf - left.size() - 1))
}

pub spec fn Tree.rebalanced(self, leaf: Int) -> Tree {
  claim result.size() == @size()

  :node(left, level, right) = self else return self
  if leaf == left.size() { return self }
  if leaf < left.size() { return mended(left.rebalanced(leaf), level, right, leaf) }
  mended(left, level, right.rebalanced(leaf - left.size() - 1), leaf)
}

pub spec fn mended(left: Tree, level: Int, right: Tree, leaf: Int) -> Tree {
  claim result.size() == left.size() + 1 + right.size()

  if max(left.level(), right.level()) < level { return :node(left, level, right) }
  if min(left.level(), right.level()) + 1 == level { return :node(left, level + 1, right) }
  if leaf < left.size() {
    child = if leaf > left.root() { left.rotated_left() } else { left }
    return Tree.node(child, level, right).rotated_right()
  }

  child = if leaf < left.size() + 1 + right.root() { right.rotated_right() } else { right }
  Tree.node(left, level, child).rotated_left()
}

pub spec fn Tree.rotated_right(self) -> Tree {
  claim result.size() == @size()

  :node(:node(outer, _, inner), level, right) = self else return self
  :node(outer, level, :node(inner, level - 1, right))
}

pub spec fn Tree.rotated_left(self) -> Tree {
  claim result.size() == @size()

  :node(left, level, :node(inner, _, outer)) = self else return self
  :node(:node(left, level - 1, inner), level, outer)
}

// What `Balance.remove_key` makes of a tree.
pub spec fn Tree.without_key(self, key: Int) -> Tree {
  claim if 0 <= key < @size() { result.size() == @size() - 1 }

  :node(left, level, right) = self else return self
  if key == left.size() and left is :empty { return right }
  if key == left.size() and right is :empty { return left }
  if key <= left.size() {
    return :node(left.without_key(min(key, left.size() - 1)), level, right)
  }

  :node(left, level, right.without_key(key - left.size() - 1))
}

// Whether these two lists are a way to store a tree.
pub spec fn is_stored(nodes: [Int], levels: [Int]) -> Bool {
  is_tree(nodes) and levels.size == nodes.size
}
