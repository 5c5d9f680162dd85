// The shape of a binary search tree. It knows the keys only by their positions in sorted order.

part balance, proofs/shape

import ./limit {
  History, height, key_after_insert, key_after_move, key_after_removal, slot_before_insert,
}
import ./order { Order }
import ./traffic { Place, Traffic, gap_slot, key_slot }
import ./tree { Tree, is_stored, lists_give_tree, tree_gives_lists, tree_of }

// The nodes are listed in preorder, each as the size of its left subtree. So every subtree is a
// slice: its root, then its left subtree, then its right.
pub type Shape { pub readonly nodes: List<Size> }
  claim is_tree(@nodes)

pub data Search { place: Place, comparisons: Size }

pub fn Shape.empty() -> Shape { Shape { nodes: [] } }

// Returns the tree whose root has these two subtrees.
pub fn Shape.join(take left: Shape, right: Shape) -> Shape {
  claim result.nodes == [old left.nodes.size] + old left.nodes + right.nodes

  var nodes = take left.nodes
  nodes.insert(0, nodes.size)
  nodes.extend(right.nodes)
  Shape { nodes }
}

pub fn Shape.key_count(self) -> Size { @nodes.size }

// Follows the tree from its root. `order_at(i)` compares the wanted key with key i.
pub fn Shape.search(self, order_at: fn(Size) -> Order) -> Search {
  claim result.place.slot() <= gap_slot(@key_count())
  claim result.comparisons == depth(@nodes, result.place.slot())
  claim match result.place {
    :key(i) => order_at(i) == :equal
    :gap(i) =>
      (i == 0 or order_at(i - 1) == :greater) and (i == @key_count() or order_at(i) == :less)
  }

  var subtree = @nodes[..], first: Size = 0, comparisons: Size = 0
  while not subtree.is_empty() {
    invariant is_tree(subtree) and first + subtree.size <= @nodes.size

    // The wanted key lies between the two keys that are just outside the subtree.
    invariant first == 0 or order_at(first - 1) == :greater
    invariant first + subtree.size == @nodes.size or order_at(first + subtree.size) == :less
    invariant every slot in gap_slot(first)..=gap_slot(first + subtree.size) {
      depth(@nodes, slot) == comparisons + depth(subtree, slot - gap_slot(first))
    }

    left_size = subtree[0]
    comparisons += 1
    match order_at(first + left_size) {
      :equal => return Search { place: :key(first + left_size), comparisons }
      :less => subtree = subtree[1..1 + left_size]
      :greater => {
        first += left_size + 1
        subtree = subtree[1 + left_size..]
      }
    }
  }

  Search { place: :gap(first), comparisons }
}

// Hangs a new key in a gap. No other key moves.
fn Shape.add_leaf(edit self, gap: Size) {
  require gap <= @key_count()
  claim @nodes == with_leaf(old @nodes, gap) and @key_count() == (old self).key_count() + 1

  proof leaf_keeps_tree(@nodes, gap)

  var at: Size = 0, size = @nodes.size, target = gap
  while size > 0 {
    invariant target <= size and at + size <= @nodes.size and is_tree(@nodes[at..at + size])
    invariant @nodes[..at] + with_leaf(@nodes[at..at + size], target) + @nodes[at + size..]
      == with_leaf(old @nodes, gap)

    left_size = @nodes[at]
    if target <= left_size {
      @nodes[at] += 1
      at += 1
      size = left_size
    } else {
      at += left_size + 1
      size -= left_size + 1
      target -= left_size + 1
    }
  }

  @nodes.insert(at, 0)
}

// Takes a key out. If it has two children, the key before it moves up, so no key gets deeper.
// Returns the key whose node is gone, which is one of those two.
fn Shape.remove_key(edit self, key: Size) -> Size {
  require key < @key_count()
  claim @nodes == without_key(old @nodes, key) and @key_count() == (old self).key_count() - 1
  claim result == unlinked_key(old @nodes, key)
  claim terminates

  proof removal_keeps_tree(@nodes, key)

  var at: Size = 0, size = @nodes.size, target = key, unlinked = key
  loop {
    invariant target < size and at + size <= @nodes.size and is_tree(@nodes[at..at + size])
    invariant @nodes[..at] + without_key(@nodes[at..at + size], target) + @nodes[at + size..]
      == without_key(old @nodes, key)
    invariant unlinked - target + unlinked_key(@nodes[at..at + size], target)
      == unlinked_key(old @nodes, key)
    decreases size

    left_size = @nodes[at]
    if target == left_size and (left_size == 0 or left_size == size - 1) { break }
    if target <= left_size {
      if target == left_size { unlinked -= 1 }
      @nodes[at] -= 1
      at += 1
      size = left_size
      target = min(target, left_size - 1)
    } else {
      at += left_size + 1
      size -= left_size + 1
      target -= left_size + 1
    }
  }

  _ = @nodes.remove(at)
  unlinked
}

pub spec fn is_tree(nodes: [Int]) -> Bool {
  decreases nodes.size

  left_size = nodes.first() else return true
  0 <= left_size < nodes.size
    and is_tree(nodes[1..1 + left_size])
    and is_tree(nodes[1 + left_size..])
}

// The number of comparisons in a search that ends at a slot.
pub spec fn depth(nodes: [Int], slot: Int) -> Int {
  decreases nodes.size
  claim 0 <= result <= nodes.size

  left_size = nodes.first() else return 0
  if not (0 <= left_size < nodes.size) { return 0 }
  root = key_slot(left_size)
  if slot == root { return 1 }
  if slot < root { return 1 + depth(nodes[1..1 + left_size], slot) }
  1 + depth(nodes[1 + left_size..], slot - root - 1)
}

// What `add_leaf` makes of a tree.
pub spec fn with_leaf(nodes: [Int], gap: Int) -> [Int] {
  decreases nodes.size
  claim result.size == nodes.size + 1

  left_size = nodes.first() else return [0]
  if not (0 <= left_size < nodes.size) { return nodes + [0] }
  left = nodes[1..1 + left_size]
  right = nodes[1 + left_size..]
  if gap <= left_size { return [left_size + 1] + with_leaf(left, gap) + right }
  [left_size] + left + with_leaf(right, gap - left_size - 1)
}

// What `remove_key` makes of a tree.
pub spec fn without_key(nodes: [Int], key: Int) -> [Int] {
  decreases nodes.size

  left_size = nodes.first() else return []
  if not (0 <= left_size < nodes.size) { return nodes[1..] }
  left = nodes[1..1 + left_size]
  right = nodes[1 + left_size..]
  if key == left_size and (left.size == 0 or right.size == 0) { return nodes[1..] }
  if key <= left_size {
    return [left_size - 1] + without_key(left, min(key, left_size - 1)) + right
  }

  [left_size] + left + without_key(right, key - left_size - 1)
}

// The key whose node `remove_key` takes out.
spec fn unlinked_key(nodes: [Int], key: Int) -> Int {
  decreases nodes.size

  left_size = nodes.first() else return key
  if not (0 <= left_size < nodes.size) { return key }
  if key == left_size and (left_size == 0 or left_size == nodes.size - 1) { return key }
  if key <= left_size {
    return unlinked_key(nodes[1..1 + left_size], min(key, left_size - 1))
  }

  left_size + 1 + unlinked_key(nodes[1 + left_size..], key - left_size - 1)
}
