// The limits on a lookup's comparisons and on what one change adds to them, and the facts about
// levels that keep a tree within those. None of this runs.

part proofs/depths, proofs/limit

import ./shape { depth, is_tree }
import ./traffic { gap_slot, key_slot }
import ./tree { Tree, mended, tree_of }

// The most comparisons that a lookup took just after the last new tree was built, and the number of
// keys that have been added or moved since, including any that were removed again.
pub spec data History { built_height: Int, added: Int }

pub spec fn History.limit(self) -> Int { @built_height + 2 * ceil_log2(@added + 1) }

pub spec fn ceil_log2(n: Int) -> Int {
  decreases n
  claim result >= 0 and n <= 1 << result
  claim result == 0 or 1 << (result - 1) < n

  if n <= 1 { 0 } else { 1 + ceil_log2((n + 1) / 2) }
}

// The most comparisons that any search of this tree takes.
pub spec fn height(nodes: [Int]) -> Int {
  decreases nodes.size

  left_size = nodes.first() else return 0
  if not (0 <= left_size < nodes.size) { return 0 }
  1 + max(height(nodes[1..1 + left_size]), height(nodes[1 + left_size..]))
}

// Whether the built part of a tree is no taller than it was, and the inserts since have paid for
// its levels. Each insert brings one credit, and it takes fibonacci(k) to lift a node to level k.
pub spec fn History.allows(self, tree: Tree) -> Bool {
  is_layered(tree)
    and built_height(tree) <= @built_height
    and credit(tree) <= @added
    and fibonacci(highest_level(tree)) <= @added
}

// Where a search ended before a key was put in this gap, if it now ends at this slot.
pub spec fn slot_before_insert(slot: Int, gap: Int) -> Int {
  if slot < gap_slot(gap) { slot } else { max(slot - 2, gap_slot(gap)) }
}

pub spec fn key_after_insert(key: Int, gap: Int) -> Int {
  if key < gap { key } else { key + 1 }
}

pub spec fn key_after_removal(key: Int, removed: Int) -> Int {
  if key < removed { key } else { key - 1 }
}

pub spec fn key_after_move(key: Int, from: Int, to: Int) -> Int {
  if key == from { to } else { key_after_insert(key_after_removal(key, from), to) }
}
