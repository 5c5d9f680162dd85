// The terms in which an Index's claims say what adding, removing or moving a key costs the others.

part of index

// Whether a new key in this gap was counted toward the limit, and has cost the others little.
pub spec fn Index.is_placed(self, before: Index, gap: Int) -> Bool {
  @balance.has_one_more_added(before.balance)
    and @balance.has_spared_others(@shape.nodes, before.balance, before.shape.nodes, gap)
}

// Whether removing this key has left the limit alone, and has made no other key dearer.
pub spec fn Index.is_unlinked(self, before: Index, key: Int) -> Bool {
  @balance.history == before.balance.history
    and @balance.has_only_lifted(@shape.nodes, before.balance, before.shape.nodes, key)
}

// Whether moving this key was counted toward the limit, has made no other built key dearer, and has
// added at most one comparison for the rest.
pub spec fn Index.is_relinked(self, before: Index, from: Int, to: Int) -> Bool {
  @balance.has_one_more_added(before.balance) and every key in 0..before.shape.nodes.size {
    moved = key_after_move(key, from, to)
    added = depth(@shape.nodes, 2 * moved + 1) - depth(before.shape.nodes, 2 * key + 1)
    key == from
      or if before.balance.is_built(key) {
        @balance.is_built(moved) and added <= 0
      } else {
        added <= 1
      }
  }
}
