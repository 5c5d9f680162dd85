// The terms in which an Index's claims say what adding, removing or moving a key costs the others.

part of index

// Whether a new key in this gap was counted toward the limit, and has cost the others little.
pub spec fn Index.is_placed(self, before: Index, gap: Int) -> Bool {
  @balance.has_one_more_added(before.balance)
    and @balance.has_spared_others(@shape.nodes, before.balance, before.shape.nodes, gap)
}

// Whether removing this key has left the limit alone, and has made no other key dearer.
pub spec fn Index.is_unlinked(self, before: Index, key: Int) -> Bool {
  @balance.history == before.balance.history
    and @balance.has_only_lifted(@shape.nodes, before.balance, before.shape.nodes, key)
}

// Whether moving this key was counted toward the limit, and has cost the other keys little.
pub spec fn Index.is_relinked(self, before: Index, from: Int, to: Int) -> Bool {
  @balance.has_one_more_added(before.balance)
    and @balance.has_spared_unmoved(@shape.nodes, before.balance, before.shape.nodes, from, to)
}
