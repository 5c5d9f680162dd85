// The terms in which the map's claims say what `get` and `has` do, besides finding a key.

part of demandtree

// Whether one lookup of this key was counted, where its search ended and with its comparisons.
pub spec fn DemandMap.has_counted_search(self, before: DemandMap<K, V>, key: K) -> Bool {
  place = before.search(key).place
  @index.has_counted_lookup_at(before.index, place)
    and before.comparisons_for(key) == depth(before.index.shape.nodes, place.slot())
    and @stats().comparisons == before.stats().comparisons + before.comparisons_for(key)
}

// Whether 1 was added to this key's weight, or to that of the gap that it falls in, and to no
// other, after any fade that was due. This goes by the keys alone, so it can't share a mistake with
// the search.
pub spec fn DemandMap.has_added_weight_by_key_order(self, before: DemandMap<K, V>, key: K) -> Bool {
  weights = @index.traffic.weights
  if weights.size != before.index.traffic.weights.size { return false }
  are_keys_right = every i, entry in @entries {
    weights[key_slot(i)]
      == before.index.weight_at_lookup(key_slot(i)) + if @is_same_key(key, entry.0) { 1 } else { 0 }
  }

  are_gaps_right = every i in 0..=@entries.size {
    weights[gap_slot(i)]
      == before.index.weight_at_lookup(gap_slot(i)) + if @falls_in_gap(key, i) { 1 } else { 0 }
  }

  are_keys_right and are_gaps_right
}

spec fn DemandMap.falls_in_gap(self, key: K, gap: Int) -> Bool {
  0 <= gap <= @entries.size
    and (gap == 0 or @compare(key, @entries[gap - 1].0) == :greater)
    and (gap == @entries.size or @compare(key, @entries[gap].0) == :less)
}

// Whether a lookup of this key faded just if that was due, and rebuilt the tree just if a review
// was due and a rebuild would save more than the threshold.
pub spec fn DemandMap.has_followed_policy(self, before: DemandMap<K, V>, key: K) -> Bool {
  @index.is_faded_on_time(before.index)
    and @index.is_reviewed_after_lookup(before.index, before.comparisons_for(key))
}
