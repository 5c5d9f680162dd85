// The terms in which the map's claims say what it holds: its entries, weights and settings.

part of demandtree

// A key's weight, or none if it isn't in the map.
pub spec fn DemandMap.weight_of(self, key: K) -> Int? {
  :key(position) = @locate(key) else return none
  @index.traffic.weights[key_slot(position)]
}

// All the weight that the map has or has dropped, less its hits and misses. So long as none is lost
// or made up, that's the weights that it started with, plus those of the keys added since.
pub spec fn DemandMap.supplied_weight(self) -> Int {
  @total_weight() + @stats().faded_weight - @stats().hits - @stats().misses
}

// Whether a key is in the last new tree that was built. Each one that's been there since then is.
pub spec fn DemandMap.has_built_key(self, key: K) -> Bool {
  @search(key).place is :key(position) and @index.balance.is_built(position)
}

pub spec fn DemandMap.has_same_settings(self, other: DemandMap<K, V>) -> Bool {
  identical(@compare, other.compare) and @index.options == other.index.options
}

// Whether this is a new map that has just what the user gave it. Within their size limit, its tree
// is the cheapest for their weights.
pub spec fn DemandMap.is_built_from(
  self,
  entries: [(K, V)],
  weights: Weights,
  options: Options,
) -> Bool {
  identical(@entries, entries)
    and is_as_given(@index.traffic, weights)
    and @supplied_weight() == total_of(weights, entries.size)
    and @index.options == options
    and @index.is_freshly_built()
    and @index.is_unused()
}

// Whether the entry at position `from` is now at `to`, with this key, and the others are as they
// were. If it hasn't moved, nothing else has changed. If it has, it counts toward the limit.
spec fn DemandMap.is_renamed(self, before: DemandMap<K, V>, from: Int, to: Int, key: K) -> Bool {
  if not (0 <= from < before.entries.size and 0 <= to < before.entries.size) { return false }
  if @entries.size != before.entries.size { return false }
  are_others_unchanged = every i, entry in before.entries {
    i == from or identical(@entries[key_after_move(i, from, to)], entry)
  }

  are_others_unchanged
    and identical(@entries[to], (key, before.entries[from].1))
    and if from == to {
      @index == before.index
    } else {
      is_moved(before.index.traffic.weights, @index.traffic.weights, from, to)
        and @index.is_relinked(before.index, from, to)
    }
}
