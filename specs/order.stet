// The terms in which the map's claims speak of the order of its keys.

part of demandtree

spec fn is_total_order<K: Owned>(compare: fn(K, K) -> Order) -> Bool {
  every a: K {
    every b: K {
      (compare(a, b) == :less) == (compare(b, a) == :greater) and every c: K {
        if compare(a, b) != :greater and compare(b, c) != :greater { compare(a, c) != :greater }
      }
    }
  }
}

pub spec fn DemandMap.has_total_order(self) -> Bool { is_total_order(@compare) }

pub spec fn DemandMap.has_natural_order<K: Owned + Ordered, V: Owned>(self) -> Bool {
  every a: K {
    every b: K {
      (@compare(a, b) == :less) == (a < b) and @is_same_key(a, b) == (a == b)
    }
  }
}

pub spec fn DemandMap.is_same_key(self, a: K, b: K) -> Bool { @compare(a, b) == :equal }

// Whether a key can be compared with every entry. The claims of `rank` and `range` describe a scan,
// which could make a user's order panic on an entry that binary search never looks at.
spec fn DemandMap.can_scan_for(self, key: K) -> Bool {
  // Only an `if` with no `else` can ask whether a stored function returns.
  would_panic = if every entry in @entries { @compare(entry.0, key) returns _ } { false }
  not would_panic
}

// Whether `a` comes before `b`. This is true if comparing them would panic, since `count` and
// `filter` need a test that can't.
spec fn DemandMap.is_below(self, a: K, b: K) -> Bool {
  opaque

  if @compare(a, b) returns answer { answer == :less }
}

spec fn is_each_below_next<K: Owned, V: Owned>(
  entries: [(K, V)],
  compare: fn(K, K) -> Order,
) -> Bool {
  every i in 1..entries.size { compare(entries[i - 1].0, entries[i].0) == :less }
}

spec fn ascend<K: Owned, V: Owned>(entries: [(K, V)], compare: fn(K, K) -> Order) -> Bool {
  every j in 0..entries.size {
    every i in 0..j { compare(entries[i].0, entries[j].0) == :less }
  }
}

// Whether each entry is on the side of this key that the place says it is.
spec fn DemandMap.belongs_at(self, key: K, place: Place) -> Bool {
  every i, entry in @entries {
    @compare(key, entry.0) == order.natural(place.slot(), key_slot(i))
  }
}
