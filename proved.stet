// Laws about several calls, in a user's terms. This file is only here for its proofs.

import ./demandtree { DemandMap }

// A lookup is counted once. Neither that nor any rebuild that follows changes what the map holds.
pub fn get_is_peek(edit map: DemandMap<Int, Int>, key: Int) -> Int? {
  claim result == (old map).peek(key) and map.entries() == (old map).entries()
  claim map.stats().hits == (old map).stats().hits + if result is none { 0 } else { 1 }
  claim map.stats().misses == (old map).stats().misses + if result is none { 1 } else { 0 }

  map.get(key)
}

// The right key or gap gains the weight, and any rebuild that follows is above the threshold.
pub fn get_is_counted(edit map: DemandMap<Int, Int>, key: Int) {
  claim map.has_counted_once(old map, key)
  claim if map.has_total_order() { map.has_credited(old map, key) }
  claim map.has_followed_policy(old map, key) and map.has_same_settings(old map)

  _ = map.get(key)
}

// A value that's changed in place is stored under that key, and no other value changes.
pub fn edit_then_peek(edit map: DemandMap<Int, Int>, key: Int, value: Int, other: Int) {
  proved require map.has_total_order()
  claim map.peek(key) == if (old map).peek(key) is none { none } else { value }
  claim if not (old map).is_same_key(key, other) { map.peek(other) == (old map).peek(other) }

  if edit map.get(key) is some(stored) { stored = value }
}

pub fn insert_then_peek(edit map: DemandMap<Int, Int>, key: Int, value: Int, other: Int) {
  proved require map.has_total_order()
  claim if succeeds { map.peek(key) == value }
  claim if not (old map).is_same_key(key, other) { map.peek(other) == (old map).peek(other) }

  _ = map.insert(key, value)
}

pub fn remove_then_peek(edit map: DemandMap<Int, Int>, key: Int, other: Int) {
  proved require map.has_total_order()
  claim map.peek(key) is none
  claim if not (old map).is_same_key(key, other) { map.peek(other) == (old map).peek(other) }

  _ = map.remove(key)
}

// A map that's built in the natural order finds just what it was given.
pub fn build_then_peek(entries: List<(Int, Int)>, key: Int) -> Int? {
  claim if succeeds {
    (result is none) == entries.all(entry => entry.0 != key) and every entry in entries {
      if entry.0 == key { result == entry.1 }
    }
  }

  DemandMap.of(entries).peek(key)
}
