// Laws about several calls, in a user's terms. This file is only here for its proofs.

import ./demandtree { DemandMap, Order, Percent, RenameError, Weight, natural_order }
import ./src/shape { Shape }

// A lookup is counted once. Neither that nor any rebuild that follows changes what the map holds.
pub fn get_is_peek<K: Owned + Copy>(edit map: DemandMap<K, Int>, key: K) -> Int? {
  claim result == (old map).peek(key) and identical(map.entries(), (old map).entries())
  claim map.stats().hits == (old map).stats().hits + if result is none { 0 } else { 1 }
  claim map.stats().misses == (old map).stats().misses + if result is none { 1 } else { 0 }

  map.get(key)
}

// The right key or gap gains the weight, and any rebuild that follows is above the threshold. The
// tree is searched just once.
pub fn get_is_counted<K: Owned + Copy>(edit map: DemandMap<K, Int>, key: K) {
  claim map.has_counted_search(old map, key)
  claim if map.has_total_order() { map.has_added_weight_by_key_order(old map, key) }
  claim map.has_followed_policy(old map, key) and map.has_same_settings(old map)
  claim map.supplied_weight() == (old map).supplied_weight()
  claim Shape.search.calls.size == 1

  _ = map.get(key)
}

// A value that's changed in place is stored under that key, and no other value changes.
pub fn edit_then_peek<K: Owned + Copy>(edit map: DemandMap<K, Int>, key: K, value: Int, other: K) {
  spec is_ordered = (old map).has_total_order()

  claim if is_ordered {
    map.peek(key) == if (old map).peek(key) is none { none } else { value }
  }

  claim if is_ordered and not (old map).is_same_key(key, other) {
    map.peek(other) == (old map).peek(other)
  }

  if edit map.get(key) is some(stored) { stored = value }
}

pub fn insert_then_peek<K: Owned + Copy>(
  edit map: DemandMap<K, Int>,
  key: K,
  value: Int,
  other: K,
) {
  spec is_ordered = (old map).has_total_order()

  claim if is_ordered and succeeds { map.peek(key) == value }
  claim if is_ordered and not (old map).is_same_key(key, other) {
    map.peek(other) == (old map).peek(other)
  }

  _ = map.insert(key, value)
}

pub fn remove_then_peek<K: Owned + Copy>(edit map: DemandMap<K, Int>, key: K, other: K) {
  spec is_ordered = (old map).has_total_order()

  claim if is_ordered { map.peek(key) is none }
  claim if is_ordered and not (old map).is_same_key(key, other) {
    map.peek(other) == (old map).peek(other)
  }

  _ = map.remove(key)
}

// A rename fails just if its old key is missing, or else its new one is another entry's. Otherwise
// the value and the weight go from the one to the other.
pub fn rename_then_peek<K: Owned + Copy>(edit map: DemandMap<K, Int>, from: K, to: K) {
  spec is_ordered = (old map).has_total_order()
  spec is_same_key = (old map).is_same_key(from, to)

  claim if is_ordered {
    if (old map).peek(from) is none {
      fails RenameError.missing
    } else if (old map).peek(to) is not none and not is_same_key {
      fails RenameError.taken
    } else {
      succeeds
    }
  }

  claim if is_ordered and succeeds {
    map.peek(to) == (old map).peek(from) and map.weight_of(to) == (old map).weight_of(from)
  }

  claim if is_ordered and succeeds and not is_same_key { map.peek(from) is none }

  map.rename(from, to)
}

// Every other key keeps its value and its weight, or is still missing.
pub fn rename_keeps_others<K: Owned + Copy>(edit map: DemandMap<K, Int>, from: K, to: K, other: K) {
  spec is_other = (old map).has_total_order()
    and not (old map).is_same_key(from, other)
    and not (old map).is_same_key(to, other)

  claim if is_other { map.peek(other) == (old map).peek(other) }
  claim if is_other { map.weight_of(other) == (old map).weight_of(other) }

  map.rename(from, to)
}

// Short of a rebuild, an insert adds at most one comparison to any hit or miss, and none for a key
// from the last build or rebuild that made a new tree. It leaves the stats alone.
pub fn insert_spares_others<K: Owned + Copy>(
  edit map: DemandMap<K, Int>,
  key: K,
  weight: Weight,
  other: K,
) {
  spec is_ordered = (old map).has_total_order()

  claim map.stats() == (old map).stats() or map.stats().rebuilds == (old map).stats().rebuilds + 1
  claim if is_ordered and map.stats() == (old map).stats() {
    map.comparisons_for(other) <= (old map).comparisons_for(other) + 1
  }

  claim if is_ordered and map.stats() == (old map).stats() and (old map).has_built_key(other) {
    map.has_built_key(other) and map.comparisons_for(other) == (old map).comparisons_for(other)
  }

  _ = map.insert(key, 0, weight)
}

// A removal makes no other key in the map dearer, and a key from the last new tree is still one.
pub fn removal_spares_others<K: Owned + Copy>(edit map: DemandMap<K, Int>, key: K, other: K) {
  spec is_other = (old map).has_total_order() and not (old map).is_same_key(key, other)

  claim if is_other and (old map).peek(other) is not none {
    map.comparisons_for(other) <= (old map).comparisons_for(other)
  }

  claim if is_other and (old map).has_built_key(other) { map.has_built_key(other) }

  _ = map.remove(key)
}

// A rename adds at most one comparison for any other key in the map, and none for one from the last
// new tree.
pub fn rename_spares_others<K: Owned + Copy>(
  edit map: DemandMap<K, Int>,
  from: K,
  to: K,
  other: K,
) {
  spec is_other = (old map).has_total_order() and not (old map).is_same_key(from, other)

  claim if is_other and (old map).peek(other) is not none {
    map.comparisons_for(other) <= (old map).comparisons_for(other) + 1
  }

  claim if is_other and (old map).has_built_key(other) {
    map.has_built_key(other) and map.comparisons_for(other) <= (old map).comparisons_for(other)
  }

  map.rename(from, to)
}

// A fade changes no entry, and no lookup's answer or comparisons.
pub fn fade_spares_lookups<K: Owned + Copy>(edit map: DemandMap<K, Int>, keep: Percent?, key: K) {
  claim identical(map.entries(), (old map).entries()) and map.peek(key) == (old map).peek(key)
  claim map.comparisons_for(key) == (old map).comparisons_for(key)

  _ = map.fade(keep)
}

// A map that's built in the natural order finds just what it was given.
pub fn build_then_peek<K: Owned + Copy + Ordered + Key>(entries: List<(K, Int)>, key: K) -> Int? {
  claim if succeeds {
    (result is none) == entries.all(entry => entry.0 != key) and every entry in entries {
      if entry.0 == key { result == entry.1 }
    }
  }

  DemandMap.of(entries).peek(key)
}

// So does a map that's built in any other total order.
pub fn order_then_peek<K: Owned + Copy>(
  take compare: fn(K, K) -> Order,
  entries: List<(K, Int)>,
  key: K,
) -> DemandMap<K, Int> {
  claim if succeeds {
    identical(result.entries(), entries) and result.size() == entries.size
  }

  claim if succeeds and result.has_total_order() {
    (result.peek(key) is none) == entries.all(entry => compare(key, entry.0) != :equal)
      and every entry in entries {
        if compare(key, entry.0) == :equal { result.peek(key) == entry.1 }
      }
  }

  DemandMap.ordered_by(compare, entries)
}

// A generic claim is only proved for the types and comparisons that a program uses, so the rest of
// this file uses the map with each kind of key.

pub fn with_int_keys(entries: List<(Int, Int)>, key: Int) {
  _ = build_then_peek(entries, key)
  reach_every_claim(DemandMap.of(entries), key)
}

pub fn with_text_keys(entries: List<(Text, Int)>, key: Text) {
  _ = build_then_peek(entries, key)
  reach_every_claim(DemandMap.of(entries), key)
}

// The map can only learn about a key by comparing it, so a key of any type might as well be an id.
pub data AnyKey { id: Int }

// The proofs have to hold for every table of answers. If the keys that a program compares are
// numbered from 0, some table gives just their order, and it's total if theirs is.
fn by_table(a: AnyKey, b: AnyKey, answers: Map<(Int, Int), Order>) -> Order {
  answers.get((a.id, b.id)) else natural_order(a.id, b.id)
}

pub fn with_any_order(answers: Map<(Int, Int), Order>, entries: List<(AnyKey, Int)>, key: AnyKey) {
  reach_every_claim(order_then_peek<AnyKey>(by_table(_, _, answers), entries, key), key)
}

// The laws ask for a total order. That doesn't rule out one in which different keys are the same.
pub fn ignoring_case_is_total(entries: List<(Text, Int)>) -> DemandMap<Text, Int> {
  claim if succeeds { result.has_total_order() }

  DemandMap<Text, Int>.ordered_by(ignoring_case, entries)
}

fn ignoring_case(a: Text, b: Text) -> Order { natural_order(a.lower_ascii(), b.lower_ascii()) }

// This is the order that README.md gives for floats.
pub fn float_order_is_total(entries: List<(F64, Int)>) -> DemandMap<F64, Int> {
  claim if succeeds { result.has_total_order() }

  DemandMap<F64, Int>.ordered_by(float_order, entries)
}

fn float_order(a: F64, b: F64) -> Order { natural_order(a.ordered_bits(), b.ordered_bits()) }

// A user's release may prove the methods' claims again with their own order, which could panic on
// keys that they never use. So could these two. No release needs the laws above.
pub data Fraction { top: Int, bottom: Int }
pub data Listed { position: Int }

fn by_value(a: Fraction, b: Fraction) -> Order { natural_order(a.top * b.bottom, b.top * a.bottom) }

fn by_item(a: Listed, b: Listed, items: List<Int>) -> Order {
  natural_order(items[a.position] - items[b.position], 0)
}

pub fn with_fractions(entries: List<(Fraction, Int)>, key: Fraction) {
  var map = DemandMap<Fraction, Int>.ordered_by(by_value, entries)
  call_every_method(edit map, key)
}

pub fn with_listed_keys(items: List<Int>, entries: List<(Listed, Int)>, key: Listed) {
  var map = DemandMap<Listed, Int>.ordered_by(by_item(_, _, items), entries)
  call_every_method(edit map, key)
}

// Each claim is proved for all arguments, so it doesn't matter which these calls pass.
fn call_every_method<K: Owned + Copy>(edit map: DemandMap<K, Int>, key: K) {
  _ = map.get(key)
  _ = map.has(key)
  _ = map.peek(key)
  _ = map.comparisons_for(key)
  _ = map.size()
  _ = map.entries()
  _ = map.range(key, key)
  _ = map.rank(key)
  _ = map.report()
  _ = map.rebuild()
  _ = map.stats()
  _ = map.weights()
  _ = map.total_weight()
  _ = map.fade()
  _ = map.insert(key, 0)
  map.rename(key, key)
  _ = map.remove(key)
}

fn reach_every_claim<K: Owned + Copy>(take map: DemandMap<K, Int>, key: K) {
  call_every_method(edit map, key)
  _ = get_is_peek(edit map, key)
  get_is_counted(edit map, key)
  edit_then_peek(edit map, key, 0, key)
  insert_then_peek(edit map, key, 0, key)
  remove_then_peek(edit map, key, key)
  insert_spares_others(edit map, key, 1, key)
  removal_spares_others(edit map, key, key)
  fade_spares_lookups(edit map, none, key)
  rename_then_peek(edit map, key, key)
  rename_keeps_others(edit map, key, key, key)
  rename_spares_others(edit map, key, key, key)
}
