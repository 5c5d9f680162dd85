// An ordered map for keys that are costly to compare. It counts its hits and misses, and rebuilds
// itself as the cheapest binary search tree for that traffic when the saving justifies it.

pub module

import ./src/exact { is_cheapest }
import ./src/index { Index, is_counted }
import ./src/order
import ./src/policy
import ./src/shape { Search }
import ./src/weights { from_traffic, is_as_given, to_traffic }

pub type Method = policy.Method
pub type Options = policy.Options
pub type Order = order.Order
pub type Stats = index.Stats
pub type WeightError = weights.WeightError
pub type Weights = weights.Weights

// The key of the entry at `position` isn't greater than the one before it.
pub data OutOfOrder { position: Size }

OutOfOrder is Shown {
  fn text(self) -> Text {
    "the key at position {@position} is repeated or out of order"
  }
}

pub type DemandMap<K: Owned, V: Owned> {
  entries: List<(K, V)>,
  compare: fn(K, K) -> Order,
  index: Index,
}
  claim @entries.size == @index.shape.key_count()

// Compares two keys with `==` and `<`.
pub fn natural_order<K: Ordered>(a: K, b: K) -> Order { order.natural(a, b) }

// Builds a map from entries whose keys are in ascending order, with none repeated.
pub fn DemandMap.of<K: Owned + Ordered, V: Owned>(
  take entries: List<(K, V)>,
  weights: Weights = Weights {},
  options: Options = Options {},
) -> DemandMap<K, V> fails OutOfOrder | WeightError {
  DemandMap.ordered_by(natural_order, entries, weights, options)
}

// The same as `of`, for keys with an order of your own. It has to be a total order. Two keys that
// compare as :equal are the same key.
pub fn DemandMap.ordered_by(
  take compare: fn(K, K) -> Order,
  take entries: List<(K, V)>,
  weights: Weights = Weights {},
  options: Options = Options {},
) -> DemandMap<K, V> fails OutOfOrder | WeightError {
  claim if succeeds {
    identical(result.entries, old entries)
      and is_as_given(result.index.traffic, weights)
      and result.index.options == options
      and (result.stats().last_build == :exact) == (result.size() <= options.exact_limit)
  }

  claim if succeeds and result.stats().last_build == :exact {
    is_cheapest(result.index.shape, result.index.traffic)
  }

  for position in 1..entries.size {
    if compare(entries[position - 1].0, entries[position].0) != :less {
      fail OutOfOrder { position }
    }
  }

  traffic = to_traffic(weights, entries.size)
  DemandMap { entries, compare, index: Index.new(traffic, options) }
}

pub fn DemandMap.size(self) -> Size { @entries.size }

// Looks a key up, and counts the hit or the miss. The value can be changed in place.
pub fn DemandMap.get(edit self, key: K) -> edit V? {
  :key(position) = @look_up(key).place else return none
  @entries[position].1
}

// Says whether the map has a key, and counts the hit or the miss.
pub fn DemandMap.has(edit self, key: K) -> Bool { @look_up(key).place is :key(_) }

// Looks a key up without counting it, so this works on a map that's read-only.
pub fn DemandMap.peek(self, key: K) -> read V? {
  :key(position) = @search(key).place else return none
  @entries[position].1
}

// The number of comparisons that looking this key up would take now. It isn't counted.
pub fn DemandMap.comparisons_for(self, key: K) -> Size { @search(key).comparisons }

fn DemandMap.look_up(edit self, key: K) -> Search {
  claim result == (old self).search(key) and is_counted(old @index, @index, result.place)
  claim identical(@entries, old @entries)

  search = @search(key)
  @index.record(search)
  search
}

fn DemandMap.search(self, key: K) -> Search {
  @index.shape.search(position => @compare(key, @entries[position].0))
}

pub fn DemandMap.stats(self) -> Stats { @index.stats }

// The weights that were supplied, plus the lookups since. Pass them to `of` to start another map
// with what this one has learned.
pub fn DemandMap.weights(self) -> Weights { from_traffic(@index.traffic) }
