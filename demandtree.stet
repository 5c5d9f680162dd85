// An ordered map for keys that are costly to compare. It counts its hits and misses, and rebuilds
// itself as the cheapest binary search tree for that traffic when the saving justifies it.

pub module

part specs/contents, specs/lookups, specs/order

import ./src/exact { is_cheapest }
import ./src/index { Index }
import ./src/limit { key_after_move }
import ./src/order
import ./src/policy
import ./src/shape { Search, Shape, depth, every_depth_is_within_limit, without_key }
import ./src/traffic { Place, gap_slot, is_joined, is_moved, is_split, key_slot }
import ./src/weights {
  are_valid, from_traffic, is_as_given, max_total_weight, to_traffic, total_of,
}

pub type FadeInterval = policy.FadeInterval
pub type LookupCount = policy.LookupCount
pub type Method = policy.Method
pub type Options = policy.Options
pub type Order = order.Order
pub type Percent = traffic.Percent
pub type Report = index.Report
pub type Stats = index.Stats
pub type Threshold = policy.Threshold
pub type Weight = traffic.Weight
pub type WeightError = weights.WeightError
pub type Weights = weights.Weights

// The key of the entry at `position` isn't greater than the one before it.
pub data OutOfOrder { position: Size }

OutOfOrder is Shown {
  fn text(self) -> Text {
    "the key at position {@position} is repeated or out of order"
  }
}

// Why a rename failed: its old key isn't in the map, or else another entry has its new one.
pub type RenameError = missing | taken

RenameError is Shown {
  fn text(self) -> Text {
    match self {
      :missing => "the key to rename isn't in the map"
      :taken => "another entry already has the new key"
    }
  }
}

pub type DemandMap<K: Owned, V: Owned> {
  entries: List<(K, V)>,
  compare: fn(K, K) -> Order,
  index: Index,
}
  claim @entries.size == @index.shape.key_count()
  claim if is_total_order(@compare) { ascend(@entries, @compare) }
  claim every method except [get] { @has_same_settings(old self) }
  claim every method except [get, has, look_up, fade] { @index.has_same_fades(old @index) }

  // All weight is accounted for.
  claim every method except [get, insert] { @supplied_weight() == (old self).supplied_weight() }

// Compares two keys with `==` and `<`. Floats are left out, since a NaN has no place in that order.
// Compare their `ordered_bits()`.
pub fn natural_order<K: Ordered + Key>(a: K, b: K) -> Order { order.natural(a, b) }

// Builds a map from entries whose keys ascend in their natural order, with none repeated.
pub fn DemandMap.of<K: Owned + Ordered + Key, V: Owned>(
  take entries: List<(K, V)>,
  weights: Weights = Weights {},
  options: Options = Options {},
) -> DemandMap<K, V> fails OutOfOrder | WeightError {
  claim succeeds
    == ((every i in 1..entries.size { entries[i - 1].0 < entries[i].0 })
      and are_valid(weights, entries.size))
  claim if succeeds { result.is_built_from(old entries, weights, options) }

  // `stet prove` calls this empty because the demo and test/large.stet store no other order, so it
  // holds of any map in those programs. It isn't empty in proved.stet, which has other orders.
  claim if succeeds { result.has_total_order() and result.has_natural_order() }

  DemandMap.ordered_by(natural_order, entries, weights, options)
}

// The same as `of`, for keys with an order of your own. It has to be a total order. Two keys that
// compare as :equal are the same key.
pub fn DemandMap.ordered_by(
  take compare: fn(K, K) -> Order,
  take entries: List<(K, V)>,
  weights: Weights = Weights {},
  options: Options = Options {},
) -> DemandMap<K, V> fails OutOfOrder | WeightError {
  claim succeeds
    == (is_each_below_next(old entries, old compare) and are_valid(weights, old entries.size))
  claim if succeeds { result.is_built_from(old entries, weights, options) }
  claim if succeeds { identical(result.compare, old compare) }

  for position in 1..entries.size {
    if compare(entries[position - 1].0, entries[position].0) != :less {
      fail OutOfOrder { position }
    }
  }

  index = Index.new(to_traffic(weights, entries.size), options)
  DemandMap { entries, compare, index }
}

pub fn DemandMap.size(self) -> Size { @entries.size }

// Looks a key up, and counts the hit or the miss. The value can be changed in place. A function
// that lends a place can't have claims, so this one's are in proved.stet.
pub fn DemandMap.get(edit self, key: K) -> edit V? {
  :key(position) = @look_up(key).place else return none
  @entries[position].1
}

// Says whether the map has a key, and counts the hit or the miss.
pub fn DemandMap.has(edit self, key: K) -> Bool {
  claim @has_counted_search(old self, key)
  claim if @has_total_order() { @has_added_weight_by_key_order(old self, key) }
  claim @has_followed_policy(old self, key)
  claim Shape.search.calls.size == 1
  claim identical(@entries, old @entries) and result == ((old self).peek(key) is not none)

  @look_up(key).place is :key(_)
}

// Looks a key up without counting it, so this works on a map that's read-only.
pub fn DemandMap.peek(self, key: K) -> read V? {
  claim if result is not none {
    any entry in @entries { @compare(key, entry.0) == :equal }
  }

  claim if is_total_order(@compare) {
    every entry in @entries {
      if @compare(key, entry.0) == :equal { result is some(value) and identical(value, entry.1) }
    }
  }

  :key(position) = @search(key).place else return none
  @entries[position].1
}

// The number of comparisons that looking this key up would take now. It isn't counted.
pub fn DemandMap.comparisons_for(self, key: K) -> Size {
  claim result <= @index.balance.history.limit()

  proof every_depth_is_within_limit(@index.balance, @index.shape)
  @search(key).comparisons
}

fn DemandMap.look_up(edit self, key: K) -> Search {
  claim result == (old self).search(key) and @index.has_counted_lookup_at(old @index, result.place)
  claim identical(@entries, old @entries)
  claim @index.is_reviewed_after_lookup(old @index, result.comparisons)
  claim @index.is_faded_on_time(old @index)

  search = @search(key)
  @index.record(search)
  search
}

fn DemandMap.search(self, key: K) -> Search {
  claim if is_total_order(@compare) { @belongs_at(key, result.place) }

  @index.shape.search(position => @compare(key, @entries[position].0))
}

// Stores a value, and returns the one that it replaces. A new key starts with `weight`, and the two
// gaps beside it share the weight of the gap that it splits. A key that's already there keeps its
// own weight. It fails only if a new key would take the total weight above 2^62.
pub fn DemandMap.insert(edit self, take key: K, take value: V, weight: Weight = 1) -> V?
    fails WeightError {
  claim if fails { identical(self, old self) }
  claim @stats().has_same_lookups((old self).stats())
  claim fails
    == ((old self).locate(old key) is :gap(_)
      and (old self).total_weight() + weight > max_total_weight)
  claim if succeeds {
    @total_weight() == (old self).total_weight() + if result is none { weight } else { 0 }
  }

  claim if succeeds {
    @supplied_weight() == (old self).supplied_weight() + if result is none { weight } else { 0 }
  }

  claim if succeeds {
    match (old self).locate(old key) {
      :key(i) => identical(result, some(old @entries[i].1))
        and identical(@entries, (old @entries).with_item_at(i, (old @entries[i].0, old value)))
        and @index == old @index
      :gap(i) => result is none
        and identical(@entries, old @entries[..i] + [(old key, old value)] + old @entries[i..])
        and is_split(old @index.traffic.weights, @index.traffic.weights, i, weight)
        and @index.is_reviewed_after_insert(old @index, i)
        and (@index.is_rebuilt_since(old @index) or @index.is_placed(old @index, i))
    }
  }

  match @locate(key) {
    :key(position) => replace(edit @entries[position].1, value)
    :gap(position) => {
      if weight > max_total_weight - @total_weight() { fail :too_heavy }
      @entries.insert(position, (key, value))
      @index.insert_key(position, weight)
      none
    }
  }
}

// Removes a key, and returns its value. Its weight and that of the gaps beside it go to the one gap
// that's left, since lookups of that key will now miss there.
pub fn DemandMap.remove(edit self, key: K) -> V? {
  claim @total_weight() == (old self).total_weight()
  claim match (old self).locate(key) {
    :key(i) => identical(result, some(old @entries[i].1))
      and identical(@entries, (old @entries).without(i))
      and is_joined(old @index.traffic.weights, @index.traffic.weights, i)
      and @index.shape.nodes == without_key(old @index.shape.nodes, i)
      and @stats() == (old self).stats()
      and @index.comparisons_since_review == old @index.comparisons_since_review
      and @index.is_unlinked(old @index, i)
    :gap(_) => result is none and identical(self, old self)
  }

  :key(position) = @locate(key) else return none
  @index.remove_key(position)
  @entries.remove(position).1
}

// Gives the entry whose key is `from` the key `to`. It keeps its value and its weight, and nothing
// is counted. If the two are the same key in the map's order, this just changes how it's stored.
pub fn DemandMap.rename(edit self, from: K, take to: K) fails RenameError {
  claim if fails { identical(self, old self) }
  claim @stats() == (old self).stats() and @total_weight() == (old self).total_weight()
  claim @index.comparisons_since_review == old @index.comparisons_since_review
  claim match ((old self).locate(from), (old self).locate(old to)) {
    (:gap(_), _) => fails RenameError.missing
    (:key(i), :key(j)) => if i == j {
      succeeds and @is_renamed(old self, i, i, old to)
    } else {
      fails RenameError.taken
    }
    (:key(i), :gap(j)) =>
      succeeds and @is_renamed(old self, i, if i < j { j - 1 } else { j }, old to)
  }

  :key(position) = @locate(from) else fail :missing
  new_position = match @locate(to) {
    :key(holder) => if holder == position { position } else { fail :taken }
    :gap(gap) => if gap > position { gap - 1 } else { gap }
  }

  // A key that passes no other keeps its place in the tree, and so stays as cheap to find.
  if new_position == position {
    @entries[position].0 = to
  } else {
    (_, value) = @entries.remove(position)
    @entries.insert(new_position, (to, value))
    @index.move_key(position, new_position)
  }
}

// All the entries, in ascending order of key.
pub fn DemandMap.entries(self) -> [(K, V)] { @entries }

// The entries whose keys are at least `low` and less than `high`, in ascending order.
pub fn DemandMap.range(self, low: K, high: K) -> [(K, V)] {
  claim if @has_total_order() and @can_scan_for(low) and @can_scan_for(high) {
    identical(
      result,
      @entries.filter(entry => not @is_below(entry.0, low) and @is_below(entry.0, high)),
    )
  }

  start = @rank(low)
  @entries[start..max(start, @rank(high))]
}

// The number of keys that are less than this one, which is its position in `entries` if it's there.
pub fn DemandMap.rank(self, key: K) -> Size {
  // The proof of `range` needs to know which entries are below the key, and not just how many.
  claim if @has_total_order() and @can_scan_for(key) {
    every i, entry in @entries { (i < result) == @is_below(entry.0, key) }
  }

  // A caller's own claims rely on this one.
  claim if @has_total_order() and @can_scan_for(key) {
    result == @entries.count(entry => @is_below(entry.0, key))
  }

  @bisect(key)
}

// Finds the first entry that isn't below a key. `partition_point` would make the same comparisons,
// but proofs can't always follow it through an order that may panic.
fn DemandMap.bisect(self, key: K) -> Size {
  claim result <= @entries.size
  claim result == 0 or @compare(@entries[result - 1].0, key) == :less
  claim result == @entries.size or @compare(@entries[result].0, key) != :less

  var first: Size = 0, size = @entries.size
  while size > 0 {
    // `stet prove` prints "Not proved" for these three because the demo never reaches this loop.
    // They are proved, as `stet prove proved.stet` shows.
    invariant 0 <= size and first + size <= @entries.size
    invariant first == 0
      or @compare(@entries[first - 1].0, key) == :less
      or (size > 0 and @compare(@entries[first].0, key) == :less)
    invariant first + size == @entries.size or @compare(@entries[first + size].0, key) != :less

    // The next size doesn't depend on the answer, so there's no branch to mispredict.
    half = size / 2
    if @compare(@entries[first + half].0, key) == :less { first += size - half }
    size = half
  }

  first
}

// Finds a key by binary search. The tree is shaped for lookups, and a key that's being inserted or
// removed may be far down it.
fn DemandMap.locate(self, key: K) -> Place {
  claim if is_total_order(@compare) { @belongs_at(key, result) }

  position = @bisect(key)
  is_there = position < @entries.size and @compare(@entries[position].0, key) == :equal
  if is_there { :key(position) } else { :gap(position) }
}

// Says what a rebuild would save, without making one. It takes as long as a rebuild does.
pub fn DemandMap.report(self) -> Report {
  claim result.current_cost == @index.cost() and result.total_weight == @total_weight()
  claim result.saving == result.current_cost - result.rebuilt_cost
  claim (result.method == :exact) == (@size() <= @index.options.exact_limit)

  @index.report()
}

// Rebuilds the tree for the current weights, whatever the saving, and says what that saved. If an
// approximate tree would cost more than the current one, the current one stays, and the limit on a
// lookup goes on as it was.
pub fn DemandMap.rebuild(edit self) -> Report {
  claim result == (old self).report() and result.saving == old @index.cost() - @index.cost()
  claim identical(@entries, old @entries) and @index.traffic == old @index.traffic
  claim @index.is_result_of_rebuilding(old @index) and result.saving >= 0
  claim @stats().last_build == result.method and @index.comparisons_since_review == 0
  claim @stats().rebuilds == (old self).stats().rebuilds + 1
  claim @stats().has_same_lookups((old self).stats())

  @index.rebuild()
}

// Keeps `keep` percent of each key's and each gap's weight, rounded down, and returns the weight
// that it dropped. If `keep` is left out, it's the map's `fade_keep`. The tree stays as it is.
pub fn DemandMap.fade(edit self, keep: Percent? = none) -> Weight {
  claim @index.is_faded_once(old @index, keep else @index.options.fade_keep)
  claim result == (old self).total_weight() - @total_weight()
  claim identical(@entries, old @entries)

  @index.fade(keep else @index.options.fade_keep)
}

pub fn DemandMap.total_weight(self) -> Weight {
  claim result == @index.traffic.weights.sum()

  @index.traffic.total
}

pub fn DemandMap.stats(self) -> Stats { @index.stats }

// The weights that were supplied, plus the lookups since, less what has faded. Pass them to `of` to
// start another map with what this one has learned.
pub fn DemandMap.weights(self) -> Weights {
  claim result.keys is not none and result.gaps is not none and is_as_given(@index.traffic, result)

  from_traffic(@index.traffic)
}
