// Building a map, and reading and changing its entries. Each other subject has a file in tests/.
import ./tests/helpers { ignoring_case, tens }

test "lookups are counted for the key that they hit or the gap where they miss" {
  var map = tens(3)
  expect map.get(30) == 3 and map.has(30)
  expect map.get(15) is none and not map.has(99)
  expect map.weights() == Weights { keys: [1, 1, 3], gaps: [0, 1, 0, 1] }
  expect map.stats().hits == 2 and map.stats().misses == 2 and map.stats().comparisons == 8
}

test "a peek isn't counted" {
  map = tens(3)
  expect map.peek(10) == 1 and map.peek(11) is none
  expect map.weights() == Weights { keys: [1, 1, 1], gaps: [0, 0, 0, 0] }
}

test "a value can be changed in place" {
  var map = DemandMap<Int, Text>.of([(10, "#1")])
  if edit map.get(10) is some(value) { value.add("!") }
  expect map.peek(10) == "#1!"
}

test "a heavy key or gap is quick to reach" {
  by_key = tens(7, Weights { keys: [100, 1, 1, 1, 1, 1, 1] })
  by_gap = tens(7, Weights { gaps: [0, 0, 0, 0, 0, 0, 0, 100] })
  expect by_key.comparisons_for(10) == 1 and by_gap.comparisons_for(71) == 1
}

test "a build is labeled approximate above the size limit" {
  options = Options { exact_limit: 5 }
  expect tens(5, options: options).stats().last_build == :exact
  expect tens(6, options: options).stats().last_build == :approximate
}

test "an approximate build serves a popular miss within 1% of the lowest cost" {
  weights = Weights { gaps: List.filled_by(201, gap => if gap == 130 { 1000 } else { 0 }) }
  map = tens(200, weights, Options { exact_limit: 0 })
  expect map.stats().last_build == :approximate and map.comparisons_for(1305) == 2
  expect tens(200, weights).report().current_cost == 3418
  expect 100 * map.report().current_cost <= 101 * 3418
}

test "by default, the size limit is 2,000 keys" {
  expect tens(2000).stats().last_build == :exact
  expect tens(2001).stats().last_build == :approximate
}

test "an empty map counts its misses" {
  var map = tens(0)
  expect map.get(1) is none and map.weights() == Weights { keys: [], gaps: [1] }
}

test "an empty map can be read, rebuilt and faded" {
  var map = tens(0, Weights { gaps: [9] })
  expect map.rank(1) == 0 and map.range(0, 9).is_empty()
  expect map.rebuild()
    == Report { method: :exact, total_weight: 9, current_cost: 0, rebuilt_cost: 0, saving: 0 }
  expect map.fade() == 5 and map.weights() == Weights { keys: [], gaps: [4] }
  expect map.stats().rebuilds == 1 and map.stats().fades == 1
}

test "the least and the greatest Int are keys like any other" {
  (least, greatest) = (Int.min_value(), Int.max_value())
  var map = DemandMap.of([(least, 1), (0, 2), (greatest, 3)])
  expect map.rank(least) == 0 and map.rank(greatest) == 2
  expect map.range(least, greatest) == [(least, 1), (0, 2)]
  expect map.remove(greatest) == 3
  map.rename(least, greatest)
  expect map.entries() == [(0, 2), (greatest, 1)]
}

test "keys have to ascend" {
  expect DemandMap.of([(1, 0), (3, 0), (2, 0)]) fails OutOfOrder { position: 2 }
  expect DemandMap.of([(1, 0), (1, 0)]) fails OutOfOrder { position: 1 }
}

test "weights are checked" {
  expect tens(2, Weights { keys: [1] }) fails WeightError.wrong_key_count
  expect tens(2, Weights { gaps: [1, 1] }) fails WeightError.wrong_gap_count
  expect tens(1, Weights { keys: [-1] }) fails WeightError.negative
  expect tens(1, Weights { gaps: [0, -1] }) fails WeightError.negative
  expect tens(1, Weights { gaps: [1 << 62, 0] }) fails WeightError.too_heavy
  expect tens(2, Weights { keys: [Int.max_value(), Int.max_value()] }) fails WeightError.too_heavy

  var heaviest = tens(1, Weights { keys: [1 << 62] })
  expect heaviest.has(10)
}

test "a refusal says what's wrong" {
  expect "{OutOfOrder { position: 2 }}" == "the key at position 2 is repeated or out of order"
  expect WeightError.all.map(error => "{error}") == [
    "there has to be one key weight for each key",
    "there has to be one more gap weight than there are keys",
    "a weight can't be negative",
    "the weights add up to more than 2^62",
  ]
}

test "keys can have an order of the user's own" {
  var map = DemandMap<Text, Int>.ordered_by(ignoring_case, [("apple", 1), ("Banana", 2)])
  expect map.get("BANANA") == 2 and map.get("Apricot") is none
}

fn float_order(a: F64, b: F64) -> Order { natural_order(a.ordered_bits(), b.ordered_bits()) }

test "floats can be ordered by their bits, and then a NaN loses no other key" (numbers: List<F64>) {
  keys = [1.0, F64.nan(), F64.nan(), 2.0, 1.0, -0.0, 0.0, F64.infinity()].list() + numbers
  var map = DemandMap<F64, Int>.ordered_by(float_order, []), latest = Map<u64, Int>()
  for value, key in keys {
    _ = map.insert(key, value)
    latest[key.ordered_bits()] = value
  }

  _ = map.rebuild()
  expect map.size() == latest.size
  for key in keys { expect map.get(key) == latest.get(key.ordered_bits()) }
}

test "an insert splits its gap's weight, and a removal joins it again" {
  weights = Weights { keys: [4, 6], gaps: [1, 9, 2] }
  var map = DemandMap<Int, Text>.of([(10, "#1"), (20, "#2")], weights)
  expect map.insert(15, "new", weight: 3) is none
  expect map.weights() == Weights { keys: [4, 3, 6], gaps: [1, 5, 4, 2] }
  expect map.remove(15) == "new"
  expect map.weights() == Weights { keys: [4, 6], gaps: [1, 12, 2] }
}

test "a rebuild treats the weight of removed keys as misses to come" {
  var map = tens(7, Weights { keys: List.filled(7, 10) })
  for key in [10, 20, 30, 40] { _ = map.remove(key) }
  expect map.weights().gaps == [40, 0, 0, 0] and map.stats().misses == 0
  expect map.report().saving == 30 and map.report().current_cost == 130
  expect map.comparisons_for(0) == 2
  _ = map.rebuild()
  expect map.comparisons_for(0) == 1
}

test "by default, a new key weighs 1" {
  var map = tens(0)
  expect map.insert(5, 100) is none and map.weights() == Weights { keys: [1], gaps: [0, 0] }
}

test "replacing a value or removing a missing key changes no weight" {
  var map = DemandMap<Int, Text>.of([(10, "#1"), (20, "#2")])
  expect map.insert(10, "new", weight: 50) == "#1" and map.remove(11) is none
  expect map.peek(10) == "new" and map.weights() == Weights { keys: [1, 1], gaps: [0, 0, 0] }
}

test "a key that's too heavy is refused, and changes nothing" {
  var map = DemandMap<Int, Text>.of([(10, "#1")])
  expect map.insert(5, "new", weight: Int.max_value()) fails WeightError.too_heavy
  expect map.size() == 1 and map.total_weight() == 1
}

test "lookups are still counted past 2^62, though new keys and new maps are then refused" {
  var map = tens(40, options: Options { review_every: 1, exact_limit: each(0, 100) })
  expect map.insert(5, 100, weight: (1 << 62) - 40) is none
  expect map.has(400) and map.total_weight() == (1 << 62) + 1 and map.comparisons_for(5) == 1
  expect map.insert(6, 100, weight: 0) fails WeightError.too_heavy
  expect DemandMap.of(copy map.entries(), map.weights()) fails WeightError.too_heavy
  expect map.insert(5, 200) == 100 and map.remove(5) == 200
}

test "a range has its low key and not its high one" {
  map = tens(5)
  expect map.range(20, 40).map(entry => entry.0) == [20, 30]
  expect map.range(15, 99).size == 4 and map.range(40, 20).is_empty()
  expect map.rank(5) == 0 and map.rank(30) == 2 and map.rank(51) == 5
}

// The map in README.md's first example, after this many gets of "washer".
fn stock_after(gets: Int) -> DemandMap<Text, Int> {
  var stock = DemandMap<Text, Int>.of(
    [("bolt", 40), ("nut", 75), ("washer", 12)],
    Weights { keys: [8, 1, 1], gaps: [0, 0, 2, 0] },
    Options { rebuild_above: :percent(10) },
  )

  for _ in 0..gets { expect stock.get("washer") == 12 }
  stock
}

test "the map in README.md offers a saving after 50 gets, and makes it at the 500th" {
  report = stock_after(50).report()
  expect report.saving == 43 and report.current_cost == 119
  expect stock_after(499).stats().rebuilds == 0
  rebuilt = stock_after(500)
  expect rebuilt.stats().rebuilds == 1 and rebuilt.comparisons_for("washer") == 1
}

test "a map that's built from another's weights has what that learned, but none of its stats" {
  first = stock_after(50)
  second = DemandMap.of(copy first.entries(), first.weights())
  expect second.weights() == Weights { keys: [8, 1, 51], gaps: [0, 0, 2, 0] }
  expect second.report().current_cost == 76 and second.report().saving == 0
  expect second.comparisons_for("washer") == 1
  expect second.stats()
    == Stats { hits: 0, misses: 0, comparisons: 0, rebuilds: 0, last_build: :exact }
}
