// Where new keys go, and what that does to the comparisons that lookups take.
import demandtree { Options, Weights }
import ./helpers { dearest_lookup, key_costs, manual, tens }

type Arrival = ascending | descending | from_both_ends

// Which of the numbers from 1 to `count` arrives after `i` others.
fn Arrival.number(self, i: Int, count: Int) -> Int {
  match self {
    :ascending => i + 1
    :descending => count - i
    :from_both_ends => if i % 2 == 0 { i / 2 + 1 } else { count - i / 2 }
  }
}

test "keys that arrive in order are cheap to find, with no rebuild" {
  arrival = each(Arrival.all)
  var map = tens(0)
  for i in 0..2000 { _ = map.insert(10 * arrival.number(i, 2000), 0) }
  expect dearest_lookup(map) <= 22 and map.stats().rebuilds == 0
  expect map.rebuild().rebuilt_cost == 19_964
}

// The comparisons that it takes to get each new id, in a map of the latest 1,000.
fn gets_of_newest(options: Options) -> List<Int> {
  var map = tens(1000, options: options), gets = List<Int>()
  for id in 1001..=21_000 {
    _ = map.insert(10 * id, id)
    _ = map.remove(10 * (id - 1000))
    before = map.stats().comparisons
    expect map.get(10 * id) == id
    gets.push(map.stats().comparisons - before)
  }

  gets
}

test "the newest of the latest 1,000 ids is cheap to find" {
  expect gets_of_newest(manual).all(comparisons => comparisons <= 40)
  expect gets_of_newest(Options {}).sum() <= 40 * 20_000
}

test "light keys that arrive beside heavy ones are cheap to find, and move none of those" {
  built = tens(100, Weights { keys: List.filled(100, 1_000_000_000) })
  var map = copy built
  for key in 101..=20_100 { _ = map.insert(10 * key, 0) }
  expect map.stats().rebuilds == 0 and dearest_lookup(map) <= 37
  for key in 1..=100 {
    expect map.comparisons_for(10 * key) == built.comparisons_for(10 * key)
  }
}

test "placing keys leaves a lopsided build alone, and splits gap weights as usual" {
  var map = tens(3, Weights { keys: [100, 10, 1], gaps: [0, 0, 0, 5] }, manual)
  for key in 4..=103 { _ = map.insert(10 * key, 0) }
  expect [10, 20, 30].map(key => map.comparisons_for(key)) == [1, 2, 3]
  expect dearest_lookup(map) <= 17 and map.total_weight() == 216
  expect map.weights().gaps == [0, 0, 0, 3, 1, 1].list() + List.filled(98, 0)
  report = map.report()
  expect map.rebuild() == report and report.rebuilt_cost == 877
  expect map.report().current_cost == report.current_cost - report.saving
}

test "keys with no weight are cheap to find, though no rebuild would save anything" {
  var map = tens(0, options: Options { review_every: 1 })
  for key in 0..=62 { _ = map.insert(10 * key, 0, weight: 0) }
  expect map.stats().rebuilds == 0 and dearest_lookup(map) <= 12
}

test "keys that are inserted in order need no review to be as cheap as a rebuild makes them" {
  var map = tens(0, options: Options { review_every: each(none, some(Size(200 * 201 / 2))) })
  for key in 0..200 { _ = map.insert(key, 0) }
  expect map.stats().rebuilds == 0 and map.report().rebuilt_cost == 1353
  expect map.report().current_cost == 1353
}

test "keys that are inserted in order are as shallow as a balanced tree's after even traffic" {
  var map = tens(0)
  for key in 0..200 { _ = map.insert(key, 0) }
  for key in 0..5000 { _ = map.has(key % 200) }
  expect key_costs(map).max() == 8
}
