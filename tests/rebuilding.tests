// What a rebuild reports and does. Above the exact limit, it keeps the current tree if the
// approximation would cost more.
import demandtree { DemandMap, Options, Report, Weights }
import random
import ./helpers { dearest_lookup, key_costs, lookup_costs, root_key, tens }

test "a report says what a rebuild then saves" {
  var map = tens(3)
  for _ in 0..10 { _ = map.get(30) }
  expected = Report {
    method: :exact,
    total_weight: 13,
    current_cost: 25,
    rebuilt_cost: 16,
    saving: 9,
  }

  expect map.report() == expected and map.comparisons_for(30) == 2
  expect map.rebuild() == expected and map.comparisons_for(30) == 1
  expect map.report().saving == 0 and map.stats().rebuilds == 1
}

test "the label changes as the map crosses the size limit" {
  var map = tens(2, options: Options { exact_limit: 2 })
  _ = map.insert(5, 100)
  expect map.rebuild().method == :approximate and map.stats().last_build == :approximate
  _ = map.remove(5)
  expect map.rebuild().method == :exact and map.stats().last_build == :exact
}

test "a lopsided tree with no weight is only balanced on request, since that saves nothing" {
  options = Options { review_every: 1, exact_limit: each(0, 100) }
  var map = tens(1, Weights { keys: [0] }, options)
  for key in 11..=72 { _ = map.insert(key, 0, weight: 0) }
  expect map.comparisons_for(10) == 1 and map.comparisons_for(72) == 7
  expect map.rebuild().saving == 0 and map.comparisons_for(10) == 6 and map.comparisons_for(72) == 6
}

test "an approximation doesn't replace a better tree" {
  weights = Weights { keys: List.filled_by(300, i => i * i % 101) }
  var map = tens(300, weights, Options { exact_limit: 300 })
  _ = map.insert(5, 100, weight: 0)
  current_cost = map.report().current_cost
  approximated = DemandMap.of(copy map.entries(), map.weights(), Options { exact_limit: 0 })
  expect approximated.report().current_cost > current_cost
  expect map.rebuild().saving == 0 and map.report().current_cost == current_cost
  expect map.stats().rebuilds == 1 and map.stats().last_build == :approximate
}

test "a rebuild that keeps the current tree lets later inserts rotate its added keys" {
  weights = Weights { keys: List.filled_by(300, i => i * i % 101) }
  var map = tens(300, weights, Options { exact_limit: 300, rebuild_above: :manual })
  _ = map.insert(5, 100, weight: 0)
  comparisons = map.comparisons_for(5)
  expect map.rebuild().saving == 0
  for key in reverse 0..5 { _ = map.insert(key, 200) }
  expect map.comparisons_for(2) == comparisons and map.comparisons_for(5) == comparisons + 2
}

// A map of 2,000 keys, where the key 10k weighs `scale` / k.
fn skewed(scale: Int, options: Options = Options {}) -> DemandMap<Int, Int> {
  tens(2000, Weights { keys: List.filled_by(2000, i => scale / (i + 1)) }, options)
}

test "rebuilding between inserts leaves no chain" {
  (weight, interval) = each((1, 1), (0, 1), (1, 10))
  var map = skewed(1_000_000)
  expect dearest_lookup(map) == 14
  for number in 2001..=2400 {
    _ = map.insert(10 * number, 0, weight)
    if number % interval == 0 { _ = map.rebuild() }
  }

  expect dearest_lookup(map) <= 32
  expect map.stats().rebuilds == 400 / interval and map.stats().last_build == :approximate
}

test "rebuilding between inserts leaves no chain at either end of a heavier map" {
  set_time_limit(120s)
  (first, step, count, limit) = each((2001, 1, 2000, 36), (0, -1, 400, 32))
  var map = skewed(100_000_000)
  for i in 0..count {
    _ = map.insert(10 * (first + step * i), 0)
    _ = map.rebuild()
  }

  expect dearest_lookup(map) <= limit
}

test "rebuilding between renames leaves no chain" {
  var map = skewed(100_000_000)
  for number in 2001..=2400 { _ = map.insert(10 * number, 0) }
  for number in 2001..=2400 {
    map.rename(10 * number, 10 * (number + 1000))
    _ = map.rebuild()
  }

  expect dearest_lookup(map) <= 34
}

test "a renamed key stays where it is if the rebuild keeps the tree, and an exact one lifts it" {
  (exact_limit, cost, comparisons) = each((2000, 60_205_683, 16), (3000, 60_130_055, 9))
  var map = skewed(1_000_000, Options { exact_limit })
  _ = map.insert(10 * 2001, 0)
  map.rename(10 * 80, 10 * 5000)
  expect map.rebuild().current_cost == 60_205_683
  expect map.report().current_cost == cost and map.comparisons_for(10 * 5000) == comparisons
}

test "an approximate rebuild lifts a renamed key if that lowers the cost" {
  var map = skewed(1_000_000)
  _ = map.insert(10 * 2001, 0)
  map.rename(10 * 1, 10 * 5000)
  expect map.comparisons_for(10 * 5000) == 16
  expect map.rebuild().method == :approximate and map.comparisons_for(10 * 5000) == 3
}

test "a rebuild that keeps the tree saves 0, is counted, and starts the review count again" {
  var map = skewed(1_000_000, Options { review_every: 100 })
  root = root_key(map)
  _ = map.insert(10 * 2001, 0)
  costs = lookup_costs(map)
  expect map.rebuild().saving == 0 and lookup_costs(map) == costs
  expect map.stats().rebuilds == 1 and map.stats().last_build == :approximate

  // The next review will lift this key.
  map.rename(10 * 1, 10 * 5000)
  for _ in 1..100 { _ = map.get(root) }
  expect map.stats().rebuilds == 1
  expect map.has(root) and map.stats().rebuilds == 2
}

test "a rebuild that ties makes a new tree, whose keys no later insert rotates" {
  (is_rebuilt, costs) = each((true, [1, 2, 3, 4]), (false, [1, 3, 2, 3]))
  options = Options { rebuild_above: :manual, exact_limit: 0 }
  var map = tens(1, Weights { keys: [100] }, options)
  _ = map.insert(20, 0, weight: 10)
  if is_rebuilt {
    report = map.rebuild()
    expect report.saving == 0 and report.current_cost == 120
  }

  expect key_costs(map) == [1, 2]
  for key in [30, 40] { _ = map.insert(key, 0) }
  expect key_costs(map) == costs.list()
}

type Change = insert(Int) | remove(Int) | rename(Int, Int)

fn apply(change: Change, edit map: DemandMap<Int, Int>) {
  match change {
    :insert(key) => { _ = map.insert(key, 0) }
    :remove(key) => { _ = map.remove(key) }
    :rename(from, to) => map.rename(from, to)
  }
}

// The twin is never rebuilt. It's swapped for a new map, unless that would cost more.
test "whatever follows a rebuild that keeps the tree costs what it would have without it" {
  var rng = random.new(each(0..4))
  options = Options { exact_limit: 300, rebuild_above: :manual }
  weights = Weights { keys: List.filled_by(300, _ => rng.below(1000)) }
  var map = tens(300, weights, options)
  var twin = copy map, kept = 0
  for i in 1..=400 {
    old_key = map.entries()[rng.below(map.size())].0
    new_key = if rng.below(3) == 0 { -10 * i } else { 10 * (300 + i) }
    change = match rng.below(20) {
      0 => Change.remove(old_key)
      1..=2 => :rename(old_key, new_key)
      else => :insert(new_key)
    }

    apply(change, edit map)
    apply(change, edit twin)
    if rng.below(2) == 0 {
      _ = map.rebuild()
      fresh = DemandMap.of(copy twin.entries(), twin.weights(), options)
      if fresh.report().current_cost > twin.report().current_cost {
        kept += 1
      } else {
        twin = fresh
      }
    }

    expect lookup_costs(map) == lookup_costs(twin)
  }

  expect 0 < kept < map.stats().rebuilds
}
