// When reviews fall due, to the comparison, and what saving makes one rebuild. A user can only see
// a review by its rebuild, so most of these maps get a large saving, and wait for it to be noticed.
import demandtree { DemandMap, Options, Threshold, Weights }
import ./helpers { root_key, tens }

const heavy_key = -1

// Hangs a very popular key at the bottom of the tree, and returns its depth.
fn bury_heavy_key(edit map: DemandMap<Int, Int>) -> Int {
  _ = map.insert(heavy_key, 0, weight: 1_000_000_000)
  map.comparisons_for(heavy_key)
}

fn spend_comparisons(edit map: DemandMap<Int, Int>, count: Int) {
  root = root_key(map)
  for _ in 0..count { _ = map.get(root) }
}

fn comparisons_until_rebuilt(edit map: DemandMap<Int, Int>) -> Int? {
  root = root_key(map)
  rebuilds = map.stats().rebuilds
  for comparisons in 1..=200_000 {
    _ = map.get(root)
    if map.stats().rebuilds > rebuilds { return comparisons }
  }

  none
}

test "the default interval is n² for an exact map, 64n for a larger one, and at least 1,000" {
  (key_count, exact_limit, interval) = each(
    (31, 100, 1000),
    (32, 100, 1024),
    (100, 100, 10_000),
    (101, 100, 6464),
    (15, 0, 1000),
    (16, 0, 1024),
  )

  var map = tens(key_count - 1, options: Options { exact_limit })
  depth = bury_heavy_key(edit map)
  expect comparisons_until_rebuilt(edit map) == interval - depth
}

test "the user's interval replaces the default, whether it's shorter or longer" {
  interval = each(20, 5000)
  var map = tens(40, options: Options { review_every: interval, exact_limit: each(0, 100) })
  depth = bury_heavy_key(edit map)
  expect comparisons_until_rebuilt(edit map) == interval - depth
}

test "a review that doesn't rebuild starts the count again" {
  var map = tens(7, options: Options { review_every: 100 })
  spend_comparisons(edit map, 100 * each(1, 2) + 30)
  depth = bury_heavy_key(edit map)
  expect map.stats().rebuilds == 0
  expect comparisons_until_rebuilt(edit map) == 100 - 30 - depth
}

test "a rebuild starts the count again, whether or not it was asked for" {
  var map = tens(7, options: Options { review_every: 100 })
  _ = map.insert(80, 0, weight: 1000)
  if each(true, false) { _ = map.rebuild() } else { _ = comparisons_until_rebuilt(edit map) }
  depth = bury_heavy_key(edit map)
  expect map.stats().rebuilds == 1
  expect comparisons_until_rebuilt(edit map) == 100 - depth
}

test "a miss counts toward the next review" {
  var map = tens(7, options: Options { review_every: 100 })
  depth = bury_heavy_key(edit map)
  expect map.get(99) is none and not map.has(99)
  expect comparisons_until_rebuilt(edit map) == 100 - depth - 2 * 3
}

test "reading the map, replacing a value and removing a key leave the count alone" {
  var map = tens(7, options: Options { review_every: 100 })
  depth = bury_heavy_key(edit map)
  expect map.peek(70) == 7 and map.rank(70) == 7 and map.report().saving > 0
  expect map.insert(70, 1) == 7 and map.remove(70) == 1 and map.remove(70) is none
  expect comparisons_until_rebuilt(edit map) == 100 - depth
}

test "a fade starts no review, and leaves the count alone" {
  var map = tens(7, options: Options { review_every: 100 })
  depth = bury_heavy_key(edit map)
  expect map.fade() > 0 and map.stats().rebuilds == 0
  expect comparisons_until_rebuilt(edit map) == 100 - depth
}

test "an insert runs the review that its depth makes due" {
  (review_every, rebuilds) = each((4, 1), (5, 0))
  var map = tens(7, options: Options { review_every })
  _ = bury_heavy_key(edit map)
  expect map.stats().rebuilds == rebuilds and map.stats().comparisons == 0
}

test "a removal never starts a review, even when it shortens the interval to less than the count" {
  var map = tens(39)
  _ = bury_heavy_key(edit map)
  spend_comparisons(edit map, 1500)
  for key in 310..=390 by 10 { _ = map.remove(key) }
  expect map.stats().rebuilds == 0
  expect comparisons_until_rebuilt(edit map) == 1
}

// The third key would hang at depth 3 in each of these orders.
test "a new key's depth counts as it is once the key is placed" {
  (keys, depths) = each(([1, 2, 3], 1 + 2 + 2), ([3, 2, 1], 1 + 2 + 2), ([1, 3, 2], 1 + 2 + 1))
  var map = tens(0, options: Options { review_every: 100 })
  for key in keys { _ = map.insert(key, 0) }
  depth = bury_heavy_key(edit map)
  expect comparisons_until_rebuilt(edit map) == 100 - depths - depth
}

// As a chain, these three would cost 6, and a rebuild would save 1.
test "a review judges the tree with the new key in place" {
  var map = tens(0, options: Options { review_every: 1, rebuild_above: :comparisons(0) })
  for key in 1..=3 { _ = map.insert(key, 0) }
  expect map.stats().rebuilds == 0 and map.report().current_cost == 5
}

test "a saving is noticed at the next review" {
  (review_every, lookups) = each((some(Size(40)), 20), (none, 500))
  var map = tens(3, options: Options { review_every })
  for _ in 1..lookups { _ = map.has(30) }
  expect map.stats().rebuilds == 0
  _ = map.has(30)
  expect map.stats().rebuilds == 1 and map.comparisons_for(30) == 1
}

// With three keys, n lookups of the last make the cost 5 + 2n. A rebuild would save n - 1.
fn lookups_until_rebuilt(rebuild_above: Threshold) -> Int? {
  var map = tens(3, options: Options { rebuild_above, review_every: 1 })
  for lookups in 1..=1000 {
    expect map.get(30) == 3
    if map.stats().rebuilds > 0 { return lookups }
  }

  none
}

test "a saving has to exceed the threshold, and not just reach it" {
  expect lookups_until_rebuilt(:comparisons(0)) == 2
  expect lookups_until_rebuilt(:comparisons(10)) == 12
  expect lookups_until_rebuilt(:percent(0)) == 2
  expect lookups_until_rebuilt(:percent(40)) == 16  // After 15, it would save just 14 of 35.
  expect lookups_until_rebuilt(:percent(100)) is none
  expect lookups_until_rebuilt(:manual) is none
}

test "by default, a saving has to exceed 5% of the cost" {
  var map = tens(1, Weights { keys: [1800] }, Options { review_every: 1 })
  _ = map.insert(20, 100, weight: 2100)
  expect map.report().saving == 300 and map.report().current_cost == 6000
  expect map.stats().rebuilds == 0
  expect map.get(20) == 100 and map.stats().rebuilds == 1
}

test "the map follows its traffic when that moves" {
  var map = tens(100, options: Options { exact_limit: each(0, 100) })
  for _ in 0..2000 { _ = map.has(10) }
  expect map.comparisons_for(10) == 1

  // The last gap moves up below key 10, and then above it once it's the heavier of the two.
  for _ in 0..20_000 { _ = map.has(1001) }
  expect map.comparisons_for(1001) == 1 and map.stats().rebuilds == 3
}
