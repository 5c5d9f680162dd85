// Rebuilds above the exact limit, which keep the current tree if the approximation would cost more.
import demandtree { DemandMap, Options, Weights }

// The numbers 1 to 2,000, where k weighs `scale` / k. Keys are stored doubled, so that the odd
// numbers beside them can probe every gap.
fn skewed(scale: Int, options: Options = Options {}) -> DemandMap<Int, Int> {
  DemandMap.of(
    List.filled_by(2000, i => (2 * (i + 1), 0)),
    Weights { keys: List.filled_by(2000, i => scale / (i + 1)) },
    options,
  )
}

// The most comparisons that any hit or miss would take.
fn dearest_lookup(map: DemandMap<Int, Int>) -> Int {
  probes = map.entries().flat_map(((key, _)) => [key - 1, key, key + 1].list())
  probes.map(key => Int(map.comparisons_for(key))).max() else 0
}

test "rebuilding between inserts leaves no chain" {
  (weight, interval) = each((1, 1), (0, 1), (1, 10))
  var map = skewed(1_000_000)
  expect dearest_lookup(map) == 14
  for number in 2001..=2400 {
    _ = map.insert(2 * number, 0, weight)
    if number % interval == 0 { _ = map.rebuild() }
  }

  expect dearest_lookup(map) <= 32
  expect map.stats().rebuilds == 400 / interval and map.stats().last_build == :approximate
}

test "rebuilding between inserts leaves no chain at either end of a heavier map" {
  set_time_limit(120s)
  (first, step, count, limit) = each((2001, 1, 2000, 36), (0, -1, 400, 32))
  var map = skewed(100_000_000)
  for i in 0..count {
    _ = map.insert(2 * (first + step * i), 0)
    _ = map.rebuild()
  }

  expect dearest_lookup(map) <= limit
}

test "rebuilding between renames leaves no chain" {
  var map = skewed(100_000_000)
  for number in 2001..=2400 { _ = map.insert(2 * number, 0) }
  for number in 2001..=2400 {
    map.rename(2 * number, 2 * (number + 1000))
    _ = map.rebuild()
  }

  expect dearest_lookup(map) <= 34
}
