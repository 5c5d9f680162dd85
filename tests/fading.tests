// What a fade does, and when the map makes one by itself.
import demandtree { DemandMap, FadeInterval, Options, Percent, Stats, WeightError, Weights }
import ./helpers { key_costs, tens }

// Gets the keys from `low` to `high` in turn, this many times over.
fn get_in_turn(edit map: DemandMap<Int, Int>, low: Int, high: Int, times: Int) {
  for _ in 0..times {
    for key in low..=high by 10 { _ = map.get(key) }
  }
}

fn get_repeatedly(edit map: DemandMap<Int, Int>, key: Int, times: Int) {
  get_in_turn(edit map, key, key, times)
}

test "a fade keeps a share of each weight, rounded down, and leaves the tree alone" {
  var map = tens(3, Weights { keys: [7, 1, 100], gaps: [0, 3, 0, 9] })
  expect key_costs(map) == [2, 3, 1]
  expect map.fade() == 62 and key_costs(map) == [2, 3, 1]
  expect map.weights() == Weights { keys: [3, 0, 50], gaps: [0, 1, 0, 4] }
  expect map.fade(90) == 8 and key_costs(map) == [2, 3, 1]
  expect map.weights() == Weights { keys: [2, 0, 45], gaps: [0, 0, 0, 3] }
  expect map.fade(100) == 0 and key_costs(map) == [2, 3, 1]
  expect map.fade(0) == 50 and key_costs(map) == [2, 3, 1]
  expect map.stats() == Stats { last_build: :exact, fades: 4, faded_weight: 120 }
}

test "any fade that keeps less than 100% drops all of a new map's default weight" {
  var map = tens(10)
  expect map.fade(Percent(each(0..100))) == 10 and map.total_weight() == 0
}

test "a fade by hand keeps the map's share, unless it's given another" {
  var map = tens(3, Weights { keys: [100, 0, 0] }, Options { fade_keep: 80 })
  expect map.fade(50) == 50 and map.fade() == 10
}

test "a fade makes room below 2^62 for a new key" {
  var map = tens(0)
  _ = map.insert(1, 0, weight: 1 << 62)
  expect map.insert(2, 0, weight: 1) fails WeightError.too_heavy
  _ = map.fade(99)
  expect map.total_weight() == 4_565_569_158_243_114_024
  expect map.insert(2, 0, weight: 1) is none
}

test "the faded weight stays exact past 2^63" {
  var map = tens(0)
  for key in 0..3 {
    _ = map.insert(key, 0, weight: 1 << 62)
    expect map.fade(0) == 1 << 62
  }

  expect map.stats().faded_weight == i128.parse("13835058055282163712")
}

test "only hits and misses count toward a fade, and every fade starts the count again" {
  options = Options { fade_every: :lookups(3), rebuild_above: :manual }
  var map = tens(3, Weights { keys: [8, 8, 8] }, options)
  expect map.get(10) == 1 and map.get(10) == 1 and not map.has(25)
  expect map.peek(10) == 1 and map.report() == map.rebuild()
  expect map.insert(40, 4, weight: 5) is none
  expect map.stats().fades == 0 and map.total_weight() == 32

  expect map.get(30) == 3
  expect map.weights() == Weights { keys: [5, 4, 5, 2], gaps: [0, 0, 0, 0, 0] }
  expect map.stats().faded_weight == 17

  _ = map.get(30)
  _ = map.fade(100)
  get_repeatedly(edit map, 30, 3)
  expect map.stats().fades == 2
  _ = map.get(30)
  expect map.stats().fades == 3
}

test "a lookup fades first, so its review judges the faded weights" {
  options = Options { fade_every: :lookups(1), fade_keep: 0, review_every: 1 }
  var map = tens(3, Weights { keys: [100, 0, 0] }, options)
  expect map.get(30) == 3 and map.stats().fades == 0 and map.stats().rebuilds == 0
  expect map.get(30) == 3 and map.stats().fades == 1 and map.stats().rebuilds == 1
  expect map.weights().keys == [0, 0, 1] and map.stats().faded_weight == 101
  expect map.comparisons_for(30) == 1
}

fn saving_above_twenty(fade_every: FadeInterval) -> DemandMap<Int, Int> {
  tens(3, Weights {}, Options { fade_every, review_every: 1, rebuild_above: :comparisons(20) })
}

test "a threshold that's an amount may never be reached once weights fade" {
  var map = saving_above_twenty(:lookups(10))
  get_repeatedly(edit map, 30, 1000)
  expect map.stats().hits == 1000 and map.stats().fades == 99 and map.stats().rebuilds == 0
  expect map.weights().keys == [0, 0, 19] and map.stats().faded_weight == 984
  expect map.report().saving == 19

  var unfading = saving_above_twenty(:never)
  get_repeatedly(edit unfading, 30, 21)
  expect unfading.stats().rebuilds == 0
  _ = unfading.get(30)
  expect unfading.stats().rebuilds == 1 and unfading.stats().fades == 0
}

test "the automatic interval is four lookups for each key that's in the map now" {
  var map = tens(500, options: Options { fade_every: :automatic })
  get_in_turn(edit map, 10, 5000, 3)
  for key in 10..=1240 by 10 { _ = map.remove(key) }
  expect map.has(5000) and map.stats().fades == 0
  expect map.remove(1250) == 125 and map.stats().fades == 0
  expect map.has(5000) and map.stats().fades == 1
}

test "the automatic interval is at least 1,000 lookups" {
  var map = tens(0, options: Options { fade_every: :automatic })
  get_repeatedly(edit map, 1, 1000)
  expect map.stats().fades == 0
  expect map.get(1) is none and map.stats().fades == 1
}

test "a lookup fades just once, however far the count is past the interval" {
  var map = tens(1000, options: Options { fade_every: :automatic })
  get_in_turn(edit map, 10, 10_000, 3)
  for key in 10..=10_000 by 10 { _ = map.remove(key) }
  get_repeatedly(edit map, 1, 1000)
  expect map.stats().fades == 1
}

test "a map that fades follows its traffic after a long history" {
  (fade_every, fades, total_weight, comparisons) =
    each((FadeInterval.automatic, 833, 5425, 129), (:never, 0, 3_411_023, 253))
  var map = tens(1023, options: Options { fade_every })
  get_in_turn(edit map, 10, 310, 100_000)
  get_in_turn(edit map, 9930, 10_230, 10_000)
  expect map.stats().fades == fades and map.total_weight() == total_weight
  expect key_costs(map).last_items(31).sum() == comparisons
}
