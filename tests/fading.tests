// What a fade does, and when the map makes one by itself.
import demandtree { DemandMap, Options, Stats, WeightError, Weights }

// The keys are 10, 20 and 30, and their values are 1, 2 and 3.
fn three_keys(weights: Weights, options: Options = Options {}) -> DemandMap<Int, Int> {
  DemandMap.of([(10, 1), (20, 2), (30, 3)], weights, options)
}

fn ascending(count: Size, options: Options = Options {}) -> DemandMap<Int, Int> {
  DemandMap.of(List.filled_by(count, i => (i + 1, 0)), options: options)
}

fn key_costs(map: DemandMap<Int, Int>) -> List<Int> {
  map.entries().map(((key, _)) => Int(map.comparisons_for(key)))
}

test "a fade keeps a share of each weight, rounded down, and leaves the tree alone" {
  var map = three_keys(Weights { keys: [7, 1, 100], gaps: [0, 3, 0, 9] })
  expect key_costs(map) == [2, 3, 1]
  expect map.fade() == 62 and key_costs(map) == [2, 3, 1]
  expect map.weights() == Weights { keys: [3, 0, 50], gaps: [0, 1, 0, 4] }
  expect map.fade(90) == 8 and key_costs(map) == [2, 3, 1]
  expect map.weights() == Weights { keys: [2, 0, 45], gaps: [0, 0, 0, 3] }
  expect map.fade(100) == 0 and key_costs(map) == [2, 3, 1]
  expect map.fade(0) == 50 and key_costs(map) == [2, 3, 1]
  expect map.stats() == Stats { last_build: :exact, fades: 4, faded_weight: 120 }
}

test "a fade by hand keeps the map's share, unless it's given another" {
  var map = three_keys(Weights { keys: [100, 0, 0] }, Options { fade_keep: 80 })
  expect map.fade(50) == 50 and map.fade() == 10
}

test "a fade makes room below 2^62 for a new key" {
  var map = ascending(0)
  _ = map.insert(1, 0, weight: 1 << 62)
  expect map.insert(2, 0, weight: 1) fails WeightError.too_heavy
  _ = map.fade(99)
  expect map.total_weight() == 4_565_569_158_243_114_024
  expect map.insert(2, 0, weight: 1) is none
}

test "the faded weight stays exact past 2^63" {
  var map = ascending(0)
  for key in 0..3 {
    _ = map.insert(key, 0, weight: 1 << 62)
    expect map.fade(0) == 1 << 62
  }

  expect map.stats().faded_weight == i128.parse("13835058055282163712")
}
