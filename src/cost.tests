import ./helpers { measured_cost, shape_of, traffic_of }

test "a hit costs its key's depth, and a miss costs the depth of the last key that it passed" {
  // Key 0 is the root, and key 1 hangs below it.
  expect cost_of(shape_of([0, 0]), traffic_of([1, 10, 100, 1000, 10_000])) == 11 + 2 * 11_100
  expect cost_of(Shape.empty(), traffic_of([5])) == 0
}

test "a cost may be larger than any Int" {
  heaviest = Int.max_value()
  expect cost_of(shape_of([0, 0]), traffic_of([0, 0, 0, heaviest, 0])) == i128(heaviest) * 2
}

test "the cost is what searching really costs" (nodes: [(u8, u32, u32)], last_gap: u32) {
  shape = shape_of(nodes.map(node => node.0))
  weights = nodes.flat_map(node => [Int(node.1), Int(node.2)].list()) + [Int(last_gap)].list()
  traffic = traffic_of(weights)
  expect cost_of(shape, traffic) == measured_cost(shape, traffic)
}

test "a tree can be as deep as it's large" {
  var chain = Shape.empty()
  for _ in 0..30_000 { chain = Shape.join(chain, Shape.empty()) }
  weights = List.filled_by(60_001, slot => slot % 2)
  expect cost_of(chain, traffic_of(weights)) == 30_000 * 30_001 / 2
}
