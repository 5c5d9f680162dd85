import random
import ./helpers { height, measured_cost, traffic_of }

fn every_shape(key_count: Int) -> List<Shape> {
  if key_count == 0 { return [Shape.empty()] }
  var shapes = List<Shape>()
  for left_size in 0..key_count {
    for left in every_shape(left_size) {
      for right in every_shape(key_count - 1 - left_size) { shapes.push(Shape.join(left, right)) }
    }
  }

  shapes
}

// The textbook's dynamic program, which tries every root of every run.
fn plain_lowest_cost(weights: [Int]) -> Int {
  key_count = weights.size / 2
  var lowest = List.filled(key_count + 1, List.filled(key_count + 1, 0))
  for low in reverse 0..key_count {
    for high in low + 1..=key_count {
      choices = List.filled_by(high - low, i => lowest[low][low + i] + lowest[low + i + 1][high])
      lowest[low][high] = weights[2 * low..2 * high + 1].sum() + (choices.min() else 0)
    }
  }

  lowest[0][key_count]
}

// The book gets 2.75 for each lookup, since it also charges each miss for reaching its gap.
test "it solves the example in Introduction to Algorithms" {
  traffic = traffic_of([5, 15, 10, 10, 5, 5, 5, 10, 5, 20, 10])
  misses = 40
  expect measured_cost(cheapest_tree(traffic), traffic) == 275 - misses
}

test "no tree on a few keys is cheaper" (small: [u8; 13], key_count: u8) {
  traffic = traffic_of(small[..2 * (Int(key_count) % 7) + 1].map(weight => Int(weight)))
  cost = measured_cost(cheapest_tree(traffic), traffic)
  expect every_shape(traffic.key_count()).all(shape => cost <= measured_cost(shape, traffic))
}

test "it agrees with trying every root, even when many tie" {
  var rng = random.new(each(0..20))
  limit = each(2, 10, 1_000_000)
  weights = List.filled_by(121, _ => if rng.below(3) == 0 { rng.below(limit) } else { 0 })
  traffic = traffic_of(weights)
  expect measured_cost(cheapest_tree(traffic), traffic) == plain_lowest_cost(weights)
}

test "keys with no weight are balanced" {
  var weights = List.filled(255, 0)
  expect height(cheapest_tree(traffic_of(weights))) == 7
  weights[1] = 1
  expect height(cheapest_tree(traffic_of(weights))) == 8
}

test "of equally cheap trees, it picks the one whose root is in the middle" {
  // Either outer key at the root would cost 9 too, with the other one below it.
  traffic = traffic_of([0, 2, 0, 1, 0, 2, 0])
  shape = cheapest_tree(traffic)
  expect shape.nodes == [1, 0, 0] and measured_cost(shape, traffic) == 9
}

test "weights that double make a chain, whose cost is too large for an Int" {
  traffic = traffic_of(List.filled_by(126, slot => if slot % 2 == 1 { 1 << (slot / 2) } else { 0 }))
  shape = cheapest_tree(traffic)
  expect height(shape) >= 62 and measured_cost(shape, traffic) == i128(Int.max_value()) * 2 - 63
}
