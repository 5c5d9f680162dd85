import random
import ./exact
import ./helpers { height, measured_cost, search_for, traffic_of }

fn excess_per_lookup(traffic: Traffic) -> F64 {
  lowest = measured_cost(exact.cheapest_tree(traffic), traffic)
  F64(Int(measured_cost(cheap_tree(traffic), traffic) - lowest)) / F64(max(traffic.total, 1))
}

// Repeating the pattern makes a tree that's large enough to be sampled.
test "it costs at most one comparison a lookup more than the cheapest tree" (
  pattern: [u32],
  size: u8,
) {
  weights = List.filled_by(size, slot => Int(pattern.get(slot % (pattern.size + 1)) else 0))
  expect 0.0 <= excess_per_lookup(traffic_of(weights)) <= 1.0
}

test "on skewed traffic it comes much closer than that" {
  var rng = random.new(each(0..5))
  var weights = List.filled_by(601, rank => 1_000_000 / (rank + 1))
  rng.shuffle(edit weights)
  expect excess_per_lookup(traffic_of(weights)) < 0.1
}

test "a key that gets all the traffic is the root, and such a gap is next to it" {
  var weights = List.filled(101, 0)
  slot = each(0..101)
  weights[slot] = 1
  is_inner_gap = slot % 2 == 0 and 0 < slot < 100
  comparisons = search_for(cheap_tree(traffic_of(weights)), slot).comparisons
  expect comparisons == if is_inner_gap { 2 } else { 1 }
}

// 200 keys that weigh 1, and one slot that weighs 1,000.
fn with_popular(popular: Int) -> Traffic {
  traffic_of(List.filled_by(401, slot => if slot == popular { 1000 } else { slot % 2 }))
}

// Here the other keys have weight too, so a sample that passes over either side of a gap buries it.
test "a popular miss is served as well as a popular key, wherever it is among lighter keys" {
  slot = each(0..401)
  traffic = with_popular(slot)
  shape = cheap_tree(traffic)
  is_inner_gap = slot % 2 == 0 and 0 < slot < 400
  expect search_for(shape, slot).comparisons == if is_inner_gap { 2 } else { 1 }
  expect 100 * measured_cost(shape, traffic)
    <= 101 * measured_cost(exact.cheapest_tree(traffic), traffic)
}

test "keys with equal weights, or none, are balanced" {
  expect height(cheap_tree(traffic_of(List.filled(255, each(0, 1))))) == 7
}

test "weights that double make a tree no deeper than their number" {
  var weights = List.filled(20_001, 0)
  start = each(0, 1, 10_000)
  for bit in 0..63 { weights[start + 2 * bit] = 1 << bit }
  expect height(cheap_tree(traffic_of(weights))) <= 63 + 14
}
