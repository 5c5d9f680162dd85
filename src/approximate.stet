// Finds a cheap tree in about linear time and memory. Each root is the one that the exact method
// chooses from a small sample of the keys below it.
//
// Just splitting the weight evenly is faster, but it buries a popular key that's off center. On
// skewed traffic, that cost over half a comparison more for each lookup.

import ./exact
import ./shape { Shape }
import ./traffic { Place, Traffic, Weight, run_weight }

// A larger sample gives a slightly cheaper tree, and takes proportionally longer.
const sample_size = 32

pub fn cheap_tree(traffic: Traffic) -> Shape {
  claim result.key_count() == traffic.key_count()

  subtree(traffic.running_totals(), 0, traffic.key_count())
}

fn subtree(totals: [Weight], low: Size, high: Size) -> Shape {
  require low <= high
  decreases high - low
  claim result.key_count() == high - low

  if high - low <= sample_size {
    every_key = List.filled_by(high - low, i => Size(low + i))
    return exact.cheapest_tree(traffic_around(every_key, totals, low, high))
  }

  root = choose_root(totals, low, high)

  // allow(deep-input): weight shrinks geometrically with depth, and weightless runs are balanced.
  Shape.join(subtree(totals, low, root), subtree(totals, root + 1, high))
}

fn choose_root(totals: [Weight], low: Size, high: Size) -> Size {
  require low < high
  claim low <= result < high

  if run_weight(totals, low, high) == 0 { return (low + high) / 2 }
  keys = sample(totals, low, high)
  keys[exact.cheapest_tree(traffic_around(keys, totals, low, high)).nodes[0]]
}

// Picks keys at equal steps of weight, so it can't pass over a popular one. Where a step lands in a
// gap, it picks the keys on both sides, since a miss has to be compared with both.
fn sample(totals: [Weight], low: Size, high: Size) -> List<Size> {
  claim every key in result { low <= key < high }

  whole = i128(run_weight(totals, low, high))
  first_slot = Place.gap(low).slot()
  last_slot = Place.gap(high).slot()
  var keys = List<Size>()
  for step in 1..sample_size {
    invariant every key in keys { low <= key < high }

    target = totals[first_slot] + Int(whole * step / sample_size)
    slot =
      first_slot + totals[first_slot + 1..last_slot + 1].partition_point(total => total <= target)
    for key in [(slot - 1).floor_div(2), slot / 2] {
      if low <= key < high { keys.push_unique(key) }
    }
  }

  keys
}

// The traffic for low..high, if all that lies between two of these keys were one gap.
fn traffic_around(keys: [Size], totals: [Weight], low: Size, high: Size) -> Traffic {
  claim result.key_count() == keys.size

  gaps = List.filled_by(keys.size + 1, i => {
    start = if i == 0 { low } else { keys[i - 1] + 1 }
    end = if i == keys.size { high } else { keys[i] }
    Weight(run_weight(totals, start, end))
  })

  key_weights = keys.map(key => {
    slot = Place.key(key).slot()
    Weight(totals[slot + 1] - totals[slot])
  })

  Traffic.new(key_weights, gaps)
}
