import ./order
import ./shape { Search, Shape }
import ./traffic { Traffic, Weight }

// Each pick chooses a root, so generated picks reach trees of every shape.
pub fn shape_of(picks: [u8]) -> Shape {
  pick = picks.first() else return Shape.empty()
  left_size = Int(pick) % picks.size
  Shape.join(shape_of(picks[1..1 + left_size]), shape_of(picks[1 + left_size..]))
}

pub fn search_for(shape: Shape, slot: Int) -> Search {
  shape.search(index => order.natural(slot, 2 * index + 1))
}

// Takes the weights in slot order. If there's one too few, the last gap gets none.
pub fn traffic_of(weights: [Int]) -> Traffic {
  key_count = weights.size / 2
  Traffic.new(
    List.filled_by(key_count, i => Weight(weights[2 * i + 1])),
    List.filled_by(key_count + 1, i => Weight(weights.get(2 * i) else 0)),
  )
}

// Finds a tree's cost by searching it for every key and gap.
pub fn measured_cost(shape: Shape, traffic: Traffic) -> i128 {
  var cost: i128 = 0
  for slot, weight in traffic.weights { cost += i128(weight) * search_for(shape, slot).comparisons }
  cost
}

pub fn height(shape: Shape) -> Int {
  List.filled_by(shape.key_count() + 1, gap => search_for(shape, 2 * gap).comparisons).max() else 0
}
