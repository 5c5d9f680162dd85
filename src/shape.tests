import ./order

// Each pick chooses a root, so generated picks reach trees of every shape.
pub fn shape_of(picks: [u8]) -> Shape {
  pick = picks.first() else return Shape.empty()
  left_size = Int(pick) % picks.size
  Shape.join(shape_of(picks[1..1 + left_size]), shape_of(picks[1 + left_size..]))
}

pub fn search_for(shape: Shape, slot: Int) -> Search {
  shape.search(index => order.natural(slot, 2 * index + 1))
}

test "a search makes one comparison for each node on its path" {
  shape = shape_of([1, 0, 0, 0])  // Key 1 is the root, and key 3 hangs below key 2.
  expect List.filled_by(9, slot => search_for(shape, slot).comparisons)
    == [2, 2, 2, 1, 2, 2, 3, 3, 3]
}

test "an empty tree has one gap, which costs nothing to reach" {
  expect search_for(Shape.empty(), 0) == Search { place: :gap(0), comparisons: 0 }
}

test "a search reaches each place, and counts the comparisons that it really made" (picks: [u8]) {
  shape = shape_of(picks)
  for slot in 0..=2 * picks.size {
    var calls = 0
    found = shape.search(index => {
      calls += 1
      order.natural(slot, 2 * index + 1)
    })

    expect found.place.slot() == slot and found.comparisons == calls
  }
}
