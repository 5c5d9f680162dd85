import ./helpers { search_for, shape_of }
import ./order

test "a search makes one comparison for each node on its path" {
  shape = shape_of([1, 0, 0, 0])  // Key 1 is the root, and key 3 hangs below key 2.
  expect List.filled_by(9, slot => search_for(shape, slot).comparisons)
    == [2, 2, 2, 1, 2, 2, 3, 3, 3]
}

test "an empty tree has one gap, which costs nothing to reach" {
  expect search_for(Shape.empty(), 0) == Search { place: :gap(0), comparisons: 0 }
}

test "a search reaches each place, and counts the comparisons that it really made" (picks: [u8]) {
  shape = shape_of(picks)
  for slot in 0..=2 * picks.size {
    var calls = 0
    found = shape.search(index => {
      calls += 1
      order.natural(slot, 2 * index + 1)
    })

    expect found.place.slot() == slot and found.comparisons == calls
  }
}
