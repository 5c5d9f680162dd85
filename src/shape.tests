import ./helpers { search_for, shape_of }
import ./order

test "a search makes one comparison for each node on its path" {
  shape = shape_of([1, 0, 0, 0])  // Key 1 is the root, and key 3 hangs below key 2.
  expect List.filled_by(9, slot => search_for(shape, slot).comparisons)
    == [2, 2, 2, 1, 2, 2, 3, 3, 3]
}

test "an empty tree has one gap, which costs nothing to reach" {
  expect search_for(Shape.empty(), 0) == Search { place: :gap(0), comparisons: 0 }
}

test "a search reaches each place, and counts the comparisons that it really made" (picks: [u8]) {
  shape = shape_of(picks)
  for slot in 0..=2 * picks.size {
    var calls = 0
    found = shape.search(index => {
      calls += 1
      order.natural(slot, 2 * index + 1)
    })

    expect found.place.slot() == slot and found.comparisons == calls
  }
}

fn key_depths(shape: Shape) -> List<Int> {
  List.filled_by(shape.key_count(), key => Int(search_for(shape, 2 * key + 1).comparisons))
}

test "a new key hangs in its gap, and no other key moves" (picks: [u8], pick: u8) {
  var shape = shape_of(picks), expected = key_depths(shape)
  gap = Int(pick) % (picks.size + 1)
  expected.insert(gap, search_for(shape, 2 * gap).comparisons + 1)
  shape.add_leaf(gap)
  expect key_depths(shape) == expected
}

test "removing a key makes no other key deeper" (picks: [u8], root: u8, pick: u8) {
  var shape = shape_of([root].list() + picks), before = key_depths(shape)
  key = Int(pick) % shape.key_count()
  _ = shape.remove_key(key)
  _ = before.remove(key)
  expect shape.key_count() == before.size
  for i, levels in key_depths(shape) { expect levels <= before[i] }
}

test "removing a new key puts the tree back as it was" (picks: [u8], pick: u8) {
  var shape = shape_of(picks)
  gap = Int(pick) % (picks.size + 1)
  shape.add_leaf(gap)
  expect shape.remove_key(gap) == gap
  expect shape == shape_of(picks)
}
