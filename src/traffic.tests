test "keys and gaps alternate" {
  traffic = Traffic.new([10, 20], [1, 2, 3])
  expect traffic.weights == [1, 10, 2, 20, 3]
  expect traffic.total == 36 and traffic.key_count() == 2
}

test "weight is added to just one place" {
  var traffic = Traffic.new([10, 20], [1, 2, 3])
  traffic.count_lookup(:key(1))
  for _ in 0..5 { traffic.count_lookup(:gap(1)) }
  expect traffic.weights == [1, 10, 7, 21, 3] and traffic.total == 42
}

test "an odd weight is split without losing its last unit" {
  var traffic = Traffic.new([10], [1, 7])
  traffic.insert_key(1, 100)
  expect traffic.weights == [1, 10, 4, 100, 3] and traffic.total == 118
}

test "a removed key's weight goes to the gap that it leaves" {
  var traffic = Traffic.new([10, 20], [1, 2, 3])
  traffic.remove_key(0)
  expect traffic.weights == [13, 20, 3]
  traffic.remove_key(0)
  expect traffic.weights == [36] and traffic.total == 36
}

test "a fade rounds each weight down exactly, however large it is" (small: u16, keep: Percent) {
  weight = each(Int(small), (1 << 62) - Int(small), Int.max_value() - Int(small))
  var traffic = Traffic.new([Weight(weight)], [0, 0])
  kept = Int(i128(weight) * keep / 100)
  expect traffic.fade(keep) == weight - kept
  expect traffic.weights == [0, kept, 0] and traffic.total == kept
}
