// Shows that putting the keys' and the gaps' weights in one list keeps their total.

part of traffic

proof fn slots_add_up(weights: [Int], keys: [Int], gaps: [Int]) {
  require gaps.size == keys.size + 1 and weights.size == keys.size + gaps.size
  require every i, weight in keys { weights[key_slot(i)] == weight }
  require every i, weight in gaps { weights[gap_slot(i)] == weight }
  decreases keys.size
  claim weights.sum() == keys.sum() + gaps.sum()

  if keys.size > 0 {
    slots_add_up(weights[..weights.size - 2], keys[..keys.size - 1], gaps[..keys.size])
  }
}
