// Weights in the form that a user gives and gets them.

import ./traffic { Place, Traffic, Weight, gap_slot, key_slot }

// The other half of an Int's range is left for the lookups that will be counted.
pub const max_total_weight = 1 << 62

// How many lookups to expect. Each one that's counted later adds 1.
pub data Weights {
  // One for each key. If it's left out, each key weighs 1.
  keys: List<Int>? = none,

  // One for the gap before each key, and one for the gap after the last. If it's left out, each
  // gap weighs 0.
  gaps: List<Int>? = none,
}

pub type WeightError = wrong_key_count | wrong_gap_count | negative | too_heavy

WeightError is Shown {
  fn text(self) -> Text {
    match self {
      :wrong_key_count => "there has to be one key weight for each key"
      :wrong_gap_count => "there has to be one more gap weight than there are keys"
      :negative => "a weight can't be negative"
      :too_heavy => "the weights add up to more than 2^62"
    }
  }
}

pub fn to_traffic(weights: Weights, key_count: Size) -> Traffic fails WeightError {
  claim succeeds == are_valid(weights, key_count)
  claim if succeeds {
    result.key_count() == key_count
      and is_as_given(result, weights)
      and result.total == total_of(weights, key_count)
  }

  keys = weights.keys else List.filled(key_count, 1)
  gaps = weights.gaps else List.filled(key_count + 1, 0)
  if keys.size != key_count { fail :wrong_key_count }
  if gaps.size != key_count + 1 { fail :wrong_gap_count }
  if keys.any(weight => weight < 0) or gaps.any(weight => weight < 0) { fail :negative }
  if keys.sum(weight => i128(weight)) + gaps.sum(weight => i128(weight)) > max_total_weight {
    fail :too_heavy
  }

  Traffic.new(keys.map(weight => Weight(weight)), gaps.map(weight => Weight(weight)))
}

pub fn from_traffic(traffic: Traffic) -> Weights {
  claim result.keys is not none and result.gaps is not none and is_as_given(traffic, result)

  Weights {
    keys: List.filled_by(traffic.key_count(), i => Int(traffic.weights[Place.key(i).slot()])),
    gaps: List.filled_by(traffic.key_count() + 1, i => Int(traffic.weights[Place.gap(i).slot()])),
  }
}

// Whether there's a weight for each key and gap, none is negative, and they add up to at most 2^62.
pub spec fn are_valid(weights: Weights, key_count: Int) -> Bool {
  is_valid_list(weights.keys, key_count)
    and is_valid_list(weights.gaps, key_count + 1)
    and total_of(weights, key_count) <= (1 << 62)
}

pub spec fn total_of(weights: Weights, key_count: Int) -> Int {
  key_total = if weights.keys is some(keys) { keys.sum() } else { key_count }
  gap_total = if weights.gaps is some(gaps) { gaps.sum() } else { 0 }
  key_total + gap_total
}

spec fn is_valid_list(given: List<Int>?, count: Int) -> Bool {
  list = given else return true
  list.size == count and every weight in list { weight >= 0 }
}

pub spec fn is_as_given(traffic: Traffic, weights: Weights) -> Bool {
  key_count = traffic.weights.size / 2
  keys_match = match weights.keys {
    some(keys) => keys.size == key_count
      and every i, weight in keys { traffic.weights[key_slot(i)] == weight }
    none => every i in 0..key_count { traffic.weights[key_slot(i)] == 1 }
  }

  gaps_match = match weights.gaps {
    some(gaps) => gaps.size == key_count + 1
      and every i, weight in gaps { traffic.weights[gap_slot(i)] == weight }
    none => every i in 0..key_count + 1 { traffic.weights[gap_slot(i)] == 0 }
  }

  keys_match and gaps_match
}
