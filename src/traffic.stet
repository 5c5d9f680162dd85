// How often each key is looked up, and how often a lookup misses in each gap.

part proofs/traffic

// A number of lookups, whether they were counted or estimated.
pub type Weight = Int where it >= 0

pub type Percent = Int where 0 <= it <= 100

// Where a lookup ends. Gap i is just before key i, and one more gap follows the last key.
pub type Place = key(Size) | gap(Size)

// Places are numbered in order: gap 0, key 0, gap 1, and so on. A place's number is its slot.
pub fn Place.slot(self) -> Int {
  claim result == match self {
    :gap(index) => gap_slot(index)
    :key(index) => key_slot(index)
  }

  match self {
    :gap(index) => 2 * index
    :key(index) => 2 * index + 1
  }
}

// Claims and proofs use these, since their positions may be any Int, and a Place only holds a Size.
// They stay apart from `Place.slot`, so that one slip can't change both the code and its claims.
pub spec fn gap_slot(gap: Int) -> Int { 2 * gap }
pub spec fn key_slot(key: Int) -> Int { 2 * key + 1 }

// There's a weight for each slot, so a run of keys and the gaps around them is one slice.
pub type Traffic { pub readonly weights: List<Weight>, pub readonly total: Weight }
  claim @weights.size % 2 == 1
  claim @total == @weights.sum()

pub fn Traffic.new(keys: [Weight], gaps: [Weight]) -> Traffic {
  require gaps.size == keys.size + 1
  claim result.key_count() == keys.size
  claim every i, weight in keys { result.weights[key_slot(i)] == weight }
  claim every i, weight in gaps { result.weights[gap_slot(i)] == weight }
  claim result.total == keys.sum() + gaps.sum()

  weights = List.filled_by(keys.size + gaps.size, slot => if slot % 2 == 0 {
    gaps[slot / 2]
  } else {
    keys[slot / 2]
  })

  proof slots_add_up(weights, keys, gaps)
  Traffic { weights, total: weights.sum() }
}

pub fn Traffic.key_count(self) -> Size { @weights.size / 2 }

pub fn Traffic.count_lookup(edit self, place: Place) {
  require place.slot() < @weights.size
  claim @weights == (old @weights).with_item_at(place.slot(), old @weights[place.slot()] + 1)
  claim @total == old @total + 1

  @weights[place.slot()] += 1
  @total += 1
}

// Puts a new key in a gap. Nothing says where in the gap its misses fell, so each side gets half.
pub fn Traffic.insert_key(edit self, gap: Size, weight: Weight) {
  require gap <= @key_count()
  claim is_split(old @weights, @weights, gap, weight)
  claim @total == old @total + weight

  slot = Place.gap(gap).slot()
  upper_half = @weights[slot] / 2
  @weights[slot] -= upper_half
  @weights.insert(slot + 1, weight)
  @weights.insert(slot + 2, upper_half)
  @total += weight
}

// Joins the gaps around a key. Its hits would now be misses there, so its own weight goes in too.
pub fn Traffic.remove_key(edit self, key: Size) {
  require key < @key_count()
  claim is_joined(old @weights, @weights, key)
  claim @total == old @total

  slot = Place.key(key).slot()
  gap_after = @weights.remove(slot + 1)
  key_weight = @weights.remove(slot)
  @weights[slot - 1] += key_weight + gap_after
}

// Moves a key to another position. Its weight goes with it, so the gaps that it leaves are joined
// without that, and the gap that it lands in is split.
pub fn Traffic.move_key(edit self, from: Size, to: Size) {
  require from < @key_count() and to < @key_count()
  claim is_moved(old @weights, @weights, from, to)
  claim @total == old @total

  weight = replace(edit @weights[Place.key(from).slot()], 0)
  @total -= weight
  @remove_key(from)
  @insert_key(to, weight)
}

// Keeps this share of each weight, rounded down, and returns the weight that's dropped.
pub fn Traffic.fade(edit self, keep: Percent) -> Weight {
  claim is_faded(old @weights, @weights, keep)
  claim result == old @total - @total

  // A fade never adds weight, or puts a lighter place ahead of a heavier one.
  claim every slot, weight in old @weights {
    @weights[slot] <= weight and every other, other_weight in old @weights {
      if weight <= other_weight { @weights[slot] <= @weights[other] }
    }
  }

  var dropped: Weight = 0
  for edit weight in @weights {
    // The hundreds are taken first, since `weight * keep` may not fit in an Int.
    kept = weight / 100 * keep + weight % 100 * keep / 100
    dropped += weight - kept
    weight = kept
  }

  @total -= dropped
  dropped
}

// Item i is the weight of all the slots before slot i.
pub fn Traffic.running_totals(self) -> List<Weight> {
  claim are_running_totals(result, @weights)

  var totals: List<Weight> = [0]
  for slot, weight in @weights { totals.push(totals[slot] + weight) }

  totals
}

// The weight of the keys low..high, with the gaps between them and on either side.
pub fn run_weight(totals: [Weight], low: Size, high: Size) -> Int {
  totals[Place.gap(high).slot() + 1] - totals[Place.gap(low).slot()]
}

// What `run_weight` works out, in terms of the weights themselves.
pub spec fn weight_of_run(weights: [Int], low: Int, high: Int) -> Int {
  weight_before(weights, gap_slot(high) + 1) - weight_before(weights, gap_slot(low))
}

pub spec fn weight_before(weights: [Int], slot: Int) -> Int {
  weights[..max(0, min(slot, weights.size))].sum()
}

pub spec fn are_running_totals(totals: [Int], weights: [Int]) -> Bool {
  totals.size == weights.size + 1
    and every slot, total in totals { total == weight_before(weights, slot) }
}

// Whether a gap's weight was shared evenly around a new key, with all else left alone.
pub spec fn is_split(before: [Int], after: [Int], gap: Int, key_weight: Int) -> Bool {
  slot = gap_slot(gap)
  0 <= slot < before.size
    and after
      == before[..slot]
        + [(before[slot] + 1) / 2, key_weight, before[slot] / 2]
        + before[slot + 1..]
}

// Whether a key's weight and those on either side became one gap's, with all else left alone.
pub spec fn is_joined(before: [Int], after: [Int], key: Int) -> Bool {
  slot = gap_slot(key)
  0 <= slot < before.size - 2
    and after
      == before[..slot] + [before[slot] + before[slot + 1] + before[slot + 2]] + before[slot + 3..]
}

// Whether a key's two gaps became one, and its weight went to a new key that split gap `to`.
pub spec fn is_moved(before: [Int], after: [Int], from: Int, to: Int) -> Bool {
  slot = gap_slot(from)
  if not (0 <= slot < before.size - 2) { return false }
  without_key = before[..slot] + [before[slot] + before[slot + 2]] + before[slot + 3..]
  is_split(without_key, after, to, before[slot + 1])
}

// Whether each weight was cut to this percentage of itself.
pub spec fn is_faded(before: [Int], after: [Int], keep: Int) -> Bool {
  after.size == before.size and every slot, weight in before { after[slot] == faded(weight, keep) }
}

pub spec fn faded(weight: Int, keep: Int) -> Int { weight * keep / 100 }
