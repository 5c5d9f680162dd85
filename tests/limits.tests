// Drives a map through any calls, and after each one checks what every hit and miss would cost.
import demandtree { DemandMap, Options, Percent, RenameError, Threshold, Weights }
import random
import ./helpers { manual }

const key_range = 40

type KeyNumber = Int where 0 <= it < key_range
type Stride = Int where -3 <= it <= 3

// Keys that are drawn one by one seldom form a chain, so these come in runs. One that zigzags goes
// to either side of its start in turn.
data Run { start: KeyNumber, stride: Stride, count: KeyNumber, zigzags: Bool }

type Step =
  | insert(Run, u16)
  | remove(Run)
  | rename(KeyNumber, Run)
  | get(Run)
  | rebuild
  | fade(Percent)

type Steps = List<Step> where it.size <= 12

// The keys are odd, so the even numbers can probe every gap.
fn Run.keys(self) -> List<Int> {
  List.filled_by(@count, i => {
    distance = if @zigzags and i % 2 == 1 { -i } else { i }
    2 * (@start + @stride * distance).floor_mod(key_range) + 1
  })
}

// A map, and what its user knows of it since the last build or rebuild that made a new tree.
data Watched {
  map: DemandMap<Int, Int>,
  costs: List<Int>,  // The comparisons that each number takes now.
  built_keys: List<Int>,
  built_height: Int,
  added: Int = 0,
}

fn costs_by_number(map: DemandMap<Int, Int>) -> List<Int> {
  List.filled_by(2 * key_range + 1, key => Int(map.comparisons_for(key)))
}

fn just_built(map: DemandMap<Int, Int>) -> Watched {
  costs = costs_by_number(map)
  built_keys = map.entries().map(entry => entry.0)
  Watched { map, costs, built_keys, built_height: costs.max() else 0 }
}

// Makes a call. Unless that rebuilds the map, `check` gets each number's cost before and after.
fn Watched.call(
  edit self,
  change: fn(edit DemandMap<Int, Int>) fails demandtree.WeightError | RenameError,
  check: fn(Int, Int, Int),
) {
  rebuilds = @map.stats().rebuilds
  change(edit @map)
  if @map.stats().rebuilds > rebuilds {
    self = just_built(@map)
    return
  }

  var log = 0
  while (1 << log) < @added + 1 { log += 1 }
  before = replace(edit @costs, costs_by_number(@map))
  for number, cost in @costs {
    expect cost <= @built_height + 2 * log
    check(number, before[number], cost)
  }
}

fn Watched.insert(edit self, key: Int, weight: u16) {
  is_new = @map.peek(key) is none
  if is_new { @added += 1 }
  built_keys = @built_keys
  stats = @map.stats()
  @call(
    map => { _ = map.insert(key, 0, weight) },
    (number, before, after) => {
      expect after <= before + if is_new and not built_keys.has(number) { 1 } else { 0 }
    },
  )

  expect @map.stats() == stats or @map.stats().rebuilds == stats.rebuilds + 1
}

// The removed key and the gaps beside it become one gap, which may be as deep as either was.
fn Watched.remove(edit self, key: Int) {
  @built_keys.retain(other => other != key)
  keys = @map.entries().map(entry => entry.0)
  dearer_gap = max(@costs[key - 1], @costs[key + 1])
  @call(
    map => { _ = map.remove(key) },
    (number, before, after) => {
      is_in_joined_gap =
        not keys.any(other => other != key and min(key, number) <= other <= max(key, number))
      expect after <= if is_in_joined_gap { dearer_gap } else { before }
    },
  )
}

// Renames the key at this position, counting round the map, unless the new one is taken. Only a key
// that passes another counts as added, or changes what any other key costs.
fn Watched.rename(edit self, position: Int, to: Int) {
  keys = @map.entries().map(entry => entry.0)
  if keys.is_empty() or keys.has(to) { return }
  from = keys[position % keys.size]
  passes_another = keys.any(key => min(from, to) < key < max(from, to))
  was_built = @built_keys.has(from)
  @built_keys.retain(key => key != from)
  if passes_another { @added += 1 }
  built_keys = @built_keys
  old_cost = @costs[from]
  stats = @map.stats()
  @call(
    map => map.rename(from, to),
    (number, before, after) => {
      if number == to {
        expect passes_another or after == old_cost
      } else if number != from and keys.has(number) {
        expect passes_another or after == before
        expect after <= before + if built_keys.has(number) { 0 } else { 1 }
      }
    },
  )

  expect @map.stats() == stats
  if was_built and not passes_another { @built_keys.push(to) }
}

// A rebuild keeps the tree, and all that's known of it, if a new map's would cost more.
fn Watched.rebuild(edit self, options: Options) {
  fresh = DemandMap.of(copy @map.entries(), @map.weights(), options)
  if @map.rebuild().current_cost < fresh.report().current_cost {
    expect costs_by_number(@map) == @costs
  } else {
    self = just_built(@map)
  }
}

fn run(weights: [u16], steps: [Step], options: Options) {
  keys = weights.first_items(key_range / 4).map(weight => Int(weight))
  entries = List.filled_by(keys.size, i => (8 * i + 1, 0))
  var watched = just_built(DemandMap.of(entries, Weights { keys }, options))
  for step in steps {
    match step {
      :insert(keys_run, weight) => for key in keys_run.keys() { watched.insert(key, weight) }
      :remove(keys_run) => for key in keys_run.keys() { watched.remove(key) }
      :rename(first, keys_run) => for i, key in keys_run.keys() { watched.rename(first + i, key) }
      :get(keys_run) => for key in keys_run.keys() {
        watched.call(map => { _ = map.get(key) }, (_, before, after) => { expect after == before })
      }
      :rebuild => watched.rebuild(options)
      :fade(keep) => watched.call(
        map => { _ = map.fade(keep) },
        (_, before, after) => { expect after == before },
      )
    }
  }
}

test "however keys come and go, every lookup stays within its limits" (
  weights: [u16],
  steps: Steps,
  rebuild_above: Threshold,
  review_every: u8?,
  exact_limit: u8,
) {
  interval = review_every.map(count => Size(count))
  run(weights, steps, Options { rebuild_above, review_every: interval, exact_limit })
}

test "every lookup stays within its limits over a long run" {
  var rng = random.new(each(0..4))
  steps = List.filled_by(120, _ => {
    keys = Run {
      start: rng.below(key_range),
      stride: rng.below(7) - 3,
      count: rng.below(key_range),
      zigzags: rng.below(2) == 0,
    }

    match rng.below(36) {
      0..=1 => Step.rebuild
      2..=3 => :get(keys)
      4..=15 => :remove(keys)
      16..=21 => :rename(rng.below(key_range), keys)
      else => :insert(keys, u16(rng.below(3)))
    }
  })

  options = each(manual, Options { review_every: 200, exact_limit: 0 })
  run([900, 1, 30, 0, 0, 5], steps, options)
}
