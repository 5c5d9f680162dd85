// Compares the package, as a user sees it, with a plain list that's searched from the start.
import demandtree { DemandMap, Options, Threshold, Weights }
import random

type Key = Int where 0 <= it < 60
type Step = get(Key) | insert(Key, u8) | remove(Key) | rebuild

// The keys are even, so the odd numbers beside them can probe every gap.
data Row { key: Int, value: Int, weight: Int, gap_after: Int }
data Model { first_gap: Int = 0, rows: List<Row> = [], hits: Int = 0, misses: Int = 0 }

fn Model.gap(self, position: Int) -> edit Int {
  if position == 0 { @first_gap } else { @rows[position - 1].gap_after }
}

fn Model.weights(self) -> Weights {
  Weights {
    keys: @rows.map(row => row.weight),
    gaps: List.filled_by(@rows.size + 1, position => @gap(position)),
  }
}

// What the map's tree would cost for the model's weights.
fn Model.cost_in(self, map: DemandMap<Int, Int>) -> Int {
  @first_gap * map.comparisons_for(-1) + @rows.sum(row => {
    row.weight * map.comparisons_for(row.key) + row.gap_after * map.comparisons_for(row.key + 1)
  })
}

fn look_up(edit map: DemandMap<Int, Int>, edit model: Model, key: Int, threshold: Threshold) {
  before = copy map
  if edit model.rows.first_where(row => row.key == key) is some(row) {
    expect map.get(key) == row.value
    row.weight += 1
    model.hits += 1
  } else {
    expect map.get(key) is none
    model.gap(model.rows.count(row => row.key < key)) += 1
    model.misses += 1
  }

  expect map.stats().comparisons == before.stats().comparisons + before.comparisons_for(key)

  // Each lookup is reviewed here, so a saving above the threshold is either made or isn't there.
  old_cost = model.cost_in(before)
  if map.stats().rebuilds > before.stats().rebuilds {
    expect is_above(threshold, old_cost - model.cost_in(map), old_cost)
  } else {
    expect model.cost_in(map) == old_cost
    expect map.size() == 0 or not is_above(threshold, Int(map.report().saving), old_cost)
  }
}

fn is_above(threshold: Threshold, saving: Int, cost: Int) -> Bool {
  match threshold {
    :percent(percent) => saving > cost * percent / 100
    :comparisons(count) => saving > count
    :manual => false
  }
}

fn insert(edit map: DemandMap<Int, Int>, edit model: Model, key: Int, value: Int, weight: u8) {
  replaced = map.insert(key, value, weight)
  if edit model.rows.first_where(row => row.key == key) is some(row) {
    expect replaced == row.value
    row.value = value
    return
  }

  expect replaced is none
  position = model.rows.count(row => row.key < key)
  gap_after = model.gap(position) / 2
  model.gap(position) -= gap_after
  model.rows.insert(position, Row { key, value, weight, gap_after })
}

fn remove(edit map: DemandMap<Int, Int>, edit model: Model, key: Int) {
  removed = map.remove(key)
  position = model.rows.find_where(row => row.key == key) else {
    expect removed is none
    return
  }

  row = model.rows.remove(position)
  expect removed == row.value
  model.gap(position) += row.weight + row.gap_after
}

fn run(steps: [Step], rebuild_above: Threshold, exact_limit: Size) {
  options = Options { rebuild_above, exact_limit, review_every: 1 }
  var map = DemandMap<Int, Int>.of([], options: options), model = Model {}
  for number, step in steps {
    match step {
      :get(key) => look_up(edit map, edit model, 2 * key, rebuild_above)
      :insert(key, weight) => insert(edit map, edit model, 2 * key, number, weight)
      :remove(key) => remove(edit map, edit model, 2 * key)
      :rebuild => {
        old_cost = model.cost_in(map)
        report = map.report()
        expect map.rebuild() == report and report.current_cost == old_cost
        expect report.saving == old_cost - model.cost_in(map) and report.saving >= 0
        expect (report.method == :exact) == (model.rows.size <= exact_limit)
      }
    }

    expect map.entries() == model.rows.map(row => (row.key, row.value))
    expect model.rows.all(row => map.peek(row.key) == row.value)
    expect map.weights() == model.weights()
    expect map.stats().hits == model.hits and map.stats().misses == model.misses
  }
}

test "the map agrees with a plain list" (steps: [Step], threshold: Threshold, exact_limit: u8) {
  run(steps, threshold, exact_limit)
}

// Generated lists are too short to fill the map, and so to reach the approximation's sampling.
test "the map agrees with a plain list over a long run" {
  var rng = random.new(each(0..3))
  steps = List.filled_by(600, _ => {
    key = Key(rng.below(60))
    match rng.below(20) {
      0 => Step.rebuild
      1..=2 => :remove(key)
      3..=9 => :insert(key, u8(rng.below(4)))
      else => :get(Key(key * key / 60))
    }
  })

  run(steps, each(Threshold.percent(2), :comparisons(5), :manual), each(0, 40))
}
