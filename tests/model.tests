// Compares the package, as a user sees it, with a plain list that's searched from the start.
import demandtree {
  DemandMap, FadeInterval, Options, Order, Percent, RenameError, Threshold, Weights, natural_order,
}
import random
import ./helpers { ignoring_case }

type KeyNumber = Int where 0 <= it < 60

type Step =
  | get(KeyNumber)
  | has(KeyNumber)
  | insert(KeyNumber, u8)
  | remove(KeyNumber)
  | rename(KeyNumber, KeyNumber)
  | range(KeyNumber, KeyNumber)
  | rebuild
  | fade(Percent?)

// The model knows a key by a number that sorts as it does, so it never calls the map's comparison.
// Those numbers are even, so the odd ones beside them can probe every gap.
data Row { key: Int, spelling: Int, value: Int, weight: Int, gap_after: Int }

data Model {
  first_gap: Int = 0,
  rows: List<Row> = [],
  hits: Int = 0,
  misses: Int = 0,
  fades: Int = 0,
  faded_weight: Int = 0,
  lookups_since_fade: Int = 0,
}

fn Model.gap(self, position: Int) -> edit Int {
  if position == 0 { @first_gap } else { @rows[position - 1].gap_after }
}

fn Model.weights(self) -> Weights {
  Weights {
    keys: @rows.map(row => row.weight),
    gaps: List.filled_by(@rows.size + 1, position => @gap(position)),
  }
}

// Returns the weight that's dropped.
fn Model.fade(edit self, keep: Int) -> Int {
  var dropped = 0
  for position in 0..=@rows.size { dropped += fade_weight(edit @gap(position), keep) }
  for edit row in @rows { dropped += fade_weight(edit row.weight, keep) }
  @fades += 1
  @faded_weight += dropped
  @lookups_since_fade = 0
  dropped
}

fn fade_weight(edit weight: Int, keep: Int) -> Int {
  before = weight
  weight = weight * keep / 100
  before - weight
}

// A map, and a way to make its keys from the model's numbers. Some orders have several spellings
// of one key, so each step uses another.
data Subject<K: Owned> { map: DemandMap<K, Int>, spell: fn(Int, Int) -> K, spelling: Int = 0 }

fn Subject.key(self, number: Int) -> K { @spell(number, @spelling) }

// What the map's tree would cost for the model's weights.
fn Subject.cost_for(self, model: Model) -> Int {
  model.first_gap * @map.comparisons_for(@key(-1)) + model.rows.sum(row => {
    row.weight * @map.comparisons_for(@key(row.key))
      + row.gap_after * @map.comparisons_for(@key(row.key + 1))
  })
}

// Counts a lookup, and returns the value that it should find.
fn Model.look_up(edit self, key: Int, options: Options) -> Int? {
  is_fade_due = match options.fade_every {
    :never => false
    :lookups(count) => @lookups_since_fade >= count
    :automatic => @lookups_since_fade >= 1000 and @lookups_since_fade >= 4 * @rows.size
  }

  if is_fade_due { _ = @fade(options.fade_keep) }
  @lookups_since_fade += 1
  if edit @rows.first_where(row => row.key == key) is some(row) {
    row.weight += 1
    @hits += 1
    return row.value
  }

  @gap(@rows.count(row => row.key < key)) += 1
  @misses += 1
  none
}

fn look_up<K: Owned + Copy>(
  edit subject: Subject<K>,
  edit model: Model,
  number: Int,
  options: Options,
  by_get: Bool,
) {
  before = copy subject
  key = subject.key(number)
  value = model.look_up(number, options)
  if by_get {
    expect subject.map.get(key) == value
  } else {
    expect subject.map.has(key) == (value is not none)
  }

  stats = subject.map.stats()
  expect stats.comparisons == before.map.stats().comparisons + before.map.comparisons_for(key)

  // Each lookup is reviewed here, so a saving above the threshold is either made or isn't there.
  threshold = options.rebuild_above
  old_cost = before.cost_for(model)
  if stats.rebuilds > before.map.stats().rebuilds {
    expect is_above(threshold, old_cost - subject.cost_for(model), old_cost)
  } else {
    expect subject.cost_for(model) == old_cost
    expect model.rows.is_empty()
      or not is_above(threshold, Int(subject.map.report().saving), old_cost)
  }
}

fn is_above(threshold: Threshold, saving: Int, cost: Int) -> Bool {
  match threshold {
    :percent(percent) => saving > cost * percent / 100
    :comparisons(count) => saving > count
    :manual => false
  }
}

fn insert<K: Owned>(edit subject: Subject<K>, edit model: Model, key: Int, value: Int, weight: u8) {
  replaced = subject.map.insert(subject.key(key), value, weight)
  if edit model.rows.first_where(row => row.key == key) is some(row) {
    expect replaced == row.value
    row.value = value
    return
  }

  expect replaced is none
  position = model.rows.count(row => row.key < key)
  gap_after = model.gap(position) / 2
  model.gap(position) -= gap_after
  model.rows.insert(position, Row { key, spelling: subject.spelling, value, weight, gap_after })
}

fn remove<K: Owned>(edit subject: Subject<K>, edit model: Model, key: Int) {
  removed = subject.map.remove(subject.key(key))
  position = model.rows.find_where(row => row.key == key) else {
    expect removed is none
    return
  }

  row = model.rows.remove(position)
  expect removed == row.value
  model.gap(position) += row.weight + row.gap_after
}

fn rename<K: Owned>(edit subject: Subject<K>, edit model: Model, from: Int, to: Int) {
  position = model.rows.find_where(row => row.key == from) else {
    expect subject.map.rename(subject.key(from), subject.key(to)) fails RenameError.missing
    return
  }

  if to != from and model.rows.any(row => row.key == to) {
    expect subject.map.rename(subject.key(from), subject.key(to)) fails RenameError.taken
    return
  }

  stats = subject.map.stats()
  subject.map.rename(subject.key(from), subject.key(to))
  expect subject.map.stats() == stats

  var row = Row { ..model.rows.remove(position), key: to, spelling: subject.spelling }
  new_position = model.rows.count(other => other.key < to)
  if new_position != position {
    model.gap(position) += row.gap_after
    row.gap_after = model.gap(new_position) / 2
    model.gap(new_position) -= row.gap_after
  }

  model.rows.insert(new_position, row)
}

fn Subject.entries_for(self, rows: [Row]) -> List<(K, Int)> {
  rows.map(row => (@spell(row.key, row.spelling), row.value))
}

fn run<K: Owned + Copy + Equal>(take subject: Subject<K>, steps: [Step], options: Options) {
  var model = Model {}
  for number, step in steps {
    subject.spelling = number
    match step {
      :get(key) | :has(key) =>
        look_up(edit subject, edit model, 2 * key, options, by_get: step is :get(_))
      :insert(key, weight) => insert(edit subject, edit model, 2 * key, number, weight)
      :remove(key) => remove(edit subject, edit model, 2 * key)
      :rename(from, to) => rename(edit subject, edit model, 2 * from, 2 * to)
      :range(low, high) => {
        rows = model.rows.filter(row => 2 * low <= row.key < 2 * high)
        expect subject.map.range(subject.key(2 * low), subject.key(2 * high))
          == subject.entries_for(rows)
        expect subject.map.rank(subject.key(2 * low)) == model.rows.count(row => row.key < 2 * low)
      }
      :rebuild => {
        old_cost = subject.cost_for(model)
        report = subject.map.report()
        expect subject.map.rebuild() == report and report.current_cost == old_cost
        expect report.saving == old_cost - subject.cost_for(model) and report.saving >= 0
        expect (report.method == :exact) == (model.rows.size <= options.exact_limit)
      }
      :fade(keep) => expect subject.map.fade(keep) == model.fade(keep else options.fade_keep)
    }

    map = subject.map
    expect map.entries() == subject.entries_for(model.rows) and map.size() == model.rows.size
    expect model.rows.all(row => map.peek(subject.key(row.key)) == row.value)
    expect map.weights() == model.weights()
    expect map.stats().hits == model.hits and map.stats().misses == model.misses
    expect map.stats().fades == model.fades and map.stats().faded_weight == model.faded_weight
  }
}

type KeyKind = ints | descending_ints | texts | texts_ignoring_case | pairs

fn run_with(
  kind: KeyKind,
  steps: [Step],
  rebuild_above: Threshold,
  exact_limit: Size,
  fade_every: FadeInterval = :never,
  fade_keep: Percent = 50,
) {
  options = Options { rebuild_above, exact_limit, fade_every, fade_keep, review_every: 1 }
  match kind {
    :ints => run(in_natural_order<Int>(int_key, options), steps, options)
    :descending_ints => run(ordered_by<Int>(descending, negated_key, options), steps, options)
    :texts => run(in_natural_order<Text>(text_key, options), steps, options)
    :texts_ignoring_case => run(ordered_by<Text>(ignoring_case, cased_key, options), steps, options)
    :pairs => run(in_natural_order<(Text, Int)>(pair_key, options), steps, options)
  }
}

fn in_natural_order<K: Owned + Ordered + Key>(
  take spell: fn(Int, Int) -> K,
  options: Options,
) -> Subject<K> {
  Subject { map: DemandMap<K, Int>.of([], options: options), spell }
}

fn ordered_by<K: Owned>(
  take compare: fn(K, K) -> Order,
  take spell: fn(Int, Int) -> K,
  options: Options,
) -> Subject<K> {
  Subject { map: DemandMap<K, Int>.ordered_by(compare, [], options: options), spell }
}

fn descending(a: Int, b: Int) -> Order { natural_order(b, a) }

fn int_key(number: Int, _spelling: Int) -> Int { number }
fn negated_key(number: Int, _spelling: Int) -> Int { -number }

// These begin with the empty text. Many are prefixes of others, and most aren't ASCII.
fn text_key(number: Int, _spelling: Int) -> Text {
  "é".repeat((number + 1) / 8) + "a".repeat((number + 1) % 8)
}

fn cased_key(number: Int, spelling: Int) -> Text {
  "{["key", "KEY", "Key"][spelling % 3]} {(number + 1).zero_pad(3)}"
}

fn pair_key(number: Int, _spelling: Int) -> (Text, Int) {
  ("a".repeat((number + 1) / 8), (number + 1) % 8)
}

test "the map agrees with a plain list" (steps: [Step], threshold: Threshold, exact_limit: u8) {
  for kind in KeyKind.all { run_with(kind, steps, threshold, exact_limit) }
}

// A longer interval would seldom be reached in a generated list.
type ShortInterval = Int where 1 <= it <= 6

test "a map that fades by itself agrees with a plain list" (
  steps: [Step],
  threshold: Threshold,
  exact_limit: u8,
  interval: ShortInterval,
  fade_keep: Percent,
) {
  run_with(:ints, steps, threshold, exact_limit, :lookups(interval), fade_keep)
}

// Generated lists are too short to fill the map, and so to reach the approximation's sampling.
fn long_run(seed: Int) -> List<Step> {
  var rng = random.new(seed)
  List.filled_by(750, _ => {
    key = KeyNumber(rng.below(60))
    match rng.below(26) {
      0 => Step.rebuild
      1..=2 => :remove(key)
      3..=9 => :insert(key, u8(rng.below(4)))
      10 => :range(key, KeyNumber(rng.below(60)))
      11 => :has(key)
      12 => :fade(Percent(50 + rng.below(51)))
      13..=14 => :rename(key, KeyNumber(rng.below(60)))
      15 => :rename(key, KeyNumber((key + rng.below(3) - 1).floor_mod(60)))
      else => :get(KeyNumber(key * key / 60))
    }
  })
}

test "the map agrees with a plain list over a long run" {
  threshold = each(Threshold.percent(2), :comparisons(5), :manual)
  run_with(:ints, long_run(each(0..3)), threshold, each(0, 40))
}

test "each kind of key agrees with a plain list over a long run" {
  run_with(each(KeyKind.all), long_run(3), :percent(2), each(0, 40))
}

test "a map that fades by itself agrees with a plain list over a long run" {
  threshold = each(Threshold.percent(2), :comparisons(5), :manual)
  run_with(:ints, long_run(4), threshold, each(0, 40), :lookups(15), fade_keep: 90)
}

// A fade by hand would start the count again long before it got to 1,000.
test "a map with the automatic interval agrees with a plain list over a long run" {
  steps =
    (long_run(5) + long_run(6) + long_run(7) + long_run(8)).filter(step => step is not :fade(_))
  expect steps.count(step => step is :get(_) | :has(_)) > 1000
  run_with(:ints, steps, :percent(2), 40, :automatic)
}
