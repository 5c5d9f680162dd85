// Runs the package at full size, and prints how long each part takes.
import demandtree { DemandMap, Options, OutOfOrder, RenameError, WeightError, Weights }
import random

data Wrong { what: Text }

fn check(is_right: Bool, what: Str) {
  if not is_right { fail Wrong { what } }
}

fn timed(what: Str, work: fn() fails Wrong | OutOfOrder | RenameError | WeightError) {
  start = Clock.monotonic()
  work()
  Console.print("{what}: {(Clock.monotonic() - start).ms()} ms")
}

fn even_keys(count: Size) -> List<(Int, Int)> { List.filled_by(count, i => (2 * i, i)) }

// The key of rank r gets a share of the traffic that's proportional to 1/r.
fn skewed(count: Size) -> Weights {
  var rng = random.new(1), keys = List.filled_by(count, rank => count / (rank + 1))
  rng.shuffle(edit keys)
  Weights { keys }
}

fn compare_methods(count: Size) {
  var lowest: i128 = 0
  timed("exact build and report, {count} keys", () => {
    report = DemandMap.of(even_keys(count), skewed(count), Options { exact_limit: count }).report()
    check(report.method == :exact and report.saving == 0, "an exact tree can't be improved")
    lowest = report.current_cost
  })

  cost =
    DemandMap.of(even_keys(count), skewed(count), Options { exact_limit: 0 }).report().current_cost
  check(lowest <= cost and cost * 100 <= lowest * 101, "the approximation is within 1%")
}

fn serve_a_million_keys() {
  count = 1_000_000
  var map = DemandMap.of(even_keys(0))
  timed("approximate build, {count} keys", () => {
    map = DemandMap.of(even_keys(count), skewed(count))
  })

  timed("10,000,000 lookups of 100 keys and gaps, with a review", () => {
    for i in 0..10_000_000 {
      key = i % 100 * 19_997
      check(map.has(key) == (key % 2 == 0), "a lookup finds just the even keys")
    }
  })

  check(map.stats().rebuilds > 0 and map.comparisons_for(0) <= 10, "the map adapts")
  timed("100 inserts and removals at the front", () => {
    total = map.total_weight()
    for i in 0..100 { _ = map.insert(2 * i + 1, i) }
    for i in 0..100 {
      check(map.remove(2 * i + 1) == i, "a removal returns its value")
    }

    check(map.total_weight() == total + 100, "no weight is lost")
  })
}

fn fade_a_million_keys() {
  count = 1_000_000
  var map = DemandMap.of(even_keys(count), skewed(count), Options { fade_every: :automatic })
  supplied = map.total_weight()
  timed("10,000,000 of those lookups, with automatic fades", () => {
    for i in 0..10_000_000 { _ = map.has(i % 100 * 19_997) }
  })

  check(map.stats().fades == 2 and map.comparisons_for(0) <= 10, "a map that fades adapts")
  timed("100 fades, {count} keys", () => {
    for _ in 0..100 { _ = map.fade(99) }
  })

  check(
    map.total_weight() + map.stats().faded_weight == supplied + 10_000_000,
    "all weight is accounted for",
  )

  _ = map.fade(0)
  timed("rebuild with no weight left, {count} keys", () => { _ = map.rebuild() })
  for key in 0..2 * count {
    check(map.comparisons_for(key) <= 20, "a rebuild balances keys whose weight has all faded")
  }
}

fn rename_among_a_million_keys() {
  count = 1_000_000
  var map = DemandMap.of(even_keys(count), skewed(count))
  before = copy map
  timed("{count} renames that pass no other key", () => {
    for i in 0..count { map.rename(2 * i, 2 * i + 1) }
  })

  var built_height = 0
  for key in -1..2 * count {
    check(map.comparisons_for(key + 1) == before.comparisons_for(key), "the tree stays as it is")
    built_height = max(built_height, before.comparisons_for(key))
  }

  moved = 255
  timed("{moved} renames from the front to the back", () => {
    for i in 0..moved { map.rename(2 * i + 1, 2 * (count + i)) }
  })

  weights = skewed(count).keys else panic("the keys have weights")
  check(map.weights().keys == copy weights[moved..] + weights[..moved], "weights follow their keys")
  check(map.stats() == before.stats(), "a rename counts nothing")
  for i in 0..moved {
    key = 2 * (count + i)
    check(map.peek(key) == i, "values follow their keys")
    check(map.comparisons_for(key) <= built_height + 2 * moved.bit_width(), "renames form no chain")
  }
}

fn insert_in_order(count: Size, options: Options) {
  var map = DemandMap.of(even_keys(0), options: options)
  timed("{count} inserts in order, with the threshold {options.rebuild_above}", () => {
    for key in 0..count { _ = map.insert(key, key) }
  })

  if options.rebuild_above == :manual {
    for key in -1..=count {
      check(map.comparisons_for(key) <= 2 * count.bit_width(), "inserts form no chain")
    }
  }

  _ = map.rebuild()
  for key in 0..count {
    check(map.comparisons_for(key) <= 20, "a rebuild balances equal weights")
  }
}

fn main() {
  compare_methods(2000)
  serve_a_million_keys()
  fade_a_million_keys()
  rename_among_a_million_keys()
  insert_in_order(100_000, Options {})
  insert_in_order(1_000_000, Options { rebuild_above: :manual })
}
