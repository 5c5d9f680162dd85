// A search tree and the traffic that shapes it. This is all of a map but its keys and values, so
// what's proved here holds for every type of key.

part specs/counting, specs/fades, specs/placement, specs/rebuilds

import ./approximate
import ./cost { Cost, cost_of, weighted_depth }
import ./exact { is_cheapest }
import ./policy { Method, Options, calls_for_fade, calls_for_review, saves_enough }
import ./shape { Balance, Search, Shape, depth, without_key }
import ./traffic {
  Percent, Place, Traffic, Weight, faded, is_faded, is_joined, is_moved, is_split, key_slot,
}

// What has happened since the map was made. Weights that the user supplied aren't lookups.
pub data Stats {
  hits: Int = 0,
  misses: Int = 0,
  comparisons: Int = 0,  // Those that the hits and misses made.
  rebuilds: Int = 0,
  last_build: Method,
  fades: Int = 0,
  faded_weight: i128 = 0,  // What the fades have dropped in all, which may not fit in an Int.
}

// What a rebuild would save. A cost is the sum of each key's and each gap's weight, times the
// comparisons that it takes to get there.
pub data Report {
  method: Method,
  total_weight: Weight,
  current_cost: Cost,
  rebuilt_cost: Cost,
  saving: Cost,
}

// What a rebuild would do. There's no shape if it would keep the current tree.
type Plan { shape: Shape?, report: Report }

pub type Index {
  pub readonly shape: Shape,
  pub readonly balance: Balance,
  pub readonly traffic: Traffic,
  pub readonly options: Options,
  pub readonly stats: Stats,
  pub readonly comparisons_since_review: Int = 0,
  pub readonly lookups_since_fade: Int = 0,
}
  claim @shape.key_count() == @traffic.key_count() and @balance.fits(@shape)
  claim every method { @options == old @options }
  claim every method except [record, fade] { @has_same_fades(old self) }

pub fn Index.new(take traffic: Traffic, options: Options) -> Index {
  claim result.traffic == old traffic and result.options == options
  claim result.is_freshly_built() and result.is_unused()

  method = options.method_for(traffic.key_count())
  shape = build(traffic, method)
  Index { balance: Balance(shape), shape, traffic, options, stats: Stats { last_build: method } }
}

fn build(traffic: Traffic, method: Method) -> Shape {
  claim result.key_count() == traffic.key_count()
  claim if method == :exact { is_cheapest(result, traffic) }

  match method {
    :exact => exact.cheapest_tree(traffic)
    :approximate => approximate.cheap_tree(traffic)
  }
}

// Counts a lookup. A fade that's due comes first, so it spares this lookup's weight, and any review
// judges the faded weights.
pub fn Index.record(edit self, search: Search) {
  require search.place.slot() < @traffic.weights.size
  claim @has_counted_lookup_at(old self, search.place) and @is_faded_on_time(old self)
  claim @stats.comparisons == old @stats.comparisons + search.comparisons
  claim @is_reviewed_after_lookup(old self, search.comparisons)

  // A map that never fades by itself keeps no count, which makes its lookups a little quicker.
  if @options.fade_every is not :never {
    if @options.fade_every.is_reached(@shape.key_count(), @lookups_since_fade) {
      _ = @fade(@options.fade_keep)
    }

    @lookups_since_fade += 1
  }

  @traffic.count_lookup(search.place)
  @stats.comparisons += search.comparisons
  match search.place {
    :key(_) => @stats.hits += 1
    :gap(_) => @stats.misses += 1
  }

  @review_if_due(search.comparisons)
}

pub fn Index.insert_key(edit self, gap: Size, weight: Weight) {
  require gap <= @shape.key_count()
  claim is_split(old @traffic.weights, @traffic.weights, gap, weight)
  claim @traffic.total == old @traffic.total + weight and @stats.has_same_lookups(old @stats)
  claim @is_reviewed_after_insert(old self, gap)
  claim @is_rebuilt_since(old self) or @is_placed(old self, gap)

  @traffic.insert_key(gap, weight)
  depth = @balance.insert_key(edit @shape, gap)
  @review_if_due(depth)
}

pub fn Index.remove_key(edit self, key: Size) {
  require key < @shape.key_count()
  claim is_joined(old @traffic.weights, @traffic.weights, key)
  claim @traffic.total == old @traffic.total
  claim @shape.nodes == without_key(old @shape.nodes, key) and @stats == old @stats
  claim @comparisons_since_review == old @comparisons_since_review
  claim @is_unlinked(old self, key)

  @traffic.remove_key(key)
  @balance.remove_key(edit @shape, key)
}

// Moves a key to another position, with its weight. In the tree, that's a removal and an insert,
// but it doesn't count toward a review.
pub fn Index.move_key(edit self, from: Size, to: Size) {
  require from < @shape.key_count() and to < @shape.key_count()
  claim is_moved(old @traffic.weights, @traffic.weights, from, to)
  claim @traffic.total == old @traffic.total and @stats == old @stats
  claim @comparisons_since_review == old @comparisons_since_review
  claim @is_relinked(old self, from, to)

  @traffic.move_key(from, to)
  @balance.remove_key(edit @shape, from)
  _ = @balance.insert_key(edit @shape, to)
}

pub fn Index.fade(edit self, keep: Percent) -> Weight {
  claim @is_faded_once(old self, keep) and result == old @traffic.total - @traffic.total

  dropped = @traffic.fade(keep)
  @stats.fades += 1
  @stats.faded_weight += dropped
  @lookups_since_fade = 0
  dropped
}

pub fn Index.report(self) -> Report { @plan().report }

pub fn Index.rebuild(edit self) -> Report {
  claim result == (old self).report() and @traffic == old @traffic
  claim result.current_cost == (old self).cost() and result.rebuilt_cost == @cost()
  claim result.saving == (old self).cost() - @cost() and result.saving >= 0
  claim @stats.last_build == result.method and @comparisons_since_review == 0
  claim @stats.rebuilds == old @stats.rebuilds + 1 and @stats.has_same_lookups(old @stats)
  claim @is_result_of_rebuilding(old self)

  Plan { shape, report } = @plan()
  @adopt(shape, report.method)
  report
}

// This is the only place where the map rebuilds itself.
fn Index.review_if_due(edit self, comparisons: Size) {
  claim @is_any_rebuild_justified(old self, old @shape.nodes)
  claim @is_reviewed_on_time(old self, old @shape.nodes, comparisons)
  claim if calls_for_review(
    @options,
    @shape.key_count(),
    old @comparisons_since_review + comparisons,
  ) and saves_enough(@options.rebuild_above, (old self).cost(), (old self).report().rebuilt_cost) {
    @cost() == (old self).report().rebuilt_cost
      and @stats.last_build == @options.method_for(@shape.key_count())
      and (@stats.last_build == :approximate or is_cheapest(@shape, @traffic))
  } else {
    @shape == old @shape and @balance == old @balance and @stats == old @stats
  }

  claim @traffic == old @traffic and @stats.has_same_lookups(old @stats)

  if not @is_review_due(comparisons) {
    @comparisons_since_review += comparisons
    return
  }

  Plan { shape, report } = @plan()
  @comparisons_since_review = 0
  if @options.rebuild_above.is_exceeded(report.current_cost, report.saving) {
    @adopt(shape, report.method)
  }
}

fn Index.is_review_due(self, comparisons: Size) -> Bool {
  @options.is_review_due(@shape.key_count(), @comparisons_since_review + comparisons)
}

fn Index.plan(self) -> Plan {
  claim (result.shape else @shape).key_count() == @shape.key_count()
  claim result.report.method == @options.method_for(@shape.key_count())
  claim result.report.total_weight == @traffic.total and result.report.current_cost == @cost()
  claim result.report.rebuilt_cost
    == weighted_depth((result.shape else @shape).nodes, @traffic.weights)
  claim result.report.saving == result.report.current_cost - result.report.rebuilt_cost
  claim result.report.saving >= 0
  claim if result.report.method == :exact {
    result.shape is some(shape) and is_cheapest(shape, @traffic)
  }

  method = @options.method_for(@shape.key_count())
  current_cost = cost_of(@shape, @traffic)
  fresh = build(@traffic, method)
  var rebuilt_cost = cost_of(fresh, @traffic), shape = some(fresh)

  // An approximation can be worse than the tree that's already there.
  if rebuilt_cost > current_cost {
    shape = none
    rebuilt_cost = current_cost
  }

  saving = current_cost - rebuilt_cost
  report = Report { method, total_weight: @traffic.total, current_cost, rebuilt_cost, saving }
  Plan { shape, report }
}

// Counts a rebuild, and takes its new tree if it has one. If the current tree stays, so does its
// balance, since the added keys would form a chain if later inserts couldn't rotate them.
fn Index.adopt(edit self, take shape: Shape?, method: Method) {
  require (shape else @shape).key_count() == @shape.key_count()

  if take shape is some(fresh) {
    @balance = Balance(fresh)
    @shape = fresh
  }

  @stats.last_build = method
  @stats.rebuilds += 1
  @comparisons_since_review = 0
}
