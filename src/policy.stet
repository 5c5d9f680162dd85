// The user's choices, and the rules that follow from them.

import ./cost { Cost }
import ./traffic { Percent, Weight }

// How a tree is chosen. Only an exact tree is sure to be the cheapest.
pub type Method = exact | approximate

// The map rebuilds itself only if that saves more than this.
pub type Threshold =
  | percent(Percent)     // Of the current cost.
  | comparisons(Weight)  // Over all of the weights, as in a report's `saving`.
  | manual               // The map never rebuilds itself.

pub type LookupCount = Int where it >= 1

// How many hits and misses the map counts between the fades that it makes by itself.
pub type FadeInterval =
  | never
  | lookups(LookupCount)
  | automatic  // Four for each key that's in the map, and at least 1,000.

pub data Options {
  rebuild_above: Threshold = :percent(5),

  // How many comparisons the map makes between reviews of its saving. A review takes as long as a
  // rebuild, so if this is left out, it grows with the map.
  review_every: Size? = none,

  // The most keys that get an exact build. That takes 8n² bytes for n keys, so 32 MB by default.
  exact_limit: Size = 2000,

  // The share of each weight that a fade keeps, unless the call to `fade` gives another.
  fade_keep: Percent = 50,

  fade_every: FadeInterval = :never,
}

pub fn Options.method_for(self, key_count: Size) -> Method {
  if key_count <= @exact_limit { :exact } else { :approximate }
}

// By default, reviews add roughly 10 ns to each comparison, whatever the map's size.
pub fn Options.is_review_due(self, key_count: Size, comparisons: Int) -> Bool {
  claim result == calls_for_review(self, key_count, comparisons)

  if @rebuild_above == :manual { return false }
  if @review_every is some(interval) { return comparisons >= interval }
  work = match @method_for(key_count) {
    :exact => i128(key_count) * key_count
    :approximate => i128(key_count) * 64
  }

  comparisons >= max(work, 1000)
}

pub fn FadeInterval.is_reached(self, key_count: Size, lookups: Int) -> Bool {
  claim result == calls_for_fade(self, key_count, lookups)

  match self {
    :never => false
    :lookups(interval) => lookups >= interval
    :automatic => lookups >= max(4 * key_count, 1000)
  }
}

pub fn Threshold.is_exceeded(self, current_cost: Cost, saving: Cost) -> Bool {
  claim result == saves_enough(self, current_cost, current_cost - saving)

  match self {
    :percent(percent) => saving * 100 > current_cost * percent
    :comparisons(count) => saving > count
    :manual => false
  }
}

// Whether a fall in cost from `before` to `after` is more than the threshold.
pub spec fn saves_enough(threshold: Threshold, before: Int, after: Int) -> Bool {
  (threshold is :percent(percent) and 100 * after < (100 - percent) * before)
    or (threshold is :comparisons(count) and after + count < before)
}

// Whether this many comparisons since the last review call for another.
pub spec fn calls_for_review(options: Options, key_count: Int, comparisons: Int) -> Bool {
  options.rebuild_above != :manual and match options.review_every {
    some(interval) => comparisons >= interval
    none => comparisons >= 1000
      and comparisons >= key_count * (if key_count <= options.exact_limit { key_count } else { 64 })
  }
}

// Whether this many lookups since the last fade call for another.
pub spec fn calls_for_fade(interval: FadeInterval, key_count: Int, lookups: Int) -> Bool {
  (interval is :lookups(count) and count <= lookups)
    or (interval is :automatic and 1000 <= lookups and key_count <= lookups / 4)
}
