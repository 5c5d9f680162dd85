// The terms in which an Index's claims say what a fade does, and when a lookup makes one.

part of index

// Whether one fade has kept this share of each weight, has been counted with what it dropped, and
// has changed nothing else.
pub spec fn Index.is_faded_once(self, before: Index, keep: Int) -> Bool {
  is_faded(before.traffic.weights, @traffic.weights, keep)
    and @stats.fades == before.stats.fades + 1
    and @stats.faded_weight == before.stats.faded_weight + before.traffic.total - @traffic.total
    and @lookups_since_fade == 0
    and @stats == Stats { ..before.stats, fades: @stats.fades, faded_weight: @stats.faded_weight }
    and @shape == before.shape
    and @balance == before.balance
    and @comparisons_since_review == before.comparisons_since_review
}

spec fn Index.is_fade_due(self) -> Bool {
  calls_for_fade(@options.fade_every, @shape.nodes.size, @lookups_since_fade)
}

// Whether a lookup faded once if that was due, and otherwise not at all. Either way, it counts
// toward the next automatic fade, if the map makes those.
pub spec fn Index.is_faded_on_time(self, before: Index) -> Bool {
  if before.is_fade_due() {
    @stats.fades == before.stats.fades + 1 and @lookups_since_fade == 1
  } else {
    @stats.fades == before.stats.fades
      and @stats.faded_weight == before.stats.faded_weight
      and (@options.fade_every is :never or @lookups_since_fade == before.lookups_since_fade + 1)
  }
}

// Whether there's been no fade, and nothing has counted toward one.
pub spec fn Index.has_same_fades(self, other: Index) -> Bool {
  @stats.fades == other.stats.fades
    and @stats.faded_weight == other.stats.faded_weight
    and @lookups_since_fade == other.lookups_since_fade
}
