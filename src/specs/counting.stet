// The terms in which an Index's claims say what has been counted.

part of index

// Whether nothing has been counted yet.
pub spec fn Index.is_unused(self) -> Bool {
  @stats == Stats {
    ..@stats,
    hits: 0,
    misses: 0,
    comparisons: 0,
    rebuilds: 0,
    fades: 0,
    faded_weight: 0,
  }
    and @comparisons_since_review == 0
    and @lookups_since_fade == 0
}

pub spec fn Stats.has_same_lookups(self, other: Stats) -> Bool {
  @hits == other.hits and @misses == other.misses and @comparisons == other.comparisons
}

// Whether one lookup was counted, at this place and no other, after any fade that was due.
pub spec fn Index.has_counted_lookup_at(self, before: Index, place: Place) -> Bool {
  weights = before.traffic.weights
  place.slot() < weights.size
    and @traffic.weights.size == weights.size
    and (every slot, weight in @traffic.weights {
      weight == before.weight_at_lookup(slot) + if slot == place.slot() { 1 } else { 0 }
    })
    and @stats.hits == before.stats.hits + (if place is :key(_) { 1 } else { 0 })
    and @stats.misses == before.stats.misses + (if place is :gap(_) { 1 } else { 0 })
}

// The weight that the next lookup finds in a slot, after any fade that it makes first.
pub spec fn Index.weight_at_lookup(self, slot: Int) -> Int {
  weight = @traffic.weights.get(slot) else return 0
  if @is_fade_due() { faded(weight, @options.fade_keep) } else { weight }
}
