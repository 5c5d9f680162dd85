// The terms in which an Index's claims say what a rebuild makes, and when a review starts one.

part of index

pub spec fn Index.cost(self) -> Int { weighted_depth(@shape.nodes, @traffic.weights) }

// Whether the tree is labeled by its size, and is the cheapest there is if that label is :exact.
// The limit on lookups starts again from it.
pub spec fn Index.is_freshly_built(self) -> Bool {
  (@stats.last_build == :exact) == (@shape.nodes.size <= @options.exact_limit)
    and (@stats.last_build == :approximate or is_cheapest(@shape, @traffic))
    and @balance.is_fresh(@shape)
}

// Whether a rebuild has made the tree that a new map would have, and started the limit from that.
// If that tree would cost more, the old one stays, with its limit and its added keys as they were.
pub spec fn Index.is_result_of_rebuilding(self, before: Index) -> Bool {
  fresh = build(before.traffic, before.options.method_for(before.shape.key_count()))
  if weighted_depth(fresh.nodes, before.traffic.weights) <= before.cost() {
    @shape == fresh and @is_freshly_built()
  } else {
    @shape == before.shape and @balance == before.balance and @stats.last_build == :approximate
  }
}

pub spec fn Index.is_rebuilt_since(self, before: Index) -> Bool {
  @stats.rebuilds != before.stats.rebuilds
}

// Whether the tree is still `nodes`, under its old label, or else one rebuild has made it cheaper
// than that by more than the threshold.
pub spec fn Index.is_any_rebuild_justified(self, before: Index, nodes: [Int]) -> Bool {
  if @stats.rebuilds == before.stats.rebuilds {
    return @shape.nodes == nodes and @stats.last_build == before.stats.last_build
  }

  @stats.rebuilds == before.stats.rebuilds + 1
    and saves_enough(before.options.rebuild_above, weighted_depth(nodes, @traffic.weights), @cost())
    and @is_freshly_built()
}

// Whether these comparisons were counted toward the next review. Until that's due, the tree stays
// as `nodes`. When it is, the count starts again, and no saving above the threshold is passed up.
pub spec fn Index.is_reviewed_on_time(self, before: Index, nodes: [Int], comparisons: Int) -> Bool {
  count = before.comparisons_since_review + comparisons
  if calls_for_review(before.options, @shape.nodes.size, count) {
    is_worth_rebuilding =
      saves_enough(before.options.rebuild_above, @cost(), @report().rebuilt_cost)
    @comparisons_since_review == 0
      and (@stats.rebuilds > before.stats.rebuilds or not is_worth_rebuilding)
  } else {
    @comparisons_since_review == count and @shape.nodes == nodes
  }
}

// Both of those rules, for a lookup that made these comparisons. Unless it has brought on a
// rebuild, the balance is as it was too, and so is the limit on a lookup.
pub spec fn Index.is_reviewed_after_lookup(self, before: Index, comparisons: Int) -> Bool {
  @is_any_rebuild_justified(before, before.shape.nodes)
    and (@is_rebuilt_since(before) or @balance == before.balance)
    and @is_reviewed_on_time(before, before.shape.nodes, comparisons)
}

// The same two rules, for a new key in this gap. They apply once it's placed, and its depth
// there counts toward the next review.
pub spec fn Index.is_reviewed_after_insert(self, before: Index, gap: Int) -> Bool {
  nodes = before.balance.placed(before.shape, gap)
  @is_any_rebuild_justified(before, nodes)
    and @is_reviewed_on_time(before, nodes, depth(nodes, key_slot(gap)))
}
