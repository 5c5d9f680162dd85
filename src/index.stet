// A search tree and the traffic that shapes it. This is all of a map but its keys and values, so
// what's proved here holds for every type of key.

import ./approximate
import ./exact { is_cheapest }
import ./policy { Method, Options }
import ./shape { Search, Shape, with_leaf, without_key }
import ./traffic { Place, Traffic, Weight, is_joined, is_split }

// What has happened since the map was made. Weights that the user supplied aren't included.
pub data Stats {
  hits: Int = 0,
  misses: Int = 0,
  comparisons: Int = 0,  // Those that the hits and misses made.
  last_build: Method,
}

pub type Index {
  pub readonly shape: Shape,
  pub readonly traffic: Traffic,
  pub readonly options: Options,
  pub readonly stats: Stats,
}
  claim @shape.key_count() == @traffic.key_count()

pub fn Index.new(take traffic: Traffic, options: Options) -> Index {
  claim result.traffic == old traffic and result.options == options
  claim (result.stats.last_build == :exact) == (result.shape.key_count() <= options.exact_limit)
  claim if result.stats.last_build == :exact { is_cheapest(result.shape, result.traffic) }

  method = options.method_for(traffic.key_count())
  Index { shape: build(traffic, method), traffic, options, stats: Stats { last_build: method } }
}

fn build(traffic: Traffic, method: Method) -> Shape {
  claim result.key_count() == traffic.key_count()
  claim if method == :exact { is_cheapest(result, traffic) }

  match method {
    :exact => exact.cheapest_tree(traffic)
    :approximate => approximate.cheap_tree(traffic)
  }
}

// Counts a lookup.
pub fn Index.record(edit self, search: Search) {
  require search.place.slot() < @traffic.weights.size
  claim is_counted(old self, self, search.place)
  claim @stats.comparisons == old @stats.comparisons + search.comparisons

  @traffic.add(search.place, 1)
  @stats.comparisons += search.comparisons
  match search.place {
    :key(_) => @stats.hits += 1
    :gap(_) => @stats.misses += 1
  }
}

pub fn Index.insert_key(edit self, gap: Size, weight: Weight) {
  require gap <= @shape.key_count()
  claim is_split(old @traffic.weights, @traffic.weights, gap, weight)
  claim @traffic.total == old @traffic.total + weight
  claim @shape.nodes == with_leaf(old @shape.nodes, gap)

  @traffic.insert_key(gap, weight)
  _ = @shape.insert_key(gap)
}

pub fn Index.remove_key(edit self, key: Size) {
  require key < @shape.key_count()
  claim is_joined(old @traffic.weights, @traffic.weights, key)
  claim @traffic.total == old @traffic.total
  claim @shape.nodes == without_key(old @shape.nodes, key)

  @traffic.remove_key(key)
  @shape.remove_key(key)
}

// Whether one lookup was counted, at this place and no other.
pub spec fn is_counted(before: Index, after: Index, place: Place) -> Bool {
  weights = before.traffic.weights
  place.slot() < weights.size
    and after.traffic.weights.size == weights.size
    and (every slot, weight in weights {
      after.traffic.weights[slot] == weight + if slot == place.slot() { 1 } else { 0 }
    })
    and after.stats.hits == before.stats.hits + (if place is :key(_) { 1 } else { 0 })
    and after.stats.misses == before.stats.misses + (if place is :gap(_) { 1 } else { 0 })
}
