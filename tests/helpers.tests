// What the tests of the whole map share.
import demandtree { DemandMap, Options, Order, Weights, natural_order }

pub const manual = Options { rebuild_above: :manual }

// The keys are 10, 20, 30 and so on, so the numbers beside them can probe every gap. Their values
// are 1, 2, 3 and so on.
pub fn tens(
  count: Size,
  weights: Weights = Weights {},
  options: Options = Options {},
) -> DemandMap<Int, Int> {
  DemandMap.of(List.filled_by(count, i => (10 * (i + 1), i + 1)), weights, options)
}

pub fn ignoring_case(a: Text, b: Text) -> Order { natural_order(a.lower_ascii(), b.lower_ascii()) }

// The comparisons that each hit would take, in key order.
pub fn key_costs(map: DemandMap<Int, Int>) -> List<Int> {
  map.entries().map(((key, _)) => Int(map.comparisons_for(key)))
}

// The comparisons that each key would take, and each number that's next to a key.
pub fn lookup_costs(map: DemandMap<Int, Int>) -> List<Int> {
  probes = map.entries().flat_map(((key, _)) => [key - 1, key, key + 1].list())
  probes.map(key => Int(map.comparisons_for(key)))
}

pub fn dearest_lookup(map: DemandMap<Int, Int>) -> Int { lookup_costs(map).max() else 0 }

// Looking the root up takes one comparison, so it moves the count toward a review on by just one.
pub fn root_key(map: DemandMap<Int, Int>) -> Int {
  map.entries().first_where(((key, _)) => map.comparisons_for(key) == 1)?.0 else panic("no root")
}
