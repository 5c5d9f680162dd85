// Checks the comparisons that the map really makes, and not just those that it reports. A
// comparison can't keep a count, so each key that's looked for lists the keys that it may meet.
import demandtree { DemandMap, Options, Order, Weights, natural_order }
import ./helpers { manual }

data Probe { number: Int, may_meet: List<Int>? = none }

fn Probe.meet(self, other: Probe) {
  if @may_meet is some(numbers) and not numbers.has(other.number) {
    panic("{@number} was compared with {other.number}")
  }
}

fn watched_order(a: Probe, b: Probe) -> Order {
  a.meet(b)
  b.meet(a)
  natural_order(a.number, b.number)
}

// The keys are 10, 20, … 150. Each outweighs all those after it, so they form a chain from the
// first, and a path down the tree is nothing like a binary search's.
fn chain() -> DemandMap<Probe, Int> {
  DemandMap<Probe, Int>.ordered_by(
    watched_order,
    List.filled_by(15, i => (Probe { number: 10 * (i + 1) }, i)),
    Weights { keys: List.filled_by(15, i => 1 << (30 - 2 * i)) },
    manual,
  )
}

test "a lookup only compares its key with those on its path down the tree" {
  var map = chain()
  key = each(
    Probe { number: 5, may_meet: [10] },
    Probe { number: 10, may_meet: [10] },
    Probe { number: 25, may_meet: [10, 20, 30] },
    Probe { number: 30, may_meet: [10, 20, 30] },
  )

  is_there = key.number % 10 == 0
  expect map.comparisons_for(key) == key.may_meet?.size
  expect (map.get(key) is not none) == is_there
  expect (map.peek(key) is not none) == is_there
  expect map.has(key) == is_there
}

test "an insert, a removal and a range use binary search, however deep their keys are" {
  var map = chain()
  key = Probe { number: 145, may_meet: [80, 90, 120, 130, 140, 145, 150] }
  expect map.insert(key, 99) is none
  expect map.rank(key) == 14 and map.range(key, key).is_empty()
  expect map.remove(key) == 99
}

test "a rename uses binary search for both of its keys, however deep they are" {
  var map = chain()
  from = Probe { number: 150, may_meet: [80, 120, 140, 150] }
  to = each(
    Probe { number: 150, may_meet: [80, 120, 140, 150] },
    Probe { number: 155, may_meet: [80, 120, 140, 150] },
    Probe { number: 115, may_meet: [80, 100, 110, 120] },
  )

  map.rename(from, to)
  expect map.entries().any(((key, value)) => key.number == to.number and value == 14)
}
