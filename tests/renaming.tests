// What a rename does, and what it leaves alone.
import demandtree { DemandMap, Options, Order, RenameError, Stats, Weights, natural_order }
import ./helpers { ignoring_case, manual, tens }

test "a renamed entry keeps its value and its weight" {
  var map = tens(3, Weights { keys: [7, 5, 9] })
  map.rename(20, 25)
  expect map.entries() == [(10, 1), (25, 2), (30, 3)] and map.weights().keys == [7, 5, 9]
  expect map.peek(20) is none and map.peek(25) == 2
  expect map.stats() == Stats { last_build: :exact }
}

test "a renamed key goes on counting from where it was" {
  var map = tens(3, options: manual)
  for _ in 0..100 { _ = map.get(20) }
  map.rename(20, 21)
  expect map.get(21) == 2 and map.weights().keys == [1, 102, 1]
  expect map.stats().hits == 101 and map.stats().misses == 0
  expect not map.has(20) and map.stats().misses == 1
}

test "a rename fails if its old key is missing, or else if its new one is taken" {
  before = tens(3)
  var map = copy before
  for to in [16, 15, 30] { expect map.rename(15, to) fails RenameError.missing }
  expect map.rename(20, 30) fails RenameError.taken
  map.rename(20, 20)
  expect map.entries() == before.entries() and map.weights() == before.weights()
  expect map.report() == before.report() and map.stats() == before.stats()

  var empty = DemandMap<Int, Int>.of([])
  expect empty.rename(1, 2) fails RenameError.missing
}

test "a failed rename says why" {
  expect "{RenameError.missing}" == "the key to rename isn't in the map"
  expect "{RenameError.taken}" == "another entry already has the new key"
}

test "a rename can correct a key's spelling" {
  var map =
    DemandMap<Text, Int>.ordered_by(ignoring_case, [("bolt", 40), ("nut", 75), ("washer", 12)])
  map.rename("NUT", "Nut")
  expect map.entries()[1] == ("Nut", 75)
  expect map.peek("nut") == 75 and map.comparisons_for("nut") == 1
  expect map.rename("nut", "BOLT") fails RenameError.taken
}

test "a rename neither fades nor counts toward a fade" {
  (to, before, after) = each((35, [10, 8, 8], [5, 4, 5]), (5, [8, 10, 8], [5, 5, 4]))
  var map = tens(3, Weights { keys: [8, 8, 8] }, Options { ..manual, fade_every: :lookups(2) })
  for _ in 0..2 { _ = map.get(10) }
  map.rename(30, to)
  expect map.stats().fades == 0 and map.weights().keys == before.list()
  _ = map.get(to)
  expect map.stats().fades == 1 and map.weights().keys == after.list()
}

test "a rename neither starts a review nor counts toward one" {
  var map = tens(3, Weights { keys: [0, 0, 0] }, Options { review_every: 4 })
  _ = map.get(30)
  map.rename(10, each(11, 25, 35))
  expect map.stats().rebuilds == 0
  _ = map.get(30)
  expect map.stats().rebuilds == 1 and map.comparisons_for(30) == 1
}

test "a key that passes no other keeps its place in the tree, and its gaps keep their weights" {
  weights = Weights { keys: [1, 100, 1], gaps: [1, 9, 2, 4] }
  var map = tens(3, weights)
  to = each(11, 29)
  map.rename(20, to)
  expect map.comparisons_for(to) == 1 and map.weights() == weights
}

test "a key that passes others takes its weight along, joins its old gaps and splits its new one" {
  weights = Weights { keys: [7, 5, 9], gaps: [11, 2, 4, 21] }
  var up = tens(3, weights), down = tens(3, weights)
  up.rename(10, 35)
  expect up.entries() == [(20, 2), (30, 3), (35, 1)]
  expect up.weights() == Weights { keys: [5, 9, 7], gaps: [13, 4, 11, 10] }
  down.rename(30, 5)
  expect down.entries() == [(5, 3), (10, 1), (20, 2)]
  expect down.weights() == Weights { keys: [9, 7, 5], gaps: [6, 5, 2, 25] }
}

test "renaming a key back doesn't restore the weights of its gaps" {
  var map = DemandMap.of([(0, 0), (2, 0), (4, 0)], Weights { gaps: [0, 0, 100, 0] })
  map.rename(2, 9)
  expect map.weights().gaps == [0, 100, 0, 0]
  map.rename(9, 2)
  expect map.weights().gaps == [0, 50, 50, 0] and map.total_weight() == 103
}

test "a popular key that passes others is back on top after the next review" {
  var map = tens(3, Weights { keys: [100, 10, 1] }, Options { review_every: 1 })
  map.rename(10, 35)
  expect map.comparisons_for(35) == 3 and map.stats().rebuilds == 0
  expect map.get(20) == 2 and map.comparisons_for(35) == 1
}

test "a rename works when lookups have taken the weights past 2^62" {
  var map = tens(3, Weights { keys: [1 << 62, 0, 0] })
  _ = map.get(10)
  map.rename(10, 35)
  expect map.weights().keys == [0, 0, (1 << 62) + 1] and map.total_weight() == (1 << 62) + 1
}

unique type Voucher { number: Int }

fn by_number(a: Voucher, b: Voucher) -> Order { natural_order(a.number, b.number) }

test "a rename works for keys and values that can't be copied" {
  var map = DemandMap<Voucher, Voucher>.ordered_by(by_number, [])
  for number in [10, 20] {
    _ = map.insert(Voucher { number }, Voucher { number: -number })
  }

  number = each(10, 15, 25)
  map.rename(Voucher { number: 10 }, Voucher { number })
  expect map.peek(Voucher { number })?.number == -10 and map.size() == 2
}
