#!/bin/sh
# A program's release may prove this package's claims again, with that program's order. Checks that
# an order which would panic on some keys doesn't stop it. Each program is a project of its own.
set -eu

package=$PWD
work=$(mktemp -d)
trap 'rm -rf "$work"' EXIT
status=0

stet new "$work/empty" tool empty
(cd "$work/empty" && stet add "$package" local/demandtree)

# Chooses the type of key, how `a` is compared with `b`, and the two keys that the map starts with.
given() { key=$1 order=$2 first=$3 second=$4; }

# Checks that a program which makes these calls is released, and then prints these keys. A third
# argument is more code for it.
expect() {
  project=$(mktemp -d "$work/programXXXXXX")
  cp -R "$work/empty/." "$project"
  cat > "$project/src/main.stet" <<STET
import local/demandtree { DemandMap, Order, natural_order }

const ranks: List<Int> = [2, 0, 1]

fn compare(a: $key, b: $key) -> Order { $order }

fn main() {
  var map = DemandMap<$key, Int>.ordered_by(compare, [($first, 0), ($second, 0)])
  $1
  Console.print("{map.entries().map(entry => entry.0)}")
}

${3:-}
STET
  if found=$(cd "$project" && stet release 2>&1); then found=$("$project/out/main"); fi
  if [ "$found" != "$2" ]; then
    echo "with $order, $1 should give $2, but: $found"
    status=1
  fi
}

# Prints every call in README.md's table. They insert one key, rename the second to another, and
# remove the first.
every_call() {
  cat <<STET
_ = map.insert($1, 0)
  map.rename($second, $2)
  _ = map.remove($first)
  _ = map.get($1)
  _ = map.has($1)
  _ = map.peek($1)
  _ = map.comparisons_for($1)
  _ = map.size()
  _ = map.range($1, $2)
  _ = map.rank($1)
  _ = map.report()
  _ = map.rebuild()
  _ = map.fade()
  _ = map.stats()
  _ = map.total_weight()
  _ = DemandMap.of([(1, 0), (2, 0)], map.weights())
STET
}

# Prints a function with a claim of the program's own, whose proof needs the map's claims.
claimed_add() {
  cat <<STET
fn add(edit map: DemandMap<$key, Int>, key: $key) {
  claim map.size() >= (old map).size()

  _ = map.insert(key, 0)
}
STET
}

given Int 'natural_order(-a, -b)' 3 1
expect '_ = map.insert(2, 0)' '[3, 2, 1]'
expect 'map.rename(1, 4)' '[4, 3]'
expect "$(every_call 2 4)" '[4, 2]'
expect "$(every_call 2 4); add(edit map, 0)" '[4, 2, 0]' "$(claimed_add)"

given Int 'natural_order(a.abs(), b.abs())' 1 -3
expect '_ = map.insert(-2, 0)' '[1, -2, -3]'

given Int 'natural_order(a - b, 0)' 1 3
expect '_ = map.insert(2, 0)' '[1, 2, 3]'

given Int 'natural_order(ranks[a], ranks[b])' 1 0
expect '_ = map.insert(2, 0)' '[1, 2, 0]'
expect 'add(edit map, 2)' '[1, 2, 0]' "$(claimed_add)"

given '(Int, Int)' 'natural_order(a.0 * b.1, b.0 * a.1)' '(1, 3)' '(3, 4)'
expect '_ = map.insert((1, 2), 0)' '[(1, 3), (1, 2), (3, 4)]'
expect 'add(edit map, (1, 2))' '[(1, 3), (1, 2), (3, 4)]' "$(claimed_add)"

# A program can rely on what `rank` and `range` claim.
given Int 'natural_order(a, b)' 1 3
expect '_ = scans(copy map.entries(), 2)' '[1, 3]' '
fn scans(entries: List<(Int, Int)>, key: Int) -> (Int, List<(Int, Int)>) {
  claim if succeeds { result.0 == entries.count(entry => entry.0 < key) }
  claim if succeeds { result.1 == entries.filter(entry => 0 <= entry.0 < key) }

  map = DemandMap.of(entries)
  (map.rank(key), copy map.range(0, key))
}'
exit $status
