#!/bin/sh
# Checks that the compiler refuses a percentage or an interval that's out of range, and takes those
# at the ends of each range.
set -eu

program=tmp/option_ranges.stet
mkdir -p tmp
trap 'rm -f $program' EXIT
status=0

# Checks what the compiler makes of a map with these options, and of this fade of it.
expect() {
  cat > $program <<STET
import demandtree { DemandMap, Options }

fn main() {
  var map = DemandMap<Int, Int>.of([], options: Options { $2 })
  _ = map.fade($3)
}
STET
  if found=$(stet check $program 2>&1); then
    found=accepted
  elif echo "$found" | grep -q 'error: literal-range'; then
    found=refused
  fi

  if [ "$found" != "$1" ]; then
    echo "$2, and then fade($3), should be $1, but: $found"
    status=1
  fi
}

expect accepted 'fade_keep: 0, fade_every: :lookups(1)' 100
expect accepted 'fade_keep: 100, rebuild_above: :percent(100)' 0
for options in 'rebuild_above: :percent(101)' 'fade_keep: 101' 'fade_keep: -1' \
  'fade_every: :lookups(0)'; do
  expect refused "$options" ''
done
for keep in 101 -1; do expect refused 'fade_keep: 50' $keep; done
exit $status
