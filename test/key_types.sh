#!/bin/sh
# A NaN has no place in the natural order, so a map that held one would lose its other keys.
# Checks that the compiler refuses that order for keys that could hold one, and takes others.
set -eu

program=tmp/key_types.stet
mkdir -p tmp
trap 'rm -f $program' EXIT
status=0

# Prints what the compiler makes of a map with this type of key, built by this call.
verdict() {
  cat > $program <<STET
import demandtree

fn main() { _ = demandtree.DemandMap<$1, Int>.$2 }
STET
  if output=$(stet check $program 2>&1); then
    echo accepted
  elif echo "$output" | grep -q 'unmet-trait.*float'; then
    echo refused
  else
    echo "$output"
  fi
}

expect() {
  for call in 'of([])' 'ordered_by(demandtree.natural_order, [])'; do
    found=$(verdict "$2" "$call")
    if [ "$found" != "$1" ]; then
      echo "$call with $2 keys should be $1, but: $found"
      status=1
    fi
  done
}

for key in Int '(Text, Int)' 'List<Int>'; do expect accepted "$key"; done
for key in F64 F32 '(Text, F64)' 'List<F64>'; do expect refused "$key"; done
exit $status
