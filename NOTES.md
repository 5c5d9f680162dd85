# Notes

## Open questions about the spec
- **May a removal make a miss beside the removed key dearer?** "No lookup of another key" is taken to mean the keys in the map, as it always has. The two gaps beside a removed key become one, and a miss there can cost what the dearer of them did.

## Rules that must always hold
1. I get back what I stored, in key order, whatever shape the tree has and however often it's rebuilt.
2. A tree that's labeled exact has the lowest weighted cost of any binary search tree on my keys, for the weights that it was built from. Any other is labeled approximate.
3. Each lookup is counted once, for the key that it hit or the gap where it missed.
4. Inserting or removing a key loses no weight.
5. The saving that's reported is the saving that a rebuild gives me, and a rebuild never raises my cost.
6. The map rebuilds itself only when the saving exceeds my threshold.
7. However my keys arrive, no hit or miss takes more than D + 2 × ⌈log₂(m + 1)⌉ comparisons. D is the most that any lookup took just after the last build or rebuild, and m counts the keys added since, including any that were removed again.
8. Short of a rebuild, an insert never makes a key from the last build dearer to find, and adds at most one comparison for any other. A removal makes no other key dearer.

## Other rules
- Weights never fade, so a long history outweighs a short change in traffic. To start afresh, build a new map from `entries()`.
- Weights aren't scaled down when lookups take them past 2^62. Such a map still counts lookups, but takes no new key.
- A split gap's weight is halved, and the new key gets none of it. If it's odd, the lower gap gets the extra 1.
- The threshold may be a share of the cost or an amount.
- A user's order is trusted, and not checked.
- Inserting a key that's already there replaces its value, and keeps its stored key and its weight.
- Inserting a new key fails, and changes nothing, if the total weight would then be over 2^62.
- An insert or a removal isn't a hit or a miss. A new key's depth, once it's placed, counts toward the next review, which judges the tree with the key in place. A removal never starts one.
- Placing a new key isn't a rebuild, and doesn't change `stats()`.
- A tree's shape never brings a review forward, and there's no automatic rebuild below the threshold.
- Each review starts the count toward the next one again, whether or not it rebuilds, and so does `rebuild()`.
- The label in `stats()` says how the last build was made. Later lookups, inserts and removals don't change it.
- If an approximate tree would cost more than the current one, a rebuild keeps the current one and saves 0. It still counts as an approximate rebuild, for rules 7 and 8 too.
- Among equally cheap trees, an exact build puts each root as near the middle of its keys as it can.
