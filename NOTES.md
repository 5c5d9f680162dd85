# Notes

## Open questions about the spec
- **How should an insert share out its gap's weight?** The map doesn't keep the keys that missed, so it can't know which side they fell on. It gives half to each new gap, and none to the new key.
- **Is the threshold a share of the cost or an amount?** The user can give either.
- **Should a chain bring its review forward?** Keys that are inserted in order form a chain, which waits for the usual review. Up to `exact_limit`, that's far off: 2,000 such inserts into an empty map get no review, though a rebuild would save 99%. Reviewing sooner would spend time on rebuilds to save comparisons, and README.md has the figures.
- **May the map rebalance a chain that's below the threshold?** That would be an automatic rebuild, so it doesn't. Beside 100 keys that weigh 10^9 each, 20,000 new keys stay one chain. A limit on depth would need an exception to rule 6.
- **Should weights be scaled down once lookups take them over 2^62?** That would lose weight, so they aren't. Such a map still counts lookups, but takes no new key, and `of` refuses its `weights()`. Only a map that's given nearly 2^62 can get there.
- **Should the map check a user's order?** It trusts it, since a check would spend costly comparisons and could only catch some mistakes. With a function that never says `:equal`, it stores a key twice and finds neither.

## Rules that must always hold
1. I get back what I stored, in key order, whatever shape the tree has and however often it's rebuilt.
2. A tree that's labeled exact has the lowest weighted cost of any binary search tree on my keys, for the weights that it was built from. Any other is labeled approximate.
3. Each lookup is counted once, for the key that it hit or the gap where it missed.
4. Inserting or removing a key loses no weight.
5. The saving that's reported is the saving that a rebuild gives me, and a rebuild never raises my cost.
6. The map rebuilds itself only when the saving exceeds my threshold.

## Other rules
- Weights never fade, so a long history outweighs a short change in traffic. To start afresh, build a new map from `entries()`.
- If a split gap's weight is odd, the lower gap gets the extra 1.
- Inserting a key that's already there replaces its value, and keeps its stored key and its weight.
- Inserting a new key fails, and changes nothing, if the total weight would then be over 2^62.
- An insert or a removal isn't a hit or a miss. A new key's depth counts toward the next review, and a removal never starts one.
- Each review starts the count toward the next one again, whether or not it rebuilds, and so does `rebuild()`.
- The label in `stats()` says how the last build was made. Later lookups, inserts and removals don't change it.
- If an approximate tree would cost more than the current one, a rebuild keeps the current one and saves 0. It still counts as an approximate rebuild.
- Among equally cheap trees, an exact build puts each root as near the middle of its keys as it can.
