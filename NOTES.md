# Notes

## Open questions about the spec
- **How should an insert share out its gap's weight?** The map doesn't keep the keys that missed, so it can't know which side they fell on. It gives half to each new gap, and none to the new key.
- **Is the threshold a share of the cost or an amount?** The user can give either.
- **May the map rebalance after inserts?** That would be an automatic rebuild, so it doesn't unless the saving exceeds the threshold. Until then, keys that are inserted in order form a chain.

## Rules that must always hold
1. I get back what I stored, in key order, whatever shape the tree has and however often it's rebuilt.
2. A tree that's labeled exact has the lowest weighted cost of any binary search tree on my keys, for the weights that it was built from. Any other is labeled approximate.
3. Each lookup is counted once, for the key that it hit or the gap where it missed.
4. Inserting or removing a key loses no weight.
5. The saving that's reported is the saving that a rebuild gives me, and a rebuild never raises my cost.
6. The map rebuilds itself only when the saving exceeds my threshold.
