# Notes

## Open questions about the spec
None.

## Rules that must always hold
1. I get back what I stored, in key order, whatever shape the tree has and however often it's rebuilt.
2. A tree that's labeled exact has the lowest weighted cost of any binary search tree on my keys, for the weights that it was built from. Any other is labeled approximate.
3. Each lookup is counted once, for the key that it hit or the gap where it missed.
4. No insert, removal or other call loses any weight. The total weight plus the faded weight always equals the weights that the map started with, plus those of the keys added since, plus my hits and misses.
5. The saving that's reported is the saving that a rebuild gives me, and a rebuild never raises my cost.
6. The map rebuilds itself only when the saving exceeds my threshold.
7. However I mix inserts, renames and rebuilds, no hit or miss takes more than D + 2 × ⌈log₂(m + 1)⌉ comparisons. D is the most that any lookup took just after the last build or rebuild that made a new tree, and m counts the keys added since, or renamed past another, including any that were removed again.
8. Short of a rebuild, an insert or a rename never makes another key from that new tree dearer to find, and adds at most one comparison for any other. A removal makes no other key dearer.
9. A fade changes no entry, and no lookup's comparisons.
10. After a rename, the new key has the value and the weight that the old one had.
11. A rename that fails changes nothing.
12. A total order that does arithmetic or indexes a list doesn't stop my release, even if it could panic on keys that I never use.

## Other rules
- Inserting a key that's already there keeps its stored key and its weight.
- A rename that passes no other key changes only the stored key. That includes one between two spellings of the same key.
- A rename that moves a key joins the two gaps that it leaves, and splits the one that it lands in, as an insert does.
- If a split gap's weight is odd, the lower gap gets the extra 1.
- The limit of 2^62 goes by the current weights, and lookups can take them past it. Lookups and renames still work then, but the map takes no new key, and `of` refuses its `weights()`, until a fade makes room.
- Only the comparisons of lookups, and the depth of each new key once it's placed, count toward the next review. That review judges the tree with the key in place. A removal, a rename or a fade never starts one.
- Each review starts that count again, whether or not it rebuilds, and so does `rebuild()`. Nothing else does.
- Every fade starts the count toward the next fade again, including one by hand, and nothing else does.
- A `get` or `has` that finds that the count has already reached `fade_every` fades once, first. So its own 1 isn't faded, it's the first of the next count, and a review that it makes due judges the faded weights. No other call fades by itself, even a removal that shortens the interval.
- Only lookups, rebuilds and fades change `stats()`, and only a rebuild changes its label. It counts a rebuild that keeps the current tree, as approximate, and a fade that drops nothing. Its `faded_weight` is an i128, and stays exact past 2^63.
- A rebuild makes a new tree even if that costs just the same as the current one, or has the same shape. After one that keeps the current tree, keys that were added or moved still count as such.
- Among equally cheap trees, an exact build puts each root as near the middle of its keys as it can.
