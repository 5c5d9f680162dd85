# Notes

## Open questions about the spec
None.

## Rules that must always hold
1. I get back what I stored, in key order, whatever shape the tree has and however often it's rebuilt.
2. A tree that's labeled exact has the lowest weighted cost of any binary search tree on my keys, for the weights that it was built from. Any other is labeled approximate.
3. Each lookup is counted once, for the key that it hit or the gap where it missed.
4. Inserting or removing a key loses no weight.
5. The saving that's reported is the saving that a rebuild gives me, and a rebuild never raises my cost.
6. The map rebuilds itself only when the saving exceeds my threshold.
7. However I mix inserts, renames and rebuilds, no hit or miss takes more than D + 2 × ⌈log₂(m + 1)⌉ comparisons. D is the most that any lookup took just after the last build or rebuild that made a new tree, and m counts the keys added since, or renamed past another, including any that were removed again.
8. Short of a rebuild, an insert never makes a key from that new tree dearer to find, and adds at most one comparison for any other. A removal makes no other key dearer.
9. All weight is accounted for. The total weight plus the faded weight always equals the weights that the map started with, plus those of the keys added since, plus my hits and misses.
10. A fade changes no entry, and no lookup's comparisons.
11. After a rename, the new key has the value and the weight that the old one had.
12. A rename that fails changes nothing.
13. A total order that does arithmetic or indexes a list doesn't stop my release, even if it could panic on keys that I never use.

## Other rules
- A fade takes each key's and each gap's weight w to ⌊w × percentage / 100⌋, exactly, whether it was supplied or counted. Reports, thresholds, rebuilds, `weights()` and the limit of 2^62 all go by the weights as they now are.
- A fade isn't a rebuild, compares no keys and starts no review. It leaves alone the tree, its label, the limit on a lookup and the count toward the next review.
- Only hits and misses count toward the next fade. Every fade starts that count again, including one by hand, and a review or a rebuild doesn't.
- A `get` or `has` that finds that the count has already reached the interval fades once, first. So its own 1 isn't faded, it's the first of the next count, and a review that it makes due judges the faded weights. No other call fades by itself, even a removal that shortens the interval.
- A `:manual` threshold doesn't stop fades.
- `stats()` counts every fade, even one that drops nothing, and its faded weight stays exact past 2^63. Hits, misses, comparisons and rebuilds never fade.
- Lookups that take the weights past 2^62 don't bring on a fade. Such a map still counts lookups, but takes no new key until a fade makes room.
- A rename fails if the old key isn't there, or else if another entry has the new one, and for no other reason, even if the weights are past 2^62.
- A rename isn't a hit or a miss, and leaves `stats()` alone. It adds no weight, starts no fade or review, and counts toward neither.
- A rename that passes no other key changes only the stored key, so the entry keeps its place in the tree, and each gap keeps its weight. That includes one between two spellings of the same key.
- A rename that passes another key joins the two gaps that it leaves, and splits the one that it lands in. The entry is placed in the tree as a new key is, however heavy, until a rebuild makes a new tree. No other key from the last new tree gets dearer, and any other key by at most one comparison.
- A split gap's weight is halved, and the new key gets none of it. If it's odd, the lower gap gets the extra 1.
- The threshold may be a share of the cost or an amount.
- A user's order is trusted, and not checked.
- Inserting a key that's already there replaces its value, and keeps its stored key and its weight.
- Inserting a new key fails, and changes nothing, if the total weight would then be over 2^62.
- An insert or a removal isn't a hit or a miss. A new key's depth, once it's placed, counts toward the next review, which judges the tree with the key in place. A removal never starts one.
- A miss in the gap that a removal leaves may cost what the dearer of the two old gaps did.
- Placing a new key isn't a rebuild, and doesn't change `stats()`.
- A tree's shape never brings a review forward, and there's no automatic rebuild below the threshold.
- Each review starts the count toward the next one again, whether or not it rebuilds, and so does `rebuild()`.
- The label in `stats()` says how the last build was made. Later lookups, inserts and removals don't change it.
- If an approximate tree would cost more than the current one, a rebuild keeps the current one and saves 0. It still counts as an approximate rebuild in `stats()`. D and m go on as they were, and keys that were added or moved before it still count as added, so a later insert or rename may add one comparison for them.
- Any other rebuild makes a new tree, even if that costs just the same as the current one, or has the same shape.
- Among equally cheap trees, an exact build puts each root as near the middle of its keys as it can.
