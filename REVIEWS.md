# Reviews

## 2027-01-08, at cc19af8
I found two bugs, both in what a lookup costs after `rebuild()` in a map above `exact_limit`. I saw no wrong value, lost entry, lost weight or panic.

### Bugs, worst first
Both start from this map, with the default options:

```stet
var map = DemandMap.of(
  List.filled_by(2000, i => (i + 1, 0)),
  Weights { keys: List.filled_by(2000, i => 1_000_000 / (i + 1)) },
)
```

**1. Keys that arrive in order form a chain if `rebuild()` is called between them.**
- Input: for each key from 2,001 to 2,400, `insert(key, 0)` and then `rebuild()`. Then `get(2400)`.
- Right answer: about 20 comparisons. It takes 23 if `rebuild()` is never called, and 20 in a new map with the same entries and weights. README.md says that keys may arrive in any order, and the owner's ticket at 68bc423 says "I want inserts not to form a chain in the first place".
- What it did: 414 comparisons, one more for each key, while `report()` gave a saving of 0. With a rebuild after every tenth insert, it took 174. The chain also forms when the weights are counted by `get` and not supplied. With 100,000,000 in place of 1,000,000, and keys up to 4,000, the last takes 2,014.
- This meets the letter of NOTES.md, since each rebuild raises rule 7's D. But no owner would want rebuilds to make a lookup 18 times dearer than it is with none, or with a new map.

**2. `rebuild()` doesn't always lift a renamed key.** This one is small.
- Input: `insert(2001, 0)`, `rename(80, 5000)` and `rebuild()`. Then `comparisons_for(5000)`.
- Right answer: 9 or so, as before the rename, and as in a new map with the same weights. It's the 80th most popular of 2,001 keys, and README.md says "To lift it at once, call `rebuild`".
- What it did: 16, both before the rebuild and after it, which saved 0. NOTES.md lets a rebuild keep the current tree, so the two files disagree.

### For the owner to decide
Each of these follows README.md and NOTES.md, and could still hurt a user.
- **A renamed key can stay dear for a long time.** Among 2,000 keys of weight 1, the first weighs 1,000,000. Renaming it past just one neighbor took it from 1 comparison to 12, for the next 333,334 lookups. The ticket asked for `rename` so that the map needn't learn about a key again.
- **A rename can make a popular miss dearer.** With the keys 10, 20, … 10,000, and a weight of 1,000,000 in the gap after 2,600, renaming 2,600 to 20,000 took a miss of 2,605 from 2 comparisons to 9.
- **Renaming a key back doesn't restore its gaps.** With the keys 0, 2 and 4 and the gaps 0, 0, 100 and 0, renaming 2 to 9 and back leaves the gaps 0, 50, 50 and 0.
- **Automatic rebuilds cost comparisons when traffic moves on and never returns, and fading adds to that.** Among 100,000 keys, I looked up the first 5,000 in turn, 1,000 times each. A lookup averaged 15.7 comparisons with `:manual`, 19.7 by default, and 24.4 with `fade_every: :automatic`.

Two gaps that the owner has already settled are as described. An order that never says `:equal` stores a key twice and finds neither. Past a total weight of 2^62, a new key is refused, even of weight 0, and `of` refuses the map's own `weights()`.

### What I tried, with no fault
All of it ran in a separate program that added the package.
- Four million random calls against a model of my own, in a descending order in which different keys are the same, with weights from 0 to 2^60 and mixed thresholds, review intervals, size limits and fades. It checked entries, weights, stats, errors, ranges, thresholds and the limit on a lookup, and compared exact costs with the textbook's cubic program.
- Fourteen patterns of weights, including ties, zeros, doubling and totals near 2^62. At 2,000 keys the approximation was within 0.6% of the lowest cost. A million keys built in 1.6 s or less, and every hit and miss was right.
- A million renames from the front of a map to its back, a rename past 2^62, and renames whose arguments were borrowed from the same map.
- Empty and non-ASCII keys, the least and greatest Ints, NaNs and both zeros, optional values, extreme options, and both examples in README.md.

### What's called proved
No claim limits how deep an approximate build goes, or D. In a scratch copy whose approximation makes a chain of all but 32 keys, all 235 claims were still proved. Nor does a claim stop a moved key, or a miss beside a removed or renamed one, from getting dearer within that limit. README.md now says both.
