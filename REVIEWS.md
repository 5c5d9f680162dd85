# Reviews

## 2027-01-08, at cc19af8
I found two bugs, both in what a lookup costs after `rebuild()` in a map above `exact_limit`. I saw no wrong value, lost entry, lost weight or panic.

### Bugs, worst first
Both start from this map, with the default options:

```stet
var map = DemandMap.of(
  List.filled_by(2000, i => (i + 1, 0)),
  Weights { keys: List.filled_by(2000, i => 1_000_000 / (i + 1)) },
)
```

**1. Keys that arrive in order form a chain if `rebuild()` is called between them.**
- Input: for each key from 2,001 to 2,400, `insert(key, 0)` and then `rebuild()`. Then `get(2400)`.
- Right answer: about 20 comparisons. It takes 23 if `rebuild()` is never called, and 20 in a new map with the same entries and weights. README.md says that keys may arrive in any order, and the owner's ticket at 68bc423 says "I want inserts not to form a chain in the first place".
- What it did: 414 comparisons, one more for each key, while `report()` gave a saving of 0. With a rebuild after every tenth insert, it took 174. The chain also forms when the weights are counted by `get` and not supplied. With 100,000,000 in place of 1,000,000, and keys up to 4,000, the last takes 2,014.
- This meets the letter of NOTES.md, since each rebuild raises rule 7's D. But no owner would want rebuilds to make a lookup 18 times dearer than it is with none, or with a new map.

**2. `rebuild()` doesn't always lift a renamed key.** This one is small.
- Input: `insert(2001, 0)`, `rename(80, 5000)` and `rebuild()`. Then `comparisons_for(5000)`.
- Right answer: 9 or so, as before the rename, and as in a new map with the same weights. It's the 80th most popular of 2,001 keys, and README.md says "To lift it at once, call `rebuild`".
- What it did: 16, both before the rebuild and after it, which saved 0. NOTES.md lets a rebuild keep the current tree, so the two files disagree.

### For the owner to decide
Each of these follows README.md and NOTES.md, and could still hurt a user.
- **A renamed key can stay dear for a long time.** Among 2,000 keys of weight 1, the first weighs 1,000,000. Renaming it past just one neighbor took it from 1 comparison to 12, for the next 333,334 lookups. The ticket asked for `rename` so that the map needn't learn about a key again.
- **A rename can make a popular miss dearer.** With the keys 10, 20, … 10,000, and a weight of 1,000,000 in the gap after 2,600, renaming 2,600 to 20,000 took a miss of 2,605 from 2 comparisons to 9.
- **Renaming a key back doesn't restore its gaps.** With the keys 0, 2 and 4 and the gaps 0, 0, 100 and 0, renaming 2 to 9 and back leaves the gaps 0, 50, 50 and 0.
- **Automatic rebuilds cost comparisons when traffic moves on and never returns, and fading adds to that.** Among 100,000 keys, I looked up the first 5,000 in turn, 1,000 times each. A lookup averaged 15.7 comparisons with `:manual`, 19.7 by default, and 24.4 with `fade_every: :automatic`.

Two gaps that the owner has already settled are as described. An order that never says `:equal` stores a key twice and finds neither. Past a total weight of 2^62, a new key is refused, even of weight 0, and `of` refuses the map's own `weights()`.

### What I tried, with no fault
All of it ran in a separate program that added the package.
- Four million random calls against a model of my own, in a descending order in which different keys are the same, with weights from 0 to 2^60 and mixed thresholds, review intervals, size limits and fades. It checked entries, weights, stats, errors, ranges, thresholds and the limit on a lookup, and compared exact costs with the textbook's cubic program.
- Fourteen patterns of weights, including ties, zeros, doubling and totals near 2^62. At 2,000 keys the approximation was within 0.6% of the lowest cost. A million keys built in 1.6 s or less, and every hit and miss was right.
- A million renames from the front of a map to its back, a rename past 2^62, and renames whose arguments were borrowed from the same map.
- Empty and non-ASCII keys, the least and greatest Ints, NaNs and both zeros, optional values, extreme options, and both examples in README.md.

### What's called proved
No claim limits how deep an approximate build goes, or D. In a scratch copy whose approximation makes a chain of all but 32 keys, all 235 claims were still proved. Nor does a claim stop a moved key, or a miss beside a removed or renamed one, from getting dearer within that limit. README.md now says both.

## 2027-01-08, a second review, at 6c0d5c4
I looked where the first didn't, mostly at shipping a program that imports the package. I found one bug. I saw no wrong value, lost entry, lost weight or panic. The code hasn't changed since the first review, so its two bugs are still open.

### The bug
**A program whose order does ordinary arithmetic on its keys can't be released, if it calls `insert` or `rename`.**
- Input: in a new project, add the package as README.md says, and run `stet release` on this program.

  ```stet
  import local/demandtree { DemandMap, Order, natural_order }

  fn descending(a: Int, b: Int) -> Order { natural_order(-a, -b) }

  fn main() {
    var map = DemandMap<Int, Int>.ordered_by(descending, [(3, 0), (1, 0)])
    _ = map.insert(2, 0)
    Console.print("{map.entries()}")
  }
  ```

- Right answer: a release. SPEC.md asks for a package that other programs import, and README.md asks only that an order be total. NOTES.md says that a user's order is trusted, and not checked. The program states no claim, and `stet run` rightly prints `[(3, 0), (2, 0), (1, 0)]`.
- What it did: `release: FAILED: the claim at deps/local.demandtree/demandtree.stet:283 isn't proved`, which is the package's own claim on `rank`. `stet prove` fails too, even with `--thorough`. The message doesn't name `descending`, and `stet check` and `stet build` pass, so the user may not find out until they ship.
- These orders fail too: by `a.abs()`, by the sign of `a - b`, by an area `a.w * a.h`, by a position in a list `ranks[a]`, and fractions by `a.n * b.d` against `b.n * a.d`. The last fails at line 293.
- The program releases with `natural_order(b, a)` or `natural_order(-i128(a), -i128(b))`. It also releases with `has`, `remove`, `rank`, `range` or `rebuild` in place of the insert, but not with `rename`.

### For the owner to decide
Both follow README.md and NOTES.md.
- **Removed keys can make up nearly all of a reported saving.** I kept the latest 1,000 ids through 200,000 inserts and removals, with ten lookups of random ids among them after each. The first gap then held 99.7% of the weight, though no lookup had ever missed, and `report()` offered to save 85%. The 21 automatic rebuilds left a lookup at 9.7 comparisons on average, against 9.4 with `:manual`.
- **A gentle fade isn't gentle on small weights.** Rounding down takes 1 from every weight from 1 to 100, so `fade(99)` on a new map with the default weights drops all of its weight. With `:lookups(100)` on 1,000 keys, a `fade_keep` of 99 gave just the same stats as one of 90, over five million lookups.

### What I tried, with no fault
- Releasing programs whose keys are Texts, tuples, lists, bytes, Decimals, records, Moments, Chars or u64s, with values that include floats, lists, Maps and optionals. Orders that ignore Unicode case, parse numbers or versions, or loop over a list release too. So do README.md's first example, a caller under `must only panic explicitly`, and one with a claim of its own about the map.
- `stet release` of the package, `stet prove deps` in a caller, and the package's tests as JavaScript.
- Keys and values that can't be copied. Values of a million items, and a table of that size bound into the order, made no call much slower.
- Eight tasks that share one map, with 640,000 calls among them. The hits, misses, fades and weight all added up. A copy of a map is untouched by changes to the original.
- Memory: 300 exact rebuilds of 2,000 keys peaked at 38 MB. An exact build of 8,000 keys took 0.7 s and 522 MB, which is the n² that README.md gives.
- A search of 240,000 sets of weights on 70 keys for the worst approximation. It was 5.3% above the lowest cost, or 0.16 comparisons a lookup. With equal weights, on six sizes from 2,001 to 1,048,575 keys, it costs just what a balanced tree does.
