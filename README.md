# demandtree
An ordered map for keys that are costly to compare, when a few of them get most of the lookups. It counts its hits and misses, and rebuilds itself as the cheapest binary search tree for that traffic when the saving is above your threshold.

Add it to a program with `stet add PATH/TO/THIS/FOLDER local/demandtree`.

```stet
import local/demandtree { DemandMap, Options, Weights }

fn main() {
  // The keys are in ascending order. The weights and the options can be left out.
  var stock = DemandMap<Text, Int>.of(
    [("bolt", 40), ("nut", 75), ("washer", 12)],
    Weights { keys: [8, 1, 1], gaps: [0, 0, 2, 0] },
    Options { rebuild_above: :percent(10) },
  )

  for _ in 0..50 { _ = stock.get("washer") }
  report = stock.report()
  Console.print("{report.saving} of {report.current_cost}")  // 43 of 119

  for _ in 0..1000 { _ = stock.get("washer") }
  Console.print("{stock.comparisons_for("washer")}")  // 1, since it has rebuilt itself
}
```

demo/main.stet is a longer example.

## Weights and cost
Each key has a weight, and so does each *gap*: before the first key, between two keys, and after the last. A hit adds 1 to its key, and a miss adds 1 to its gap. If you give no weights, keys start at 1 and gaps at 0.

A tree's *cost* is the sum of each weight times the comparisons that it takes to reach that key or gap. A comparison has three answers, so a lookup makes one at each node. In the natural order, that's an `==` and then, if the keys differ, a `<`.

**A removed key's weight is treated as misses to come.** A removal loses no weight, so the key's weight goes to the gap that it leaves, even if you never look there again. In a map of the latest 1,000 ids, after 200,000 removals, the first gap held 99.7% of the weight, though no lookup had missed. Reports and rebuilds then serve misses that never happen: `report()` offered to save 85%, yet automatic rebuilds made the real lookups no cheaper. For such a map, judge by the comparisons in `stats()` and not by the reported saving. You can choose `:manual` to stop those rebuilds, or let the old weight fade.

## Letting old traffic fade
By default the map never forgets, so a long history outweighs a change in traffic. A *fade* keeps a percentage of every weight, rounded down, including the weights that you supplied. Set `fade_every` to have the map fade by itself, and recent lookups then count for more than old ones.

```stet
import local/demandtree { DemandMap, Options }

fn main() {
  entries = List.filled_by(1023, i => (i + 1, 0))
  var map = DemandMap.of(entries, options: Options { fade_every: :automatic })

  // The first 31 keys are popular for a long time, and then the last 31 are.
  for i in 0..3_100_000 { _ = map.get(1 + i % 31) }
  for i in 0..310_000 { _ = map.get(993 + i % 31) }

  var comparisons = 0
  for key in 993..=1023 { comparisons += map.comparisons_for(key) }
  Console.print("{comparisons}")  // 129, the fewest possible. With :never, it's 253.
}
```

A `get` or `has` that finds that the interval has been reached fades first, and is then counted as usual. A fade doesn't change the tree, but later reviews and rebuilds go by the faded weights. To choose the moment yourself, call `fade`, which works with any options and starts the interval again.

- **A gentle fade wipes out small weights.** It rounds down, so any fade that keeps less than 100% takes at least 1 from every weight that isn't 0. Even `fade(99)` drops all of a new map's default weight.
- **A short interval takes time and chases noise.** Each fade visits every key and gap, and leaves so few lookups to judge by that the map rebuilds itself for chance runs of them.
- **A threshold given as an amount may never be reached once weights fade.** Fading stops the weights from growing, and so the saving too. Prefer `:percent(p)` to `:comparisons(n)`.

## Calls
| Call | What it does |
|-|-|
| `DemandMap.of(entries, weights, options)` | Builds a map. It fails if the keys don't ascend, or if the weights are negative, of the wrong number, or over 2^62 in all. |
| `DemandMap.ordered_by(compare, entries, …)` | The same, with a function of your own that returns `:less`, `:equal` or `:greater`. It has to be a total order, or the map can lose track of keys and store one twice, with no warning. It may do arithmetic or index a list, even if that would panic for keys that you never use. |
| `natural_order(a, b)` | The order that `of` uses. Neither takes floats, since a NaN has no place in it. For those, give `ordered_by` a function that returns `natural_order(a.ordered_bits(), b.ordered_bits())`. NaN then comes last, and -0.0 is a different key from 0.0. |
| `get(key)`, `has(key)` | Look a key up, and count the hit or the miss. A value from `get` can be changed in place. |
| `peek(key)`, `comparisons_for(key)` | Give a key's value, or what looking it up would cost, and count nothing. |
| `insert(key, value, weight)` | Stores a value, and returns the one that it replaces. A new key starts with `weight`, or 1, and the gaps beside it each get half of the gap that it splits. It fails if the total would then be over 2^62, and a negative `weight` panics. |
| `remove(key)` | Removes a key, and returns its value. Its weight and both of its gaps become one gap. |
| `rename(from, to)` | Gives the entry whose key is `from` the key `to`, with the same value and weight, and counts nothing. If they're the same key in the map's order, only its spelling changes. It fails with `RenameError.missing` if `from` isn't there, or else with `RenameError.taken` if another entry has `to`, and then changes nothing. |
| `size()`, `entries()`, `range(low, high)`, `rank(key)` | Read the map in order, and count nothing. |
| `report()` | Gives the current cost, the cost after a rebuild and the saving, labeled `:exact` or `:approximate`. |
| `rebuild()` | Rebuilds now, whatever the saving, and returns that report. Above `exact_limit`, it keeps the current tree and saves 0 if a new one would cost more. |
| `fade(keep)` | Fades now, and returns the weight that it dropped. It keeps `keep` percent of each weight, or `fade_keep` if that's left out. |
| `stats()` | Gives the hits, misses, comparisons, rebuilds and `fades` so far, and the last build's label. `faded_weight` is the weight that the fades have dropped in all, as an i128. These counts never fade. |
| `weights()`, `total_weight()` | Give the current weights, which you can pass to `of` to start another map, unless lookups have taken their total over 2^62. |

| Option | Default | Meaning |
|-|-|-|
| `rebuild_above` | `:percent(5)` | What an automatic rebuild's saving has to exceed: `:percent(p)` of the current cost, or `:comparisons(n)`. `:manual` turns automatic rebuilds off. |
| `review_every` | Grows with the map | The comparisons between reviews of the saving. For n keys it's n² up to `exact_limit` and 64n above it, and at least 1,000. |
| `exact_limit` | 2,000 | The most keys that get an exact build, by Knuth's dynamic program. A larger map gets an approximate one. |
| `fade_every` | `:never` | The hits and misses between automatic fades: `:lookups(n)`, with n at least 1, or `:automatic`, which is four for each key that's in the map, and at least 1,000. A `:manual` threshold doesn't stop them. |
| `fade_keep` | 50 | The percentage of each weight that an automatic fade keeps. |

A percentage is a whole number from 0 to 100. The compiler refuses a literal that's out of its range, and any other such value panics.

## Speed
| | Grows as | Measured, with Int keys |
|-|-|-|
| An exact build | n², in time and memory | 45 ms and 32 MB for 2,000 keys |
| An approximate build | About n | 0.5 s for a million keys |
| An insert or a removal | n, with log n comparisons | 2 ms at the front of a million keys |
| A rename | log n if it passes no other key, and otherwise n, with log n comparisons | 2 ms from the front of a million keys to the back |
| A fade | n, with no comparisons | 5 ms for a million keys |

A report or a review takes about as long as a build, and a review runs inside the `get`, `has` or `insert` that makes it due. If that pause matters, choose `:manual`, and call `rebuild` when it suits you.

Load many entries with `of`, since each insert shifts the entries after it. Keys may arrive in any order, though: those that are added between two keys of the last build are kept balanced there, with no rebuild. So with any weights and options, no hit or miss takes more than D + 2 × ⌈log₂(m + 1)⌉ comparisons. D is the most that any lookup took just after the last build or rebuild that made a new tree, and m counts the keys added since, including any that were removed again. A rebuild that keeps the current tree changes neither, and its added keys are still kept balanced. After 2,000 inserts in order into an empty map, the dearest lookup takes 11.

A renamed key that passes no other key keeps its place in the tree. One that does pass another is placed as a new key is, and counts toward m. It keeps its weight, so a rebuild can lift it again, but until then even a popular key may be dearer to find than it was. Above `exact_limit`, even a call to `rebuild` may keep the current tree, since a rebuild never raises your cost, and the key then stays where it is. To avoid that, set a higher `exact_limit`, of at least the map's size. An exact rebuild always makes the cheapest tree, in the time and memory that the table gives.

## What's proved
**Building.** `of` and `ordered_by` refuse just the inputs that the table lists. Otherwise the map has your entries, weights and options, and no later call changes its options or its order.

**The cheapest tree.** An exact build or rebuild has the lowest cost of any binary search tree on those keys, for the weights at that moment. It's labeled exact just when the map is within `exact_limit`.

**Entries.** They stay in order, and a lookup finds a key's value just when the key is there. An insert, a removal or a change through `get` leaves every other entry alone, and a lookup or a rebuild changes none. `range` and `rank` give just what a scan of the entries would.

**Counting.** After any fade that's due, `get` and `has` add 1 to the key that you asked for, or to the gap that it falls in, and to no other. They search the tree once, and add one hit or one miss to `stats()`, with that search's comparisons. Inserting or removing a key shares out weights as the table says, and loses none.

**Fading.**
- A fade takes each weight w to ⌊w × percentage / 100⌋. So it never makes a key or a gap heavier, or puts a lighter one ahead of a heavier one.
- `fade` returns the weight that it dropped, and `stats()` counts that weight and the fade.
- A fade leaves alone the entries, every lookup's comparisons, the rest of `stats()`, the limit on a lookup and the count toward the next review.
- `get` and `has` fade once, by `fade_keep`, just when the lookups since the last fade have reached `fade_every`. Any review then judges the faded weights. No other call fades by itself, or counts toward a fade.

**Renaming.**
- The new key is stored as you gave it, with the value and the weight that the old one had. The old key is gone, unless it's the same key. Every other entry keeps its key, its value and its weight.
- A rename fails just when the table of calls says, with that error, and then changes nothing.
- It leaves alone `stats()`, the total weight and the counts toward the next review and fade.
- If the entry keeps its position in key order, only its stored key changes. If not, it's a *moved* key: the two gaps that it leaves are joined, and the one that it lands in is split.

**All weight is accounted for.** After any calls, the total weight plus the faded weight equals the weights that the map started with, plus those of the keys added since, plus the hits and misses.

**The limit on a lookup.** No hit or miss takes more than D + 2 × ⌈log₂(m + 1)⌉ comparisons, after any calls, and with any weights and options. D is the most that any lookup took just after the last build or rebuild that made a new tree, and m counts the keys added or moved since. D itself can be large, as "Where the proofs stop" says.

**What a change costs other lookups.**
- Unless it starts a rebuild, an insert adds at most one comparison to any hit or miss, and leaves `stats()` alone.
- A rename adds at most one comparison to finding any other key in the map.
- Short of a rebuild, neither adds any for a key that's been there, unmoved, since the last build or rebuild that made a new tree.
- A removal makes no other key in the map dearer to find.

**Savings.** The costs in a report are those of the real trees. A rebuild saves just what was reported, and never raises the cost for the current weights. `rebuild` makes the tree that a build from those weights would, or keeps the current one just when that would cost more.

**Automatic rebuilds.**
- `get`, `has` and `insert` rebuild only if the saving exceeds your threshold. `remove`, `rename` and `fade` never do.
- A review falls due as `review_every` says. It rebuilds whenever the reported saving exceeds your threshold. Each review starts the count toward the next one again, and so does `rebuild`.
- An insert places its new key before any review, and adds the comparisons that finding it would take to that count. Removing a key or replacing a value leaves the count alone.

### Where the proofs stop
- Above `exact_limit`, nothing proves that a tree is cheap or shallow, or that D is small.
- A moved key can get dearer to find, and so can a miss beside a key that was moved or removed. Only the limit on a lookup is proved of those.
- The proofs are about calls that return. Indexes and overflow that aren't proved safe are checked at run time.
- The tree and its weights never see a key, so their proofs hold for every map. The map around them is proved for Int keys, for Text keys in their natural order or ignoring ASCII case, and for ids that are compared by any table of answers, all with Int values (proved.stet). Such a table can mimic any order of any type, but that last step is an argument, and not a proof.
- What's said of order, of finding the right key or gap, and of what a call does to each key needs a total order. Those Int and Text orders are proved total, and so is the one for F64s above. Nothing checks yours.
- Each method's own claims are also proved for two orders that can panic: fractions, and items of a list. The laws about `get` and about several calls, in proved.stet, aren't. `range` and `rank` are only proved to match a scan where that scan wouldn't panic.

## What's only tested
- How close the approximation comes. It's within 1% of the lowest cost on 2,000 skewed keys, and within one comparison a lookup on generated weights. With one popular key or gap anywhere among 200 light keys, it's within 1%, and reaches that place in the fewest comparisons.
- That a build balances keys with no weight, which also keeps its recursion shallow.
- That a removal makes no miss dearer, except in the gap that it leaves. There it costs at most what the dearer of the two old gaps did.
- The defaults of 5%, of 2,000 keys, of a new key's weight and of the two options for fading.
- That a map that fades follows its traffic, as in the example above.
- That a program whose order does arithmetic or indexes a list can be released. If a claim of your own relies on the map's, your release proves those again with your order.
- Which error a build or an insert gives when it refuses, and every error's message.
- That a lookup compares your key only with those on its path, and that `insert`, `remove`, `rename`, `range` and `rank` use binary search.

The tests also compare the exact build with every tree on up to six keys, and the map with a plain list, for Ints in both directions, Texts with and without case, and pairs. They check the cost of every hit and miss after each of many generated calls. One script checks that the natural order refuses floats, and one that options out of range are refused. One releases programs that add the package. Another runs a million keys, and prints its times but doesn't check them.
