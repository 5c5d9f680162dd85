# demandtree
This is an ordered map for keys that are costly to compare, when a few of them get most of the lookups. It counts its hits and misses, and rebuilds itself as the cheapest binary search tree for that traffic when the saving is above your threshold.

Add it to a program with `stet add PATH/TO/THIS/FOLDER local/demandtree`.

```stet
import local/demandtree { DemandMap, Options, Weights }

fn main() {
  // The keys are in ascending order. The weights and the options can be left out.
  var stock = DemandMap<Text, Int>.of(
    [("bolt", 40), ("nut", 75), ("washer", 12)],
    Weights { keys: [8, 1, 1], gaps: [0, 0, 2, 0] },
    Options { rebuild_above: :percent(10) },
  )

  // The weights expect "bolt" to be popular, but "washer" gets all the lookups.
  for _ in 0..50 { _ = stock.get("washer") }
  report = stock.report()
  Console.print("{report.saving} of {report.current_cost}")  // 43 of 119

  for _ in 0..450 { _ = stock.get("washer") }
  Console.print("{stock.comparisons_for("washer")}")  // 1, since it has rebuilt itself
}
```

demo/main.stet is a longer example.

## How it works
Each key has a *weight*, which is how many lookups to expect there. So does each *gap*: before the first key, between two keys, and after the last. A hit adds 1 to its key, and a miss adds 1 to its gap. If you give no weights, keys start at 1 and gaps at 0.

A tree's *cost* is the sum of each weight times the comparisons that it takes to reach that key or gap. A lookup makes one comparison at each node. An *exact* build finds the cheapest tree, by Knuth's dynamic program, and a large map gets a quicker, *approximate* one.

Every so often the map holds a *review*: it works out what a rebuild would save, and rebuilds if that exceeds your threshold.

## Calls
Only `get` and `has` count as lookups.

| Call | What it does |
|-|-|
| `DemandMap.of(entries, weights, options)` | Builds a map. It fails if the keys don't ascend, or if the weights are negative, of the wrong number, or over 2^62 in all. |
| `DemandMap.ordered_by(compare, entries, …)` | Does the same, with a function of your own that returns `:less`, `:equal` or `:greater`. |
| `natural_order(a, b)` | Compares keys as `of` does, with an `==` and then, if they differ, a `<`. |
| `get(key)`, `has(key)` | Look a key up, and count the hit or the miss. A value from `get` can be changed in place. |
| `peek(key)`, `comparisons_for(key)` | Give a key's value, or what looking it up would cost. |
| `insert(key, value, weight)` | Stores a value, and returns the one that it replaces. A new key starts with `weight`, or 1, and the gaps beside it each get half of the gap that it splits. A negative `weight` panics. If a new key would take the total over 2^62, it fails and changes nothing. |
| `remove(key)` | Removes a key, and returns its value. Its weight and both of its gaps become one gap. |
| `rename(from, to)` | Changes an entry's key, and keeps its value and weight. It fails with `RenameError.missing` if `from` isn't there, or else with `RenameError.taken` if another entry has `to`, and then changes nothing. |
| `size()`, `entries()` | Give the number of entries, or all of them in order. |
| `range(low, high)`, `rank(key)` | Give the entries from `low` up to but not including `high`, or the number of keys below `key`. |
| `report()` | Gives the current cost, the cost after a rebuild and the saving, labeled `:exact` or `:approximate`. |
| `rebuild()` | Rebuilds now, whatever the saving, and returns that report. If an approximate tree would cost more, it keeps the current one and saves 0. |
| `fade(keep)` | Cuts every weight to `keep` percent of itself, rounded down, and returns the weight that it dropped. |
| `stats()` | Gives the `hits`, `misses`, `comparisons`, `rebuilds`, `fades` and `faded_weight` so far, and the label of the `last_build`. These counts never fade. |
| `weights()`, `total_weight()` | Give the current weights, which you can pass to `of` to start another map, or their sum. |

## Options
| Option | Default | What it does |
|-|-|-|
| `rebuild_above` | `:percent(5)` | Sets the threshold, as `:percent(p)` of the current cost or as `:comparisons(n)`. `:manual` turns off reviews, and so automatic rebuilds. |
| `review_every` | It grows with the map. | Sets the comparisons between reviews. For n keys, the default is n² up to `exact_limit` and 64n above it, and at least 1,000. |
| `exact_limit` | 2,000 | Sets the most keys that get an exact build. |
| `fade_every` | `:never` | Sets the lookups between automatic fades, even with a `:manual` threshold. Give `:lookups(n)`, with n at least 1, or `:automatic`, which is four for each key in the map, and at least 1,000. |
| `fade_keep` | 50 | Sets the percentage that a fade keeps, unless you pass one to `fade`. |

A percentage is a whole number from 0 to 100. The compiler refuses a literal that's out of its range, and any other such value panics.

## Letting old traffic fade
By default the map never forgets, so a long history outweighs a change in traffic. Set `fade_every`, and recent lookups count for more than old ones, or than the weights that you supplied.

```stet
import local/demandtree { DemandMap, Options }

fn main() {
  entries = List.filled_by(1023, i => (i + 1, 0))
  var map = DemandMap.of(entries, options: Options { fade_every: :automatic })

  // The first 31 keys are popular for a long time, and then the last 31 are.
  for i in 0..3_100_000 { _ = map.get(1 + i % 31) }
  for i in 0..310_000 { _ = map.get(993 + i % 31) }

  var comparisons = 0
  for key in 993..=1023 { comparisons += map.comparisons_for(key) }
  Console.print("{comparisons}")  // 129, the fewest possible. With :never, it's 253.
}
```

## The limit on a lookup
Keys may arrive in any order, since new ones are kept balanced in the gaps of the tree that was built. A rename that takes a key past another *moves* it, and it's then placed as a new key is. Any other rename leaves the key in its place.

So no hit or miss takes more than D + 2 × ⌈log₂(m + 1)⌉ comparisons. D is the most that any lookup took just after the last build or rebuild that made a new tree, and m counts the keys added or moved since, including any that were removed again.

## Speed
| Job | Its time for n keys grows as | Measured, with Int keys |
|-|-|-|
| An exact build | n², as does its memory | 45 ms and 32 MB for 2,000 keys |
| An approximate build | About n | 0.5 s for a million keys |
| An insert or a removal | n, with log n comparisons | 2 ms at the front of a million keys |
| A rename | log n, or n if it moves the key, with log n comparisons | 2 ms from the front of a million keys to the back |
| A fade | n, with no comparisons | 5 ms for a million keys |

Load many entries with `of`, since each insert shifts the entries after it.

## Warnings
- **Your own order has to be total.** Nothing checks it. If it isn't, the map can lose track of keys and store one twice.
- **The natural order refuses floats,** since a NaN has no place in it. Give `ordered_by` a function that returns `natural_order(a.ordered_bits(), b.ordered_bits())`. NaN then comes last, and -0.0 is a different key from 0.0.
- **A review is a pause.** Like a report, it takes about as long as a build, and it runs inside the `get`, `has` or `insert` that makes it due. If that matters, choose `:manual`, and call `rebuild` when it suits you.
- **Automatic rebuilds cost comparisons when traffic moves on and never returns.** Among 100,000 keys, the first 5,000 were looked up in turn, 1,000 times each. A lookup averaged 15.7 comparisons with `:manual`, 19.7 by default, and 24.4 with automatic fades.
- **A removed key's weight is treated as misses to come,** even if you never look there again. In a map of the latest 1,000 ids, after 200,000 removals and no misses, the first gap held 99.7% of the weight. `report()` offered to save 85%, yet rebuilds made the real lookups no cheaper. Judge such a map by the comparisons in `stats()`, and choose `:manual` or let the old weight fade.
- **A moved key may be dearer to find, however popular it is,** until a rebuild makes a new tree. Above `exact_limit`, even `rebuild` may not make one. To be sure that it does, set that limit to at least the map's size.
- **A gentle fade wipes out small weights.** Any fade that keeps less than 100% takes at least 1 from every weight that isn't 0, so even `fade(99)` drops all of a new map's default weight.
- **Frequent fades take time and chase noise.** They leave so few lookups to judge by that the map rebuilds itself for chance runs of them.
- **A threshold given as an amount may never be reached once weights fade,** since the saving stops growing. Prefer `:percent(p)` to `:comparisons(n)`.

## What's proved
- **An exact tree is the cheapest.** No binary search tree on those keys costs less, for the weights at that moment. A build is labeled exact just when the map is within `exact_limit`.
- **You get back what you stored.** A new map has your entries, weights and options, and no call changes its options or its order. The entries stay in order, and a lookup finds a key's value just when the key is there. A call changes no entry but the one that you ask it to. `range` and `rank` give just what a scan would.
- **Calls fail just when the table says.** An insert or a rename that fails changes nothing.
- **Each lookup is counted once.** It searches the tree once, and adds 1 to the key that you asked for, or to the gap that it falls in, and to no other. `stats()` gains that hit or miss, with its comparisons.
- **No weight is lost.** Inserts, removals, renames and fades change the weights as the table says. The total weight plus the faded weight always equals the weights that the map started with, plus those of the keys added since, plus the hits and misses.
- **Reports are true.** Their costs are those of the real trees. A rebuild saves just what was reported, and never raises the cost. `rebuild` makes the tree that a new map would have, unless that would cost more.
- **The map rebuilds itself just when a review finds a saving above your threshold.** Reviews fall due as `review_every` says, by the count that NOTES.md describes.
- **Fades come as `fade_every` says,** and change no lookup's comparisons. `stats()` counts each, with the weight that it dropped. They never make a key or a gap heavier, or put a lighter one ahead of a heavier one.
- **The limit on a lookup holds** after any calls, with any weights and options.
- **A change costs other lookups little.** Short of a rebuild, an insert adds at most one comparison to any hit or miss, and a rename adds at most one for any other key in the map. Neither adds any for a key that's been there, unmoved, since the last new tree. A removal makes no other key dearer.

### Where the proofs stop
- Above `exact_limit`, nothing proves that a tree is cheap, or that D is small.
- Only the limit on a lookup bounds the cost of finding a moved key, or of a miss beside a key that was moved or removed.
- The proofs are about calls that return. Indexes and overflow that aren't proved safe are checked at run time.
- The proofs about the tree and its weights hold for every map. The rest are for Int keys, for Text keys in their natural order or ignoring ASCII case, and for ids that are compared by any table of answers, all with Int values. Such a table can mimic any order of any type, but that last step is an argument, and not a proof.
- What's said of order, of finding the right key or gap, and of what a call does to each key needs a total order. Those Int and Text orders are proved total, and so is the one for F64s above.
- Each method's own claims are also proved for two orders that can panic: fractions, and items of a list. The laws about `get` and about several calls, in proved.stet, aren't. `range` and `rank` are only proved to match a scan that wouldn't panic.

## What's only tested
- The approximation is within 1% of the lowest cost on 2,000 skewed keys, and within one comparison a lookup on generated weights. With one popular key or gap among 200 light keys, it's within 1%, and reaches that place in the fewest comparisons.
- A build balances keys with no weight, which also keeps its recursion shallow.
- A removal makes no miss dearer, except in the gap that it leaves. There it costs at most what the dearer of the two old gaps did.
- A map that fades follows its traffic.
- A lookup compares your key only with those on its path, and `insert`, `remove`, `rename`, `range` and `rank` use binary search.
- You can release a program whose order does arithmetic or indexes a list, even if that would panic for keys that you never use. If a claim of your own relies on the map's, your release proves those again with your order.
- Only tests check the default threshold, size limit, options for fading and weight of a new key. The same goes for which error a build or an insert gives, every error's message, and the refusal of floats and of options out of range.

The tests also compare the exact build with every tree on up to six keys, and the map with a plain list. test/large.stet runs a million keys, and prints its times but doesn't check them.
