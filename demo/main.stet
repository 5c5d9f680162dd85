// Two maps: one whose traffic is known in advance, and one that learns it.
import demandtree { DemandMap, Options, Weights }

fn main() {
  show_known_traffic()
  show_learning()
}

// Most of a web server's responses are 200s, so that key should take one comparison.
fn show_known_traffic() {
  statuses = DemandMap<Int, Text>.of(
    [(200, "OK"), (301, "Moved"), (304, "Not Modified"), (404, "Not Found"), (500, "Server Error")],
    Weights { keys: [900, 10, 30, 55, 5] },
  )

  for (code, name) in statuses.entries() {
    comparisons = statuses.comparisons_for(code).with_noun("comparison", "comparisons")
    Console.print("{code} {name} takes {comparisons}.")
  }
}

// This glossary starts out balanced, and reshapes itself as its readers look words up.
fn show_learning() {
  words = "alloy anneal billet braze flux forge ingot kiln ore quench slag smelt temper weld zinc"
  entries = words.words().map(word => (Text(word), "what {word} means"))
  var glossary = DemandMap.of(entries, options: Options { rebuild_above: :percent(10) })

  serve(edit glossary, 100)
  report = glossary.report()
  Console.print("A rebuild would save {report.saving} of {report.current_cost} comparisons.")
  serve(edit glossary, 100)
  serve(edit glossary, 100)
  serve(edit glossary, 100)
}

fn serve(edit glossary: DemandMap<Text, Text>, lookups: Int) {
  // "solder" isn't in the glossary, but misses shape the tree too.
  requests = "zinc zinc solder zinc alloy zinc solder zinc kiln zinc".words().list()
  before = glossary.stats().comparisons
  for i in 0..lookups { _ = glossary.get(requests[i % requests.size]) }

  stats = glossary.stats()
  Console.print(
    "{lookups} lookups took {stats.comparisons - before} comparisons. Rebuilds: {stats.rebuilds}."
  )
}
