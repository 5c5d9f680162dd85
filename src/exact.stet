// Finds the tree with the lowest weighted cost, by Knuth's dynamic program. For n keys, its time
// and memory both grow as n².

import ./cost { Cost }
import ./shape { Shape }
import ./traffic { Traffic, Weight, run_weight }

// `rows[length][low]` is the lowest cost of a tree on the run of keys low..low + length.
type Table { rows: List<List<Cost>> }

// The lowest cost for each run of one length, and a root that gives it.
type Row { costs: List<Cost>, roots: List<Size> }

pub fn cheapest_tree(traffic: Traffic) -> Shape {
  read_tree(fill_table(traffic), 0, traffic.key_count())
}

fn fill_table(traffic: Traffic) -> Table {
  key_count = traffic.key_count()
  totals = traffic.running_totals()
  var costs = Table { rows: [List.filled(key_count + 1, Cost(0))] }
  var roots = List<Size>()
  for length in 1..key_count + 1 {
    row = next_row(costs, roots, totals, key_count, length)
    costs.rows.push(row.costs)
    roots = row.roots
  }

  costs
}

fn next_row(
  costs: Table,
  shorter_roots: [Size],
  totals: [Weight],
  key_count: Size,
  length: Size,
) -> Row {
  var row = Row { costs: [], roots: [] }
  row.costs.reserve(key_count - length + 1)
  for low in 0..key_count - length + 1 {
    high = low + length

    // A best root lies between those of the two runs that are one key shorter. So a whole row
    // tries only about 2n roots.
    root = if length == 1 {
      low
    } else {
      best_root_among(costs, low, high, shorter_roots[low], shorter_roots[low + 1])
    }

    row.costs.push(run_weight(totals, low, high) + costs.under(low, root, high))
    row.roots.push(root)
  }

  row
}

// Returns the best root for the keys low..high, of those in first..=last.
fn best_root_among(costs: Table, low: Size, high: Size, first: Size, last: Size) -> Size {
  var best = first, lowest = costs.under(low, first, high)
  for root in first + 1..last + 1 {
    cost = costs.under(low, root, high)
    if cost < lowest { (best, lowest) = (root, cost) }
  }

  best
}

// The lowest cost of the two subtrees under a root, in a tree on the keys low..high.
fn Table.under(self, low: Size, root: Size, high: Size) -> Cost {
  @rows[root - low][low] + @rows[high - root - 1][root + 1]
}

// The recursion is shallow: in a cheapest tree, a subtree's weight shrinks geometrically with its
// depth, and a subtree with no weight is balanced.
fn read_tree(costs: Table, low: Size, high: Size) -> Shape {
  if low == high { return Shape.empty() }
  root = most_central_best_root(costs, low, high)
  Shape.join(read_tree(costs, low, root), read_tree(costs, root + 1, high))
}

// Keys that nobody has asked for yet cost nothing anywhere. Breaking ties toward the middle keeps
// them from forming a chain.
fn most_central_best_root(costs: Table, low: Size, high: Size) -> Size {
  middle = (low + high) / 2
  var best = low, lowest = costs.under(low, low, high)
  for root in low + 1..high {
    cost = costs.under(low, root, high)
    is_more_central = (root - middle).abs() < (best - middle).abs()
    if cost < lowest or (cost == lowest and is_more_central) { (best, lowest) = (root, cost) }
  }

  best
}
