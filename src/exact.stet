// Finds the tree with the lowest weighted cost, by Knuth's dynamic program. For n keys, its time
// and memory both grow as n².

part proofs/exact

import ./cost { Cost, tree_cost }
import ./shape { Shape, is_tree }
import ./traffic { Traffic, Weight, are_running_totals, run_weight, weight_before, weight_of_run }

// `rows[length][low]` is the lowest cost of a tree on the run of keys low..low + length.
type Table { rows: List<List<Cost>>, weights: ProofOnly<List<Weight>> }

// The lowest cost for each run of one length, and a root that gives it.
type Row { costs: List<Cost>, roots: List<Size> }

pub fn cheapest_tree(traffic: Traffic) -> Shape {
  claim result.key_count() == traffic.key_count()
  claim is_cheapest(result, traffic)

  prove every other: Shape {
    lowest_cost(traffic.weights, 0, other.nodes.size) <= tree_cost(other.nodes, traffic.weights, 0)
  } by {
    no_tree_is_cheaper(other.nodes, traffic.weights, 0)
  }

  read_tree(fill_table(traffic), 0, traffic.key_count())
}

fn fill_table(traffic: Traffic) -> Table {
  claim result.weights == traffic.weights and has_rows(result, traffic.key_count() + 1)

  key_count = traffic.key_count()
  totals = traffic.running_totals()
  var costs = Table {
    rows: [List.filled(key_count + 1, Cost(0))],
    weights: proof_only(traffic.weights),
  }

  var roots = List<Size>()
  for length in 1..key_count + 1 {
    // The table has the costs of all shorter runs.
    invariant costs.weights == traffic.weights and has_rows(costs, length)

    // Only the last row's roots are needed, to bound those of the next.
    invariant length == 1 or are_best_roots(roots, traffic.weights, length - 1)

    row = next_row(costs, roots, totals, key_count, length)
    costs.rows.push(row.costs)
    roots = row.roots
  }

  costs
}

fn next_row(
  costs: Table,
  shorter_roots: [Size],
  totals: [Weight],
  key_count: Size,
  length: Size,
) -> Row {
  proved require 1 <= length <= key_count and costs.weights.size == 2 * key_count + 1
  proved require has_rows(costs, length) and are_running_totals(totals, costs.weights)
  proved require length == 1 or are_best_roots(shorter_roots, costs.weights, length - 1)
  claim are_lowest_costs(result.costs, costs.weights, length)
  claim are_best_roots(result.roots, costs.weights, length)

  var row = Row { costs: [], roots: [] }
  row.costs.reserve(key_count - length + 1)
  for low in 0..key_count - length + 1 {
    invariant row.costs.size == low and row.roots.size == low

    high = low + length

    // A best root lies between those of the two runs that are one key shorter. So a whole row
    // tries only about 2n roots.
    root = if length == 1 {
      low
    } else {
      best_root_among(costs, low, high, shorter_roots[low], shorter_roots[low + 1])
    }

    prove is_best_root(costs.weights, low, root, high) by {
      if length > 1 {
        best_between_is_best(
          costs.weights,
          low,
          root,
          high,
          shorter_roots[low],
          shorter_roots[low + 1],
        )
      }
    }

    row.costs.push(run_weight(totals, low, high) + costs.under(low, root, high))
    row.roots.push(root)
  }

  row
}

// Returns the best root for the keys low..high, of those in first..=last.
fn best_root_among(costs: Table, low: Size, high: Size, first: Size, last: Size) -> Size {
  proved require low <= first < high and last < high and covers(costs, low, high)
  claim first <= result <= max(first, last)
  claim every root in first..max(first, last) + 1 {
    cost_under(costs.weights, low, result, high) <= cost_under(costs.weights, low, root, high)
  }

  var best = first, lowest = costs.under(low, first, high)
  for root in first + 1..last + 1 {
    invariant first <= best < root and lowest == cost_under(costs.weights, low, best, high)

    cost = costs.under(low, root, high)
    if cost < lowest { (best, lowest) = (root, cost) }
  }

  best
}

// The lowest cost of the two subtrees under a root, in a tree on the keys low..high.
fn Table.under(self, low: Size, root: Size, high: Size) -> Cost {
  proved require low <= root < high and covers(self, low, high)
  claim result == cost_under(@weights, low, root, high)

  @rows[root - low][low] + @rows[high - root - 1][root + 1]
}

fn read_tree(costs: Table, low: Size, high: Size) -> Shape {
  require low <= high
  proved require covers(costs, low, high)
  decreases high - low
  claim result.key_count() == high - low
  claim tree_cost(result.nodes, costs.weights, low) == lowest_cost(costs.weights, low, high)

  if low == high { return Shape.empty() }
  root = most_central_best_root(costs, low, high)

  // allow(deep-input): weight shrinks geometrically with depth, and weightless runs are balanced.
  Shape.join(read_tree(costs, low, root), read_tree(costs, root + 1, high))
}

// Keys that nobody has asked for yet cost nothing anywhere. Breaking ties toward the middle keeps
// them from forming a chain.
fn most_central_best_root(costs: Table, low: Size, high: Size) -> Size {
  require low < high
  proved require covers(costs, low, high)
  claim low <= result < high
  claim is_best_root(costs.weights, low, result, high)
  claim every root in low..high {
    if cost_under(costs.weights, low, root, high) == cost_under(costs.weights, low, result, high) {
      (result - (low + high) / 2).abs() <= (root - (low + high) / 2).abs()
    }
  }

  middle = (low + high) / 2
  var best = low, lowest = costs.under(low, low, high)
  for root in low + 1..high {
    invariant low <= best < root and lowest == cost_under(costs.weights, low, best, high)

    cost = costs.under(low, root, high)
    is_more_central = (root - middle).abs() < (best - middle).abs()
    if cost < lowest or (cost == lowest and is_more_central) { (best, lowest) = (root, cost) }
  }

  proof unbeaten_root_is_best(costs.weights, low, best, high)
  best
}

// Whether no other tree on the same keys costs less for this traffic.
pub spec fn is_cheapest(shape: Shape, traffic: Traffic) -> Bool {
  every other: Shape {
    if other.nodes.size == shape.nodes.size {
      tree_cost(shape.nodes, traffic.weights, 0) <= tree_cost(other.nodes, traffic.weights, 0)
    }
  }
}
