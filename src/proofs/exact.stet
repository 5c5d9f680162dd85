// Shows that the table holds the lowest costs, although each entry tries only a few roots. The
// argument is F. F. Yao's, from "Efficient dynamic programming using quadrangle inequalities".

part of exact

// The recurrence that tries every root for the keys low..high.
spec fn lowest_cost(weights: [Int], low: Int, high: Int) -> Int {
  decreases (high - low, 2, 0)

  if high <= low { return 0 }
  root = best_root_up_to(weights, low, high - 1, high)
  weight_of_run(weights, low, high)
    + lowest_cost(weights, low, root)
    + lowest_cost(weights, root + 1, high)
}

spec fn best_root_up_to(weights: [Int], low: Int, last: Int, high: Int) -> Int {
  require low <= last < high
  decreases (high - low, 1, last - low)
  claim low <= result <= last

  if last == low { return low }
  best = best_root_up_to(weights, low, last - 1, high)
  is_better = lowest_cost(weights, low, last) + lowest_cost(weights, last + 1, high)
    < lowest_cost(weights, low, best) + lowest_cost(weights, best + 1, high)
  if is_better { last } else { best }
}

spec fn cost_under(weights: [Int], low: Int, root: Int, high: Int) -> Int {
  lowest_cost(weights, low, root) + lowest_cost(weights, root + 1, high)
}

spec fn is_best_root(weights: [Int], low: Int, root: Int, high: Int) -> Bool {
  low <= root < high
    and lowest_cost(weights, low, high)
      == weight_of_run(weights, low, high) + cost_under(weights, low, root, high)
}

spec fn are_lowest_costs(costs: [Cost], weights: [Int], length: Int) -> Bool {
  costs.size == weights.size / 2 - length + 1
    and every low, cost in costs { cost == lowest_cost(weights, low, low + length) }
}

spec fn are_best_roots(roots: [Int], weights: [Int], length: Int) -> Bool {
  roots.size == weights.size / 2 - length + 1
    and every low, root in roots { is_best_root(weights, low, root, low + length) }
}

spec fn has_rows(costs: Table, count: Int) -> Bool {
  costs.rows.size == count
    and every length, row in costs.rows { are_lowest_costs(row, costs.weights, length) }
}

// Whether the table has every run that's shorter than low..high.
spec fn covers(costs: Table, low: Int, high: Int) -> Bool {
  has_rows(costs, costs.rows.size)
    and high - low <= costs.rows.size
    and high <= costs.weights.size / 2
}

proof fn best_so_far(weights: [Int], low: Int, root: Int, last: Int, high: Int) {
  require low <= root <= last < high
  decreases last - low
  claim cost_under(weights, low, best_root_up_to(weights, low, last, high), high)
    <= cost_under(weights, low, root, high)

  if root < last { best_so_far(weights, low, root, last - 1, high) }
}

proof fn no_root_is_cheaper(weights: [Int], low: Int, root: Int, high: Int) {
  require low <= root < high
  claim lowest_cost(weights, low, high)
    <= weight_of_run(weights, low, high) + cost_under(weights, low, root, high)

  best_so_far(weights, low, root, high - 1, high)
}

proof fn no_tree_is_cheaper(nodes: [Int], weights: [Int], first: Int) {
  require is_tree(nodes)
  decreases nodes.size
  claim lowest_cost(weights, first, first + nodes.size) <= tree_cost(nodes, weights, first)

  if nodes.first() is some(left_size) {
    no_tree_is_cheaper(nodes[1..1 + left_size], weights, first)
    no_tree_is_cheaper(nodes[1 + left_size..], weights, first + left_size + 1)
    no_root_is_cheaper(weights, first, first + left_size, first + nodes.size)
  }
}

proof fn unbeaten_root_is_best(weights: [Int], low: Int, root: Int, high: Int) {
  require low <= root < high
  require every other in low..high {
    cost_under(weights, low, root, high) <= cost_under(weights, low, other, high)
  }

  claim is_best_root(weights, low, root, high)

  no_root_is_cheaper(weights, low, root, high)
}

// Two runs that overlap cost no more than their union and their intersection.
proof fn quadrangle(weights: [Int], a: Int, b: Int, c: Int, d: Int) {
  require a <= b <= c <= d, every weight in weights { weight >= 0 }
  decreases d - a
  claim lowest_cost(weights, a, c) + lowest_cost(weights, b, d)
    <= lowest_cost(weights, a, d) + lowest_cost(weights, b, c)

  if a < b and c < d {
    outer = best_root_up_to(weights, a, d - 1, d)
    if b == c {
      if outer < b {
        no_root_is_cheaper(weights, a, outer, c)
        quadrangle(weights, outer + 1, b, c, d)
      } else {
        no_root_is_cheaper(weights, b, outer, d)
        quadrangle(weights, a, b, c, outer)
      }
    } else {
      inner = best_root_up_to(weights, b, c - 1, c)
      if outer <= inner {
        no_root_is_cheaper(weights, a, outer, c)
        no_root_is_cheaper(weights, b, inner, d)
        quadrangle(weights, outer + 1, inner + 1, c, d)
      } else {
        no_root_is_cheaper(weights, a, inner, c)
        no_root_is_cheaper(weights, b, outer, d)
        quadrangle(weights, a, b, inner, outer)
      }
    }
  }
}

// Knuth's shortcut. `first` is a best root without the run's last key, and `last` is one without
// its first. Any root outside them costs at least as much as the nearer of the two.
proof fn best_between_is_best(
  weights: [Int],
  low: Int,
  root: Int,
  high: Int,
  first: Int,
  last: Int,
) {
  require every weight in weights { weight >= 0 }
  require is_best_root(weights, low, first, high - 1), is_best_root(weights, low + 1, last, high)
  require first <= root <= max(first, last)
  require every other in first..max(first, last) + 1 {
    cost_under(weights, low, root, high) <= cost_under(weights, low, other, high)
  }

  claim is_best_root(weights, low, root, high)

  prove every other in low..first {
    cost_under(weights, low, first, high) <= cost_under(weights, low, other, high)
  } by {
    no_root_is_cheaper(weights, low, other, high - 1)
    quadrangle(weights, other + 1, first + 1, high - 1, high)
  }

  prove every other in last..high {
    cost_under(weights, low, last, high) <= cost_under(weights, low, other, high)
  } by {
    no_root_is_cheaper(weights, low + 1, other, high)
    quadrangle(weights, low, low + 1, last, other)
  }

  // So no root is cheaper, whether it's between those two or outside them.
  unbeaten_root_is_best(weights, low, root, high)
}
