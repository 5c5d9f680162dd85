// A tree's weighted cost: the comparisons that it would make to serve all of some traffic.

part proofs/cost

import ./shape { Shape, depth, is_tree }
import ./traffic { Traffic, gap_slot, key_slot, run_weight, weight_before, weight_of_run }

// A cost is a weight times a depth, which may not fit in an Int.
pub type Cost = i128

// A subtree whose root is node `at`, and which holds `size` keys from key `first` on.
type Subtree { at: Size, first: Size, size: Size }

// Nothing proves that a tree is shallow, so this keeps a stack in place of recursing.
pub fn cost_of(shape: Shape, traffic: Traffic) -> Cost {
  require shape.key_count() == traffic.key_count()
  claim result == tree_cost(shape.nodes, traffic.weights, 0)
  claim result == weighted_depth(shape.nodes, traffic.weights)
  claim terminates

  proof cost_is_weighted_depth(shape.nodes, traffic.weights)

  totals = traffic.running_totals()
  var cost: Cost = 0
  var pending: List<Subtree> = [Subtree { at: 0, first: 0, size: shape.key_count() }]
  while pending.pop() is some(subtree) {
    invariant every each in pending { is_within(each, shape.nodes) }
    invariant cost + pending.sum(each => subtree_cost(each, shape.nodes, traffic.weights))
      == tree_cost(shape.nodes, traffic.weights, 0)
    decreases pending.sum(each => 2 * each.size + 1)

    Subtree { at, first, size } = subtree
    if size == 0 { continue }
    left_size = shape.nodes[at]
    skipped = left_size + 1
    cost += run_weight(totals, first, first + size)
    pending.push(Subtree { at: at + skipped, first: first + skipped, size: size - skipped })
    pending.push(Subtree { at: at + 1, first, size: left_size })
  }

  cost
}

// The cost of a subtree whose keys begin at `first`. Each search that enters it makes one
// comparison at its root.
pub spec fn tree_cost(nodes: [Int], weights: [Int], first: Int) -> Int {
  decreases nodes.size

  left_size = nodes.first() else return 0
  if not (0 <= left_size < nodes.size) { return 0 }
  weight_of_run(weights, first, first + nodes.size)
    + tree_cost(nodes[1..1 + left_size], weights, first)
    + tree_cost(nodes[1 + left_size..], weights, first + left_size + 1)
}

// The cost as a user would define it: each place's weight, times the comparisons to reach it.
pub spec fn weighted_depth(nodes: [Int], weights: [Int]) -> Int {
  range_list(0, weights.size).sum(slot => weights[slot] * depth(nodes, slot))
}

spec fn is_within(subtree: Subtree, nodes: [Int]) -> Bool {
  subtree.at + subtree.size <= nodes.size
    and subtree.first + subtree.size <= nodes.size
    and is_tree(nodes[subtree.at..subtree.at + subtree.size])
}

spec fn subtree_cost(subtree: Subtree, nodes: [Int], weights: [Int]) -> Int {
  end = subtree.at + subtree.size
  if end <= nodes.size { tree_cost(nodes[subtree.at..end], weights, subtree.first) } else { 0 }
}
