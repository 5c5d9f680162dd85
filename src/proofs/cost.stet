// Shows that adding up the weights of subtrees gives the same cost as adding up searches.

part of cost

pub proof fn cost_is_weighted_depth(nodes: [Int], weights: [Int]) {
  require is_tree(nodes) and weights.size == 2 * nodes.size + 1
  claim tree_cost(nodes, weights, 0) == weighted_depth(nodes, weights)

  subtree_cost_is_searches(nodes, weights, 0)
}

// The cost of the searches for slots start..end, within a subtree whose keys begin at `first`.
spec fn searches(nodes: [Int], weights: [Int], first: Int, start: Int, end: Int) -> Int {
  decreases end - start

  if not (0 <= start < end <= weights.size) { return 0 }
  searches(nodes, weights, first, start, end - 1)
    + weights[end - 1] * depth(nodes, end - 1 - gap_slot(first))
}

proof fn subtree_cost_is_searches(nodes: [Int], weights: [Int], first: Int) {
  require is_tree(nodes) and 0 <= first and gap_slot(first + nodes.size) < weights.size
  decreases nodes.size
  claim tree_cost(nodes, weights, first)
    == searches(nodes, weights, first, gap_slot(first), gap_slot(first + nodes.size) + 1)

  if nodes.first() is some(left_size) {
    left = nodes[1..1 + left_size]
    right = nodes[1 + left_size..]
    root = first + left_size
    end = gap_slot(first + nodes.size) + 1
    subtree_cost_is_searches(left, weights, first)
    subtree_cost_is_searches(right, weights, root + 1)
    one_level_down(nodes, left, weights, first, first, key_slot(root))
    one_level_down(nodes, right, weights, first, root + 1, end)
    searches_add_up(nodes, weights, first, gap_slot(root + 1), end)
  }
}

// A search that goes on to a child makes one more comparison than it does within that child.
proof fn one_level_down(
  nodes: [Int],
  child: [Int],
  weights: [Int],
  first: Int,
  child_first: Int,
  end: Int,
) {
  require 0 <= gap_slot(child_first) <= end <= weights.size
  require every slot in gap_slot(child_first)..end {
    depth(nodes, slot - gap_slot(first)) == 1 + depth(child, slot - gap_slot(child_first))
  }

  decreases end
  claim searches(nodes, weights, first, gap_slot(child_first), end)
    == searches(child, weights, child_first, gap_slot(child_first), end)
      + weight_before(weights, end)
      - weight_before(weights, gap_slot(child_first))

  if end > gap_slot(child_first) {
    one_level_down(nodes, child, weights, first, child_first, end - 1)
  }
}

proof fn searches_add_up(nodes: [Int], weights: [Int], first: Int, middle: Int, end: Int) {
  require 0 <= gap_slot(first) <= middle <= end <= weights.size
  decreases end
  claim searches(nodes, weights, first, gap_slot(first), end)
    == searches(nodes, weights, first, gap_slot(first), middle)
      + searches(nodes, weights, first, middle, end)

  if end > middle { searches_add_up(nodes, weights, first, middle, end - 1) }
}
