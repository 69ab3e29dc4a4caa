// What a route through a diagram depends on.
part of diagram

// Adding branches doesn't change what follows from a node that was already there.
pub proof fn growing_keeps_routes(before: [Branch], after: [Branch], node: Int, values: [Bool]) {
  require before.is_prefix_of(after), node < before.size
  decreases max(node + 1, 0)
  claim ends_true(after, node, values) == ends_true(before, node, values)
  claim every condition: Int {
    reads(after, node, values, condition) == reads(before, node, values, condition)
  }

  if node >= 0 {
    growing_keeps_routes(before, after, next_node(before, node, values), values)
  }
}

// A case that agrees with another on all that the other reads takes the same route.
pub proof fn same_reads_same_route(branches: [Branch], node: Int, one: [Bool], other: [Bool]) {
  require every condition: Int {
    if reads(branches, node, one, condition) { one.get(condition) == other.get(condition) }
  }

  decreases max(node + 1, 0)
  claim ends_true(branches, node, one) == ends_true(branches, node, other)
  claim every condition: Int {
    reads(branches, node, one, condition) == reads(branches, node, other, condition)
  }

  if 0 <= node < branches.size {
    same_reads_same_route(branches, next_node(branches, node, one), one, other)
  }
}

// Only the conditions that are tested at a node or below it can affect where it leads.
pub proof fn only_lower_nodes_matter(branches: [Branch], node: Int, one: [Bool], other: [Bool]) {
  require every at, branch in branches {
    if at <= node { one.get(branch.condition) == other.get(branch.condition) }
  }

  decreases max(node + 1, 0)
  claim ends_true(branches, node, one) == ends_true(branches, node, other)

  if 0 <= node < branches.size {
    only_lower_nodes_matter(branches, next_node(branches, node, one), one, other)
  }
}
