// Why a search that finds nothing has missed nothing.
part of search

// Whether a walk ends true, if it goes on from `node` with these values for the other conditions.
spec fn end_of(
  diagram: Diagram,
  target: Int,
  node: Int,
  values: [Bool],
  target_value: Bool,
) -> Bool {
  0 <= target < values.size
    and ends_true(diagram.branches, node, values.with_item_at(target, target_value))
}

// No way of going on gives the walks different ends.
spec fn is_dead_end(
  diagram: Diagram,
  target: Int,
  true_walk: Int,
  false_walk: Int,
  chosen: [Bool?],
) -> Bool {
  every values: List<Bool> {
    if fits(chosen, values) {
      end_of(diagram, target, true_walk, values, true)
        == end_of(diagram, target, false_walk, values, false)
    }
  }
}

// No possible case is evaluated in the way that these values are.
spec fn never_occurs(diagram: Diagram, values: [Bool], is_possible: fn([Bool]) -> Bool) -> Bool {
  every other: List<Bool> {
    if other.size == values.size
        and every at, value in values { value == other[at] or not diagram.evaluates(values, at) } {
      not allows(is_possible, other)
    }
  }
}

// Each way of going on gives the walks the same end, or makes one of them impossible.
spec fn is_hopeless(
  diagram: Diagram,
  target: Int,
  true_walk: Int,
  false_walk: Int,
  chosen: [Bool?],
  is_possible: fn([Bool]) -> Bool,
) -> Bool {
  0 <= target < chosen.size and every values: List<Bool> {
    if fits(chosen, values) {
      end_of(diagram, target, true_walk, values, true)
          == end_of(diagram, target, false_walk, values, false)
        or never_occurs(diagram, values.with_item_at(target, true), is_possible)
        or never_occurs(diagram, values.with_item_at(target, false), is_possible)
    }
  }
}

spec fn are_last_nodes(diagram: Diagram, nodes: [Size]) -> Bool {
  nodes.size == diagram.condition_count
    and every node, branch in diagram.branches { nodes[branch.condition] <= node }
}

// Whether the point has the chosen values of just the conditions that lie ahead of it.
spec fn Search.is_at(self, point: Point) -> Bool {
  point.chosen.size == @chosen.size and every at, value in point.chosen {
    value
      == if @last_nodes[at] <= max(point.true_walk, point.false_walk) { @chosen[at] } else { none }
  }
}

proof fn met_walks_end_alike(search: Search, node: Int) {
  require node < search.last_nodes[search.target]
  claim is_dead_end(search.diagram, search.target, node, node, search.chosen)
}

// A dead end is still one, whatever values are given to the conditions that the walks have passed.
proof fn passed_conditions_are_irrelevant(search: Search, point: Point) {
  require search.is_at(point)
  require is_dead_end(
    search.diagram, search.target, point.true_walk, point.false_walk, search.chosen,
  )
  claim is_dead_end(search.diagram, search.target, point.true_walk, point.false_walk, point.chosen)

  spec branches = search.diagram.branches
  spec target = search.target
  prove every values: List<Bool> {
    if fits(point.chosen, values) {
      end_of(search.diagram, target, point.true_walk, values, true)
        == end_of(search.diagram, target, point.false_walk, values, false)
    }
  } by {
    spec filled = range_list(0, values.size).map(at => search.chosen[at] else values[at])
    only_lower_nodes_matter(
      branches,
      point.true_walk,
      values.with_item_at(target, true),
      filled.with_item_at(target, true),
    )
    only_lower_nodes_matter(
      branches,
      point.false_walk,
      values.with_item_at(target, false),
      filled.with_item_at(target, false),
    )
  }
}

// A pair's cases agree wherever both are read, so they merge into one set of values for both walks.
proof fn walks_miss_no_pair(
  diagram: Diagram,
  target: Int,
  nothing: [Bool?],
  is_possible: fn([Bool]) -> Bool,
) {
  require nothing.size == diagram.condition_count, every value in nothing { value is none }
  require is_hopeless(diagram, target, diagram.entry, diagram.entry, nothing, is_possible)
  claim has_no_pair(diagram, target, is_possible)

  prove every yes: List<Bool> {
    every no: List<Bool> {
      if diagram.is_pair(target, yes, no) {
        not (allows(is_possible, yes) and allows(is_possible, no))
      }
    }
  } by {
    spec merged =
      range_list(0, yes.size).map(at => if diagram.evaluates(yes, at) { yes[at] } else { no[at] })
    prove fits(nothing, merged)
    same_reads_same_route(diagram.branches, diagram.entry, yes, merged.with_item_at(target, true))
    same_reads_same_route(diagram.branches, diagram.entry, no, merged.with_item_at(target, false))
  }
}
