// Why what a search finds is a pair, and why one that finds nothing has missed nothing.
part of search

// Whether a walk ends true, if it goes on from `node` with these values for the other conditions.
spec fn end_of(
  diagram: Diagram,
  target: Int,
  node: Int,
  values: [Bool],
  target_value: Bool,
) -> Bool {
  0 <= target < values.size
    and ends_true(diagram.branches, node, values.with_item_at(target, target_value))
}

// No way of going on gives the walks different ends.
spec fn is_dead_end(
  diagram: Diagram,
  target: Int,
  true_walk: Int,
  false_walk: Int,
  chosen: [Bool?],
) -> Bool {
  every values: List<Bool> {
    if fits(chosen, values) {
      end_of(diagram, target, true_walk, values, true)
        == end_of(diagram, target, false_walk, values, false)
    }
  }
}

// No possible case is evaluated in the way that these values are.
spec fn never_occurs(diagram: Diagram, values: [Bool], is_possible: fn([Bool]) -> Bool) -> Bool {
  every other: List<Bool> {
    if other.size == values.size
        and every at, value in values { value == other[at] or not diagram.evaluates(values, at) } {
      not accepts_values(is_possible, other)
    }
  }
}

// Each way of going on gives the walks the same end, or makes one of them impossible.
spec fn is_hopeless(
  diagram: Diagram,
  target: Int,
  true_walk: Int,
  false_walk: Int,
  chosen: [Bool?],
  is_possible: fn([Bool]) -> Bool,
) -> Bool {
  0 <= target < chosen.size and every values: List<Bool> {
    if fits(chosen, values) {
      end_of(diagram, target, true_walk, values, true)
          == end_of(diagram, target, false_walk, values, false)
        or never_occurs(diagram, values.with_item_at(target, true), is_possible)
        or never_occurs(diagram, values.with_item_at(target, false), is_possible)
    }
  }
}

spec fn are_last_nodes(diagram: Diagram, nodes: [Size]) -> Bool {
  nodes.size == diagram.condition_count
    and every node, branch in diagram.branches { nodes[branch.condition] <= node }
}

// Whether the point has the chosen values of just the conditions that lie ahead of it.
spec fn Search.is_at(self, point: Point) -> Bool {
  point.chosen.size == @chosen.size and every at, value in point.chosen {
    value
      == if @last_nodes[at] <= max(point.true_walk, point.false_walk) { @chosen[at] } else { none }
  }
}

proof fn met_walks_end_alike(search: Search, node: Int) {
  require node < search.last_nodes[search.target]
  claim is_dead_end(search.diagram, search.target, node, node, search.chosen)
}

// A dead end is still one, whatever values are given to the conditions that the walks have passed.
proof fn passed_conditions_are_irrelevant(search: Search, point: Point) {
  require search.is_at(point)
  require is_dead_end(
    search.diagram, search.target, point.true_walk, point.false_walk, search.chosen,
  )
  claim is_dead_end(search.diagram, search.target, point.true_walk, point.false_walk, point.chosen)

  spec branches = search.diagram.branches
  spec target = search.target
  prove every values: List<Bool> {
    if fits(point.chosen, values) {
      end_of(search.diagram, target, point.true_walk, values, true)
        == end_of(search.diagram, target, point.false_walk, values, false)
    }
  } by {
    spec filled = range_list(0, values.size).map(at => search.chosen[at] else values[at])
    only_lower_nodes_matter(
      branches,
      point.true_walk,
      values.with_item_at(target, true),
      filled.with_item_at(target, true),
    )
    only_lower_nodes_matter(
      branches,
      point.false_walk,
      values.with_item_at(target, false),
      filled.with_item_at(target, false),
    )
  }
}

// A pair's cases agree wherever both are read, so they merge into one set of values for both walks.
proof fn walks_miss_no_pair(
  diagram: Diagram,
  target: Int,
  nothing: [Bool?],
  is_possible: fn([Bool]) -> Bool,
) {
  require nothing.size == diagram.condition_count, every value in nothing { value is none }
  require is_hopeless(diagram, target, diagram.entry, diagram.entry, nothing, is_possible)
  claim has_no_accepted_pair(diagram, target, is_possible)

  prove every yes: List<Bool> {
    every no: List<Bool> {
      if diagram.is_pair(target, yes, no) {
        not (accepts_values(is_possible, yes) and accepts_values(is_possible, no))
      }
    }
  } by {
    spec merged =
      range_list(0, yes.size).map(at => if diagram.evaluates(yes, at) { yes[at] } else { no[at] })
    prove fits(nothing, merged)
    same_reads_same_route(diagram.branches, diagram.entry, yes, merged.with_item_at(target, true))
    same_reads_same_route(diagram.branches, diagram.entry, no, merged.with_item_at(target, false))
  }
}

// Where a walk from `node` ends, or first needs a condition that has no value yet.
spec fn stop_of(
  diagram: Diagram,
  target: Int,
  chosen: [Bool?],
  node: Int,
  target_value: Bool,
) -> Int {
  decreases max(node + 1, 0)

  branch = diagram.branches.get(node) else return node
  if branch.condition >= chosen.size { return node }
  known: Bool? = if branch.condition == target { target_value } else { chosen[branch.condition] }
  value = known else return node
  stop_of(
    diagram,
    target,
    chosen,
    if value { branch.if_true } else { branch.if_false },
    target_value,
  )
}

spec fn Search.stop(self, node: Int, target_value: Bool) -> Int {
  stop_of(@diagram, @target, @chosen, node, target_value)
}

// Whether going on from these nodes is the same as starting both walks again from the entry.
spec fn Search.has_come_to(self, true_walk: Int, false_walk: Int) -> Bool {
  max(true_walk, false_walk) < @diagram.branches.size
    and @stop(true_walk, true) == @stop(@diagram.entry, true)
    and @stop(false_walk, false) == @stop(@diagram.entry, false)
}

spec fn adds_values(before: [Bool?], after: [Bool?]) -> Bool {
  after.size == before.size and every at, value in before { value is none or value == after[at] }
}

// Once more conditions have values, a walk can go on from where it had stopped.
proof fn walk_resumes(
  diagram: Diagram,
  target: Int,
  before: [Bool?],
  after: [Bool?],
  node: Int,
  target_value: Bool,
) {
  require adds_values(before, after)
  decreases max(node + 1, 0)
  claim stop_of(diagram, target, after, node, target_value) == stop_of(
    diagram,
    target,
    after,
    stop_of(diagram, target, before, node, target_value),
    target_value,
  )

  if diagram.branches.get(node) is some(branch) {
    walk_resumes(diagram, target, before, after, branch.if_true, target_value)
    walk_resumes(diagram, target, before, after, branch.if_false, target_value)
  }
}

proof fn walks_resume(search: Search, before: [Bool?]) {
  require adds_values(before, search.chosen)

  spec diagram = search.diagram
  claim every target_value: Bool {
    search.stop(diagram.entry, target_value) == search.stop(
      stop_of(diagram, search.target, before, diagram.entry, target_value),
      target_value,
    )
  } by {
    walk_resumes(diagram, search.target, before, search.chosen, diagram.entry, target_value)
  }
}

// Any case that has the chosen values ends as it would from where the walk stops.
proof fn stop_keeps_end(search: Search, node: Int, values: [Bool], target_value: Bool) {
  require fits(search.chosen, values)
  decreases max(node + 1, 0)
  claim end_of(search.diagram, search.target, node, values, target_value)
    == end_of(search.diagram, search.target, search.stop(node, target_value), values, target_value)

  if search.diagram.branches.get(node) is some(branch) {
    stop_keeps_end(search, branch.if_true, values, target_value)
    stop_keeps_end(search, branch.if_false, values, target_value)
  }
}

// Walks that reach different ends differ only in the target, so any completions of them are a pair.
proof fn parted_walks_make_pair(
  search: Search,
  true_seen: [Bool?],
  false_seen: [Bool?],
  found: Found,
) {
  require -2 <= search.stop(search.diagram.entry, true) < 0
  require -2 <= search.stop(search.diagram.entry, false) < 0
  require search.stop(search.diagram.entry, true) != search.stop(search.diagram.entry, false)
  require search.has_used(true, true_seen), search.has_used(false, false_seen)
  require fits(true_seen, found.when_true), fits(false_seen, found.when_false)
  claim is_found(search.diagram, search.target, found)

  spec diagram = search.diagram
  spec values = search.chosen.map(value => value == true)
  spec yes = values.with_item_at(search.target, true)
  spec no = values.with_item_at(search.target, false)
  prove diagram.sees(yes, true_seen) and diagram.sees(no, false_seen)
  stop_keeps_end(search, diagram.entry, values, true)
  stop_keeps_end(search, diagram.entry, values, false)
  prove diagram.outcome(yes) != diagram.outcome(no)

  // A walk that skipped the target would have taken the other's route.
  if not diagram.evaluates(yes, search.target) {
    same_reads_same_route(diagram.branches, diagram.entry, yes, no)
  }

  // The same goes for the other walk.
  if not diagram.evaluates(no, search.target) {
    same_reads_same_route(diagram.branches, diagram.entry, no, yes)
  }

  // One completion takes its walk's route.
  seen_sets_route(diagram, yes, true_seen, found.when_true)

  // So does the other.
  seen_sets_route(diagram, no, false_seen, found.when_false)
}

// Whether `seen` has just the values that a walk used.
spec fn Search.has_used(self, target_value: Bool, seen: [Bool?]) -> Bool {
  every values: List<Bool> {
    if fits(@chosen, values) {
      @diagram.sees(values.with_item_at(@target, target_value), seen)
    }
  }
}

// A case that has all the values which another was seen to have is evaluated in the same way.
proof fn seen_sets_route(diagram: Diagram, values: [Bool], seen: [Bool?], other: [Bool]) {
  require values.size == seen.size, diagram.sees(values, seen), fits(seen, other)
  claim diagram.outcome(other) == diagram.outcome(values) and diagram.sees(other, seen)

  same_reads_same_route(diagram.branches, diagram.entry, values, other)
}
