// Searches for a pair for one condition, the target.
//
// Two walks go through the diagram, one with the target true and one with it false. Any other
// condition gets a value when either walk first needs it, and both walks then use that value. So if
// they reach different ends, they're a pair, provided that each can be completed to a possible
// case. Conditions that neither walk needs are never branched on.

import ./asking { accepts_values }
import ./budget { Budget, OutOfSteps, fits_in_cache, is_cache_full, is_charged }
import ./completion { Completer, Found, fits, is_ruled_out }
import ./diagram { Diagram, Node, ends_true, only_lower_nodes_matter, same_reads_same_route }

part proofs/search

// Returns a pair, or none if the target has none. The guide only sets the order in which values are
// tried. Each point that the search visits is one step, as is each call of `is_possible`.
pub fn find_pair(
  diagram: Diagram,
  target: Size,
  guide: [Bool],
  edit completer: Completer,
  edit budget: Budget,
  is_possible: fn([Bool]) -> Bool,
) -> Found? fails OutOfSteps {
  require target < guide.size, guide.size == diagram.condition_count == completer.condition_count
  claim is_charged(old budget, budget)
  claim if succeeds { budget.left < old budget.left } else { budget.left == 0 }
  claim if (old completer).agrees_with(is_possible) { completer.agrees_with(is_possible) }
  claim if succeeds and result is some(found) { is_found(diagram, target, found) }
  claim if succeeds and (old completer).agrees_with(is_possible) {
    match result {
      some(found) => accepts_values(is_possible, found.when_true)
        and accepts_values(is_possible, found.when_false)
      none => has_no_accepted_pair(diagram, target, is_possible)
    }
  }

  var search = Search {
    diagram,
    target,
    guide,
    last_nodes: last_nodes(diagram),
    chosen: List<Bool?>.filled(diagram.condition_count, none),
  }

  spec nothing = search.chosen
  ending = search.explore(diagram.entry, diagram.entry, edit completer, edit budget, is_possible)
  if ending is :found(found) { return found }

  prove if is_hopeless(diagram, target, diagram.entry, diagram.entry, nothing, is_possible) {
    has_no_accepted_pair(diagram, target, is_possible)
  } by {
    walks_miss_no_pair(diagram, target, nothing, is_possible)
  }

  none
}

pub spec fn is_found(diagram: Diagram, target: Int, found: Found) -> Bool {
  diagram.is_pair(target, found.when_true, found.when_false)
}

// What trying all pairs of the cases that the function accepts would establish.
pub spec fn has_no_accepted_pair(
  diagram: Diagram,
  target: Int,
  is_possible: fn([Bool]) -> Bool,
) -> Bool {
  every yes: List<Bool> {
    every no: List<Bool> {
      if diagram.is_pair(target, yes, no) {
        not (accepts_values(is_possible, yes) and accepts_values(is_possible, no))
      }
    }
  }
}

// What lies beyond a point in the search. `same_outcome` says that the walks can't reach different
// ends, and `impossible` that they can, but never as two possible cases.
type Ending = found(Found) | same_outcome | impossible

// All that decides where the walks can end: where they are, and the values of the conditions that
// they may still test.
type Point { true_walk: Node, false_walk: Node, chosen: List<Bool?> }

type Search {
  diagram: read Diagram,
  target: Size,
  guide: [Bool],
  last_nodes: List<Size>,
  // The values that both walks use. The target never has one here.
  chosen: List<Bool?>,
  // Points that ended in `same_outcome`. Many routes can lead to one, and it's explored only once.
  // An `impossible` can't be kept here, since it depends on the route too.
  dead_ends: Set<Point> = Set(),
}
  where target < chosen.size,
    diagram.condition_count == guide.size == last_nodes.size == chosen.size
  claim @chosen[@target] is none
  claim are_last_nodes(@diagram, @last_nodes)
  claim fits_in_cache(@dead_ends.size, @diagram.condition_count)
  claim every point in @dead_ends {
    is_dead_end(@diagram, @target, point.true_walk, point.false_walk, point.chosen)
  }

// For each condition, the node below which no branch tests it.
fn last_nodes(diagram: Diagram) -> List<Size> {
  claim result.size == diagram.condition_count and are_last_nodes(diagram, result)

  var nodes = List<Size>.filled(diagram.condition_count, diagram.branches.size)
  for node, branch in reverse diagram.branches { nodes[branch.condition] = node }

  nodes
}

// Tries each way to go on from where the two walks are.
fn Search.explore(
  edit self,
  from_true: Node,
  from_false: Node,
  edit completer: Completer,
  edit budget: Budget,
  is_possible: fn([Bool]) -> Bool,
) -> Ending fails OutOfSteps {
  require max(from_true, from_false) < @diagram.branches.size
  require completer.condition_count == @chosen.size
  proved require @has_come_to(from_true, from_false)
  decreases budget.left
  claim terminates
  claim before asking.ask(_, asked) { asked.size == old @chosen.size }
  claim @diagram == old @diagram and @target == old @target
  claim is_charged(old budget, budget)
  claim if succeeds { budget.left < old budget.left } else { budget.left == 0 }
  claim if (old completer).agrees_with(is_possible) { completer.agrees_with(is_possible) }
  claim if succeeds and result is :found(found) { is_found(@diagram, @target, found) }
  claim if succeeds and result is not :found(_) { @chosen == old @chosen }
  claim if succeeds and result is :same_outcome {
    is_dead_end(@diagram, @target, from_true, from_false, @chosen)
  }

  claim if succeeds and (old completer).agrees_with(is_possible) {
    match result {
      :found(found) => accepts_values(is_possible, found.when_true)
        and accepts_values(is_possible, found.when_false)
      :same_outcome | :impossible =>
        is_hopeless(@diagram, @target, from_true, from_false, @chosen, is_possible)
    }
  }

  budget.spend()
  (true_walk, false_walk) = @visit(from_true, from_false)

  // Walks that have met can only be parted by the target.
  if true_walk == false_walk and true_walk < @last_nodes[@target] {
    proof met_walks_end_alike(self, true_walk)
    return :same_outcome
  }

  // The walk that's behind goes first, so that a meeting isn't missed.
  node = max(true_walk, false_walk)
  if node < 0 {
    true_seen = @seen_by(true)
    false_seen = @seen_by(false)
    completed = completer.complete_both(true_seen, false_seen, @guide, edit budget, is_possible)
    found = completed else return :impossible
    proof parted_walks_make_pair(self, true_seen, false_seen, found)
    return :found(found)
  }

  if not @dead_ends.is_empty() and @dead_ends.has(@point(true_walk, false_walk)) {
    return :same_outcome
  }

  condition = @diagram.branches[node].condition
  spec before = @chosen
  @chosen[condition] = @guide[condition]
  proof walks_resume(self, before)

  // allow(deep-input): each level gives one more of the rule's conditions a value.
  first = @explore(true_walk, false_walk, edit completer, edit budget, is_possible)
  if first is :found(_) { return first }

  @chosen[condition] = not @guide[condition]
  proof walks_resume(self, before)
  second = @explore(true_walk, false_walk, edit completer, edit budget, is_possible)
  if second is :found(_) { return second }

  @chosen[condition] = none
  if first is :impossible or second is :impossible { return :impossible }

  if is_cache_full(@dead_ends.size, @chosen.size) { @dead_ends.clear() }
  point = @point(true_walk, false_walk)
  proof passed_conditions_are_irrelevant(self, point)
  @dead_ends.put(point)
  :same_outcome
}

// Moves both walks on to the search's next point. Claims count the points by the calls of this.
fn Search.visit(self, from_true: Node, from_false: Node) -> (Node, Node) {
  require max(from_true, from_false) < @diagram.branches.size
  claim result.0 <= from_true and result.1 <= from_false

  (@follow(from_true, true), @follow(from_false, false))
}

fn Search.point(self, true_walk: Node, false_walk: Node) -> Point {
  claim result.true_walk == true_walk and result.false_walk == false_walk and @is_at(result)

  node = max(true_walk, false_walk)
  chosen = List<Bool?>.filled_by(@chosen.size, at => if @last_nodes[at] <= node {
    @chosen[at]
  } else {
    none
  })

  Point { true_walk, false_walk, chosen }
}

fn Search.value_of(self, condition: Size, target_value: Bool) -> Bool? {
  require condition < @chosen.size

  if condition == @target { target_value } else { @chosen[condition] }
}

// Moves a walk on, until it ends or needs a condition that has no value yet.
fn Search.follow(self, start: Node, target_value: Bool) -> Node {
  require start < @diagram.branches.size
  claim result <= start
  claim result == @stop(start, target_value)
  claim result < 0
    or (result < @diagram.branches.size
      and @value_of(@diagram.branches[result].condition, target_value) is none)
  claim every values: List<Bool> {
    if fits(@chosen, values) {
      end_of(@diagram, @target, result, values, target_value)
        == end_of(@diagram, @target, start, values, target_value)
    }
  }

  var node = start
  while node >= 0 {
    branch = @diagram.branches[node]
    value = @value_of(branch.condition, target_value) else break
    node = branch.next(value)
  }

  node
}

// Returns the values that a finished walk used.
fn Search.seen_by(self, target_value: Bool) -> List<Bool?> {
  proved require @stop(@diagram.entry, target_value) < 0
  claim never panics
  claim result.size == @diagram.condition_count and @has_used(target_value, result)

  var seen = List<Bool?>.filled(@diagram.condition_count, none), node = @diagram.entry
  while node >= 0 {
    invariant every values: List<Bool> {
      if fits(@chosen, values) {
        @diagram.has_seen(values.with_item_at(@target, target_value), seen, node)
      }
    }

    branch = @diagram.branches[node]
    value = @value_of(branch.condition, target_value) else panic("the walk has ended")
    seen[branch.condition] = value
    node = branch.next(value)
  }

  seen
}
