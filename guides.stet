// Chooses the guides, which are the values that a search tries first.

import random
import ./completion { Found }
import ./diagram { Diagram }

pub type Guides {
  pub readonly were_given_cases: Bool,
  // The possible cases that are known. Each is here once, so a repeat can't steer a search.
  cases: Set<List<Bool>> = Set(),
  // For each condition, the position of the newest of those that evaluates it.
  last_reaching: List<Size?>,
  // For each condition whose pair was found but not yet kept, a guide that leads straight back to
  // it.
  routes: Map<Size, List<Bool>> = Map(),
  // The seed is fixed, so the same call always gives the same suite.
  rng: random.Rng = random.new(0),
}
  claim every case in @cases { case.size == @last_reaching.size }
  claim every _, route in @routes { route.size == @last_reaching.size }
  claim every position in @last_reaching {
    if position is some(at) { at < @cases.size }
  }

pub fn Guides.new(diagram: Diagram, cases: [List<Bool>]) -> Guides {
  require every case in cases { case.size == diagram.condition_count }
  claim result.condition_count() == diagram.condition_count

  var guides = Guides {
    were_given_cases: not cases.is_empty(),
    last_reaching: List<Size?>.filled(diagram.condition_count, none),
  }

  guides.add(diagram, cases)
  guides
}

pub fn Guides.condition_count(self) -> Size { @last_reaching.size }

// allow(slow-guard): it goes through the cases anyway.
pub fn Guides.add(edit self, diagram: Diagram, cases: [List<Bool>]) {
  require diagram.condition_count == @condition_count()
  require every case in cases { case.size == diagram.condition_count }
  claim @condition_count() == (old self).condition_count()

  for case in cases {
    if not @cases.add(case) { continue }

    for condition, seen in diagram.trace(case).seen {
      if seen is not none { @last_reaching[condition] = @cases.size - 1 }
    }
  }
}

pub fn Guides.add_route(edit self, diagram: Diagram, target: Size, found: Found) {
  require found.when_true.size == found.when_false.size == diagram.condition_count
  require diagram.condition_count == @condition_count()
  claim @condition_count() == (old self).condition_count()

  // Apart from the target, the two cases agree on whatever they both evaluate.
  seen = diagram.trace(found.when_true).seen
  @routes[target] = List.filled_by(seen.size, at => seen[at] else found.when_false[at])
}

pub fn Guides.has_route(self, target: Size) -> Bool { @routes.has(target) }

pub fn Guides.take_route(edit self, target: Size) -> List<Bool>? {
  claim @condition_count() == (old self).condition_count()
  claim if result is some(route) { route.size == @condition_count() }

  route = try @routes.swap_remove(target)
  if route.size != @condition_count() { never }
  route
}

// A search that follows a case which already reaches the target can often reuse that case.
pub fn Guides.reaching(self, target: Size) -> List<Bool> {
  require target < @condition_count()
  claim result.size == @condition_count()

  if @cases.is_empty() { return List.filled(@condition_count(), false) }
  @case_at(@last_reaching[target] else @cases.size - 1)
}

fn Guides.case_at(self, position: Size) -> List<Bool> {
  require position < @cases.size
  claim result.size == @condition_count()

  case = @cases.key_at(position)
  if case.size != @condition_count() { never }
  case
}

// Returns values that are near a known case, if there is one.
pub fn Guides.nearby(edit self) -> List<Bool> {
  require @condition_count() > 0
  claim result.size == @condition_count() == (old self).condition_count()

  if @cases.is_empty() { return @fresh() }

  var guide = @case_at(@rng.below(@cases.size))
  for _ in 0..@rng.below(5) {
    at = @rng.below(guide.size)
    guide[at] = not guide[at]
  }

  guide
}

// Returns values that owe nothing to the known cases.
pub fn Guides.fresh(edit self) -> List<Bool> {
  claim result.size == @condition_count() == (old self).condition_count()

  share = @rng.float()
  List.filled_by(@condition_count(), _ => @rng.chance(share))
}
