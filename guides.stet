// Chooses the guides, which are the values that a search tries first.
//
// With facts, each search starts from a known case that reaches its target. With a function, an
// early choice that's impossible can hold a search up for good. So a turn there is one *long
// search*, which can establish that there's no pair, and then short *probes* from other guides.
//
// A search may find a pair, and then run out of steps as it puts in the usual values. That's most
// likely in a probe, and no later guide need lead to that pair again. So the pair is left here as a
// *route*, the turn ends, and the target's next long search follows the route with more steps.

import random
import ./completion { Found }
import ./diagram { Diagram }

pub type Guides {
  were_given_cases: Bool,
  // The possible cases that are known. Each is here once, so a repeat can't steer a search.
  cases: Set<List<Bool>> = Set(),
  // For each condition, the position of the newest of those that evaluates it.
  last_reaching: List<Size?>,
  // The route for each condition that has one.
  routes: Map<Size, List<Bool>> = Map(),
  // The seed is fixed, so the same call always gives the same suite.
  rng: random.Rng = random.new(0),
}
  claim every case in @cases { case.size == @last_reaching.size }
  claim every _, route in @routes { route.size == @last_reaching.size }
  claim every position in @last_reaching {
    if position is some(at) { at < @cases.size }
  }

pub fn Guides.new(diagram: Diagram, cases: [List<Bool>]) -> Guides {
  require every case in cases { case.size == diagram.condition_count }
  claim result.condition_count() == diagram.condition_count

  var guides = Guides {
    were_given_cases: not cases.is_empty(),
    last_reaching: List<Size?>.filled(diagram.condition_count, none),
  }

  guides.add(diagram, cases)
  guides
}

pub fn Guides.condition_count(self) -> Size { @last_reaching.size }

// allow(slow-guard): it goes through the cases anyway.
pub fn Guides.add(edit self, diagram: Diagram, cases: [List<Bool>]) {
  require diagram.condition_count == @condition_count()
  require every case in cases { case.size == diagram.condition_count }
  claim @condition_count() == (old self).condition_count()

  for case in cases {
    if not @cases.add(case) { continue }

    for condition, seen in diagram.trace(case).seen {
      if seen is not none { @last_reaching[condition] = @cases.size - 1 }
    }
  }
}

// One search in a turn with a function. `scale` is its length, as a multiple of a first turn's.
pub data Try { kind: Kind, scale: Scale }
pub type Kind = long_search | nearby_probe | fresh_probe
pub type Scale = Int where it >= 1

// A fresh probe is wasted where possible cases are rare, so there's only one for this many others.
const nearby_probes_per_fresh = 4

// Returns the searches of a turn, in order.
pub fn Guides.tries(self, scale: Scale) -> List<Try> {
  claim result.size >= 1

  // Nothing says whether more probes or longer ones would help, so their number and their length
  // both grow as the square root. Together they then cost about as much as the long search. A first
  // turn has none, since its long search is usually enough.
  root = (scale - 1).isqrt()
  var tries: List<Try> = [Try { kind: :long_search, scale }]
  if root == 0 { return tries }

  // Known cases are the best place to look if possible ones are rare. But those that were given may
  // all lead the same wrong way, so a few more probes start afresh, as they would with no cases.
  tries.grow_by(root, Try { kind: :nearby_probe, scale: root })
  if @were_given_cases {
    tries.grow_by(root.ceil_div(nearby_probes_per_fresh), Try { kind: :fresh_probe, scale: root })
  }

  tries
}

// Returns the guide for a search of this kind. A route is only followed once.
pub fn Guides.choose(edit self, kind: Kind, target: Size) -> List<Bool> {
  require target < @condition_count()
  claim result.size == @condition_count() == (old self).condition_count()

  match kind {
    :long_search => @routes.swap_remove(target) else @reaching(target)
    :nearby_probe => @nearby()
    :fresh_probe => @fresh()
  }
}

// Makes the target's next long search go straight to this pair.
internal fn Guides.add_route(edit self, diagram: Diagram, target: Size, found: Found) {
  proved require found.when_true.size == found.when_false.size == diagram.condition_count
  require diagram.condition_count == @condition_count()
  claim @condition_count() == (old self).condition_count()

  // Apart from the target, the two cases agree on whatever they both evaluate.
  seen = diagram.trace(found.when_true).seen
  @routes[target] = List.filled_by(seen.size, at => seen[at] else found.when_false[at])
}

// A search that follows a case which already reaches the target can often reuse that case.
pub fn Guides.reaching(self, target: Size) -> List<Bool> {
  require target < @condition_count()
  claim result.size == @condition_count()

  if @cases.is_empty() { return List.filled(@condition_count(), false) }
  @cases.key_at(@last_reaching[target] else @cases.size - 1)
}

// Returns a known case, if there is one, with up to four values flipped.
fn Guides.nearby(edit self) -> List<Bool> {
  require @condition_count() > 0
  claim result.size == @condition_count() == (old self).condition_count()

  if @cases.is_empty() { return @fresh() }

  var guide = copy @cases.key_at(@rng.below(@cases.size))
  for _ in 0..@rng.below(5) {
    at = @rng.below(guide.size)
    guide[at] = not guide[at]
  }

  guide
}

// Returns values that owe nothing to the known cases. The share that's true is drawn too, since the
// possible cases may be mostly true or mostly false.
fn Guides.fresh(edit self) -> List<Bool> {
  claim result.size == @condition_count() == (old self).condition_count()

  share = @rng.float()
  List.filled_by(@condition_count(), _ => @rng.chance(share))
}
