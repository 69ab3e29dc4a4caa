// Shares one budget among the conditions, and puts the pairs that are found in the ledger.
//
// Conditions take turns, and each gets twice as many steps as on its last turn. So one that's too
// hard can't starve the others, and a larger budget only carries on from where a smaller one stops.

import ./asking { accepts_values }
import ./budget { Budget, OutOfSteps, first_turn_with_facts, is_charged, is_drawn_on }
import ./completion { Completer, Found }
import ./encoding { Encoding }
import ./guides { Guides, Scale }
import ./ledger { Ledger, alike_cases_gain_pair }
import ./pairing { Pairing, has_no_allowed_pair }
import ./search { find_pair, has_no_accepted_pair, is_found }
import ./setting { Setting }
import ./usual {
  aim_of, aims, approach_with_facts, approach_with_function, is_closest, is_ideal_if_possible,
}

part function_planner, fact_planner

pub type Planner {
  pub readonly record: Ledger,
  pub readonly is_pairless: List<Bool>,
  // The value that each condition should have where it's skipped, if there is one.
  pub readonly usual: List<Bool?>,
  // These get each case as it was found, so that usual values can't lead a later search astray.
  guides: Guides,
}
  where is_pairless.size == record.diagram.condition_count,
    usual.size == is_pairless.size == guides.condition_count()

fn Planner.new(take record: Ledger, take usual: List<Bool?>) -> Planner {
  require usual.size == record.diagram.condition_count

  count = record.diagram.condition_count
  guides = Guides.new(record.diagram, record.cases)
  Planner { record, is_pairless: List.filled(count, false), usual, guides }
}

fn Planner.is_all_settled(self) -> Bool {
  claim result == every target in 0..@is_pairless.size { @is_settled(target) }

  for target in 0..@is_pairless.size {
    if not @is_settled(target) { return false }
  }

  true
}

pub fn Planner.is_settled(self, target: Size) -> Bool {
  require target < @is_pairless.size

  @record.pairs[target] is not none or @is_pairless[target]
}

// Records what a search for the target came to, which is a pair, or none if there isn't one. A
// pair's cases are only added once `approach` has moved each of them toward its aim, so the target
// stays unsettled if that runs out of steps.
//
// What `approach` promises differs between a function and facts, so the callers claim what follows
// from it.
inline fn Planner.settle(
  edit self,
  target: Size,
  answer: Found?,
  approach: fn([Bool?], edit List<Bool>) fails OutOfSteps,
) fails OutOfSteps {
  require target < @is_pairless.size
  proved require not @is_settled(target)
  proved require if answer is some(found) { is_found(@record.diagram, target, found) }
  claim @follows(old self)

  found = answer else {
    @is_pairless[target] = true
    return
  }

  var cases = @lacking(target, found)
  @guides.add(@record.diagram, cases)
  spec lacking = cases
  if @usual.any(value => value is not none) {
    // This isn't a loop, since no one invariant would suit both kinds of `approach`.
    approach(aim_of(@record.diagram, @usual, cases[0]), edit cases[0])
    if cases.size == 2 {
      approach(aim_of(@record.diagram, @usual, cases[1]), edit cases[1])
    }
  }

  proof alike_cases_gain_pair(@record, target, lacking, cases)
  @keep(target, cases)
}

// Returns only one of the two cases, if the ledger already has a partner for it.
fn Planner.lacking(self, target: Size, found: Found) -> List<List<Bool>> {
  require target < @is_pairless.size
  proved require is_found(@record.diagram, target, found)
  claim @record.gains_pair(target, result)
  claim every case in result { case == found.when_true or case == found.when_false }

  if @record.has_partner(found.when_false, target) { return [found.when_false] }
  if @record.has_partner(found.when_true, target) { return [found.when_true] }
  [found.when_true, found.when_false]
}

fn Planner.keep(edit self, target: Size, take cases: List<List<Bool>>) {
  require target < @is_pairless.size
  proved require @record.pairs[target] is none and @record.gains_pair(target, cases)
  claim @record.diagram == old @record.diagram and @record.cases == old @record.cases + old cases
  claim @record.pairs[target] is not none and @record.most_cases() <= (old @record).most_cases()

  for case in take cases { @record.add(case) }
}

// Since `earlier`, no case or answer has been lost, and no more than two cases have been added for
// each new pair.
spec fn Planner.follows(self, earlier: Planner) -> Bool {
  @record.extends(earlier.record)
    and @record.most_cases() <= earlier.record.most_cases()
    and @usual == earlier.usual
    and every target in 0..@is_pairless.size {
      @is_settled(target) or not earlier.is_settled(target)
    }
}
