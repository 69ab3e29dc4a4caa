// Shares one budget among the conditions, and puts the pairs that are found in the ledger.
//
// Conditions take turns, and each gets twice as many steps as on its last turn. So one that's too
// hard can't starve the others, and a larger budget only carries on from where a smaller one stops.

import ./budget { Budget }
import ./completion { Completer, Found }
import ./ledger { Ledger }
import ./search { find_pair }

pub type Planner {
  pub readonly record: Ledger,
  pub readonly has_no_pair: List<Bool>,
  pub readonly steps_left: Size,
  completer: Completer = Completer.new(),
}

type Turn { target: Size, steps: Size }

// Adds cases until every condition is settled or the steps run out.
pub fn plan(take record: Ledger, steps: Size, is_possible: fn([Bool]) -> Bool) -> Planner {
  count = record.diagram.condition_count
  var planner = Planner { record, has_no_pair: List.filled(count, false), steps_left: steps }

  // A first turn is long enough for any rule with no repeats and nothing impossible.
  var turns = Deque<Turn>()
  for target in 0..count { turns.push_back(Turn { target, steps: 2 * count + 3 }) }

  while planner.steps_left > 0 and turns.pop_front() is some(turn) {
    if planner.is_settled(turn.target) { continue }
    planner.attempt(turn.target, planner.guide_for(turn.target), turn.steps, is_possible)
    if not planner.is_settled(turn.target) {
      turns.push_back(Turn { target: turn.target, steps: min(2 * turn.steps, steps) })
    }
  }

  planner
}

fn Planner.is_settled(self, target: Size) -> Bool {
  @record.pairs[target] is not none or @has_no_pair[target]
}

// Searches for at most `steps`, and records the answer if there is one.
fn Planner.attempt(
  edit self,
  target: Size,
  guide: [Bool],
  steps: Size,
  is_possible: fn([Bool]) -> Bool,
) {
  allowance = min(steps, @steps_left)
  @steps_left -= allowance
  var budget = Budget.new(allowance)
  answer = find_pair(
    @record.diagram,
    target,
    guide,
    edit @completer,
    edit budget,
    is_possible,
  ) catch _ {
    return
  }

  @steps_left += budget.left
  match answer {
    some(found) => @keep(target, found)
    none => @has_no_pair[target] = true
  }
}

// Adds only one of the two cases, if the ledger already has a partner for it.
fn Planner.keep(edit self, target: Size, found: Found) {
  if not @record.has_partner(found.when_false, target) { @record.add(found.when_true) }
  if @record.pairs[target] is none { @record.add(found.when_false) }
  if @record.pairs[target] is none { panic("a pair that was found failed the coverage check") }
}

// A search that follows a case which already reaches the target can often reuse that case.
fn Planner.guide_for(self, target: Size) -> List<Bool> {
  reaching = @record.last_case_reaching(target) else @record.cases.size - 1
  @record.cases.get(reaching) else List.filled(@record.diagram.condition_count, false)
}
