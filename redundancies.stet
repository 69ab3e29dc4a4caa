// Finds the conditions that can be fixed to true or to false without changing any outcome.

import ./budget { Budget, OutOfSteps, first_turn_with_facts }
import ./compiler { case_of }
import ./facts { Fact }
import ./possibilities { Possibilities }
import ./rules { Case, Rule }
import ./wiring { Inputs }

pub data Redundancy<C: Key> {
  // One for each of the rule's conditions, in order of first appearance.
  verdicts: Map<C, Need<C>>,
  // How much of the budget was spent.
  steps: Size,
}

// `undecided` means that the budget ran out first.
pub type Need<C: Key> = redundant(Fixing) | needed(Evidence<C>) | undecided

// How a redundant condition can be fixed. `as_true` also says that false wouldn't do.
pub type Fixing = as_true | as_false | as_either

// Two possible cases. The first's outcome changes if the condition is fixed true, and the second's
// if it's fixed false.
pub data Evidence<C: Key> { against_true: Case<C>, against_false: Case<C> }

pub data Contradiction {}

Contradiction is Shown {
  fn text(self) -> Text { "the facts contradict each other" }
}

// Conditions take turns with the budget, as they do in the planner.
pub fn judge_all<C: Key + Copy + Owned>(
  rule: Rule<C>,
  facts: [Fact<C>],
  steps: Size,
) -> Redundancy<C> fails Contradiction {
  conditions = rule.conditions()
  var needs = List<Need<C>>.filled(conditions.size, :undecided)
  var possibilities = Possibilities.new(rule, facts), budget = Budget.new(steps)

  // With no possible case, every condition would look redundant. If this runs out, no steps are
  // left to judge any.
  is_contradiction = (not possibilities.allow_any(edit budget)) catch _ { false }
  if is_contradiction { fail Contradiction {} }

  var length = first_turn_with_facts
  while budget.left > 0 and needs.any(need => need is :undecided) {
    for number, condition in conditions {
      if budget.left == 0 { break }
      if needs[number] is not :undecided { continue }

      var turn = Budget.new(min(length, budget.left))
      needs[number] = judge(rule, condition, possibilities, edit turn) catch _ { :undecided }
      budget.pay_for(turn)
    }

    length = length.saturating_mul(2)
  }

  var verdicts = Map<C, Need<C>>()
  for number, need in take needs { verdicts[conditions[number]] = need }
  Redundancy { verdicts, steps: budget.spent() }
}

fn judge<C: Key + Copy + Owned>(
  rule: Rule<C>,
  condition: C,
  possibilities: Possibilities<C>,
  edit budget: Budget,
) -> Need<C> fails OutOfSteps {
  if_true = find_change(rule, rule.fixed(condition, true), possibilities, edit budget)
  if_false = find_change(rule, rule.fixed(condition, false), possibilities, edit budget)
  match (if_true, if_false) {
    (some(against_true), some(against_false)) => :needed(Evidence { against_true, against_false })
    (none, some(_)) => :redundant(:as_true)
    (some(_), none) => :redundant(:as_false)
    (none, none) => :redundant(:as_either)
  }
}

// Returns a possible case for which the two rules' outcomes differ, or none if there isn't one.
fn find_change<C: Key + Copy + Owned>(
  rule: Rule<C>,
  changed: Rule<C>,
  possibilities: Possibilities<C>,
  edit budget: Budget,
) -> Case<C>? fails OutOfSteps {
  var circuit = copy possibilities.circuit
  inputs = Inputs { conditions: possibilities.conditions, first: 0 }
  before = inputs.add_rule(edit circuit, rule)
  after = inputs.add_rule(edit circuit, changed)
  differs = circuit.differ(before, after)

  wanted = [possibilities.facts_hold, differs]
  values = try circuit.find_run(wanted, possibilities.guide([]), edit budget)
  case_of(rule.conditions(), values[..possibilities.inside_count])
}
