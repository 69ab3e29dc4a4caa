// Finds the conditions that can be fixed to true or to false without changing any outcome.

import ./budget { Budget, OutOfSteps, first_turn_with_facts, is_drawn_on }
import ./circuit { all_hold }
import ./compiler { numbered, values_read_back }
import ./encoding { Encoding, run_is_of_case }
import ./facts { Fact, all_are_true, are_consistent, is_allowed }
import ./rules { Case, Rule }
import ./setting { Setting }

part proofs/redundancies

pub data Redundancy<C: Key> {
  // One for each of the rule's conditions, in order of first appearance.
  verdicts: Map<C, Need<C>>,
  // How much of the budget was spent.
  steps: Size,
}

// `undecided` means that the budget ran out first.
pub type Need<C: Key> = redundant(Fixing) | needed(Evidence<C>) | undecided

// How a redundant condition can be fixed. `as_true` also says that false wouldn't do.
pub type Fixing = as_true | as_false | as_either

// Two possible cases. The first's outcome changes if the condition is fixed true, and the second's
// if it's fixed false.
pub data Evidence<C: Key> { against_true: Case<C>, against_false: Case<C> }

pub data Contradiction {}

Contradiction is Shown {
  fn text(self) -> Text { "the facts contradict each other" }
}

// Conditions take turns with the budget, as they do in the planner.
pub fn judge_all<C: Key + Copy + Owned>(
  rule: Rule<C>,
  facts: [Fact<C>],
  steps: Size,
) -> Redundancy<C> fails Contradiction {
  claim terminates
  claim if succeeds {
    result.is_right_about(rule, facts) and result.keeps_to(steps)
  }

  claim if are_consistent(facts) { succeeds } else { fails or result.says_nothing(steps) }

  var setting = Setting.new(rule, facts), budget = Budget.new(steps)
  var needs = List<Need<C>>.filled(setting.related.compiled.conditions.size, :undecided)

  // With no possible case, every condition would look redundant.
  is_consistent = setting.allows_any(edit budget) catch _ {
    return report_of(setting.related.compiled.conditions, needs, steps)
  }

  if not is_consistent { fail Contradiction {} }

  conditions = setting.related.compiled.conditions
  var length = first_turn_with_facts
  while budget.left > 0 and needs.any(need => need is :undecided) {
    decreases budget.left
    invariant length > 0 and budget.limit == steps and needs.size == conditions.size
    invariant every at, need in needs { need.is_right(rule, conditions, facts, conditions[at]) }

    spec left_before = budget.left
    spec needs_before = needs
    for number, condition in conditions {
      invariant budget.limit == steps
        and needs.size == conditions.size
        and budget.left <= left_before
      invariant every at, need in needs { need.is_right(rule, conditions, facts, conditions[at]) }
      invariant budget.left < left_before
        or (identical(needs, needs_before)
          and every done in 0..number { needs[done] is not :undecided })

      if budget.left == 0 { break }
      if needs[number] is not :undecided { continue }

      needs[number] = budget.with_turn(
        length,
        turn => judge(setting.related, condition, setting.example, edit turn),
      ) catch _ {
        :undecided
      }
    }

    length = length.saturating_mul(2)
  }

  report_of(conditions, needs, budget.spent())
}

fn report_of<C: Key + Copy + Owned>(
  conditions: [C],
  take needs: List<Need<C>>,
  steps: Size,
) -> Redundancy<C> {
  require needs.size == conditions.size < 1 << 32
  proved require compiler.are_distinct(conditions)
  claim result.verdicts.keys() == conditions and identical(result.verdicts.values(), old needs)
  claim result.steps == steps

  var verdicts = Map<C, Need<C>>()
  for number, need in take needs {
    invariant verdicts.keys() == conditions[..number]
    invariant identical(verdicts.values(), (old needs)[..number])

    verdicts[conditions[number]] = need
  }

  Redundancy { verdicts, steps }
}

fn judge<C: Key + Copy + Owned>(
  encoding: Encoding<C>,
  condition: C,
  example: List<Bool>?,
  edit budget: Budget,
) -> Need<C> fails OutOfSteps {
  spec conditions = encoding.compiled.conditions
  claim is_drawn_on(old budget, budget)
  claim if succeeds { budget.left < old budget.left } else { budget.left == 0 }
  claim if succeeds {
    result.is_right(encoding.rule, conditions, encoding.facts, condition)
  }

  if_true = find_change(encoding, condition, true, example, edit budget)
  if_false = find_change(encoding, condition, false, example, edit budget)
  match (if_true, if_false) {
    (some(against_true), some(against_false)) => :needed(Evidence { against_true, against_false })
    (none, some(_)) => :redundant(:as_true)
    (some(_), none) => :redundant(:as_false)
    (none, none) => :redundant(:as_either)
  }
}

// Returns a possible case whose outcome changes if the condition is fixed so, or none if there
// isn't one.
fn find_change<C: Key + Copy + Owned>(
  encoding: Encoding<C>,
  condition: C,
  value: Bool,
  example: List<Bool>?,
  edit budget: Budget,
) -> Case<C>? fails OutOfSteps {
  spec conditions = encoding.compiled.conditions
  claim is_drawn_on(old budget, budget)
  claim if succeeds { budget.left < old budget.left } else { budget.left == 0 }
  claim if succeeds {
    match result {
      some(case) =>
        speaks_against(encoding.rule, conditions, encoding.facts, condition, value, case)
      none => can_fix(encoding.rule, conditions, encoding.facts, condition, value)
    }
  }

  var circuit = copy encoding.circuit
  before = encoding.inputs().add_rule(edit circuit, encoding.rule)
  after = encoding.inputs().add_rule(edit circuit, encoding.rule.fixed(condition, value))
  differs = circuit.differ(before, after)
  wanted = circuit.all_of([encoding.facts_hold, differs])
  prove every values: List<Bool> {
    every whole: Case<C> {
      if encoding.inputs().is_run(circuit, values, whole) {
        wanted.holds(values)
          == (all_are_true(encoding.facts, whole)
            and changes(encoding.rule, condition, value, whole))
      }
    }
  }

  run = circuit.find_run([wanted], encoding.guide([], example), edit budget) else {
    prove every whole: Case<C> {
      if all_are_true(encoding.facts, whole) { not changes(encoding.rule, condition, value, whole) }
    } by {
      prove not all_hold([wanted], encoding.run_on(circuit, whole))
    }

    proof outside_values_are_irrelevant(encoding.rule, conditions, encoding.facts, condition, value)
    return none
  }

  case = encoding.compiled.case_of(run[..encoding.compiled.conditions.size])
  proof run_is_of_case(encoding, run)
  proof values_read_back(encoding.compiled, case)
  proof same_values_change_alike(
    encoding.rule,
    conditions,
    condition,
    value,
    case,
    encoding.inputs().case_in(run),
  )
  case
}

// The claims are written in terms of these definitions, which follow README.md.

pub spec fn Redundancy.is_right_about<C: Key + Copy + Owned>(
  self,
  rule: Rule<C>,
  facts: [Fact<C>],
) -> Bool {
  @verdicts.keys() == rule.conditions() and every condition, need in @verdicts {
    need.is_right(rule, @verdicts.keys(), facts, condition)
  }
}

// Nothing is undecided unless the whole budget was spent.
pub spec fn Redundancy.keeps_to(self, budget: Int) -> Bool {
  @steps <= budget and every _, need in @verdicts { need is not :undecided or @steps == budget }
}

pub spec fn Redundancy.says_nothing(self, budget: Int) -> Bool {
  @steps == budget and every _, need in @verdicts { need is :undecided }
}

pub spec fn Need.is_right<C: Key + Copy + Owned>(
  self,
  rule: Rule<C>,
  conditions: [C],
  facts: [Fact<C>],
  condition: C,
) -> Bool {
  match self {
    :redundant(fixing) => can_fix(rule, conditions, facts, condition, true)
        == (fixing is not :as_false)
      and can_fix(rule, conditions, facts, condition, false) == (fixing is not :as_true)
    :needed(evidence) => speaks_against(
      rule, conditions, facts, condition, true, evidence.against_true,
    ) and speaks_against(rule, conditions, facts, condition, false, evidence.against_false)
    :undecided => true
  }
}

// Fixing the condition so changes no possible case's outcome.
pub spec fn can_fix<C: Key + Copy + Owned>(
  rule: Rule<C>,
  conditions: [C],
  facts: [Fact<C>],
  condition: C,
  value: Bool,
) -> Bool {
  every case: Case<C> {
    if is_allowed(conditions, case, facts) { not changes(rule, condition, value, case) }
  }
}

// The case is possible and has just the rule's conditions, and fixing so changes its outcome.
pub spec fn speaks_against<C: Key + Copy + Owned>(
  rule: Rule<C>,
  conditions: [C],
  facts: [Fact<C>],
  condition: C,
  value: Bool,
  case: Case<C>,
) -> Bool {
  case.keys() == conditions
    and is_allowed(conditions, case, facts)
    and changes(rule, condition, value, case)
}

pub spec fn changes<C: Key>(rule: Rule<C>, condition: C, value: Bool, case: Case<C>) -> Bool {
  rule.holds_if_fixed(case, condition, value) != rule.holds(case)
}
