// Test pairs for Boolean rules, for modified condition and decision coverage (MC/DC).
//
// Two cases are a *pair* for a condition if the rule's outcomes differ, the condition is evaluated
// in both and flips, and every other condition that's evaluated in both stays the same.
//
// What can occur is said in one of two ways. `is_possible` judges a combination of truth values.
// It's given a value for each of the rule's conditions and no others, and must always give the same
// answer for the same case. Facts may also mention outside conditions, which the rule doesn't have.
// A case is then possible if some values of those make every fact hold.

pub module

import ./asking
import ./budget { Budget, steps_taken }
import ./compiler { Compiled, case_of, compile, numbered, pairs_agree, values_read_back }
import ./encoding { Encoding }
import ./facts { allow_values, are_consistent, have_outside_conditions, is_allowed }
import ./ledger { Ledger }
import ./pairing { has_no_allowed_pair }
import ./planner { Planner, plan_with_facts, plan_with_function }
import ./redundancies
import ./rules
import ./search { has_no_accepted_pair }
import ./setting { Setting }
import ./usual { aims, is_closer, is_closest, is_ideal_if_possible }

// The first three parts carry out the calls below, and the other two define and prove their claims.
part with_function, with_facts, answers, terms, proofs/mcdc

pub type Rule<C: Key> = rules.Rule<C>
pub type Case<C: Key> = rules.Case<C>
pub type Evaluation<C: Key> = rules.Evaluation<C>
pub type Fact<C: Key> = facts.Fact<C>
pub type Pair = ledger.Pair
pub type Redundancy<C: Key> = redundancies.Redundancy<C>
pub type Need<C: Key> = redundancies.Need<C>
pub type Fixing = redundancies.Fixing
pub type Evidence<C: Key> = redundancies.Evidence<C>
pub type Contradiction = redundancies.Contradiction

// `no_pair` is certain. `undecided` means that the budget ran out first.
pub type Verdict = pair(Pair) | no_pair | undecided

pub data Suite<C: Key> {
  cases: List<Case<C>>,
  // One for each of the rule's conditions, in order of first appearance.
  verdicts: Map<C, Verdict>,
  // How much of the budget was spent.
  steps: Size,
}

pub const default_budget: Size = 10_000_000

// Each of the rule's conditions is in one of the two, in order of first appearance.
pub data Coverage<C: Key> { pairs: Map<C, Pair>, uncovered: List<C> }

// The position of an existing case that lacks one of the rule's conditions, or that can't occur.
pub type BadCase = incomplete(Size) | impossible(Size)

BadCase is Shown {
  fn text(self) -> Text {
    match self {
      :incomplete(position) => "case {position} has no value for one of the rule's conditions"
      :impossible(position) => "case {position} is an impossible combination"
    }
  }
}

// The budget ran out in the search for outside values that would make this existing case possible.
pub data UndecidedCase { position: Size }

UndecidedCase is Shown {
  fn text(self) -> Text { "case {@position} is undecided, since the budget ran out" }
}

// Finds a pair of possible cases for each condition, or establishes that it has none. The budget is
// in steps, for all the conditions together. A step is a call of `is_possible`, or a point in the
// search.
//
// In each case, a condition that's skipped takes its value in `usual`, as far as the case stays
// possible. `usual` may leave conditions out, and may have some that the rule doesn't mention.
pub fn generate<C: Key + Copy + Owned>(
  rule: Rule<C>,
  is_possible: fn(Case<C>) -> Bool,
  budget: Size = default_budget,
  usual: Map<C, Bool> = Map(),
) -> Suite<C> {
  claim result.judges_each_condition(rule)
    and result.has_true_pairs(rule)
    and result.keeps_to(budget)
  claim result.is_feasible(rule, is_possible) and result.misses_no_pair(rule, is_possible)
  claim result.steps == steps_taken()
  claim result.cases.size <= 2 * result.verdicts.size
  claim result.is_usual_from(0, rule, usual, is_possible)

  compiled = compile(rule)
  finish_with_function(rule, compiled, Ledger.new(compiled.diagram), is_possible, budget, usual)
}

// Like `generate`, but starts from existing cases, and searches only for what they don't cover.
// They keep their positions in the suite, and lose any conditions that the rule doesn't mention.
// Usual values are only for the cases that are added.
pub fn extend<C: Key + Copy + Owned>(
  rule: Rule<C>,
  cases: [Case<C>],
  is_possible: fn(Case<C>) -> Bool,
  budget: Size = default_budget,
  usual: Map<C, Bool> = Map(),
) -> Suite<C> fails BadCase {
  claim succeeds == are_possible(rule, cases, is_possible)
  claim if fails BadCase(bad) { is_first_bad(rule.conditions(), cases, is_possible, bad) }
  claim if succeeds {
    result.judges_each_condition(rule) and result.has_true_pairs(rule) and result.keeps_to(budget)
  }

  claim if succeeds {
    result.is_feasible(rule, is_possible) and result.misses_no_pair(rule, is_possible)
  }

  claim if succeeds { result.steps == steps_taken() }
  claim if succeeds {
    result.begins_with(rule, cases) and result.cases.size <= cases.size + 2 * result.verdicts.size
  }

  claim if succeeds { result.is_usual_from(cases.size, rule, usual, is_possible) }

  compiled = compile(rule)
  finish_with_function(
    rule,
    compiled,
    ledger_with_function(compiled, cases, is_possible),
    is_possible,
    budget,
    usual,
  )
}

// Reports which conditions have a pair among the cases. Conditions that the rule doesn't mention
// are ignored.
pub fn coverage<C: Key + Copy + Owned>(
  rule: Rule<C>,
  cases: [Case<C>],
  is_possible: fn(Case<C>) -> Bool,
) -> Coverage<C> fails BadCase {
  claim succeeds == are_possible(rule, cases, is_possible)
  claim if fails BadCase(bad) { is_first_bad(rule.conditions(), cases, is_possible, bad) }
  claim if succeeds { result.is_right_about(rule, cases) }

  compiled = compile(rule)
  report_of(rule, compiled, cases, ledger_with_function(compiled, cases, is_possible))
}

// Like `generate`, with facts. A step is a run of guesses, or a value that the search takes back.
pub fn generate_with_facts<C: Key + Copy + Owned>(
  rule: Rule<C>,
  facts: [Fact<C>],
  budget: Size = default_budget,
  usual: Map<C, Bool> = Map(),
) -> Suite<C> {
  claim result.judges_each_condition(rule)
    and result.has_true_pairs(rule)
    and result.keeps_to(budget)
  claim are_allowed(rule, result.cases, facts) and result.misses_no_allowed_pair(rule, facts)
  claim result.cases.size <= 2 * result.verdicts.size
  claim result.is_most_usual_from(0, rule, usual, facts)

  var setting = Setting.new(rule, facts), steps = Budget.new(budget)
  record = Ledger.new(setting.related.compiled.diagram)
  finish_with_facts(edit setting, record, edit steps, usual)
}

// Like `extend`, with facts. If there are outside conditions, checking the cases spends steps too,
// but a repeat of an earlier case is free.
pub fn extend_with_facts<C: Key + Copy + Owned>(
  rule: Rule<C>,
  cases: [Case<C>],
  facts: [Fact<C>],
  budget: Size = default_budget,
  usual: Map<C, Bool> = Map(),
) -> Suite<C> fails BadCase | UndecidedCase {
  claim if succeeds { are_allowed(rule, cases, facts) }
  claim if fails BadCase(bad) { is_first_refused(rule.conditions(), cases, facts, bad) }
  claim if fails UndecidedCase(_) { have_outside_conditions(facts, rule) }
  claim if succeeds {
    result.judges_each_condition(rule) and result.has_true_pairs(rule) and result.keeps_to(budget)
  }

  claim if succeeds {
    are_allowed(rule, result.cases, facts) and result.misses_no_allowed_pair(rule, facts)
  }

  claim if succeeds {
    result.begins_with(rule, cases) and result.cases.size <= cases.size + 2 * result.verdicts.size
  }

  claim if succeeds { result.is_most_usual_from(cases.size, rule, usual, facts) }

  var setting = Setting.new(rule, facts), steps = Budget.new(budget)
  record = ledger_with_facts(edit setting, cases, edit steps)
  finish_with_facts(edit setting, record, edit steps, usual)
}

// Like `coverage`, with facts. The budget is only spent if there are outside conditions.
pub fn coverage_with_facts<C: Key + Copy + Owned>(
  rule: Rule<C>,
  cases: [Case<C>],
  facts: [Fact<C>],
  budget: Size = default_budget,
) -> Coverage<C> fails BadCase | UndecidedCase {
  claim if succeeds { are_allowed(rule, cases, facts) }
  claim if fails BadCase(bad) { is_first_refused(rule.conditions(), cases, facts, bad) }
  claim if fails UndecidedCase(_) { have_outside_conditions(facts, rule) }
  claim if succeeds { result.is_right_about(rule, cases) }

  var setting = Setting.new(rule, facts), steps = Budget.new(budget)
  record = ledger_with_facts(edit setting, cases, edit steps)
  report_of(rule, setting.related.compiled, cases, record)
}

// Says of each condition whether it can be fixed, which is to replace all its appearances by true
// or all by false, without changing any possible case's outcome. Each is judged with the others
// left in place, so after fixing one, check again before you fix another.
pub fn redundancy<C: Key + Copy + Owned>(
  rule: Rule<C>,
  facts: [Fact<C>],
  budget: Size = default_budget,
) -> Redundancy<C> fails Contradiction {
  claim if succeeds {
    result.is_right_about(rule, facts) and result.keeps_to(budget)
  }

  claim if are_consistent(facts) { succeeds } else { fails or result.says_nothing(budget) }

  redundancies.judge_all(rule, facts, budget)
}
