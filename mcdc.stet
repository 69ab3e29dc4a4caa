// Test pairs for Boolean rules, for modified condition and decision coverage (MC/DC).
//
// Two cases are a *pair* for a condition if the rule's outcomes differ, the condition is evaluated
// in both and flips, and every other condition that's evaluated in both stays the same.
//
// What can occur is said in one of two ways. `is_possible` judges a combination of truth values.
// It's given a value for each of the rule's conditions and no others, and must always give the same
// answer for the same case. Facts may also mention outside conditions, which the rule doesn't have.
// A case is then possible if some values of those make every fact hold.

pub module

import ./budget { Budget, steps_taken }
import ./compiler { Compiled, case_of, compile, numbered, pairs_agree, values_read_back }
import ./facts { are_consistent, have_outside_conditions, is_allowed }
import ./ledger { Ledger }
import ./pairing { has_no_allowed_pair }
import ./planner { Planner, plan_with_function, plan_with_facts }
import ./redundancies
import ./rules
import ./search { has_no_accepted_pair }
import ./setting { Setting }
import ./unrelated { Unrelated, separate }
import ./usual { aims, is_closer, is_closest, is_ideal_if_possible }
import ./completion

part terms, proofs/mcdc

pub type Rule<C: Key> = rules.Rule<C>
pub type Case<C: Key> = rules.Case<C>
pub type Evaluation<C: Key> = rules.Evaluation<C>
pub type Fact<C: Key> = facts.Fact<C>
pub type Pair = ledger.Pair
pub type Redundancy<C: Key> = redundancies.Redundancy<C>
pub type Need<C: Key> = redundancies.Need<C>
pub type Fixing = redundancies.Fixing
pub type Evidence<C: Key> = redundancies.Evidence<C>
pub type Contradiction = redundancies.Contradiction

// `no_pair` is certain. `undecided` means that the budget ran out first.
pub type Verdict = pair(Pair) | no_pair | undecided

pub data Suite<C: Key> {
  cases: List<Case<C>>,
  // One for each of the rule's conditions, in order of first appearance.
  verdicts: Map<C, Verdict>,
  // How much of the budget was spent.
  steps: Size,
}

pub const default_budget: Size = 10_000_000

// Each of the rule's conditions is in one of the two, in order of first appearance.
pub data Coverage<C: Key> { pairs: Map<C, Pair>, uncovered: List<C> }

// The position of an existing case that lacks one of the rule's conditions, or that can't occur.
pub type BadCase = incomplete(Size) | impossible(Size)

BadCase is Shown {
  fn text(self) -> Text {
    match self {
      :incomplete(position) => "case {position} has no value for one of the rule's conditions"
      :impossible(position) => "case {position} is an impossible combination"
    }
  }
}

// The budget ran out in the search for outside values that would make this existing case possible.
pub data UndecidedCase { position: Size }

UndecidedCase is Shown {
  fn text(self) -> Text { "case {@position} is undecided, since the budget ran out" }
}

// Finds a pair of possible cases for each condition, or establishes that it has none. The budget is
// in steps, for all the conditions together. A step is a call of `is_possible`, or a point in the
// search.
//
// In each case, a condition that's skipped takes its value in `usual`, as far as the case stays
// possible. `usual` may leave conditions out, and may have some that the rule doesn't mention.
pub fn generate<C: Key + Copy + Owned>(
  rule: Rule<C>,
  is_possible: fn(Case<C>) -> Bool,
  budget: Size = default_budget,
  usual: Map<C, Bool> = Map(),
) -> Suite<C> {
  claim result.judges_each_condition(rule)
    and result.has_true_pairs(rule)
    and result.keeps_to(budget)
  claim result.is_feasible(rule, is_possible) and result.misses_no_pair(rule, is_possible)
  claim result.steps == steps_taken()
  claim result.cases.size <= 2 * result.verdicts.size
  claim result.is_usual_from(0, rule, usual, is_possible)

  compiled = compile(rule)
  finish_with_function(rule, compiled, Ledger.new(compiled.diagram), is_possible, budget, usual)
}

// Like `generate`, but starts from existing cases, and searches only for what they don't cover.
// They keep their positions in the suite, and lose any conditions that the rule doesn't mention.
// Usual values are only for the cases that are added.
pub fn extend<C: Key + Copy + Owned>(
  rule: Rule<C>,
  cases: [Case<C>],
  is_possible: fn(Case<C>) -> Bool,
  budget: Size = default_budget,
  usual: Map<C, Bool> = Map(),
) -> Suite<C> fails BadCase {
  claim succeeds == are_possible(rule, cases, is_possible)
  claim if fails BadCase(bad) { is_first_bad(rule.conditions(), cases, is_possible, bad) }
  claim if succeeds {
    result.judges_each_condition(rule) and result.has_true_pairs(rule) and result.keeps_to(budget)
  }

  claim if succeeds {
    result.is_feasible(rule, is_possible) and result.misses_no_pair(rule, is_possible)
  }

  claim if succeeds { result.steps == steps_taken() }
  claim if succeeds {
    result.begins_with(rule, cases) and result.cases.size <= cases.size + 2 * result.verdicts.size
  }

  claim if succeeds { result.is_usual_from(cases.size, rule, usual, is_possible) }

  compiled = compile(rule)
  finish_with_function(
    rule,
    compiled,
    ledger_with_function(compiled, cases, is_possible),
    is_possible,
    budget,
    usual,
  )
}

// Reports which conditions have a pair among the cases. Conditions that the rule doesn't mention
// are ignored.
pub fn coverage<C: Key + Copy + Owned>(
  rule: Rule<C>,
  cases: [Case<C>],
  is_possible: fn(Case<C>) -> Bool,
) -> Coverage<C> fails BadCase {
  claim succeeds == are_possible(rule, cases, is_possible)
  claim if fails BadCase(bad) { is_first_bad(rule.conditions(), cases, is_possible, bad) }
  claim if succeeds { result.is_right_about(rule, cases) }

  compiled = compile(rule)
  report_of(rule, compiled, cases, ledger_with_function(compiled, cases, is_possible))
}

// Like `generate`, with facts. A step is a run of guesses, or a value that the search takes back.
pub fn generate_with_facts<C: Key + Copy + Owned>(
  rule: Rule<C>,
  facts: [Fact<C>],
  budget: Size = default_budget,
  usual: Map<C, Bool> = Map(),
) -> Suite<C> {
  claim result.judges_each_condition(rule)
    and result.has_true_pairs(rule)
    and result.keeps_to(budget)
  claim are_allowed(rule, result.cases, facts) and result.misses_no_allowed_pair(rule, facts)
  claim result.cases.size <= 2 * result.verdicts.size
  claim result.is_most_usual_from(0, rule, usual, facts)

  (related, unrelated) = separate(rule, facts)
  setting = Setting.new(rule, related)
  record = Ledger.new(setting.compiled.diagram)
  finish_with_facts(setting, unrelated, record, none, Budget.new(budget), usual)
}

// Like `extend`, with facts. If there are outside conditions, checking the cases spends steps too,
// but a repeat of an earlier case is free.
pub fn extend_with_facts<C: Key + Copy + Owned>(
  rule: Rule<C>,
  cases: [Case<C>],
  facts: [Fact<C>],
  budget: Size = default_budget,
  usual: Map<C, Bool> = Map(),
) -> Suite<C> fails BadCase | UndecidedCase {
  claim if succeeds { are_allowed(rule, cases, facts) }
  claim if fails BadCase(bad) { is_first_refused(rule.conditions(), cases, facts, bad) }
  claim if fails UndecidedCase(_) { have_outside_conditions(facts, rule) }
  claim if succeeds {
    result.judges_each_condition(rule) and result.has_true_pairs(rule) and result.keeps_to(budget)
  }

  claim if succeeds {
    are_allowed(rule, result.cases, facts) and result.misses_no_allowed_pair(rule, facts)
  }

  claim if succeeds {
    result.begins_with(rule, cases) and result.cases.size <= cases.size + 2 * result.verdicts.size
  }

  claim if succeeds { result.is_most_usual_from(cases.size, rule, usual, facts) }

  var (related, unrelated) = separate(rule, facts)
  setting = Setting.new(rule, related)
  var example: List<Bool>? = none, steps = Budget.new(budget)
  record = ledger_with_facts(setting, edit unrelated, facts, cases, edit example, edit steps)
  finish_with_facts(setting, unrelated, record, example, steps, usual)
}

// Like `coverage`, with facts. The budget is only spent if there are outside conditions.
pub fn coverage_with_facts<C: Key + Copy + Owned>(
  rule: Rule<C>,
  cases: [Case<C>],
  facts: [Fact<C>],
  budget: Size = default_budget,
) -> Coverage<C> fails BadCase | UndecidedCase {
  claim if succeeds { are_allowed(rule, cases, facts) }
  claim if fails BadCase(bad) { is_first_refused(rule.conditions(), cases, facts, bad) }
  claim if fails UndecidedCase(_) { have_outside_conditions(facts, rule) }
  claim if succeeds { result.is_right_about(rule, cases) }

  var (related, unrelated) = separate(rule, facts)
  setting = Setting.new(rule, related)
  var example: List<Bool>? = none, steps = Budget.new(budget)
  record = ledger_with_facts(setting, edit unrelated, facts, cases, edit example, edit steps)
  report_of(rule, setting.compiled, cases, record)
}

// Says of each condition whether it can be fixed, which is to replace all its appearances by true
// or all by false, without changing any possible case's outcome. Each is judged with the others
// left in place, so after fixing one, check again before you fix another.
pub fn redundancy<C: Key + Copy + Owned>(
  rule: Rule<C>,
  facts: [Fact<C>],
  budget: Size = default_budget,
) -> Redundancy<C> fails Contradiction {
  claim if succeeds {
    result.is_right_about(rule, facts) and result.keeps_to(budget)
  }

  claim if are_consistent(facts) { succeeds } else { fails or result.says_nothing(budget) }

  redundancies.judge_all(rule, facts, budget)
}

// Puts the ledger's pairs in the user's terms. The rule and the cases are only here for the claims.
fn report_of<C: Key + Copy + Owned>(
  rule: Rule<C>,
  compiled: Compiled<C>,
  cases: [Case<C>],
  record: Ledger,
) -> Coverage<C> {
  require record.diagram.condition_count == compiled.conditions.size
  proved require compiled.stands_for(rule) and holds_cases(record, compiled, cases)
  claim result.is_right_about(rule, cases)

  var pairs = Map<C, Pair>(), uncovered = List<C>()
  for number, condition in compiled.conditions {
    invariant every other: C {
      compiled.conditions[..number].has(other) == (pairs.has(other) or uncovered.has(other))
    }

    proof credit_is_right(compiled, rule, cases, record, number)
    match record.pairs[number] {
      some(pair) => pairs[condition] = pair
      none => uncovered.push(condition)
    }
  }

  Coverage { pairs, uncovered }
}

fn ledger_with_function<C: Key + Copy + Owned>(
  compiled: Compiled<C>,
  cases: [Case<C>],
  is_possible: fn(Case<C>) -> Bool,
) -> Ledger {
  claim if succeeds { holds_cases(result, compiled, cases) }
  claim if succeeds {
    every values in result.cases { accepts(is_possible, compiled.case_of(values)) }
  }

  claim succeeds == every case in cases { is_possible_case(compiled.conditions, case, is_possible) }
  claim if fails BadCase(bad) { is_first_bad(compiled.conditions, cases, is_possible, bad) }

  var record = Ledger.new(compiled.diagram)
  for position, case in cases {
    values = compiled.values_of(case) else fail BadCase.incomplete(position)
    if not ask(is_possible, compiled.case_of(values)) { fail BadCase.impossible(position) }
    record.add(values)
  }

  record
}

// The whole list of facts is only here for the claims.
fn ledger_with_facts<C: Key + Copy + Owned>(
  setting: Setting<C>,
  edit unrelated: Unrelated<C>,
  facts: [Fact<C>],
  cases: [Case<C>],
  edit example: List<Bool>?,
  edit budget: Budget,
) -> Ledger {
  spec conditions = setting.compiled.conditions
  proved require every case: Case<C> {
    is_allowed(conditions, case, facts)
      == (is_allowed(conditions, case, setting.facts) and unrelated.can_hold())
  }

  proved require have_outside_conditions(facts, setting.rule)
    or (unrelated.is_settled() and not have_outside_conditions(setting.facts, setting.rule))
  claim budget.limit == old budget.limit
  claim if succeeds { holds_cases(result, setting.compiled, cases) }
  claim unrelated.can_hold() == (old unrelated).can_hold()
  claim if succeeds {
    every case in cases { is_allowed(conditions, case, facts) }
  }

  claim if fails BadCase(bad) { is_first_refused(conditions, cases, facts, bad) }
  claim if fails UndecidedCase(_) { budget.left == 0 }
  claim have_outside_conditions(facts, setting.rule)
    or (budget == old budget and not fails UndecidedCase(_))

  var record = Ledger.new(setting.compiled.diagram), accepted = Set<List<Bool>>()
  for position, case in cases {
    invariant holds_cases(record, setting.compiled, cases[..position])
    invariant every done in 0..position { is_allowed(conditions, cases[done], facts) }
    invariant unrelated.can_hold() == (old unrelated).can_hold()
    invariant every values in accepted { setting.facts_allow(values) and unrelated.can_hold() }
    invariant budget.limit == old budget.limit
    invariant have_outside_conditions(facts, setting.rule)
      or (budget == old budget and unrelated.is_settled())

    values = setting.compiled.values_of(case) else fail BadCase.incomplete(position)

    // A case that isn't accepted ends the call, so it can be listed before it's checked.
    if accepted.add(values) {
      is_possible = unrelated.allow(setting, values, edit example, edit budget) catch _ {
        fail UndecidedCase { position }
      }

      if not is_possible { fail BadCase.impossible(position) }
    }

    record.add(values)
  }

  record
}

// Searches for what the ledger doesn't cover. The rule is only here for the claims.
fn finish_with_function<C: Key + Copy + Owned>(
  rule: Rule<C>,
  compiled: Compiled<C>,
  take record: Ledger,
  is_possible: fn(Case<C>) -> Bool,
  budget: Size,
  usual: Map<C, Bool>,
) -> Suite<C> {
  require record.diagram.condition_count == compiled.conditions.size
  proved require compiled.stands_for(rule)
    and compiled.conditions == rule.conditions()
    and record.diagram == compiled.diagram
  claim result.judges_each_condition(rule)
    and result.has_true_pairs(rule)
    and result.keeps_to(budget)
  claim result.steps == steps_taken()
  claim 0 <= result.cases.size - (old record).cases.size <= 2 * result.verdicts.size
  claim every position, values in (old record).cases {
    numbered(compiled.conditions, result.cases[position]) == values
  }

  claim before completion.ask(_, asked) { asked.size == compiled.conditions.size }
  claim if every values in (old record).cases { accepts(is_possible, compiled.case_of(values)) } {
    result.is_feasible(rule, is_possible) and result.misses_no_pair(rule, is_possible)
  }

  claim result.is_usual_from(old record.cases.size, rule, usual, is_possible)

  spec given_count = record.cases.size
  planned = plan_with_function(
    record,
    compiled.look_up(usual),
    budget,
    values => ask_numbered(is_possible, compiled, values),
  )
  prove every number, condition in compiled.conditions {
    if has_no_accepted_pair(
      compiled.diagram,
      number,
      values => ask_numbered(is_possible, compiled, values),
    ) {
      has_no_possible_pair(rule, condition, is_possible)
    }
  } by {
    no_pair_carries_over(compiled, rule, number, is_possible)
  }

  suite = suite_of(rule, compiled, planned)
  prove every position, case in suite.cases {
    if position >= given_count { is_usual(rule, usual, case, is_possible) }
  } by {
    usual_carries_over(compiled, rule, usual, case, is_possible)
  }

  suite
}

fn finish_with_facts<C: Key + Copy + Owned>(
  setting: Setting<C>,
  take unrelated: Unrelated<C>,
  take record: Ledger,
  take example: List<Bool>?,
  budget: Budget,
  usual: Map<C, Bool>,
) -> Suite<C> {
  spec rule = setting.rule
  spec conditions = setting.compiled.conditions
  proved require record.diagram == setting.compiled.diagram
  proved require every values in record.cases { setting.facts_allow(values) }
  claim result.judges_each_condition(rule)
    and result.has_true_pairs(rule)
    and result.keeps_to(budget.limit)
  claim are_allowed(rule, result.cases, setting.facts)
  claim if (old unrelated).can_hold() {
    result.misses_no_allowed_pair(rule, setting.facts)
  } else {
    result.cases.size == (old record).cases.size
  }

  claim 0 <= result.cases.size - (old record).cases.size <= 2 * result.verdicts.size
  claim every position, values in (old record).cases {
    numbered(conditions, result.cases[position]) == values
  }

  claim result.is_most_usual_from(old record.cases.size, rule, usual, setting.facts)

  spec given_count = record.cases.size
  planned =
    plan_with_facts(record, setting.compiled.look_up(usual), setting, unrelated, example, budget)
  prove every number, condition in conditions {
    if has_no_allowed_pair(setting, number) { is_pairless_under(rule, condition, setting.facts) }
  } by {
    no_allowed_pair_carries_over(setting, number)
  }

  suite = suite_of(setting.rule, setting.compiled, planned)
  prove every position, case in suite.cases {
    if position >= given_count { is_most_usual(rule, usual, case, setting.facts) }
  } by {
    most_usual_carries_over(setting, usual, case)
  }

  suite
}

// Puts the planner's cases and answers in the user's terms. The rule is only here for the claims.
fn suite_of<C: Key + Copy + Owned>(
  rule: Rule<C>,
  compiled: Compiled<C>,
  planned: Planner,
) -> Suite<C> {
  require planned.record.diagram.condition_count == compiled.conditions.size
  proved require compiled.stands_for(rule)
    and compiled.conditions == rule.conditions()
    and planned.record.diagram == compiled.diagram
  claim result.judges_each_condition(rule) and result.has_true_pairs(rule)
  claim result.steps == planned.steps - planned.steps_left
  claim holds_cases(planned.record, compiled, result.cases)
  claim every position, values in planned.record.cases {
    identical(result.cases[position], compiled.case_of(values))
  }

  claim every number in 0..compiled.conditions.size {
    result.verdicts.values()[number] == verdict_of(planned, number)
  }

  var verdicts = Map<C, Verdict>()
  for number, condition in compiled.conditions {
    invariant verdicts.keys() == compiled.conditions[..number]
    invariant every done in 0..number { verdicts.values()[done] == verdict_of(planned, done) }

    verdicts[condition] = verdict_of(planned, number)
  }

  cases = planned.record.cases.map(values => compiled.case_of(values))
  prove every case in cases {
    case.keys() == compiled.conditions
      and compiled.is_complete(case)
      and numbered(compiled.conditions, case) == case.values()
  } by {
    values_read_back(compiled, case)
  }

  prove every number, condition in compiled.conditions {
    match planned.record.pairs[number] {
      some(pair) => is_shown(rule, cases, condition, pair)
      none => is_uncovered(rule, cases, condition)
    }
  } by {
    credit_is_right(compiled, rule, cases, planned.record, number)
  }

  Suite { cases, verdicts, steps: planned.steps - planned.steps_left }
}

// The search only asks about whole cases, as `finish_with_function` claims. But a proof about
// panics can't carry that into a closure, so the size is tested here.
fn ask_numbered<C: Key + Copy + Owned>(
  is_possible: fn(Case<C>) -> Bool,
  compiled: Compiled<C>,
  values: [Bool],
) -> Bool {
  claim ask.calls.size == 1

  if values.size != compiled.conditions.size { panic("there's a value for each condition") }
  ask(is_possible, compiled.case_of(values))
}

fn verdict_of(planned: Planner, number: Size) -> Verdict {
  require number < planned.is_pairless.size

  match planned.record.pairs[number] {
    some(pair) => :pair(pair)
    none => if planned.is_pairless[number] { :no_pair } else { :undecided }
  }
}
