// Test pairs for Boolean rules, for modified condition and decision coverage (MC/DC).
//
// Two cases are a *pair* for a condition if the rule's outcomes differ, the condition is evaluated
// in both and flips, and every other condition that's evaluated in both stays the same.
//
// Each function here takes `is_possible`, which says whether a combination of truth values can
// occur. It's given a value for each of the rule's conditions and no others, and must always give
// the same answer for the same case.

pub module

import ./compiler { Compiled, case_is_rebuilt, compile, numbered, pairs_agree }
import ./ledger { Ledger }
import ./planner { plan }
import ./rules

pub type Rule<C: Key> = rules.Rule<C>
pub type Case<C: Key> = rules.Case<C>
pub type Evaluation<C: Key> = rules.Evaluation<C>
pub type Pair = ledger.Pair

// `no_pair` is certain. `undecided` means that the budget ran out first.
pub type Verdict = pair(Pair) | no_pair | undecided

pub data Suite<C: Key> {
  cases: List<Case<C>>,
  // One for each of the rule's conditions, in order of first appearance.
  verdicts: Map<C, Verdict>,
  // How much of the budget was spent.
  steps: Size,
}

pub const default_budget: Size = 10_000_000

// Each of the rule's conditions is in one of the two, in order of first appearance.
pub data Coverage<C: Key> { pairs: Map<C, Pair>, uncovered: List<C> }

// The position of an existing case that lacks one of the rule's conditions, or that can't occur.
pub type BadCase = incomplete(Size) | impossible(Size)

BadCase is Shown {
  fn text(self) -> Text {
    match self {
      :incomplete(position) => "case {position} has no value for one of the rule's conditions"
      :impossible(position) => "case {position} is an impossible combination"
    }
  }
}

// Finds a pair of possible cases for each condition, or establishes that it has none. The budget is
// in steps, for all the conditions together. A step is a call of `is_possible`, or a point in the
// search.
pub fn generate<C: Key + Copy + Owned>(
  rule: Rule<C>,
  is_possible: fn(Case<C>) -> Bool,
  budget: Size = default_budget,
) -> Suite<C> {
  compiled = compile(rule)
  finish(compiled, Ledger.new(compiled.diagram), is_possible, budget)
}

// Like `generate`, but starts from existing cases, and searches only for what they don't cover.
// They keep their positions in the suite, and lose any conditions that the rule doesn't mention.
pub fn extend<C: Key + Copy + Owned>(
  rule: Rule<C>,
  cases: [Case<C>],
  is_possible: fn(Case<C>) -> Bool,
  budget: Size = default_budget,
) -> Suite<C> fails BadCase {
  compiled = compile(rule)
  finish(compiled, ledger_of(compiled, cases, is_possible), is_possible, budget)
}

// Reports which conditions have a pair among the cases. Conditions that the rule doesn't mention
// are ignored.
pub fn coverage<C: Key + Copy + Owned>(
  rule: Rule<C>,
  cases: [Case<C>],
  is_possible: fn(Case<C>) -> Bool,
) -> Coverage<C> fails BadCase {
  claim if every case in cases { case.keys() == rule.conditions() and is_possible(case) } {
    succeeds
  }

  claim if succeeds {
    every condition: C {
      rule.mentions(condition) == (result.pairs.has(condition) or result.uncovered.has(condition))
    }
  }

  claim if succeeds {
    every condition, pair in result.pairs { is_shown(rule, cases, condition, pair) }
  }

  claim if succeeds {
    every condition in result.uncovered { is_uncovered(rule, cases, condition) }
  }

  compiled = compile(rule)
  record = ledger_of(compiled, cases, is_possible)

  var pairs = Map<C, Pair>(), uncovered = List<C>()
  for number, condition in compiled.conditions {
    invariant every other: C {
      compiled.conditions[..number].has(other) == (pairs.has(other) or uncovered.has(other))
    }

    invariant every done, pair in pairs { is_shown(rule, cases, done, pair) }
    invariant every done in uncovered { is_uncovered(rule, cases, done) }

    proof credit_is_right(compiled, rule, cases, record, number)
    match record.pairs[number] {
      some(pair) => pairs[condition] = pair
      none => uncovered.push(condition)
    }
  }

  Coverage { pairs, uncovered }
}

fn ledger_of<C: Key + Copy + Owned>(
  compiled: Compiled<C>,
  cases: [Case<C>],
  is_possible: fn(Case<C>) -> Bool,
) -> Ledger {
  claim if succeeds { holds_cases(result, compiled, cases) }
  claim if succeeds {
    every values in result.cases { is_possible(compiled.case_of(values)) }
  }

  claim if every case in cases { case.keys() == compiled.conditions and is_possible(case) } {
    succeeds
  }

  var record = Ledger.new(compiled.diagram)
  for position, case in cases {
    invariant holds_cases(record, compiled, cases[..position])
    invariant every values in record.cases { is_possible(compiled.case_of(values)) }

    prove if case.keys() == compiled.conditions {
      compiled.is_complete(case)
        and numbered(compiled.conditions, case) == case.values()
        and identical(compiled.case_of(case.values()), case)
    } by {
      case_is_rebuilt(compiled, case)
    }

    values = compiled.values_of(case) else fail BadCase.incomplete(position)
    if not is_possible(compiled.case_of(values)) { fail BadCase.impossible(position) }
    record.add(values)
  }

  record
}

fn finish<C: Key + Copy + Owned>(
  compiled: Compiled<C>,
  take record: Ledger,
  is_possible: fn(Case<C>) -> Bool,
  budget: Size,
) -> Suite<C> {
  planned = plan(record, budget, values => is_possible(compiled.case_of(values)))

  var verdicts = Map<C, Verdict>()
  for number, condition in compiled.conditions {
    verdicts[condition] = match planned.record.pairs[number] {
      some(pair) => :pair(pair)
      none => if planned.is_pairless[number] { :no_pair } else { :undecided }
    }
  }

  cases = planned.record.cases.map(values => compiled.case_of(values))
  Suite { cases, verdicts, steps: budget - planned.steps_left }
}

pub spec fn is_shown<C: Key + Copy + Owned>(
  rule: Rule<C>,
  cases: [Case<C>],
  condition: C,
  pair: Pair,
) -> Bool {
  pair.when_true < cases.size
    and pair.when_false < cases.size
    and rule.is_pair(condition, cases[pair.when_true], cases[pair.when_false])
}

pub spec fn is_uncovered<C: Key + Copy + Owned>(
  rule: Rule<C>,
  cases: [Case<C>],
  condition: C,
) -> Bool {
  every yes in cases {
    every no in cases { not rule.is_pair(condition, yes, no) }
  }
}

spec fn holds_cases<C: Key + Copy + Owned>(
  record: Ledger,
  compiled: Compiled<C>,
  cases: [Case<C>],
) -> Bool {
  record.diagram == compiled.diagram
    and record.cases.size == cases.size
    and every at, case in cases {
      compiled.is_complete(case) and record.cases[at] == numbered(compiled.conditions, case)
    }
}

proof fn credit_is_right<C: Key + Copy + Owned>(
  compiled: Compiled<C>,
  rule: Rule<C>,
  cases: [Case<C>],
  record: Ledger,
  number: Int,
) {
  require compiled.stands_for(rule),
    holds_cases(record, compiled, cases),
    0 <= number < compiled.conditions.size
  claim match record.pairs[number] {
    some(pair) => is_shown(rule, cases, compiled.conditions[number], pair)
    none => is_uncovered(rule, cases, compiled.conditions[number])
  }

  prove every yes in 0..cases.size {
    every no in 0..cases.size {
      rule.is_pair(compiled.conditions[number], cases[yes], cases[no])
        == record.diagram.is_pair(number, record.cases[yes], record.cases[no])
    }
  } by {
    pairs_agree(compiled, rule, number, cases[yes], cases[no])
  }
}
