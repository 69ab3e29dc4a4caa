// Carries out the calls that take a function.
part of mcdc

// Checks the existing cases in order, and puts them in a ledger.
fn ledger_with_function<C: Key + Copy + Owned>(
  compiled: Compiled<C>,
  cases: [Case<C>],
  is_possible: fn(Case<C>) -> Bool,
) -> Ledger {
  claim if succeeds { holds_cases(result, compiled, cases) }
  claim if succeeds {
    every values in result.cases { accepts(is_possible, compiled.case_of(values)) }
  }

  claim succeeds == every case in cases { is_possible_case(compiled.conditions, case, is_possible) }
  claim if fails BadCase(bad) { is_first_bad(compiled.conditions, cases, is_possible, bad) }

  var record = Ledger.new(compiled.diagram)
  for position, case in cases {
    values = compiled.values_of(case) else fail BadCase.incomplete(position)
    if not ask(is_possible, compiled.case_of(values)) { fail BadCase.impossible(position) }
    record.add(values)
  }

  record
}

// Searches for what the ledger doesn't cover. The rule is only here for the claims.
fn finish_with_function<C: Key + Copy + Owned>(
  rule: Rule<C>,
  compiled: Compiled<C>,
  take record: Ledger,
  is_possible: fn(Case<C>) -> Bool,
  budget: Size,
  usual: Map<C, Bool>,
) -> Suite<C> {
  require record.diagram.condition_count == compiled.conditions.size
  proved require compiled.stands_for(rule)
    and compiled.conditions == rule.conditions()
    and record.diagram == compiled.diagram
  claim result.judges_each_condition(rule)
    and result.has_true_pairs(rule)
    and result.keeps_to(budget)
  claim result.steps == steps_taken()
  claim 0 <= result.cases.size - (old record).cases.size <= 2 * result.verdicts.size
  claim every position, values in (old record).cases {
    numbered(compiled.conditions, result.cases[position]) == values
  }

  claim before asking.ask(_, asked) { asked.size == compiled.conditions.size }
  claim if every values in (old record).cases { accepts(is_possible, compiled.case_of(values)) } {
    result.is_feasible(rule, is_possible) and result.misses_no_pair(rule, is_possible)
  }

  claim result.is_usual_from(old record.cases.size, rule, usual, is_possible)

  spec given_count = record.cases.size
  var steps = Budget.new(budget)
  planned = plan_with_function(
    record,
    compiled.look_up(usual),
    edit steps,
    values => ask_numbered(is_possible, compiled, values),
  )
  prove every number, condition in compiled.conditions {
    if has_no_accepted_pair(
      compiled.diagram,
      number,
      values => ask_numbered(is_possible, compiled, values),
    ) {
      has_no_possible_pair(rule, condition, is_possible)
    }
  } by {
    no_pair_carries_over(compiled, rule, number, is_possible)
  }

  suite = suite_of(rule, compiled, planned, steps.spent())
  prove every position, case in suite.cases {
    if position >= given_count { is_usual(rule, usual, case, is_possible) }
  } by {
    usual_carries_over(compiled, rule, usual, case, is_possible)
  }

  suite
}

// The search only asks about whole cases, as `finish_with_function` claims. But a proof about
// panics can't carry that into a closure, so the size is tested here.
fn ask_numbered<C: Key + Copy + Owned>(
  is_possible: fn(Case<C>) -> Bool,
  compiled: Compiled<C>,
  values: [Bool],
) -> Bool {
  claim ask.calls.size == 1

  if values.size != compiled.conditions.size { panic("there's a value for each condition") }
  ask(is_possible, compiled.case_of(values))
}

// A claim can only say that a call returns if it's a call of a named function. The code asks
// through this too, so without its own claim, a slip here would change what the others mean.
fn ask<C: Key + Copy + Owned>(is_possible: fn(Case<C>) -> Bool, case: Case<C>) -> Bool {
  claim result == is_possible(case)

  is_possible(case)
}
