// Turns what was found, in which conditions are numbers, into the answers that the calls return.
part of mcdc

// Puts the ledger's pairs in the user's terms. The rule and the cases are only here for the claims.
fn report_of<C: Key + Copy + Owned>(
  rule: Rule<C>,
  compiled: Compiled<C>,
  cases: [Case<C>],
  record: Ledger,
) -> Coverage<C> {
  require record.diagram.condition_count == compiled.conditions.size
  proved require compiled.stands_for(rule) and holds_cases(record, compiled, cases)
  claim result.is_right_about(rule, cases)

  var pairs = Map<C, Pair>(), uncovered = List<C>()
  for number, condition in compiled.conditions {
    invariant every other: C {
      compiled.conditions[..number].has(other) == (pairs.has(other) or uncovered.has(other))
    }

    proof credit_is_right(compiled, rule, cases, record, number)
    match record.pairs[number] {
      some(pair) => pairs[condition] = pair
      none => uncovered.push(condition)
    }
  }

  Coverage { pairs, uncovered }
}

// Puts the planner's cases and answers in the user's terms. The rule is only here for the claims.
fn suite_of<C: Key + Copy + Owned>(
  rule: Rule<C>,
  compiled: Compiled<C>,
  planned: Planner,
  steps: Size,
) -> Suite<C> {
  require planned.record.diagram.condition_count == compiled.conditions.size
  proved require compiled.stands_for(rule)
    and compiled.conditions == rule.conditions()
    and planned.record.diagram == compiled.diagram
  claim result.judges_each_condition(rule) and result.has_true_pairs(rule)
  claim result.steps == steps
  claim holds_cases(planned.record, compiled, result.cases)
  claim every position, values in planned.record.cases {
    identical(result.cases[position], compiled.case_of(values))
  }

  claim every number in 0..compiled.conditions.size {
    result.verdicts.values()[number] == verdict_of(planned, number)
  }

  var verdicts = Map<C, Verdict>()
  for number, condition in compiled.conditions {
    invariant verdicts.keys() == compiled.conditions[..number]
    invariant every done in 0..number { verdicts.values()[done] == verdict_of(planned, done) }

    verdicts[condition] = verdict_of(planned, number)
  }

  cases = planned.record.cases.map(values => compiled.case_of(values))
  prove every case in cases {
    case.keys() == compiled.conditions
      and compiled.is_complete(case)
      and numbered(compiled.conditions, case) == case.values()
  } by {
    values_read_back(compiled, case)
  }

  prove every number, condition in compiled.conditions {
    match planned.record.pairs[number] {
      some(pair) => is_shown(rule, cases, condition, pair)
      none => is_uncovered(rule, cases, condition)
    }
  } by {
    credit_is_right(compiled, rule, cases, planned.record, number)
  }

  Suite { cases, verdicts, steps }
}

fn verdict_of(planned: Planner, number: Size) -> Verdict {
  require number < planned.is_pairless.size

  match planned.record.pairs[number] {
    some(pair) => :pair(pair)
    none => if planned.is_pairless[number] { :no_pair } else { :undecided }
  }
}
