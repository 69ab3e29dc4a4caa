// What's known of the diagram and the ledger carries over to the user's rule and cases.
part of mcdc

spec fn holds_cases<C: Key + Copy + Owned>(
  record: Ledger,
  compiled: Compiled<C>,
  cases: [Case<C>],
) -> Bool {
  record.diagram == compiled.diagram
    and record.cases.size == cases.size
    and every at, case in cases {
      compiled.is_complete(case) and record.cases[at] == numbered(compiled.conditions, case)
    }
}

proof fn credit_is_right<C: Key + Copy + Owned>(
  compiled: Compiled<C>,
  rule: Rule<C>,
  cases: [Case<C>],
  record: Ledger,
  number: Int,
) {
  require compiled.stands_for(rule),
    holds_cases(record, compiled, cases),
    0 <= number < compiled.conditions.size
  claim match record.pairs[number] {
    some(pair) => is_shown(rule, cases, compiled.conditions[number], pair)
    none => is_uncovered(rule, cases, compiled.conditions[number])
  }

  prove every yes in 0..cases.size {
    every no in 0..cases.size {
      rule.is_pair(compiled.conditions[number], cases[yes], cases[no])
        == record.diagram.is_pair(number, record.cases[yes], record.cases[no])
    }
  } by {
    pairs_agree(compiled, rule, number, cases[yes], cases[no])
  }
}

proof fn no_pair_carries_over<C: Key + Copy + Owned>(
  compiled: Compiled<C>,
  rule: Rule<C>,
  number: Int,
  is_possible: fn(Case<C>) -> Bool,
) {
  require compiled.stands_for(rule),
    compiled.conditions == rule.conditions(),
    0 <= number < compiled.conditions.size
  require has_no_accepted_pair(
    compiled.diagram,
    number,
    values => ask_numbered(is_possible, compiled, values),
  )
  claim has_no_possible_pair(rule, compiled.conditions[number], is_possible)

  prove every yes: Case<C> {
    every no: Case<C> {
      if is_possible_case(rule.conditions(), yes, is_possible)
          and is_possible_case(rule.conditions(), no, is_possible) {
        not rule.is_pair(compiled.conditions[number], yes, no)
      }
    }
  } by {
    pairs_agree(compiled, rule, number, yes, no)
  }
}

proof fn no_allowed_pair_carries_over<C: Key + Copy + Owned>(encoding: Encoding<C>, number: Int) {
  spec conditions = encoding.compiled.conditions

  require 0 <= number < conditions.size, has_no_allowed_pair(encoding, number)

  claim is_pairless_under(encoding.rule, conditions[number], encoding.facts)

  prove every yes: Case<C> {
    every no: Case<C> {
      if is_allowed(conditions, yes, encoding.facts)
          and is_allowed(conditions, no, encoding.facts) {
        not encoding.rule.is_pair(conditions[number], yes, no)
      }
    }
  } by {
    pairs_agree(encoding.compiled, encoding.rule, number, yes, no)
  }
}

proof fn aims_agree<C: Key + Copy + Owned>(
  compiled: Compiled<C>,
  rule: Rule<C>,
  usual: Map<C, Bool>,
  case: Case<C>,
) {
  require compiled.stands_for(rule), compiled.is_complete(case)

  spec aim = aims(compiled.diagram, compiled.look_up(usual), numbered(compiled.conditions, case))
  claim aim.size == compiled.conditions.size and every number, condition in compiled.conditions {
    aim[number]
      == if rule.evaluates(case, condition) { case.get(condition) } else { usual.get(condition) }
  }
}

proof fn usual_carries_over<C: Key + Copy + Owned>(
  compiled: Compiled<C>,
  rule: Rule<C>,
  usual: Map<C, Bool>,
  case: Case<C>,
  is_possible: fn(Case<C>) -> Bool,
) {
  spec own = numbered(compiled.conditions, case)

  require compiled.stands_for(rule),
    compiled.conditions == rule.conditions(),
    compiled.is_complete(case)
  require is_ideal_if_possible(
    aims(compiled.diagram, compiled.look_up(usual), own),
    own,
    values => ask_numbered(is_possible, compiled, values),
  )

  claim is_usual(rule, usual, case, is_possible)

  aims_agree(compiled, rule, usual, case)
  prove every other: Case<C> {
    if is_possible_case(rule.conditions(), other, is_possible)
        and is_reset(rule, usual, case, other) {
      numbered(compiled.conditions, other) == own
    }
  }
}

proof fn most_usual_carries_over<C: Key + Copy + Owned>(
  encoding: Encoding<C>,
  usual: Map<C, Bool>,
  case: Case<C>,
) {
  spec compiled = encoding.compiled
  spec own = numbered(compiled.conditions, case)
  spec aim = aims(compiled.diagram, compiled.look_up(usual), own)

  require compiled.is_complete(case), is_closest(aim, own, encoding)

  claim is_most_usual(encoding.rule, usual, case, encoding.facts)

  aims_agree(compiled, encoding.rule, usual, case)
  prove every other: Case<C> {
    if compiled.is_complete(other) and is_more_usual(encoding.rule, usual, case, other) {
      is_closer(aim, numbered(compiled.conditions, other), own)
    }
  }
}
