// Carries out the calls that take facts.
part of mcdc

// The whole list of facts is only here for the claims.
fn ledger_with_facts<C: Key + Copy + Owned>(
  encoding: Encoding<C>,
  edit unrelated: Unrelated<C>,
  facts: [Fact<C>],
  cases: [Case<C>],
  edit example: List<Bool>?,
  edit budget: Budget,
) -> Ledger {
  spec conditions = encoding.compiled.conditions
  proved require every case: Case<C> {
    is_allowed(conditions, case, facts)
      == (is_allowed(conditions, case, encoding.facts) and unrelated.can_hold())
  }

  proved require have_outside_conditions(facts, encoding.rule)
    or (unrelated.is_settled() and not have_outside_conditions(encoding.facts, encoding.rule))
  claim budget.limit == old budget.limit
  claim if succeeds { holds_cases(result, encoding.compiled, cases) }
  claim unrelated.can_hold() == (old unrelated).can_hold()
  claim if succeeds {
    every case in cases { is_allowed(conditions, case, facts) }
  }

  claim if fails BadCase(bad) { is_first_refused(conditions, cases, facts, bad) }
  claim if fails UndecidedCase(_) { budget.left == 0 }
  claim have_outside_conditions(facts, encoding.rule)
    or (budget == old budget and not fails UndecidedCase(_))

  var record = Ledger.new(encoding.compiled.diagram), accepted = Set<List<Bool>>()
  for position, case in cases {
    invariant holds_cases(record, encoding.compiled, cases[..position])
    invariant every done in 0..position { is_allowed(conditions, cases[done], facts) }
    invariant unrelated.can_hold() == (old unrelated).can_hold()
    invariant every values in accepted { encoding.facts_allow(values) and unrelated.can_hold() }
    invariant budget.limit == old budget.limit
    invariant have_outside_conditions(facts, encoding.rule)
      or (budget == old budget and unrelated.is_settled())

    values = encoding.compiled.values_of(case) else fail BadCase.incomplete(position)

    // A case that isn't accepted ends the call, so it can be listed before it's checked.
    if accepted.add(values) {
      is_possible = unrelated.allow(encoding, values, edit example, edit budget) catch _ {
        fail UndecidedCase { position }
      }

      if not is_possible { fail BadCase.impossible(position) }
    }

    record.add(values)
  }

  record
}

fn finish_with_facts<C: Key + Copy + Owned>(
  encoding: Encoding<C>,
  take unrelated: Unrelated<C>,
  take record: Ledger,
  take example: List<Bool>?,
  budget: Budget,
  usual: Map<C, Bool>,
) -> Suite<C> {
  spec rule = encoding.rule
  spec conditions = encoding.compiled.conditions
  proved require record.diagram == encoding.compiled.diagram
  proved require every values in record.cases { encoding.facts_allow(values) }
  claim result.judges_each_condition(rule)
    and result.has_true_pairs(rule)
    and result.keeps_to(budget.limit)
  claim are_allowed(rule, result.cases, encoding.facts)
  claim if (old unrelated).can_hold() {
    result.misses_no_allowed_pair(rule, encoding.facts)
  } else {
    result.cases.size == (old record).cases.size
  }

  claim 0 <= result.cases.size - (old record).cases.size <= 2 * result.verdicts.size
  claim every position, values in (old record).cases {
    numbered(conditions, result.cases[position]) == values
  }

  claim result.is_most_usual_from(old record.cases.size, rule, usual, encoding.facts)

  spec given_count = record.cases.size
  planned =
    plan_with_facts(record, encoding.compiled.look_up(usual), encoding, unrelated, example, budget)
  prove every number, condition in conditions {
    if has_no_allowed_pair(encoding, number) { is_pairless_under(rule, condition, encoding.facts) }
  } by {
    no_allowed_pair_carries_over(encoding, number)
  }

  suite = suite_of(encoding.rule, encoding.compiled, planned)
  prove every position, case in suite.cases {
    if position >= given_count { is_most_usual(rule, usual, case, encoding.facts) }
  } by {
    most_usual_carries_over(encoding, usual, case)
  }

  suite
}
