// Carries out the calls that take facts.
part of mcdc

// Checks the existing cases in order, and puts them in a ledger. A repeat isn't checked again.
fn ledger_with_facts<C: Key + Copy + Owned>(
  edit setting: Setting<C>,
  cases: [Case<C>],
  edit budget: Budget,
) -> Ledger {
  spec facts = old setting.facts
  spec compiled = old setting.related.compiled
  spec is_free = not have_outside_conditions(facts, old setting.related.rule)
  claim setting.stands_for(old setting) and budget.limit == old budget.limit
  claim if succeeds { holds_cases(result, compiled, cases) }
  claim if succeeds {
    every case in cases { is_allowed(compiled.conditions, case, facts) }
  }

  claim if fails BadCase(bad) { is_first_refused(compiled.conditions, cases, facts, bad) }
  claim if fails UndecidedCase(_) { budget.left == 0 }
  claim if is_free { budget == old budget and not fails UndecidedCase(_) }

  var record = Ledger.new(setting.related.compiled.diagram), allowed = Set<List<Bool>>()
  for position, case in cases {
    invariant setting.stands_for(old setting) and budget.limit == old budget.limit
    invariant holds_cases(record, compiled, cases[..position])
    invariant every done in 0..position { is_allowed(compiled.conditions, cases[done], facts) }
    invariant every values in allowed { allow_values(facts, compiled.conditions, values) }
    invariant if is_free { budget == old budget }

    values = setting.related.compiled.values_of(case) else fail BadCase.incomplete(position)

    // A case that isn't allowed ends the call, so it can be listed before it's checked.
    if allowed.add(values) {
      is_possible = setting.allows(values, edit budget) catch _ { fail UndecidedCase { position } }
      if not is_possible { fail BadCase.impossible(position) }
    }

    record.add(values)
  }

  record
}

// Searches for what the ledger doesn't cover.
fn finish_with_facts<C: Key + Copy + Owned>(
  edit setting: Setting<C>,
  take record: Ledger,
  edit budget: Budget,
  usual: Map<C, Bool>,
) -> Suite<C> {
  spec related = old setting.related
  spec facts = old setting.facts
  spec rule = related.rule
  spec conditions = related.compiled.conditions
  proved require record.diagram == setting.related.compiled.diagram
  proved require every values in record.cases {
    allow_values(setting.facts, setting.related.compiled.conditions, values)
  }

  claim result.judges_each_condition(rule)
    and result.has_true_pairs(rule)
    and result.keeps_to(old budget.limit)
  claim are_allowed(rule, result.cases, facts) and result.misses_no_allowed_pair(rule, facts)
  claim 0 <= result.cases.size - (old record).cases.size <= 2 * result.verdicts.size
  claim every position, values in (old record).cases {
    numbered(conditions, result.cases[position]) == values
  }

  claim result.is_most_usual_from(old record.cases.size, rule, usual, facts)

  spec given_count = record.cases.size
  planned =
    plan_with_facts(record, setting.related.compiled.look_up(usual), edit setting, edit budget)
  prove every number, condition in conditions {
    if has_no_allowed_pair(related, number) { is_pairless_under(rule, condition, related.facts) }
  } by {
    no_allowed_pair_carries_over(related, number)
  }

  suite = suite_of(setting.related.rule, setting.related.compiled, planned, budget.spent())
  prove every position, case in suite.cases {
    if position >= given_count { is_most_usual(rule, usual, case, related.facts) }
  } by {
    most_usual_carries_over(related, usual, case)
  }

  suite
}
