// The package's claims are written in terms of these definitions, and of `Rule.is_pair`.
part of mcdc

// There's a verdict for each condition, and each case has a value for each.
pub spec fn Suite.judges_each_condition<C: Key + Copy + Owned>(self, rule: Rule<C>) -> Bool {
  @verdicts.keys() == rule.conditions()
    and (every condition: C { @verdicts.has(condition) == rule.mentions(condition) })
    and every case in @cases { case.keys() == rule.conditions() }
}

// Each of the given cases has its old position, and its old value for each of the rule's
// conditions.
pub spec fn Suite.begins_with<C: Key + Copy + Owned>(
  self,
  rule: Rule<C>,
  given: [Case<C>],
) -> Bool {
  given.size <= @cases.size and every position, case in given {
    every condition: C {
      @cases[position].get(condition)
        == if rule.mentions(condition) { case.get(condition) } else { none }
    }
  }
}

// Each pair is real, and the cases hold none for a condition that wasn't given one.
pub spec fn Suite.has_true_pairs<C: Key + Copy + Owned>(self, rule: Rule<C>) -> Bool {
  every condition, verdict in @verdicts {
    match verdict {
      :pair(pair) => is_shown(rule, @cases, condition, pair)
      :no_pair | :undecided => is_uncovered(rule, @cases, condition)
    }
  }
}

// Nothing is undecided unless the whole budget was spent.
pub spec fn Suite.keeps_to(self, budget: Int) -> Bool {
  @steps <= budget
    and every _, verdict in @verdicts { verdict is not :undecided or @steps == budget }
}

// Every case is possible, and so the coverage check accepts them.
pub spec fn Suite.is_feasible<C: Key + Copy + Owned>(
  self,
  rule: Rule<C>,
  is_possible: fn(Case<C>) -> Bool,
) -> Bool {
  (every case in @cases { accepts(is_possible, case) }) and are_possible(rule, @cases, is_possible)
}

pub spec fn Suite.misses_no_pair<C: Key + Copy + Owned>(
  self,
  rule: Rule<C>,
  is_possible: fn(Case<C>) -> Bool,
) -> Bool {
  every condition, verdict in @verdicts {
    if verdict is :no_pair { has_no_possible_pair(rule, condition, is_possible) }
  }
}

// What trying all pairs of assignments would establish.
pub spec fn has_no_possible_pair<C: Key + Copy + Owned>(
  rule: Rule<C>,
  condition: C,
  is_possible: fn(Case<C>) -> Bool,
) -> Bool {
  every yes: Case<C> {
    every no: Case<C> {
      if is_possible_case(rule.conditions(), yes, is_possible)
          and is_possible_case(rule.conditions(), no, is_possible) {
        not rule.is_pair(condition, yes, no)
      }
    }
  }
}

// A case on which the function would panic doesn't count as possible.
pub spec fn accepts<C: Key + Copy + Owned>(
  is_possible: fn(Case<C>) -> Bool,
  case: Case<C>,
) -> Bool {
  ask(is_possible, case) returns _ and ask(is_possible, case)
}

// The case has a value for each condition, and those values are a possible combination.
pub spec fn is_possible_case<C: Key + Copy + Owned>(
  conditions: [C],
  case: Case<C>,
  is_possible: fn(Case<C>) -> Bool,
) -> Bool {
  conditions.size < 1 << 32  // This is the most that a Map can hold.
    and (every condition in conditions { case.has(condition) })
    and accepts(is_possible, case_of(conditions, numbered(conditions, case)))
}

pub spec fn are_possible<C: Key + Copy + Owned>(
  rule: Rule<C>,
  cases: [Case<C>],
  is_possible: fn(Case<C>) -> Bool,
) -> Bool {
  every case in cases { is_possible_case(rule.conditions(), case, is_possible) }
}

// The failure names the first case that isn't possible, and says what's wrong with it.
pub spec fn is_first_bad<C: Key + Copy + Owned>(
  conditions: [C],
  cases: [Case<C>],
  is_possible: fn(Case<C>) -> Bool,
  bad: BadCase,
) -> Bool {
  position = match bad {
    :incomplete(at) | :impossible(at) => at
  }

  position < cases.size
    and (every earlier in 0..position { is_possible_case(conditions, cases[earlier], is_possible) })
    and not is_possible_case(conditions, cases[position], is_possible)
    and (bad is :impossible(_)) == every condition in conditions { cases[position].has(condition) }
}

// Each condition is reported, and is credited exactly when two of the cases are a pair for it.
pub spec fn Coverage.is_right_about<C: Key + Copy + Owned>(
  self,
  rule: Rule<C>,
  cases: [Case<C>],
) -> Bool {
  (every condition: C {
    rule.mentions(condition) == (@pairs.has(condition) or @uncovered.has(condition))
  })
    and (every condition, pair in @pairs { is_shown(rule, cases, condition, pair) })
    and every condition in @uncovered { is_uncovered(rule, cases, condition) }
}

pub spec fn is_shown<C: Key + Copy + Owned>(
  rule: Rule<C>,
  cases: [Case<C>],
  condition: C,
  pair: Pair,
) -> Bool {
  pair.when_true < cases.size
    and pair.when_false < cases.size
    and rule.is_pair(condition, cases[pair.when_true], cases[pair.when_false])
}

pub spec fn is_uncovered<C: Key + Copy + Owned>(
  rule: Rule<C>,
  cases: [Case<C>],
  condition: C,
) -> Bool {
  every yes in cases {
    every no in cases { not rule.is_pair(condition, yes, no) }
  }
}

// The same terms for facts, where `is_allowed` says what's possible.

pub spec fn are_allowed<C: Key + Copy + Owned>(
  rule: Rule<C>,
  cases: [Case<C>],
  facts: [Fact<C>],
) -> Bool {
  every case in cases { is_allowed(rule.conditions(), case, facts) }
}

pub spec fn Suite.misses_no_allowed_pair<C: Key + Copy + Owned>(
  self,
  rule: Rule<C>,
  facts: [Fact<C>],
) -> Bool {
  every condition, verdict in @verdicts {
    if verdict is :no_pair { is_pairless_under(rule, condition, facts) }
  }
}

pub spec fn is_pairless_under<C: Key + Copy + Owned>(
  rule: Rule<C>,
  condition: C,
  facts: [Fact<C>],
) -> Bool {
  every yes: Case<C> {
    every no: Case<C> {
      if is_allowed(rule.conditions(), yes, facts) and is_allowed(rule.conditions(), no, facts) {
        not rule.is_pair(condition, yes, no)
      }
    }
  }
}

pub spec fn is_first_refused<C: Key + Copy + Owned>(
  conditions: [C],
  cases: [Case<C>],
  facts: [Fact<C>],
  bad: BadCase,
) -> Bool {
  position = match bad {
    :incomplete(at) | :impossible(at) => at
  }

  position < cases.size
    and (every earlier in 0..position { is_allowed(conditions, cases[earlier], facts) })
    and not is_allowed(conditions, cases[position], facts)
    and (bad is :impossible(_)) == every condition in conditions { cases[position].has(condition) }
}

// The terms for usual values.

// In each case from `first` on, every skipped condition has its usual value, unless giving them all
// theirs would make the case impossible.
pub spec fn Suite.is_usual_from<C: Key + Copy + Owned>(
  self,
  first: Int,
  rule: Rule<C>,
  usual: Map<C, Bool>,
  is_possible: fn(Case<C>) -> Bool,
) -> Bool {
  every position, case in @cases { position < first or is_usual(rule, usual, case, is_possible) }
}

pub spec fn is_usual<C: Key + Copy + Owned>(
  rule: Rule<C>,
  usual: Map<C, Bool>,
  case: Case<C>,
  is_possible: fn(Case<C>) -> Bool,
) -> Bool {
  every other: Case<C> {
    if is_possible_case(rule.conditions(), other, is_possible)
        and is_reset(rule, usual, case, other) {
      every condition in rule.conditions() { other.get(condition) == case.get(condition) }
    }
  }
}

// Whether `other` is the case, with each skipped condition that has a usual value set to that.
pub spec fn is_reset<C: Key + Copy + Owned>(
  rule: Rule<C>,
  usual: Map<C, Bool>,
  case: Case<C>,
  other: Case<C>,
) -> Bool {
  every condition in rule.conditions() {
    other.get(condition)
      == if usual.has(condition) and not rule.evaluates(case, condition) {
        usual.get(condition)
      } else {
        case.get(condition)
      }
  }
}

// The facts allow nothing that's more usual than a case from `first` on.
pub spec fn Suite.is_most_usual_from<C: Key + Copy + Owned>(
  self,
  first: Int,
  rule: Rule<C>,
  usual: Map<C, Bool>,
  facts: [Fact<C>],
) -> Bool {
  every position, case in @cases { position < first or is_most_usual(rule, usual, case, facts) }
}

pub spec fn is_most_usual<C: Key + Copy + Owned>(
  rule: Rule<C>,
  usual: Map<C, Bool>,
  case: Case<C>,
  facts: [Fact<C>],
) -> Bool {
  every other: Case<C> {
    if is_allowed(rule.conditions(), other, facts) { not is_more_usual(rule, usual, case, other) }
  }
}

// Whether `other` keeps each of the case's values that's evaluated or usual, and gains a usual one.
pub spec fn is_more_usual<C: Key + Copy + Owned>(
  rule: Rule<C>,
  usual: Map<C, Bool>,
  case: Case<C>,
  other: Case<C>,
) -> Bool {
  (every condition in rule.conditions() {
    if rule.evaluates(case, condition) or case.get(condition) == usual.get(condition) {
      other.get(condition) == case.get(condition)
    }
  })
    and any condition in rule.conditions() {
      other.get(condition) == usual.get(condition) and case.get(condition) != usual.get(condition)
    }
}
