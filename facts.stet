// Facts about which combinations of conditions can occur, and what they mean.

import ./compiler { numbered }
import ./rules { Case, Rule }

// In `at_most_one` and `exactly_one`, a condition that's listed twice counts once.
pub type Fact<C: Key> =
  | always(Rule<C>)
  | implies(Rule<C>, Rule<C>)
  | at_most_one(List<C>)
  | exactly_one(List<C>)

// Returns the rule's conditions, and then the outside ones, which only the facts mention.
pub fn all_conditions<C: Key + Copy + Owned>(rule: Rule<C>, facts: [Fact<C>]) -> Set<C> {
  claim rule.conditions().is_prefix_of(result.keys())
  claim every condition: C {
    result.has(condition)
      == (rule.mentions(condition) or any fact in facts { fact.mentions(condition) })
  }

  var found = rule.condition_set()
  for at, fact in facts {
    invariant rule.conditions().is_prefix_of(found.keys())
    invariant every condition: C {
      found.has(condition)
        == (rule.mentions(condition) or any done in 0..at { facts[done].mentions(condition) })
    }

    found.extend(fact.conditions())
  }

  found
}

// Returns the conditions that the fact mentions, perhaps with repeats.
internal fn Fact.conditions<C: Key + Copy + Owned>(self) -> List<C> {
  claim every condition: C { result.has(condition) == @mentions(condition) }

  match self {
    :always(rule) => rule.conditions()
    :implies(premise, conclusion) => premise.conditions() + conclusion.conditions()
    :at_most_one(listed) | :exactly_one(listed) => listed
  }
}

// The package's claims are written in terms of these definitions, which follow README.md and
// NOTES.md.

pub spec fn Fact.mentions(self, wanted: C) -> Bool {
  match self {
    :always(rule) => rule.mentions(wanted)
    :implies(premise, conclusion) => premise.mentions(wanted) or conclusion.mentions(wanted)
    :at_most_one(listed) | :exactly_one(listed) => listed.has(wanted)
  }
}

pub spec fn Fact.holds(self, case: Case<C>) -> Bool {
  match self {
    :always(rule) => rule.holds(case)
    :implies(premise, conclusion) => conclusion.holds(case) or not premise.holds(case)
    :at_most_one(listed) => not has_several(case, listed)
    :exactly_one(listed) => has_any(case, listed) and not has_several(case, listed)
  }
}

pub spec fn has_any<C: Key>(case: Case<C>, listed: [C]) -> Bool {
  any condition in listed { case.get(condition) == true }
}

pub spec fn has_several<C: Key>(case: Case<C>, listed: [C]) -> Bool {
  any one in listed {
    any other in listed {
      one != other and case.get(one) == true and case.get(other) == true
    }
  }
}

pub spec fn all_are_true<C: Key>(facts: [Fact<C>], whole: Case<C>) -> Bool {
  every fact in facts { fact.holds(whole) }
}

// Whether some case has these values for the conditions, and makes every fact hold.
pub spec fn allow_values<C: Key + Copy + Owned>(
  facts: [Fact<C>],
  conditions: [C],
  values: [Bool],
) -> Bool {
  any whole: Case<C> {
    all_are_true(facts, whole) and numbered(conditions, whole) == values
  }
}

// The case has a value for each condition, and the facts allow those values.
pub spec fn is_allowed<C: Key + Copy + Owned>(
  conditions: [C],
  case: Case<C>,
  facts: [Fact<C>],
) -> Bool {
  (every condition in conditions { case.has(condition) })
    and allow_values(facts, conditions, numbered(conditions, case))
}

pub spec fn are_consistent<C: Key>(facts: [Fact<C>]) -> Bool {
  any whole: Case<C> { all_are_true(facts, whole) }
}

pub spec fn have_outside_conditions<C: Key>(facts: [Fact<C>], rule: Rule<C>) -> Bool {
  any condition: C {
    not rule.mentions(condition) and any fact in facts { fact.mentions(condition) }
  }
}
