// Boolean rules over conditions of the user's own type, and what they mean.

// Parts are evaluated left to right, and only until the outcome is known. Equal conditions are one
// condition, which has the same value wherever it appears.
pub type Rule<C: Key> =
  | condition(C)
  | negated(Rule<C>)
  | all_of(List<Rule<C>>)
  | any_of(List<Rule<C>>)

// A truth value for each condition.
pub type Case<C: Key> = Map<C, Bool>

// Returns each condition once, in order of first appearance.
pub fn Rule.conditions<C: Key + Copy + Owned>(self) -> List<C> {
  claim every condition: C { result.has(condition) == @mentions(condition) }

  @condition_set().keys()
}

internal fn Rule.condition_set<C: Key + Copy + Owned>(self) -> Set<C> {
  claim every condition: C { result.has(condition) == @mentions(condition) }

  var found = Set<C>()
  @add_conditions(edit found)
  found
}

fn Rule.add_conditions<C: Key + Copy + Owned>(self, edit found: Set<C>) {
  claim every other: C {
    found.has(other) == ((old found).has(other) or @mentions(other))
  }

  match self {
    :condition(condition) => found.add(condition)
    :negated(inner) => inner.add_conditions(edit found)
    :all_of(parts) | :any_of(parts) => for part in parts { part.add_conditions(edit found) }
  }
}

// Returns the rule with each appearance of the condition replaced by the value.
internal fn Rule.fixed<C: Key + Copy + Owned>(self, wanted: C, value: Bool) -> Rule<C> {
  claim every case: Case<C> { result.holds(case) == @holds_if_fixed(case, wanted, value) }

  match self {
    :condition(condition) if condition == wanted => if value { :all_of([]) } else { :any_of([]) }
    :condition(condition) => :condition(condition)
    :negated(inner) => :negated(inner.fixed(wanted, value))
    :all_of(parts) | :any_of(parts) => {
      var fixed_parts = List<Rule<C>>()
      for at, part in parts {
        invariant fixed_parts.size == at and every case: Case<C> {
          every done in 0..at {
            fixed_parts[done].holds(case) == parts[done].holds_if_fixed(case, wanted, value)
          }
        }

        fixed_parts.push(part.fixed(wanted, value))
      }

      if self is :all_of(_) { :all_of(fixed_parts) } else { :any_of(fixed_parts) }
    }
  }
}

// What happened when a rule was run on a case. `evaluated` has only the conditions that weren't
// skipped, in the order that they were first reached.
pub data Evaluation<C: Key> { outcome: Bool, evaluated: List<C> }

// Runs the rule. The case must have a value for each condition that's reached.
pub fn Rule.evaluate<C: Key + Copy + Owned>(self, case: Case<C>) -> Evaluation<C> {
  claim result.outcome == @holds(case)
  claim every condition: C {
    result.evaluated.has(condition) == @evaluates(case, condition)
  }

  var evaluated = Set<C>()
  outcome = @run(case, edit evaluated)
  Evaluation { outcome, evaluated: evaluated.keys() }
}

fn Rule.run<C: Key + Copy + Owned>(self, case: Case<C>, edit evaluated: Set<C>) -> Bool {
  claim result == @holds(case)
  claim every other: C {
    evaluated.has(other) == ((old evaluated).has(other) or @evaluates(case, other))
  }

  match self {
    :condition(condition) => {
      evaluated.add(condition)
      case.get(condition) else panic("the case has no value for a condition that's reached")
    }
    :negated(inner) => not inner.run(case, edit evaluated)
    :all_of(parts) | :any_of(parts) => {
      deciding = self is :any_of(_)
      for part in parts {
        if part.run(case, edit evaluated) == deciding { return deciding }
      }

      not deciding
    }
  }
}

// The package's claims are written in terms of these definitions, which follow SPEC.md.

// Whether the cases show that the condition independently changes the outcome.
pub spec fn Rule.is_pair(self, condition: C, when_true: Case<C>, when_false: Case<C>) -> Bool {
  @holds(when_true) != @holds(when_false)
    and @evaluates(when_true, condition)
    and @evaluates(when_false, condition)
    and when_true.get(condition) == true
    and when_false.get(condition) == false
    and every other: C {
      if other != condition and @evaluates(when_true, other) and @evaluates(when_false, other) {
        when_true.get(other) == when_false.get(other)
      }
    }
}

pub spec fn Rule.mentions(self, wanted: C) -> Bool {
  match self {
    :condition(condition) => condition == wanted
    :negated(inner) => inner.mentions(wanted)
    :all_of(parts) | :any_of(parts) => any part in parts { part.mentions(wanted) }
  }
}

pub spec fn Rule.holds(self, case: Case<C>) -> Bool {
  match self {
    :condition(condition) => case.get(condition) == true
    :negated(inner) => not inner.holds(case)
    :all_of(parts) => every part in parts { part.holds(case) }
    :any_of(parts) => any part in parts { part.holds(case) }
  }
}

// Whether the rule holds once each appearance of the condition is replaced by the value.
pub spec fn Rule.holds_if_fixed(self, case: Case<C>, wanted: C, value: Bool) -> Bool {
  match self {
    :condition(condition) => if condition == wanted { value } else { case.get(condition) == true }
    :negated(inner) => not inner.holds_if_fixed(case, wanted, value)
    :all_of(parts) => every part in parts { part.holds_if_fixed(case, wanted, value) }
    :any_of(parts) => any part in parts { part.holds_if_fixed(case, wanted, value) }
  }
}

// A part is evaluated only if none to its left has decided the outcome.
pub spec fn Rule.evaluates(self, case: Case<C>, wanted: C) -> Bool {
  match self {
    :condition(condition) => condition == wanted
    :negated(inner) => inner.evaluates(case, wanted)
    :all_of(parts) => any at, part in parts {
      part.evaluates(case, wanted) and every left in 0..at { parts[left].holds(case) }
    }
    :any_of(parts) => any at, part in parts {
      part.evaluates(case, wanted) and every left in 0..at { not parts[left].holds(case) }
    }
  }
}
