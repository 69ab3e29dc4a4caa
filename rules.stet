// Boolean rules over conditions of the user's own type, and what they mean.

// Parts are evaluated left to right, and only until the outcome is known. Equal conditions are one
// condition, which has the same value wherever it appears.
pub type Rule<C: Key> =
  | condition(C)
  | negated(Rule<C>)
  | all_of(List<Rule<C>>)
  | any_of(List<Rule<C>>)

// A truth value for each condition.
pub type Case<C: Key> = Map<C, Bool>

// Returns each condition once, in order of first appearance.
pub fn Rule.conditions<C: Key + Copy + Owned>(self) -> List<C> { @condition_set().into_list() }

internal fn Rule.condition_set<C: Key + Copy + Owned>(self) -> Set<C> {
  var found = Set<C>()
  @add_conditions(edit found)
  found
}

fn Rule.add_conditions<C: Key + Copy + Owned>(self, edit found: Set<C>) {
  match self {
    :condition(condition) => found.add(condition)
    :negated(inner) => inner.add_conditions(edit found)
    :all_of(parts) | :any_of(parts) => for part in parts { part.add_conditions(edit found) }
  }
}

// What happened when a rule was run on a case. `evaluated` has only the conditions that weren't
// skipped, in the order that they were first reached.
pub data Evaluation<C: Key> { outcome: Bool, evaluated: List<C> }

// Runs the rule. The case must have a value for each condition that's reached.
pub fn Rule.evaluate<C: Key + Copy + Owned>(self, case: Case<C>) -> Evaluation<C> {
  var evaluated = Set<C>()
  outcome = @run(case, edit evaluated)
  Evaluation { outcome, evaluated: evaluated.into_list() }
}

fn Rule.run<C: Key + Copy + Owned>(self, case: Case<C>, edit evaluated: Set<C>) -> Bool {
  match self {
    :condition(condition) => {
      evaluated.add(condition)
      case[condition]
    }
    :negated(inner) => not inner.run(case, edit evaluated)
    :all_of(parts) => {
      for part in parts {
        if not part.run(case, edit evaluated) { return false }
      }

      true
    }
    :any_of(parts) => {
      for part in parts {
        if part.run(case, edit evaluated) { return true }
      }

      false
    }
  }
}
