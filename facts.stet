// Facts about which combinations of conditions can occur, and what they mean.

import ./rules { Rule }

// In `at_most_one` and `exactly_one`, a condition that's listed twice counts once.
pub type Fact<C: Key> =
  | always(Rule<C>)
  | implies(Rule<C>, Rule<C>)
  | at_most_one(List<C>)
  | exactly_one(List<C>)

// Returns the rule's conditions, and then the outside ones, which only the facts mention.
pub fn all_conditions<C: Key + Copy + Owned>(rule: Rule<C>, facts: [Fact<C>]) -> Set<C> {
  var found = rule.condition_set()
  for fact in facts {
    match fact {
      :always(always) => found.add_all(always.condition_set())
      :implies(premise, conclusion) => {
        found.add_all(premise.condition_set())
        found.add_all(conclusion.condition_set())
      }
      :at_most_one(listed) | :exactly_one(listed) => found.extend(listed)
    }
  }

  found
}
