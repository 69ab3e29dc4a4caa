// Why it makes no difference to an outcome whether a case has values for the outside conditions.
part of redundancies

proof fn only_mentioned_conditions_matter<C: Key + Copy + Owned>(
  rule: Rule<C>,
  wanted: C,
  value: Bool,
  one: Case<C>,
  other: Case<C>,
) {
  require every condition: C {
    if rule.mentions(condition) {
      (one.get(condition) == true) == (other.get(condition) == true)
    }
  }

  claim rule.holds(one) == rule.holds(other)
  claim rule.holds_if_fixed(one, wanted, value) == rule.holds_if_fixed(other, wanted, value)

  match rule {
    :condition(_) => {}
    :negated(inner) => only_mentioned_conditions_matter(inner, wanted, value, one, other)
    :all_of(parts) | :any_of(parts) => {
      prove every part in parts {
        part.holds(one) == part.holds(other)
          and part.holds_if_fixed(one, wanted, value) == part.holds_if_fixed(other, wanted, value)
      } by {
        only_mentioned_conditions_matter(part, wanted, value, one, other)
      }
    }
  }
}

proof fn same_values_change_alike<C: Key + Copy + Owned>(
  rule: Rule<C>,
  conditions: [C],
  wanted: C,
  value: Bool,
  one: Case<C>,
  other: Case<C>,
) {
  require every condition: C { conditions.has(condition) == rule.mentions(condition) }
  require numbered(conditions, one) == numbered(conditions, other)
  claim changes(rule, wanted, value, one) == changes(rule, wanted, value, other)

  only_mentioned_conditions_matter(rule, wanted, value, one, other)
}

proof fn outside_values_are_irrelevant<C: Key + Copy + Owned>(
  rule: Rule<C>,
  conditions: [C],
  facts: [Fact<C>],
  wanted: C,
  value: Bool,
) {
  require every condition: C { conditions.has(condition) == rule.mentions(condition) }
  require every whole: Case<C> {
    if all_are_true(facts, whole) { not changes(rule, wanted, value, whole) }
  }

  claim can_fix(rule, conditions, facts, wanted, value)

  prove every case: Case<C> {
    every whole: Case<C> {
      if numbered(conditions, case) == numbered(conditions, whole) {
        changes(rule, wanted, value, case) == changes(rule, wanted, value, whole)
      }
    }
  } by {
    same_values_change_alike(rule, conditions, wanted, value, case, whole)
  }
}
