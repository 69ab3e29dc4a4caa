// Why groups of facts that share no condition can be solved one at a time.
part of unrelated

spec fn is_mentioned<C: Key>(facts: [Fact<C>], condition: C) -> Bool {
  any fact in facts { fact.mentions(condition) }
}

// Whether the groups hold just these facts, and each but the first shares no condition with the
// rule or with another.
spec fn are_groups_of<C: Key>(groups: [List<Fact<C>>], rule: Rule<C>, facts: [Fact<C>]) -> Bool {
  groups.size > 0
    and (every case: Case<C> {
      all_are_true(facts, case) == every group in groups { all_are_true(group, case) }
    })
    and (every group in groups {
      every condition: C {
        if is_mentioned(group, condition) { is_mentioned(facts, condition) }
      }
    })
    and every later in 1..groups.size {
      every condition: C {
        if is_mentioned(groups[later], condition) {
          not rule.mentions(condition)
            and every earlier in 0..later { not is_mentioned(groups[earlier], condition) }
        }
      }
    }
}

spec fn agree_on<C: Key>(one: Case<C>, other: Case<C>, condition: C) -> Bool {
  (one.get(condition) == true) == (other.get(condition) == true)
}

proof fn rule_holds_alike<C: Key + Copy + Owned>(rule: Rule<C>, one: Case<C>, other: Case<C>) {
  require every condition: C {
    if rule.mentions(condition) { agree_on(one, other, condition) }
  }

  claim rule.holds(one) == rule.holds(other)

  match rule {
    :condition(_) => {}
    :negated(inner) => rule_holds_alike(inner, one, other)
    :all_of(parts) | :any_of(parts) => {
      prove every part in parts { part.holds(one) == part.holds(other) } by {
        rule_holds_alike(part, one, other)
      }
    }
  }
}

proof fn fact_holds_alike<C: Key + Copy + Owned>(fact: Fact<C>, one: Case<C>, other: Case<C>) {
  require every condition: C {
    if fact.mentions(condition) { agree_on(one, other, condition) }
  }

  claim fact.holds(one) == fact.holds(other)

  match fact {
    :always(rule) => rule_holds_alike(rule, one, other)
    :implies(premise, conclusion) => {
      // An implication's value only depends on those of its two rules.
      rule_holds_alike(premise, one, other)
      rule_holds_alike(conclusion, one, other)
    }
    :at_most_one(_) | :exactly_one(_) => {}
  }
}

proof fn facts_hold_alike<C: Key + Copy + Owned>(facts: [Fact<C>], one: Case<C>, other: Case<C>) {
  require every condition: C {
    if is_mentioned(facts, condition) { agree_on(one, other, condition) }
  }

  claim all_are_true(facts, one) == all_are_true(facts, other)

  prove every fact in facts { fact.holds(one) == fact.holds(other) } by {
    fact_holds_alike(fact, one, other)
  }
}

// The case that's like `inside` for the group's conditions, and like `outside` for the rest.
spec fn mixed<C: Key + Copy + Owned>(
  all: Set<C>,
  group: [Fact<C>],
  inside: Case<C>,
  outside: Case<C>,
) -> Case<C> {
  claim every condition in all.keys() {
    agree_on(result, if is_mentioned(group, condition) { inside } else { outside }, condition)
  }

  case_of(
    all.keys(),
    all.keys().map(condition => if is_mentioned(group, condition) {
      inside.get(condition) == true
    } else {
      outside.get(condition) == true
    }),
  )
}

// Whether `joined` makes the first few groups hold, and is like `whole` for the rule's conditions.
spec fn joins<C: Key>(
  groups: [List<Fact<C>>],
  count: Int,
  rule: Rule<C>,
  whole: Case<C>,
  joined: Case<C>,
) -> Bool {
  (every at, group in groups { at >= count or all_are_true(group, joined) })
    and every condition: C {
      if rule.mentions(condition) { agree_on(joined, whole, condition) }
    }
}

proof fn groups_can_be_joined<C: Key + Copy + Owned>(
  groups: [List<Fact<C>>],
  count: Int,
  rule: Rule<C>,
  facts: [Fact<C>],
  all: Set<C>,
  whole: Case<C>,
) {
  require are_groups_of(groups, rule, facts), 1 <= count <= groups.size
  require every condition: C {
    if rule.mentions(condition) or is_mentioned(facts, condition) { all.has(condition) }
  }

  require all_are_true(groups[0], whole), every at in 1..groups.size { are_consistent(groups[at]) }
  decreases count
  claim any joined: Case<C> { joins(groups, count, rule, whole, joined) }

  if count == 1 {
    prove joins(groups, count, rule, whole, whole)
  } else {
    spec group = groups[count - 1]
    groups_can_be_joined(groups, count - 1, rule, facts, all, whole)
    prove are_consistent(group)
    prove every outside: Case<C> {
      every inside: Case<C> {
        if joins(groups, count - 1, rule, whole, outside) and all_are_true(group, inside) {
          joins(groups, count, rule, whole, mixed(all, group, inside, outside))
        }
      }
    } by {
      spec joined = mixed(all, group, inside, outside)
      facts_hold_alike(group, joined, inside)
      prove every at in 0..count - 1 { all_are_true(groups[at], joined) } by {
        facts_hold_alike(groups[at], joined, outside)
      }
    }
  }
}

proof fn first_group_stands_in<C: Key + Copy + Owned>(
  groups: [List<Fact<C>>],
  rule: Rule<C>,
  conditions: [C],
  facts: [Fact<C>],
  all: Set<C>,
) {
  require are_groups_of(groups, rule, facts),
    every condition in conditions { rule.mentions(condition) }
  require every condition: C {
    if rule.mentions(condition) or is_mentioned(facts, condition) { all.has(condition) }
  }

  spec others_can_hold = every at in 1..groups.size { are_consistent(groups[at]) }
  claim are_consistent(facts) == (are_consistent(groups[0]) and others_can_hold)
  claim every values: List<Bool> {
    allow_values(facts, conditions, values)
      == (allow_values(groups[0], conditions, values) and others_can_hold)
  }

  prove every whole: Case<C> {
    if others_can_hold and all_are_true(groups[0], whole) {
      any joined: Case<C> {
        all_are_true(facts, joined) and numbered(conditions, joined) == numbered(conditions, whole)
      }
    }
  } by {
    groups_can_be_joined(groups, groups.size, rule, facts, all, whole)
  }
}
