// Spells out something that the facts imply, and that the solver would be slow to find for itself.
//
// If at most one of a list of codes is true, and one of a group of them is, then the rest are
// false. Without that hint, the solver can only see that some groups share no code by trying each
// code in turn, and each try sets and takes back the whole list. Any usual value that gives way may
// need such a proof.

import ./facts { Fact, all_are_true, has_several }
import ./rules { Case, Rule }

// A hint is as long as its list, and the solver has to go through it. So only the largest groups
// get one.
const most_groups = 64

pub fn hints_from<C: Key + Copy + Owned>(facts: [Fact<C>]) -> List<Fact<C>> {
  claim follow_from(result, facts)

  groups = largest_groups(facts)
  var hints = List<Fact<C>>()
  for fact in facts {
    invariant follow_from(hints, facts)

    match fact {
      :at_most_one(codes) | :exactly_one(codes) => hints.append(hints_for(codes, groups))
      :always(_) | :implies(_, _) => {}
    }
  }

  hints
}

fn hints_for<C: Key + Copy + Owned>(codes: [C], groups: [List<C>]) -> List<Fact<C>> {
  claim every case: Case<C> {
    if not has_several(case, codes) { all_are_true(result, case) }
  }

  listed = Set.of(codes)
  var hints = List<Fact<C>>()
  for group in groups {
    invariant every case: Case<C> {
      if not has_several(case, codes) { all_are_true(hints, case) }
    }

    if not group.all(code => listed.has(code)) { continue }

    members = Set.of(group)
    rest = codes.filter(code => not members.has(code))
    hints.push(:implies(any_of(group), :negated(any_of(rest))))
  }

  hints
}

fn any_of<C: Key + Copy + Owned>(codes: [C]) -> Rule<C> {
  :any_of(codes.map(code => Rule<C>.condition(code)))
}

fn largest_groups<C: Key + Copy + Owned>(facts: [Fact<C>]) -> List<List<C>> {
  var found = Set<List<C>>()
  for fact in facts {
    match fact {
      :always(rule) => add_groups(rule, edit found)
      :implies(premise, conclusion) => {
        add_groups(premise, edit found)
        add_groups(conclusion, edit found)
      }
      :at_most_one(_) | :exactly_one(_) => {}
    }
  }

  var groups = found.into_list()
  groups.sort_by_int(group => -group.size)
  groups.truncate(most_groups)
  groups
}

// A group is an "or" of several conditions, and nothing else.
fn add_groups<C: Key + Copy + Owned>(rule: Rule<C>, edit found: Set<List<C>>) {
  match rule {
    :condition(_) => {}
    :negated(inner) => add_groups(inner, edit found)
    :any_of(parts) if parts.size > 1 and parts.all(part => part is :condition(_)) =>
      found.put(rule.conditions())
    :all_of(parts) | :any_of(parts) => for part in parts { add_groups(part, edit found) }
  }
}

pub spec fn follow_from<C: Key>(hints: [Fact<C>], facts: [Fact<C>]) -> Bool {
  every case: Case<C> {
    if all_are_true(facts, case) { all_are_true(hints, case) }
  }
}
