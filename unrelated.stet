// Sets aside the facts that have nothing to do with a rule, so that no search goes through them.
//
// A fact is *related* if it shares a condition with the rule, or with a related fact. All that
// matters about the others is whether they can hold, and that's only worked out once.

import ./budget { Budget, OutOfSteps, is_drawn_on }
import ./compiler { case_of, numbered }
import ./encoding { Encoding }
import ./facts {
  Fact, all_are_true, all_conditions, allow_values, are_consistent, have_outside_conditions,
}
import ./links { label_linked }
import ./rules { Case, Rule }

part proofs/unrelated

// A group's first turn. That's enough for an easy one, or for a plain contradiction.
const first_group_turn = 64

pub type Unrelated<C: Key + Copy + Owned> {
  // The groups that haven't been solved yet. No two share a condition, so each is solved alone,
  // and a conflict in one takes back nothing in the others.
  groups: List<List<Fact<C>>>,
  pub readonly is_contradictory: Bool = false,
}

pub spec fn Unrelated.can_hold(self) -> Bool {
  not @is_contradictory and every group in @groups { are_consistent(group) }
}

// Returns the related facts, and the others.
pub fn separate<C: Key + Copy + Owned>(
  rule: Rule<C>,
  facts: [Fact<C>],
) -> (List<Fact<C>>, Unrelated<C>) {
  claim are_consistent(facts) == (are_consistent(result.0) and result.1.can_hold())
  claim every values: List<Bool> {
    allow_values(facts, rule.conditions(), values)
      == (allow_values(result.0, rule.conditions(), values) and result.1.can_hold())
  }

  claim have_outside_conditions(facts, rule)
    or (result.1.is_settled() and not have_outside_conditions(result.0, rule))

  (inside, all) = (rule.conditions(), all_conditions(rule, facts))
  if all.size == inside.size { return (copy facts, Unrelated { groups: [] }) }

  var groups = group_facts(rule, facts)
  proof first_group_stands_in(groups, rule, inside, facts, all)
  var unrelated = groups.split_off(1)
  unrelated.retain(group => not group.is_empty())
  (groups.remove(0), Unrelated { groups: unrelated })
}

// Returns the related facts, and then each group of the others. Many of the groups are empty.
fn group_facts<C: Key + Copy + Owned>(rule: Rule<C>, facts: [Fact<C>]) -> List<List<Fact<C>>> {
  claim are_groups_of(result, rule, facts)
  claim every at in 1..result.size {
    result[at].is_empty() or have_outside_conditions(facts, rule)
  }

  labels = label_facts(rule, facts)
  var groups = List.filled(facts.size + 1, List<Fact<C>>())
  for at, fact in facts {
    invariant groups.size == facts.size + 1
    invariant every label, group in groups {
      every member in group {
        any done in 0..at { labels[done] == label and identical(facts[done], member) }
      }
    }

    invariant every case: Case<C> {
      (every done in 0..at { facts[done].holds(case) })
        == every group in groups { all_are_true(group, case) }
    }

    groups[labels[at]].push(fact)
  }

  groups
}

// Returns each fact's group, which is 0 if it's related.
fn label_facts<C: Key + Copy + Owned>(rule: Rule<C>, facts: [Fact<C>]) -> List<Size> {
  claim result.size == facts.size and every label in result { label <= facts.size }
  claim every at, fact in facts {
    every condition: C {
      if fact.mentions(condition) {
        (result[at] == 0 or not rule.mentions(condition)) and every other in 0..facts.size {
          if facts[other].mentions(condition) { result[other] == result[at] }
        }
      }
    }
  }

  claim every label in result { label == 0 or have_outside_conditions(facts, rule) }

  mentioned = [rule.conditions()] + facts.map(fact => fact.conditions())
  labels = label_linked(mentioned)
  prove every at, fact in facts {
    every condition: C { mentioned[at + 1].has(condition) == fact.mentions(condition) }
  }

  // A fact with no conditions stays, so that checking cases is free with no outside conditions.
  List.filled_by(facts.size, at => if mentioned[at + 1].is_empty() { 0 } else { labels[at + 1] })
}

pub fn Unrelated.is_settled(self) -> Bool { @is_contradictory or @groups.is_empty() }

// Gives each group that's left at most `steps`, so that a hard one can't hide a contradiction.
pub fn Unrelated.take_turn(edit self, steps: Int, edit budget: Budget) {
  require steps > 0
  claim @can_hold() == (old self).can_hold() and is_drawn_on(old budget, budget)
  claim if (old self).is_settled() {
    @is_settled() and budget == old budget
  } else {
    budget.left < old budget.left or budget.left == 0
  }

  if @is_settled() { return }

  no_rule: Rule<C> = :all_of([])
  spec groups = @groups
  for at, group in take replace(edit @groups, []) {
    invariant is_drawn_on(old budget, budget)
      and (at == 0 or budget.left < old budget.left or budget.left == 0)
    invariant not @is_contradictory
      and @can_hold() == every done in 0..at { are_consistent(groups[done]) }

    alone = Encoding.new(no_rule, group)
    example = budget.with_turn(steps, turn => alone.solve(edit turn)) catch _ {
      @groups.push(alone.facts)
      continue
    }

    if example is none {
      @is_contradictory = true
      return
    }
  }
}

// Gives each group a first turn.
pub fn Unrelated.take_short_turn(edit self, edit budget: Budget) {
  claim @can_hold() == (old self).can_hold() and is_drawn_on(old budget, budget)
  claim if (old self).is_settled() { @is_settled() and budget == old budget }

  @take_turn(first_group_turn, edit budget)
}

// Returns whether the facts can all hold.
pub fn Unrelated.settle(edit self, edit budget: Budget) -> Bool fails OutOfSteps {
  claim @can_hold() == (old self).can_hold()
    and if succeeds { result == @can_hold() and @is_settled() }
  claim is_drawn_on(old budget, budget) and (succeeds or budget.left == 0)
  claim if (old self).is_settled() { succeeds and budget == old budget }

  var length = first_group_turn
  while not @is_settled() {
    decreases budget.left
    invariant length > 0
      and is_drawn_on(old budget, budget)
      and @can_hold() == (old self).can_hold()
    invariant if (old self).is_settled() { @is_settled() and budget == old budget }

    if budget.left == 0 { fail OutOfSteps {} }
    @take_turn(if @groups.size == 1 { budget.left } else { length }, edit budget)
    length = length.saturating_mul(2)
  }

  not @is_contradictory
}
