// Sets aside the facts that have nothing to do with a rule, so that no search goes through them.
//
// A fact is *related* if it shares a condition with the rule, or with a related fact. All that
// matters about the others is whether they can hold, and that's only worked out once.

import ./budget { Budget, OutOfSteps, first_turn_with_facts, is_drawn_on }
import ./facts { Fact, are_consistent }
import ./links { label_linked }
import ./rules { Rule }
import ./setting { Setting }

pub type Unrelated<C: Key + Copy + Owned> {
  // The groups that haven't been solved yet. No two share a condition, so each is solved alone,
  // and a conflict in one takes back nothing in the others.
  groups: List<List<Fact<C>>>,
  pub readonly is_contradictory: Bool = false,
}

// Returns the related facts, and the others.
pub fn separate<C: Key + Copy + Owned>(
  rule: Rule<C>,
  facts: [Fact<C>],
) -> (List<Fact<C>>, Unrelated<C>) {
  mentioned = [rule.conditions()] + facts.map(fact => fact.conditions())
  labels = label_linked(mentioned)

  var related = List<Fact<C>>(), groups = List.filled(labels.size, List<Fact<C>>())
  for at, fact in facts {
    // A fact with no conditions stays, so that checking cases is free with no outside conditions.
    label = labels[at + 1]
    if label == 0 or mentioned[at + 1].is_empty() {
      related.push(fact)
    } else {
      groups[label].push(fact)
    }
  }

  groups.retain(group => not group.is_empty())
  (related, Unrelated { groups })
}

pub fn Unrelated.is_settled(self) -> Bool { @is_contradictory or @groups.is_empty() }

// Gives each group that's left at most `steps`, so that a hard one can't hide a contradiction.
pub fn Unrelated.take_turn(edit self, steps: Int, edit budget: Budget) {
  require steps > 0

  for group in replace(edit @groups, []) {
    var turn = Budget.new(min(steps, budget.left))
    is_solved = try_group(group, edit turn)
    budget.pay_for(turn)
    match is_solved {
      some(true) => {}
      some(false) => {
        @is_contradictory = true
        return
      }
      none => @groups.push(group)
    }
  }
}

// Like `Setting.allows`, with these facts too. They get a short turn first, in case they plainly
// contradict each other, and the rest of the budget last, in case the others rule the values out.
pub fn Unrelated.allow(
  edit self,
  setting: Setting<C>,
  values: [Bool],
  edit example: List<Bool>?,
  edit budget: Budget,
) -> Bool fails OutOfSteps {
  require values.size == setting.compiled.conditions.size

  @take_turn(first_turn_with_facts, edit budget)
  not @is_contradictory
    and setting.allows(values, edit example, edit budget)
    and @settle(edit budget)
}

// Like `Setting.find_example`, with these facts too, and in the same order as `allow`.
pub fn Unrelated.find_example(edit self, setting: Setting<C>, edit budget: Budget) -> List<Bool>?
    fails OutOfSteps {
  @take_turn(first_turn_with_facts, edit budget)
  if @is_contradictory { return none }

  example = try setting.find_example(edit budget)
  if @settle(edit budget) { example } else { none }
}

// Returns whether the facts can all hold.
fn Unrelated.settle(edit self, edit budget: Budget) -> Bool fails OutOfSteps {
  var length = first_turn_with_facts
  while not @is_settled() {
    decreases budget.left

    if budget.left == 0 { fail OutOfSteps {} }
    @take_turn(if @groups.size == 1 { budget.left } else { length }, edit budget)
    length = length.saturating_mul(2)
  }

  not @is_contradictory
}

// Returns whether the facts can hold, or none if the budget runs out.
fn try_group<C: Key + Copy + Owned>(group: [Fact<C>], edit budget: Budget) -> Bool? {
  no_rule: Rule<C> = :all_of([])
  example = Setting.new(no_rule, group).find_example(edit budget) catch _ { return none }
  example is not none
}
