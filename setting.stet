// Works out which of a rule's cases a whole list of facts allows.

import ./budget { Budget, OutOfSteps, is_drawn_on }
import ./encoding { Encoding }
import ./facts { Fact, allow_values, are_consistent, have_outside_conditions }
import ./rules { Rule }
import ./unrelated { Unrelated, separate }

// A rule and all its facts, with what one call has found out about them so far.
pub type Setting<C: Key + Copy + Owned> {
  // The whole list is only here for the claims.
  pub readonly facts: [Fact<C>],
  // The rule, and the facts that its searches go through.
  pub readonly related: Encoding<C>,
  pub readonly unrelated: Unrelated<C>,
  // Inputs that make the related facts hold, once some are known. A search that starts from them
  // needn't solve the facts again that have nothing to do with it.
  pub readonly example: List<Bool>? = none,
}
  claim are_consistent(@facts) == (are_consistent(@related.facts) and @unrelated.can_hold())
  claim every values: List<Bool> {
    allow_values(@facts, @related.compiled.conditions, values)
      == (@related.facts_allow(values) and @unrelated.can_hold())
  }
  claim have_outside_conditions(@facts, @related.rule)
    or (@unrelated.is_settled() and not have_outside_conditions(@related.facts, @related.rule))

pub fn Setting.new(rule: Rule<C>, facts: [Fact<C>]) -> Setting<C> {
  claim identical(result.related.rule, rule) and identical(result.facts, facts)

  (related, unrelated) = separate(rule, facts)
  Setting { facts, related: Encoding.new(rule, related), unrelated }
}

// Whether the facts allow these values of the rule's conditions. That's free if there are no
// others.
//
// The unrelated facts get a short turn first, in case they plainly contradict each other, and the
// rest of the budget last, in case the related ones rule the values out.
pub fn Setting.allows(edit self, values: [Bool], edit budget: Budget) -> Bool fails OutOfSteps {
  require values.size == @related.compiled.conditions.size
  claim @stands_for(old self)
  claim is_drawn_on(old budget, budget) and (succeeds or budget.left == 0)
  claim have_outside_conditions(@facts, @related.rule) or (succeeds and budget == old budget)
  claim if succeeds {
    result == allow_values(@facts, @related.compiled.conditions, values)
  }

  @unrelated.take_short_turn(edit budget)
  not @unrelated.is_contradictory
    and @related.solve_for(values, edit @example, edit budget)
    and @unrelated.settle(edit budget)
}

// Whether the facts allow any case. They're solved in the same order as in `allows`.
pub fn Setting.allows_any(edit self, edit budget: Budget) -> Bool fails OutOfSteps {
  claim @stands_for(old self)
  claim is_drawn_on(old budget, budget) and (succeeds or budget.left == 0)
  claim if succeeds { result == are_consistent(@facts) }

  @unrelated.take_short_turn(edit budget)
  not @unrelated.is_contradictory and @solve_related(edit budget) and @unrelated.settle(edit budget)
}

// The planner solves the two parts by turns, between those of the conditions.

// Looks for an example, and returns whether the related facts can hold.
pub fn Setting.solve_related(edit self, edit budget: Budget) -> Bool fails OutOfSteps {
  claim @stands_for(old self) and is_drawn_on(old budget, budget)
  claim if succeeds { budget.left < old budget.left } else { budget.left == 0 }
  claim if succeeds { result == are_consistent(@related.facts) }

  @example = @related.solve(edit budget)
  @example is not none
}

// Gives each group of unrelated facts that's left at most `steps`.
pub fn Setting.solve_unrelated(edit self, steps: Int, edit budget: Budget) {
  require steps > 0
  claim @stands_for(old self) and is_drawn_on(old budget, budget)
  claim (old @unrelated).is_settled() or budget.left < old budget.left or budget.left == 0

  @unrelated.take_turn(steps, edit budget)
}

// Whether this has the same rule and facts as `earlier`, however much more is known about them.
pub spec fn Setting.stands_for(self, earlier: Setting<C>) -> Bool {
  identical(@facts, earlier.facts)
    and identical(@related, earlier.related)
    and @unrelated.can_hold() == earlier.unrelated.can_hold()
}
