// Taking turns with the budget, when it's facts that say what's possible.
part of planner

// Adds cases until every condition is settled or the budget runs out.
pub fn plan_with_facts<C: Key + Copy + Owned>(
  take record: Ledger,
  budget: Budget,
  pairing: Pairing,
  take possibilities: Possibilities<C>,
) -> Planner {
  count = record.diagram.condition_count
  var planner = Planner.new(record, budget), length = first_turn_with_facts
  while planner.steps_left > 0 and not planner.is_all_settled() {
    planner.seek_example(length.saturating_mul(count), edit possibilities)
    for target in 0..count {
      if planner.steps_left == 0 { break }
      if not planner.is_settled(target) {
        planner.seek_pair(target, length, pairing, possibilities)
      }
    }

    length = length.saturating_mul(2)
  }

  planner
}

// Solving the facts alone saves each condition from doing so, so it gets a turn as long as all of
// theirs. If they contradict each other, that settles every condition.
fn Planner.seek_example<C: Key + Copy + Owned>(
  edit self,
  steps: Int,
  edit possibilities: Possibilities<C>,
) {
  require steps >= 0

  var budget = Budget.new(min(steps, @steps_left))
  is_contradiction = (not possibilities.allow_any(edit budget)) catch _ { false }
  @steps_left -= budget.spent()
  if is_contradiction { @is_pairless = List.filled(@is_pairless.size, true) }
}

// Searches for at most `steps`, and records the answer if there is one.
fn Planner.seek_pair<C: Key + Copy + Owned>(
  edit self,
  target: Size,
  steps: Int,
  pairing: Pairing,
  possibilities: Possibilities<C>,
) {
  require target < @is_pairless.size and steps > 0 and @steps_left > 0

  var budget = Budget.new(min(steps, @steps_left))
  answer = pairing.find(target, possibilities.guide(@guide_for(target)), edit budget) catch _ {
    @steps_left -= budget.limit
    return
  }

  @steps_left -= budget.spent()
  match answer {
    some(found) => @keep(target, found)
    none => @is_pairless[target] = true
  }
}
