// Taking turns with the budget, when it's facts that say what's possible.
part of planner

// Adds cases until every condition is settled or the budget runs out.
pub fn plan_with_facts<C: Key + Copy + Owned>(
  take record: Ledger,
  usual: [Bool?],
  edit setting: Setting<C>,
  edit budget: Budget,
) -> Planner {
  require record.diagram == setting.related.compiled.diagram
  require usual.size == record.diagram.condition_count
  claim terminates
  claim setting.stands_for(old setting)
  claim result.record.extends(old record) and is_drawn_on(old budget, budget)
  claim result.record.most_cases() <= (old record).most_cases()
  claim budget.left == 0 or every target in 0..result.is_pairless.size { result.is_settled(target) }
  claim if not (old setting).unrelated.can_hold() {
    result.record.cases == (old record).cases
  } else if every case in (old record).cases { setting.related.facts_allow(case) } {
    result.keeps_to_facts(setting.related)
  }

  claim result.usual == usual and result.is_most_usual_from(old record.cases.size, setting.related)

  count = record.diagram.condition_count
  pairing = Pairing.new(setting.related)
  var planner = Planner.new(record, usual)
  planner.wait_for(edit setting, pairing, edit budget)

  var length = first_turn_with_facts
  spec start = planner
  spec left_at_start = budget.left
  while budget.left > 0 and not planner.is_all_settled() {
    decreases budget.left
    invariant planner.follows(start) and length > 0 and setting.stands_for(old setting)
    invariant (old setting).unrelated.can_hold()
      or (identical(planner, start) and budget.left == left_at_start)
    invariant planner.is_most_usual_from(start.record.cases.size, setting.related)
    invariant if start.keeps_to_facts(setting.related) { planner.keeps_to_facts(setting.related) }

    spec before = planner
    spec left_before = budget.left
    if setting.example is none {
      planner.seek_example(edit setting, length.saturating_mul(count), edit budget)
    }

    for target in 0..count {
      invariant planner.follows(start) and budget.left <= left_before
      invariant planner.is_most_usual_from(start.record.cases.size, setting.related)
      invariant if start.keeps_to_facts(setting.related) { planner.keeps_to_facts(setting.related) }
      invariant budget.left < left_before
        or (identical(planner, before) and every done in 0..target { planner.is_settled(done) })

      if budget.left == 0 { break }
      if not planner.is_settled(target) {
        budget.with_turn(
          length,
          turn => planner.seek_pair_with_facts(setting, pairing, target, edit turn),
        )
      }
    }

    length = length.saturating_mul(2)
  }

  planner
}

// No case can be added until the unrelated facts are known to hold. If that takes long, they share
// the budget with the conditions, since one that has no pair can be settled without them. Each
// group's turn is then as long as all of theirs.
fn Planner.wait_for<C: Key + Copy + Owned>(
  edit self,
  edit setting: Setting<C>,
  pairing: Pairing,
  edit budget: Budget,
) {
  proved require pairing.is_for(setting.related)
    and @record.diagram == setting.related.compiled.diagram
  claim terminates
  claim setting.stands_for(old setting) and is_drawn_on(old budget, budget)
  claim @follows(old self) and identical(@record, old @record)
  claim if (old setting).unrelated.can_hold() {
    if (old self).keeps_to_facts(setting.related) { @keeps_to_facts(setting.related) }
  } else {
    budget.left == 0 or every target in 0..@is_pairless.size { @is_settled(target) }
  }

  count = @is_pairless.size
  var has_pair = List.filled(count, false), length = first_turn_with_facts
  while budget.left > 0 and not @is_all_settled() and not setting.unrelated.is_settled() {
    decreases budget.left
    invariant @follows(old self) and identical(@record, old @record) and length > 0
    invariant has_pair.size == count and setting.stands_for(old setting)
    invariant if (old self).keeps_to_facts(setting.related) { @keeps_to_facts(setting.related) }

    setting.solve_unrelated(length.saturating_mul(count), edit budget)
    if setting.unrelated.is_settled() { break }

    spec left_before = budget.left
    for target in 0..count {
      invariant @follows(old self) and identical(@record, old @record)
      invariant has_pair.size == count and budget.left <= left_before
      invariant if (old self).keeps_to_facts(setting.related) { @keeps_to_facts(setting.related) }

      if budget.left == 0 { break }
      if not (has_pair[target] or @is_settled(target)) {
        has_pair[target] = @try_to_rule_out(setting.related, pairing, target, length, edit budget)
      }
    }

    length = length.saturating_mul(2)
  }

  if setting.unrelated.is_contradictory { @is_pairless = List.filled(count, true) }
}

// Searches for at most `steps`, and records it if there's no pair. Returns whether one was found.
fn Planner.try_to_rule_out<C: Key + Copy + Owned>(
  edit self,
  encoding: Encoding<C>,
  pairing: Pairing,
  target: Size,
  steps: Int,
  edit budget: Budget,
) -> Bool {
  require target < @is_pairless.size and steps > 0
  proved require pairing.is_for(encoding) and @record.diagram == encoding.compiled.diagram
  claim @follows(old self) and identical(@record, old @record) and is_drawn_on(old budget, budget)
  claim if (old self).keeps_to_facts(encoding) { @keeps_to_facts(encoding) }

  guide = encoding.guide([], none)
  found = budget.with_turn(
    steps,
    turn => pairing.find(encoding, target, guide, edit turn),
  ) catch _ {
    return false
  }

  if found is none { @is_pairless[target] = true }
  found is not none
}

// Solving the facts alone saves each condition from doing so, so it gets a turn as long as all of
// theirs. If they contradict each other, that settles every condition.
fn Planner.seek_example<C: Key + Copy + Owned>(
  edit self,
  edit setting: Setting<C>,
  steps: Int,
  edit budget: Budget,
) {
  require steps > 0 and budget.left > 0
  claim @follows(old self) and setting.stands_for(old setting)
  claim is_drawn_on(old budget, budget) and budget.left < old budget.left
  claim if (old self).keeps_to_facts(setting.related) { @keeps_to_facts(setting.related) }

  can_hold = budget.with_turn(steps, turn => setting.solve_related(edit turn)) catch _ { return }
  if not can_hold { @is_pairless = List.filled(@is_pairless.size, true) }
}

// Records the target's answer, unless the budget runs out.
fn Planner.seek_pair_with_facts<C: Key + Copy + Owned>(
  edit self,
  setting: Setting<C>,
  pairing: Pairing,
  target: Size,
  edit budget: Budget,
) {
  require target < @is_pairless.size and budget.left > 0
  proved require not @is_settled(target)
  proved require pairing.is_for(setting.related)
    and @record.diagram == setting.related.compiled.diagram
  claim @follows(old self)
  claim is_drawn_on(old budget, budget) and budget.left < old budget.left
  claim if (old self).keeps_to_facts(setting.related) { @keeps_to_facts(setting.related) }
  claim @is_most_usual_from(old @record.cases.size, setting.related)

  guide = setting.related.guide(@guides.reaching(target), setting.example)
  found = pairing.find(setting.related, target, guide, edit budget) catch _ { return }
  @settle(
    target,
    found,
    (aim, case) => approach_with_facts(
      aim,
      edit case,
      setting.related,
      setting.example,
      edit budget,
    ),
  ) catch _ {}
}

// The facts allow every case, and a condition is only called pairless if it is.
pub spec fn Planner.keeps_to_facts<C: Key + Copy + Owned>(self, encoding: Encoding<C>) -> Bool {
  (every case in @record.cases { encoding.facts_allow(case) })
    and every target, is_pairless in @is_pairless {
      if is_pairless { has_no_allowed_pair(encoding, target) }
    }
}

pub spec fn Planner.is_most_usual<C: Key + Copy + Owned>(
  self,
  case: [Bool],
  encoding: Encoding<C>,
) -> Bool {
  is_closest(aims(@record.diagram, @usual, case), case, encoding)
}

pub spec fn Planner.is_most_usual_from<C: Key + Copy + Owned>(
  self,
  first: Int,
  encoding: Encoding<C>,
) -> Bool {
  every at, case in @record.cases { at < first or @is_most_usual(case, encoding) }
}
