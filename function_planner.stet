// Taking turns with the budget, when it's a function that says what's possible.
part of planner

// Adds cases until every condition is settled or the budget runs out.
pub fn plan_with_function(
  take record: Ledger,
  usual: [Bool?],
  edit budget: Budget,
  is_possible: fn([Bool]) -> Bool,
) -> Planner {
  require usual.size == record.diagram.condition_count
  claim terminates
  claim before asking.ask(_, asked) { asked.size == old record.diagram.condition_count }
  claim result.is_pairless.size == old record.diagram.condition_count
  claim result.record.extends(old record)
  claim result.record.most_cases() <= (old record).most_cases()
  claim is_drawn_on(old budget, budget) and is_charged(old budget, budget)
  claim budget.left == 0 or every target in 0..result.is_pairless.size { result.is_settled(target) }
  claim if every case in (old record).cases { accepts_values(is_possible, case) } {
    result.keeps_to_function(is_possible)
  }

  claim result.usual == usual and result.is_usual_from(old record.cases.size, is_possible)

  count = record.diagram.condition_count
  spec given_count = record.cases.size
  var planner = Planner.new(record, usual), completer = Completer.new(count), scale = 1
  while budget.left > 0 and not planner.is_all_settled() {
    decreases budget.left
    invariant is_charged(old budget, budget) and completer.agrees_with(is_possible)
    invariant planner.is_usual_from(given_count, is_possible)

    spec before = planner
    spec left_before = budget.left
    for target in 0..count {
      invariant is_charged(old budget, budget) and completer.agrees_with(is_possible)
      invariant planner.is_usual_from(given_count, is_possible) and budget.left <= left_before
      invariant budget.left < left_before
        or (identical(planner, before) and every done in 0..target { planner.is_settled(done) })

      if budget.left == 0 { break }
      if not planner.is_settled(target) {
        planner.take_turn(target, scale, edit completer, edit budget, is_possible)
      }
    }

    scale = scale.saturating_mul(2)
  }

  planner
}

// Makes the searches that guides.stet describes, until one of them has an answer.
//
// `scale` is the turn's length, as a multiple of a first turn's. Lengths can saturate without harm,
// since each is cut to the steps that are left.
fn Planner.take_turn(
  edit self,
  target: Size,
  scale: Scale,
  edit completer: Completer,
  edit budget: Budget,
  is_possible: fn([Bool]) -> Bool,
) {
  require target < @is_pairless.size == completer.condition_count and budget.left > 0
  proved require not @is_settled(target) and completer.agrees_with(is_possible)
  claim @follows(old self) and completer.agrees_with(is_possible)
  claim is_charged(old budget, budget) and budget.left < old budget.left
  claim if (old self).keeps_to_function(is_possible) { @keeps_to_function(is_possible) }
  claim @is_usual_from(old @record.cases.size, is_possible)

  // This is enough for any rule with no repeats and nothing impossible, apart from usual values.
  first_turn = 2 * @record.diagram.condition_count + 3
  for at, next in @guides.tries(scale) {
    // Each search keeps what the turn claims. The prover can find these for itself, but slowly.
    invariant @follows(old self) and completer.agrees_with(is_possible)
    invariant is_charged(old budget, budget) and (at == 0 or budget.left < old budget.left)
    invariant if (old self).keeps_to_function(is_possible) { @keeps_to_function(is_possible) }
    invariant @is_usual_from(old @record.cases.size, is_possible)
    invariant not @is_settled(target) and budget.left > 0

    guide = @guides.choose(next.kind, target)
    found = budget.with_turn(
      first_turn.saturating_mul(next.scale),
      turn => @seek_pair_with_function(target, guide, edit completer, edit turn, is_possible),
    )
    if @is_settled(target) or budget.left == 0 { return }
    if found is some(pair) {
      @guides.add_route(@record.diagram, target, pair)
      return
    }
  }
}

// Records the target's answer, unless the budget runs out. Returns any pair that was found, even
// if there weren't the steps to add it.
fn Planner.seek_pair_with_function(
  edit self,
  target: Size,
  guide: [Bool],
  edit completer: Completer,
  edit budget: Budget,
  is_possible: fn([Bool]) -> Bool,
) -> Found? {
  require target < guide.size, guide.size == @is_pairless.size == completer.condition_count
  require budget.left > 0
  proved require not @is_settled(target) and completer.agrees_with(is_possible)
  claim @follows(old self) and completer.agrees_with(is_possible)
  claim is_charged(old budget, budget) and budget.left < old budget.left
  claim if (old self).keeps_to_function(is_possible) { @keeps_to_function(is_possible) }
  claim @is_usual_from(old @record.cases.size, is_possible)
  claim if result is some(pair) { is_found(@record.diagram, target, pair) }

  found = find_pair(
    @record.diagram,
    target,
    guide,
    edit completer,
    edit budget,
    is_possible,
  ) catch _ {
    return none
  }

  @settle(
    target,
    found,
    (aim, case) => approach_with_function(aim, edit case, edit budget, is_possible),
  ) catch _ {}
  found
}

// The function accepts every case, and a condition is only called pairless if it is.
pub spec fn Planner.keeps_to_function(self, is_possible: fn([Bool]) -> Bool) -> Bool {
  (every case in @record.cases { accepts_values(is_possible, case) })
    and every target, is_pairless in @is_pairless {
      if is_pairless { has_no_accepted_pair(@record.diagram, target, is_possible) }
    }
}

pub spec fn Planner.is_usual(self, case: [Bool], is_possible: fn([Bool]) -> Bool) -> Bool {
  is_ideal_if_possible(aims(@record.diagram, @usual, case), case, is_possible)
}

pub spec fn Planner.is_usual_from(self, first: Int, is_possible: fn([Bool]) -> Bool) -> Bool {
  every at, case in @record.cases { at < first or @is_usual(case, is_possible) }
}
