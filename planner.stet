// Shares one budget among the conditions, and puts the pairs that are found in the ledger.
//
// Conditions take turns, and each gets twice as many steps as on its last turn. So one that's too
// hard can't starve the others, and a larger budget only carries on from where a smaller one stops.

import ./asking { accepts_values }
import ./budget { Budget, OutOfSteps, first_turn_with_facts, is_charged, is_drawn_on, steps_taken }
import ./completion { Completer, Found }
import ./encoding { Encoding }
import ./guides { Guides }
import ./ledger { Ledger, alike_cases_gain_pair }
import ./pairing { Pairing, has_no_allowed_pair }
import ./search { find_pair, has_no_accepted_pair, is_found }
import ./setting { Setting }
import ./usual {
  aim_of, aims, approach_with_function, approach_with_facts, is_closest, is_ideal_if_possible,
}

part fact_planner

pub type Planner {
  pub readonly record: Ledger,
  pub readonly is_pairless: List<Bool>,
  pub readonly steps: Size,
  pub readonly steps_left: Size,
  // The value that each condition should have where it's skipped, if there is one.
  pub readonly usual: List<Bool?>,
  completer: Completer,
  // These get each case as it was found, so that usual values can't lead a later search astray.
  guides: Guides,
}
  where is_pairless.size == record.diagram.condition_count == completer.condition_count,
    usual.size == is_pairless.size == guides.condition_count(),
    steps_left <= steps

fn Planner.new(take record: Ledger, take usual: List<Bool?>, budget: Budget) -> Planner {
  require usual.size == record.diagram.condition_count

  count = record.diagram.condition_count
  guides = Guides.new(record.diagram, record.cases)
  Planner {
    record,
    is_pairless: List.filled(count, false),
    steps: budget.limit,
    steps_left: budget.left,
    usual,
    completer: Completer.new(count),
    guides,
  }
}

// Adds cases until every condition is settled or the steps run out.
pub fn plan_with_function(
  take record: Ledger,
  usual: [Bool?],
  steps: Size,
  is_possible: fn([Bool]) -> Bool,
) -> Planner {
  require usual.size == record.diagram.condition_count
  claim terminates
  claim before asking.ask(_, asked) { asked.size == old record.diagram.condition_count }
  claim result.is_pairless.size == old record.diagram.condition_count
  claim result.record.extends(old record) and result.steps == steps
  claim result.record.most_cases() <= (old record).most_cases()
  claim result.steps_left == steps - steps_taken()
  claim result.steps_left == 0
    or every target in 0..result.is_pairless.size { result.is_settled(target) }
  claim if every case in (old record).cases { accepts_values(is_possible, case) } {
    result.keeps_to_function(is_possible)
  }

  claim result.usual == usual and result.is_usual_from(old record.cases.size, is_possible)

  count = record.diagram.condition_count
  spec given_count = record.cases.size
  var planner = Planner.new(record, usual, Budget.new(steps)), scale = 1
  while planner.steps_left > 0 and not planner.is_all_settled() {
    decreases planner.steps_left
    invariant planner.steps_left == steps - steps_taken()
    invariant planner.is_usual_from(given_count, is_possible)

    spec before = planner
    for target in 0..count {
      invariant planner.steps_left == steps - steps_taken()
      invariant planner.is_usual_from(given_count, is_possible)
      invariant planner.steps_left < before.steps_left
        or (identical(planner, before) and every done in 0..target { planner.is_settled(done) })

      if planner.steps_left == 0 { break }
      if not planner.is_settled(target) { planner.take_turn(target, scale, is_possible) }
    }

    scale = scale.saturating_mul(2)
  }

  planner
}

// One long search can establish that there's no pair. But an early choice that's impossible can
// hold it up for good, so it's followed by short ones that start from other guides.
//
// `scale` is the turn's length, as a multiple of a first turn's. Lengths can saturate without harm,
// since each is cut to the steps that are left.
fn Planner.take_turn(edit self, target: Size, scale: Int, is_possible: fn([Bool]) -> Bool) {
  require target < @is_pairless.size and scale >= 1 and @steps_left > 0
  proved require not @is_settled(target)
  claim @follows(old self) and @steps_left < old @steps_left
  claim @steps_left == old @steps_left - steps_taken()
  claim if (old self).keeps_to_function(is_possible) { @keeps_to_function(is_possible) }
  claim @is_usual_from(old @record.cases.size, is_possible)

  // This is enough for any rule with no repeats and nothing impossible, apart from usual values.
  first_turn = 2 * @record.diagram.condition_count + 3
  first_guide = @guides.take_route(target) else @guides.reaching(target)
  @attempt(target, first_guide, first_turn.saturating_mul(scale), is_possible)

  // Known cases are the best place to look if possible ones are rare. But those that were given may
  // all lead the same wrong way, so a few more probes start afresh, as they would with no cases.
  probes = (scale - 1).isqrt()
  fresh_probes = if @guides.were_given_cases { probes.ceil_div(4) } else { 0 }
  for probe in 0..probes + fresh_probes {
    if @is_settled(target) or @guides.has_route(target) or @steps_left == 0 { return }

    guide = if probe < probes { @guides.nearby() } else { @guides.fresh() }
    @attempt(target, guide, first_turn.saturating_mul(probes), is_possible)
  }
}

fn Planner.is_all_settled(self) -> Bool {
  claim result == every target in 0..@is_pairless.size { @is_settled(target) }

  for target in 0..@is_pairless.size {
    if not @is_settled(target) { return false }
  }

  true
}

pub fn Planner.is_settled(self, target: Size) -> Bool {
  require target < @is_pairless.size

  @record.pairs[target] is not none or @is_pairless[target]
}

// Searches for at most `steps`, and records the answer if there is one.
fn Planner.attempt(
  edit self,
  target: Size,
  guide: [Bool],
  steps: Int,
  is_possible: fn([Bool]) -> Bool,
) {
  require target < @is_pairless.size == guide.size and steps > 0 and @steps_left > 0
  proved require not @is_settled(target)
  claim @follows(old self) and @steps_left < old @steps_left
  claim @steps_left == old @steps_left - steps_taken()
  claim if (old self).keeps_to_function(is_possible) { @keeps_to_function(is_possible) }
  claim @is_usual_from(old @record.cases.size, is_possible)

  var budget = Budget.new(min(steps, @steps_left))
  answer = @find_cases(target, guide, edit budget, is_possible) catch _ {
    @steps_left -= budget.limit
    return
  }

  @steps_left -= budget.spent()
  match take answer {
    some(cases) => @keep(target, cases)
    none => @is_pairless[target] = true
  }
}

// Returns the cases to add for the target, or none if it has no pair.
fn Planner.find_cases(
  edit self,
  target: Size,
  guide: [Bool],
  edit budget: Budget,
  is_possible: fn([Bool]) -> Bool,
) -> List<List<Bool>>? fails OutOfSteps {
  require target < @is_pairless.size == guide.size
  claim identical(self, Planner { ..old self, completer: @completer, guides: @guides })
  claim is_charged(old budget, budget)
  claim if succeeds { budget.left < old budget.left } else { budget.left == 0 }
  claim if (old @completer).agrees_with(is_possible) { @completer.agrees_with(is_possible) }
  claim if succeeds and result is some(cases) { @record.gains_pair(target, cases) }
  claim if succeeds and result is some(cases) {
    every case in cases { @is_usual(case, is_possible) }
  }

  claim if succeeds and (old @completer).agrees_with(is_possible) {
    match result {
      some(cases) => every case in cases { accepts_values(is_possible, case) }
      none => has_no_accepted_pair(@record.diagram, target, is_possible)
    }
  }

  found = try find_pair(@record.diagram, target, guide, edit @completer, edit budget, is_possible)
  var cases = @lacking(target, found)
  @add_guides(cases)
  if @usual.all(value => value is none) { return cases }

  // Usual values may take more steps than are left, above all in a probe. The next long search
  // then comes back for the pair.
  @add_route(target, found)

  spec lacking = cases
  spec before = budget
  for at, edit case in cases {
    invariant is_charged(old budget, budget) and budget.left <= before.left
    invariant every done in 0..at { @is_usual(cases[done], is_possible) }
    invariant cases.size == lacking.size
      and every done in 0..at { @record.diagram.runs_alike(lacking[done], cases[done]) }
    invariant every done in 0..at {
      if accepts_values(is_possible, lacking[done]) { accepts_values(is_possible, cases[done]) }
    }

    approach_with_function(@aim_for(case), edit case, edit budget, is_possible)
  }

  proof alike_cases_gain_pair(@record, target, lacking, cases)
  cases
}

fn Planner.add_guides(edit self, cases: [List<Bool>]) {
  proved require every case in cases { case.size == @is_pairless.size }

  @guides.add(@record.diagram, cases)
}

fn Planner.add_route(edit self, target: Size, found: Found) {
  proved require found.when_true.size == found.when_false.size == @is_pairless.size

  @guides.add_route(@record.diagram, target, found)
}

fn Planner.aim_for(self, case: [Bool]) -> List<Bool?> {
  proved require case.size == @usual.size
  claim result.size == case.size

  aim_of(@record.diagram, @usual, case)
}

// Returns only one of the two cases, if the ledger already has a partner for it.
fn Planner.lacking(self, target: Size, take found: Found) -> List<List<Bool>> {
  require target < @is_pairless.size
  proved require is_found(@record.diagram, target, found)
  claim @record.gains_pair(target, result)
  claim every case in result { case == old found.when_true or case == old found.when_false }

  if @record.has_partner(found.when_false, target) { return [found.when_false] }
  if @record.has_partner(found.when_true, target) { return [found.when_true] }
  [found.when_true, found.when_false]
}

fn Planner.keep(edit self, target: Size, take cases: List<List<Bool>>) {
  require target < @is_pairless.size
  proved require @record.pairs[target] is none and @record.gains_pair(target, cases)
  claim @record.diagram == old @record.diagram and @record.cases == old @record.cases + old cases
  claim @record.pairs[target] is not none and @record.most_cases() <= (old @record).most_cases()

  for case in take cases { @record.add(case) }
}

// The function accepts every case, and a condition is only called pairless if it is.
pub spec fn Planner.keeps_to_function(self, is_possible: fn([Bool]) -> Bool) -> Bool {
  @completer.agrees_with(is_possible)
    and (every case in @record.cases { accepts_values(is_possible, case) })
    and every target, is_pairless in @is_pairless {
      if is_pairless { has_no_accepted_pair(@record.diagram, target, is_possible) }
    }
}

pub spec fn Planner.is_usual(self, case: [Bool], is_possible: fn([Bool]) -> Bool) -> Bool {
  is_ideal_if_possible(aims(@record.diagram, @usual, case), case, is_possible)
}

pub spec fn Planner.is_usual_from(self, first: Int, is_possible: fn([Bool]) -> Bool) -> Bool {
  every at, case in @record.cases { at < first or @is_usual(case, is_possible) }
}

// Since `earlier`, no case or answer has been lost, no more than two cases have been added for each
// new pair, and no steps have been gained.
spec fn Planner.follows(self, earlier: Planner) -> Bool {
  @record.extends(earlier.record)
    and @record.most_cases() <= earlier.record.most_cases()
    and @usual == earlier.usual
    and @steps == earlier.steps
    and @steps_left <= earlier.steps_left
    and every target in 0..@is_pairless.size {
      @is_settled(target) or not earlier.is_settled(target)
    }
}
