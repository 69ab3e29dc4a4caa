// Gives values to the conditions that an evaluation skipped, so that the whole case is possible.

import ./asking { accepts_values, are_positions, distance, try_flips }
import ./budget { Budget, OutOfSteps, fits_in_cache, is_cache_full, is_charged }

pub data Found { when_true: List<Bool>, when_false: List<Bool> }

// Remembers each answer, since the same evaluation comes up for many partners and many conditions,
// and it takes 2^n calls to rule out one that skips n conditions.
pub type Completer { pub readonly condition_count: Size, answers: Map<List<Bool?>, List<Bool>?> }
  claim every seen, answer in @answers {
    seen.size == @condition_count and keeps_seen(seen, answer)
  }
  claim fits_in_cache(@answers.size, @condition_count)

pub fn Completer.new(condition_count: Size) -> Completer {
  claim result.condition_count == condition_count and result.is_empty()

  Completer { condition_count, answers: Map() }
}

// Returns none unless both can be completed. Each is completed by itself, since a condition that
// one of them skipped needn't match the other.
pub fn Completer.complete_both(
  edit self,
  true_seen: [Bool?],
  false_seen: [Bool?],
  guide: [Bool],
  edit budget: Budget,
  is_possible: fn([Bool]) -> Bool,
) -> Found? fails OutOfSteps {
  require true_seen.size == false_seen.size == guide.size == @condition_count
  claim is_charged(old budget, budget) and (succeeds or budget.left == 0)
  claim if (old self).agrees_with(is_possible) { @agrees_with(is_possible) }
  claim if succeeds and result is some(found) {
    fits(true_seen, found.when_true) and fits(false_seen, found.when_false)
  }

  claim if succeeds and (old self).agrees_with(is_possible) {
    match result {
      some(found) => is_answer(true_seen, found.when_true, is_possible)
        and is_answer(false_seen, found.when_false, is_possible)
      none => is_ruled_out(true_seen, is_possible) or is_ruled_out(false_seen, is_possible)
    }
  }

  // Whichever is cheaper to rule out goes first.
  if @gaps_to_search(false_seen) < @gaps_to_search(true_seen) {
    when_false = try @answer(false_seen, guide, edit budget, is_possible)
    Found { when_true: try @answer(true_seen, guide, edit budget, is_possible), when_false }
  } else {
    when_true = try @answer(true_seen, guide, edit budget, is_possible)
    Found { when_true, when_false: try @answer(false_seen, guide, edit budget, is_possible) }
  }
}

fn Completer.gaps_to_search(self, seen: [Bool?]) -> Size {
  if @answers.has(seen) { 0 } else { seen.count(value => value is none) }
}

fn Completer.answer(
  edit self,
  seen: [Bool?],
  guide: [Bool],
  edit budget: Budget,
  is_possible: fn([Bool]) -> Bool,
) -> List<Bool>? fails OutOfSteps {
  require seen.size == guide.size == @condition_count
  claim is_charged(old budget, budget) and (succeeds or budget.left == 0)
  claim if (old self).agrees_with(is_possible) { @agrees_with(is_possible) }
  claim if succeeds { keeps_seen(seen, result) }
  claim if succeeds and (old self).agrees_with(is_possible) { is_answer(seen, result, is_possible) }

  if @answers.get(seen) is some(known) { return known }

  answer = complete(seen, guide, edit budget, is_possible)
  if is_cache_full(@answers.size, @condition_count) { @answers.clear() }
  @answers[seen] = answer
  answer
}

// Returns a possible case that has the values in `seen`, or none if there isn't one. Those nearest
// to `guide` are tried first, since a small change to a possible case is often possible too. Each
// call of `is_possible` is one step.
fn complete(
  seen: [Bool?],
  guide: [Bool],
  edit budget: Budget,
  is_possible: fn([Bool]) -> Bool,
) -> List<Bool>? fails OutOfSteps {
  require seen.size == guide.size
  claim is_charged(old budget, budget) and (succeeds or budget.left == 0)
  claim if succeeds { is_answer(seen, result, is_possible) }

  var values = List<Bool>(), skipped = List<Size>()
  for condition, value in seen {
    invariant fits(seen[..condition], values) and are_positions(skipped, condition)
    invariant every done in 0..condition { skipped.has(done) == (seen[done] is none) }

    values.push(value else guide[condition])
    if value is none { skipped.push(condition) }
  }

  spec start = values
  for count in 0..skipped.size + 1 {
    invariant values == start and is_charged(old budget, budget)
    invariant every other: List<Bool> {
      if fits(seen, other) and distance(skipped, start, other) < count {
        not accepts_values(is_possible, other)
      }
    }

    if try_flips(edit values, skipped, count, edit budget, is_possible) { return values }
  }

  none
}

// Whether a case has all the values in `seen`.
pub spec fn fits(seen: [Bool?], values: [Bool]) -> Bool {
  values.size == seen.size and every at, value in seen { value is none or value == values[at] }
}

spec fn keeps_seen(seen: [Bool?], answer: List<Bool>?) -> Bool {
  if answer is some(values) { fits(seen, values) }
}

pub spec fn is_ruled_out(seen: [Bool?], is_possible: fn([Bool]) -> Bool) -> Bool {
  every values: List<Bool> {
    if fits(seen, values) { not accepts_values(is_possible, values) }
  }
}

pub spec fn is_answer(seen: [Bool?], answer: List<Bool>?, is_possible: fn([Bool]) -> Bool) -> Bool {
  match answer {
    some(values) => fits(seen, values) and accepts_values(is_possible, values)
    none => is_ruled_out(seen, is_possible)
  }
}

pub spec fn Completer.is_empty(self) -> Bool { @answers.size == 0 }

pub spec fn Completer.agrees_with(self, is_possible: fn([Bool]) -> Bool) -> Bool {
  every seen, answer in @answers { is_answer(seen, answer, is_possible) }
}
