// Gives values to the conditions that an evaluation skipped, so that the whole case is possible.

import ./budget { Budget, OutOfSteps, is_cache_full }

pub data Found { when_true: List<Bool>, when_false: List<Bool> }

// Remembers each answer, since the same evaluation comes up for many partners and many conditions,
// and it takes 2^n calls to rule out one that skips n conditions.
pub type Completer { answers: Map<List<Bool?>, List<Bool>?> }

pub fn Completer.new() -> Completer { Completer { answers: Map() } }

// Returns none unless both can be completed. Each is completed by itself, since a condition that
// one of them skipped needn't match the other.
pub fn Completer.complete_both(
  edit self,
  true_seen: [Bool?],
  false_seen: [Bool?],
  guide: [Bool],
  edit budget: Budget,
  is_possible: fn([Bool]) -> Bool,
) -> Found? fails OutOfSteps {
  // Whichever is cheaper to rule out goes first.
  if @gaps_to_search(false_seen) < @gaps_to_search(true_seen) {
    when_false = try @answer(false_seen, guide, edit budget, is_possible)
    Found { when_true: try @answer(true_seen, guide, edit budget, is_possible), when_false }
  } else {
    when_true = try @answer(true_seen, guide, edit budget, is_possible)
    Found { when_true, when_false: try @answer(false_seen, guide, edit budget, is_possible) }
  }
}

fn Completer.gaps_to_search(self, seen: [Bool?]) -> Size {
  if @answers.has(seen) { 0 } else { seen.count(value => value is none) }
}

fn Completer.answer(
  edit self,
  seen: [Bool?],
  guide: [Bool],
  edit budget: Budget,
  is_possible: fn([Bool]) -> Bool,
) -> List<Bool>? fails OutOfSteps {
  if @answers.get(seen) is some(known) { return known }

  answer = complete(seen, guide, edit budget, is_possible)
  if is_cache_full(@answers.size, seen.size) { @answers.clear() }
  @answers[seen] = answer
  answer
}

// Returns a possible case that has the values in `seen`, or none if there isn't one. Those nearest
// to `guide` are tried first, since a small change to a possible case is often possible too. Each
// call of `is_possible` is one step.
fn complete(
  seen: [Bool?],
  guide: [Bool],
  edit budget: Budget,
  is_possible: fn([Bool]) -> Bool,
) -> List<Bool>? fails OutOfSteps {
  var values = List<Bool>(), skipped = List<Size>()
  for condition, value in seen {
    values.push(value else guide[condition])
    if value is none { skipped.push(condition) }
  }

  for count in 0..skipped.size + 1 {
    if try_flips(edit values, skipped, count, edit budget, is_possible) { return values }
  }

  none
}

// Tries each way to flip exactly `count` of the free conditions. It stops at the first possible
// case, and leaves that in `values`. If there's none, it puts the values back.
fn try_flips(
  edit values: List<Bool>,
  free: [Size],
  count: Size,
  edit budget: Budget,
  is_possible: fn([Bool]) -> Bool,
) -> Bool fails OutOfSteps {
  if count == 0 {
    budget.spend()
    return is_possible(values)
  }

  for last in count - 1..free.size {
    condition = free[last]
    values[condition] = not values[condition]
    if try_flips(edit values, free[..last], count - 1, edit budget, is_possible) { return true }
    values[condition] = not values[condition]
  }

  false
}
