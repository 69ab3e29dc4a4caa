// Gives values to the conditions that an evaluation skipped, so that the whole case is possible.

import ./budget { Budget, OutOfSteps }

// Returns a possible case that has the values in `seen`, or none if there isn't one. Those nearest
// to `guide` are tried first, since a small change to a possible case is often possible too. Each
// call of `is_possible` is one step.
pub fn complete(
  seen: [Bool?],
  guide: [Bool],
  edit budget: Budget,
  is_possible: fn([Bool]) -> Bool,
) -> List<Bool>? fails OutOfSteps {
  var values = List<Bool>(), skipped = List<Size>()
  for condition, value in seen {
    values.push(value else guide[condition])
    if value is none { skipped.push(condition) }
  }

  for count in 0..skipped.size + 1 {
    if try_flips(edit values, skipped, count, edit budget, is_possible) { return values }
  }

  none
}

// Tries each way to flip exactly `count` of the free conditions. It stops at the first possible
// case, and leaves that in `values`. If there's none, it puts the values back.
fn try_flips(
  edit values: List<Bool>,
  free: [Size],
  count: Size,
  edit budget: Budget,
  is_possible: fn([Bool]) -> Bool,
) -> Bool fails OutOfSteps {
  if count == 0 {
    budget.spend()
    return is_possible(values)
  }

  for last in count - 1..free.size {
    condition = free[last]
    values[condition] = not values[condition]
    if try_flips(edit values, free[..last], count - 1, edit budget, is_possible) { return true }
    values[condition] = not values[condition]
  }

  false
}
