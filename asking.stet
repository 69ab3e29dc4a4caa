// Asks the caller's function about a case, or about those that are a few flips away from it. Every
// question that costs a step goes through here.

import ./budget { Budget, OutOfSteps, is_charged }

// Whether the function says that these values are possible. Claims ask through this, so that they
// also cover a function that panics on some cases.
pub spec fn accepts_values(is_possible: fn([Bool]) -> Bool, values: [Bool]) -> Bool {
  ask(is_possible, values) returns _ and ask(is_possible, values)
}

// A claim can only say that a call returns if it's a call of a named function.
pub fn ask(is_possible: fn([Bool]) -> Bool, values: [Bool]) -> Bool { is_possible(values) }

// Tries each way to flip exactly `count` of the free conditions. It stops at the first possible
// case, and leaves that in `values`. If there's none, it puts the values back.
internal fn try_flips(
  edit values: List<Bool>,
  free: [Size],
  count: Size,
  edit budget: Budget,
  is_possible: fn([Bool]) -> Bool,
) -> Bool fails OutOfSteps {
  require every condition in free { condition < values.size }
  proved require are_positions(free, values.size) and count <= free.size
  decreases count
  claim before ask(_, asked) { asked.size == old values.size }
  claim is_charged(old budget, budget) and (succeeds or budget.left == 0)
  claim if succeeds and result { differs_within(free, old values, values) }
  claim if succeeds and result { accepts_values(is_possible, values) }
  claim if succeeds and not result { values == old values }
  claim if succeeds and not result {
    every other: List<Bool> {
      if differs_within(free, values, other) and distance(free, values, other) == count {
        not accepts_values(is_possible, other)
      }
    }
  }

  if count == 0 {
    budget.spend()
    return ask(is_possible, values)
  }

  for last in count - 1..free.size {
    // Every choice of flips that all come before `last` has been tried.
    invariant every other: List<Bool> {
      if differs_within(free[..last], values, other)
          and distance(free[..last], values, other) == count {
        not accepts_values(is_possible, other)
      }
    }

    condition = free[last]
    values[condition] = not values[condition]

    // allow(deep-input): a count comes after every smaller one, which takes about 2^count steps.
    if try_flips(edit values, free[..last], count - 1, edit budget, is_possible) { return true }
    values[condition] = not values[condition]
  }

  false
}

// Whether these are different positions below `size`, in rising order.
pub spec fn are_positions(free: [Size], size: Int) -> Bool {
  every at, position in free {
    position < size and every earlier in 0..at { free[earlier] < position }
  }
}

pub spec fn differs_within(free: [Size], one: [Bool], other: [Bool]) -> Bool {
  other.size == one.size and every at, value in one { value == other[at] or free.has(at) }
}

pub spec fn distance(free: [Size], one: [Bool], other: [Bool]) -> Int {
  free.count(at => one.get(at) != other.get(at))
}
