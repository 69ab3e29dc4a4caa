// Gives the conditions that a case skips their usual values, as far as the case stays possible.
//
// A case's *aim* has the value of each condition that it evaluates, and the usual value, if there
// is one, of each that it skips. Changing skipped conditions can't spoil a pair.

import ./budget { Budget, OutOfSteps }
import ./completion { ask }
import ./diagram { Diagram }

pub fn aim_of(diagram: Diagram, usual: [Bool?], values: [Bool]) -> List<Bool?> {
  require usual.size == values.size == diagram.condition_count

  seen = diagram.trace(values).seen
  List.filled_by(values.size, at => seen[at] else usual[at])
}

// Returns the case that meets the whole aim, and has these values where there's none.
fn ideal(aim: [Bool?], values: [Bool]) -> List<Bool> {
  require aim.size == values.size

  List.filled_by(values.size, at => aim[at] else values[at])
}

// Moves a possible case toward its aim. Each call of `is_possible` is one step.
pub fn approach(
  aim: [Bool?],
  edit values: List<Bool>,
  edit budget: Budget,
  is_possible: fn([Bool]) -> Bool,
) fails OutOfSteps {
  require aim.size == values.size

  wanted = ideal(aim, values)
  if wanted == values { return }

  budget.spend()
  if ask(is_possible, wanted) { values = wanted }
}
