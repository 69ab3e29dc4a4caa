// Gives the conditions that a case skips their usual values, as far as the case stays possible.
//
// A case's *aim* has the value of each condition that it evaluates, and the usual value, if there
// is one, of each that it skips. Changing skipped conditions can't spoil a pair.

import ./budget { Budget, OutOfSteps }
import ./circuit { Wire }
import ./completion { ask, try_flips }
import ./diagram { Diagram }
import ./setting { Setting }

pub fn aim_of(diagram: Diagram, usual: [Bool?], values: [Bool]) -> List<Bool?> {
  require usual.size == values.size == diagram.condition_count

  seen = diagram.trace(values).seen
  List.filled_by(values.size, at => seen[at] else usual[at])
}

// Returns the case that meets the whole aim, and has these values where there's none.
fn ideal(aim: [Bool?], values: [Bool]) -> List<Bool> {
  require aim.size == values.size

  List.filled_by(values.size, at => aim[at] else values[at])
}

// A function can only be asked about one case at a time, so it takes 2^n calls to rule out a usual
// value if n other conditions may change. Without a limit, that could cost a pair on any budget.
const most_tries = 4_096

// Moves a possible case toward its aim, until no closer case is possible or none is found in
// `most_tries`. Each call of `is_possible` is one step.
pub fn approach(
  aim: [Bool?],
  edit values: List<Bool>,
  edit budget: Budget,
  is_possible: fn([Bool]) -> Bool,
) fails OutOfSteps {
  require aim.size == values.size

  loop {
    decreases budget.left

    wanted = ideal(aim, values)
    if wanted == values { return }

    budget.spend()
    if ask(is_possible, wanted) {
      values = wanted
      return
    }

    var tries = Budget.new(min(most_tries, budget.left))
    closer = find_closer(aim, values, edit tries, is_possible) catch _ {
      budget.pay_for(tries)

      // If it's the budget that cut the search short, a larger one might give a closer case.
      if tries.limit < most_tries { fail OutOfSteps {} }
      return
    }

    budget.pay_for(tries)
    values = closer else return
  }
}

// Returns a possible case that meets all of the aim that `values` does and more, or none if there
// isn't one. Those nearest to `values` are tried first.
fn find_closer(
  aim: [Bool?],
  values: [Bool],
  edit budget: Budget,
  is_possible: fn([Bool]) -> Bool,
) -> List<Bool>? fails OutOfSteps {
  require aim.size == values.size

  open = List<Size>.filled_by(values.size, at => at).filter(at => aim[at] != values[at])
  for count in 0..open.size {
    for missed in open {
      if aim[missed] is none { continue }

      // A case that gains several usual values is only tried for the last of them.
      others = open.filter(at => at < missed or aim[at] is none)
      if count > others.size { continue }

      var closer = copy values
      closer[missed] = not values[missed]
      if try_flips(edit closer, others, count, edit budget, is_possible) { return closer }
    }
  }

  none
}

// Moves a case that the facts allow toward its aim, until they allow no closer one.
pub fn approach_with_facts<C: Key + Copy + Owned>(
  aim: [Bool?],
  edit values: List<Bool>,
  setting: Setting<C>,
  example: List<Bool>?,
  edit budget: Budget,
) fails OutOfSteps {
  require aim.size == values.size == setting.compiled.conditions.size

  while ideal(aim, values) != values {
    decreases budget.left

    values = find_closer_with_facts(aim, values, setting, example, edit budget) else return
  }
}

// Like `find_closer`. The search starts from the ideal case, so it usually gains all that it can.
fn find_closer_with_facts<C: Key + Copy + Owned>(
  aim: [Bool?],
  values: [Bool],
  setting: Setting<C>,
  example: List<Bool>?,
  edit budget: Budget,
) -> List<Bool>? fails OutOfSteps {
  require aim.size == values.size == setting.compiled.conditions.size

  var met = List<Wire>(), missed = List<Wire>()
  for at, aimed in aim {
    value = aimed else continue
    wire = Wire { variable: at, value }
    if value == values[at] { met.push(wire) } else { missed.push(wire) }
  }

  var circuit = copy setting.circuit
  gains = circuit.any_of(missed)
  guide = setting.guide(ideal(aim, values), example)
  run = try circuit.find_run(met + [gains, setting.facts_hold], guide, edit budget)
  copy run[..values.size]
}
