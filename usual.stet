// Gives the conditions that a case skips their usual values, as far as the case stays possible.
//
// A case's *aim* has the value of each condition that it evaluates, and the usual value, if there
// is one, of each that it skips. Changing skipped conditions can't spoil a pair.

import ./asking { accepts_values, are_positions, ask, try_flips }
import ./budget { Budget, OutOfSteps, is_charged, is_drawn_on }
import ./circuit { Wire, all_hold }
import ./compiler { numbered }
import ./diagram { Diagram, same_reads_same_route }
import ./encoding { Encoding, run_is_of_case }
import ./facts { Fact, all_are_true }
import ./hints { follow_from, hints_from }
import ./rules { Case }
import ./wiring { first_values_are_carried }

pub fn aim_of(diagram: Diagram, usual: [Bool?], values: [Bool]) -> List<Bool?> {
  require usual.size == values.size == diagram.condition_count
  claim result.size == values.size
  claim every other: List<Bool> {
    if is_as_close(result, other, values) {
      diagram.runs_alike(values, other) and result == aims(diagram, usual, other)
    }
  }

  seen = diagram.trace(values).seen
  aim = List.filled_by(values.size, at => seen[at] else usual[at])
  prove every other: List<Bool> {
    if is_as_close(aim, other, values) { diagram.runs_alike(values, other) }
  } by {
    same_reads_same_route(diagram.branches, diagram.entry, values, other)
  }

  aim
}

// Returns the case that meets the whole aim, and has these values where there's none.
fn ideal(aim: [Bool?], values: [Bool]) -> List<Bool> {
  require aim.size == values.size

  List.filled_by(values.size, at => aim[at] else values[at])
}

// A function can only be asked about one case at a time, so it takes 2^n calls to rule out a usual
// value if n other conditions may change. Without a limit, that could cost a pair on any budget.
const most_tries = 4_096

// Moves a possible case toward its aim, until no closer case is possible or none is found in
// `most_tries`. Each call of `is_possible` is one step.
pub fn approach_with_function(
  aim: [Bool?],
  edit values: List<Bool>,
  edit budget: Budget,
  is_possible: fn([Bool]) -> Bool,
) fails OutOfSteps {
  require aim.size == values.size
  claim terminates
  claim before ask(_, asked) { asked.size == aim.size }
  claim is_charged(old budget, budget) and (succeeds or budget.left == 0)
  claim is_as_close(aim, values, old values)
  claim if accepts_values(is_possible, old values) { accepts_values(is_possible, values) }
  claim if succeeds { is_ideal_if_possible(aim, values, is_possible) }

  loop {
    decreases budget.left

    wanted = ideal(aim, values)
    if wanted == values { return }

    budget.spend()
    if ask(is_possible, wanted) {
      values = wanted
      return
    }

    // If it's the budget that cuts the search short, a larger one might give a closer case.
    is_short = budget.left < most_tries
    closer = budget.with_turn(
      most_tries,
      turn => find_closer_with_function(aim, values, edit turn, is_possible),
    ) catch _ {
      if is_short { fail OutOfSteps {} }
      return
    }

    values = closer else return
  }
}

// Returns a possible case that meets all of the aim that `values` does and more, or none if there
// isn't one. Cases nearest to `values` are tried first.
fn find_closer_with_function(
  aim: [Bool?],
  values: [Bool],
  edit budget: Budget,
  is_possible: fn([Bool]) -> Bool,
) -> List<Bool>? fails OutOfSteps {
  require aim.size == values.size
  claim before ask(_, asked) { asked.size == aim.size }
  claim is_charged(old budget, budget) and (succeeds or budget.left == 0)
  claim if succeeds and result is some(closer) {
    is_as_close(aim, closer, values) and accepts_values(is_possible, closer)
  }

  open = open_before(values.size, aim, values)
  for count in 0..open.size {
    invariant is_charged(old budget, budget)

    for missed in open {
      if aim[missed] is none { continue }

      // A case that gains several usual values is only tried for the last of them.
      others = open_before(missed, aim, values)
      if count > others.size { continue }

      var closer = copy values
      closer[missed] = not values[missed]
      if try_flips(edit closer, others, count, edit budget, is_possible) { return closer }
    }
  }

  none
}

// Returns the conditions that have no aim, and those before `end` that miss theirs.
fn open_before(end: Size, aim: [Bool?], values: [Bool]) -> List<Size> {
  require aim.size == values.size
  claim are_positions(result, values.size)
  claim every at in result { at < values.size and aim[at] != values[at] }

  var open = List<Size>()
  for at, aimed in aim {
    if aimed is none or (at < end and aimed != values[at]) { open.push(at) }
  }

  open
}

// Hints make each search slower, so they're only used if a try of this length isn't enough.
const steps_without_hints = 64

// Moves a case that the facts allow toward its aim, until they allow no closer one.
pub fn approach_with_facts<C: Key + Copy + Owned>(
  aim: [Bool?],
  edit values: List<Bool>,
  encoding: Encoding<C>,
  example: List<Bool>?,
  edit budget: Budget,
) fails OutOfSteps {
  require aim.size == values.size == encoding.compiled.conditions.size
  claim terminates
  claim is_drawn_on(old budget, budget) and (succeeds or budget.left == 0)
  claim is_as_close(aim, values, old values)
  claim if encoding.facts_allow(old values) { encoding.facts_allow(values) }
  claim if succeeds { is_closest(aim, values, encoding) }

  budget.with_turn(
    steps_without_hints,
    turn => approach_with_hints(aim, edit values, encoding, [], example, edit turn),
  ) catch _ {
    if budget.left == 0 { fail OutOfSteps {} }
    hints = hints_from(encoding.facts)
    approach_with_hints(aim, edit values, encoding, hints, example, edit budget)
  }
}

fn approach_with_hints<C: Key + Copy + Owned>(
  aim: [Bool?],
  edit values: List<Bool>,
  encoding: Encoding<C>,
  hints: [Fact<C>],
  example: List<Bool>?,
  edit budget: Budget,
) fails OutOfSteps {
  require aim.size == values.size == encoding.compiled.conditions.size
  proved require follow_from(hints, encoding.facts)
  claim terminates
  claim is_drawn_on(old budget, budget) and (succeeds or budget.left == 0)
  claim is_as_close(aim, values, old values)
  claim if encoding.facts_allow(old values) { encoding.facts_allow(values) }
  claim if succeeds { is_closest(aim, values, encoding) }

  while ideal(aim, values) != values {
    decreases budget.left
    invariant is_drawn_on(old budget, budget) and is_as_close(aim, values, old values)
    invariant if encoding.facts_allow(old values) { encoding.facts_allow(values) }

    values = find_closer_with_facts(aim, values, encoding, hints, example, edit budget) else return
  }
}

// Like `find_closer_with_function`. The search starts from the ideal case, so it usually gains all
// that it can.
fn find_closer_with_facts<C: Key + Copy + Owned>(
  aim: [Bool?],
  values: [Bool],
  encoding: Encoding<C>,
  hints: [Fact<C>],
  example: List<Bool>?,
  edit budget: Budget,
) -> List<Bool>? fails OutOfSteps {
  require aim.size == values.size == encoding.compiled.conditions.size
  proved require follow_from(hints, encoding.facts)
  claim is_drawn_on(old budget, budget)
  claim if succeeds { budget.left < old budget.left } else { budget.left == 0 }
  claim if succeeds and result is some(closer) {
    is_as_close(aim, closer, values) and encoding.facts_allow(closer)
  }

  claim if succeeds and result is none { is_closest(aim, values, encoding) }

  var wanted: List<Wire> = [encoding.facts_hold], missed = List<Wire>()
  for at, aimed in aim {
    invariant encoding.circuit.has_all(wanted) and encoding.circuit.has_all(missed)
    invariant every run: List<Bool> {
      all_hold(wanted, run)
        == (encoding.facts_hold.holds(run) and every done in 0..at {
          aim[done] != values[done] or (run.get(done) == true) == values[done]
        })
    }

    invariant every run: List<Bool> {
      every done in 0..at {
        if aim[done] == (run.get(done) == true) and aim[done] != values[done] {
          any wire in missed { wire.holds(run) }
        }
      }
    }

    value = aimed else continue
    wire = Wire { variable: at, value }
    if value == values[at] { wanted.push(wire) } else { missed.push(wire) }
  }

  var circuit = copy encoding.circuit
  wanted.push(circuit.any_of(missed))
  wanted.push(encoding.inputs().add_facts(edit circuit, hints))
  run = circuit.find_run(wanted, encoding.guide(ideal(aim, values), example), edit budget) else {
    prove every whole: Case<C> {
      if all_are_true(encoding.facts, whole) {
        not is_closer(aim, numbered(encoding.compiled.conditions, whole), values)
      }
    } by {
      spec other = encoding.run_on(circuit, whole)
      first_values_are_carried(encoding.inputs(), encoding.compiled.conditions, other, whole)
      prove not all_hold(wanted, other)
    }

    return none
  }

  proof run_is_of_case(encoding, run)
  copy run[..values.size]
}

// Whether `other` meets all of the aim that `values` does.
pub spec fn is_as_close(aim: [Bool?], other: [Bool], values: [Bool]) -> Bool {
  aim.size == other.size == values.size
    and every at, aimed in aim { aimed != values[at] or aimed == other[at] }
}

// Whether `other` meets all of the aim that `values` does, and more.
pub spec fn is_closer(aim: [Bool?], other: [Bool], values: [Bool]) -> Bool {
  is_as_close(aim, other, values)
    and any at, aimed in aim { aimed == other[at] and aimed != values[at] }
}

pub spec fn aims(diagram: Diagram, usual: [Bool?], values: [Bool]) -> [Bool?] {
  range_list(0, values.size).map(at => if diagram.evaluates(values, at) {
    values.get(at)
  } else if at < usual.size {
    usual[at]
  } else {
    none
  })
}

// The case meets its whole aim, unless making it do so would make it impossible.
pub spec fn is_ideal_if_possible(
  aim: [Bool?],
  values: [Bool],
  is_possible: fn([Bool]) -> Bool,
) -> Bool {
  aim.size == values.size and every other: List<Bool> {
    if other.size == values.size
        and (every at, aimed in aim { other[at] == (aimed else values[at]) }) {
      other == values or not accepts_values(is_possible, other)
    }
  }
}

// The facts allow no closer case.
pub spec fn is_closest<C: Key + Copy + Owned>(
  aim: [Bool?],
  values: [Bool],
  encoding: Encoding<C>,
) -> Bool {
  every whole: Case<C> {
    if all_are_true(encoding.facts, whole) {
      not is_closer(aim, numbered(encoding.compiled.conditions, whole), values)
    }
  }
}
