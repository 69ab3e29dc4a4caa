// Searches for a pair for one condition, among the cases that the facts allow.
//
// The definition of a pair is built as a circuit over two cases. Each has its own inputs for the
// outside conditions too, so the two needn't agree on those.

import ./budget { Budget, OutOfSteps, is_drawn_on }
import ./circuit { Circuit, Wire, all_hold, input }
import ./compiler { numbered }
import ./completion { Found }
import ./diagram { Diagram }
import ./encoding { Encoding }
import ./facts { all_are_true }
import ./rules { Case }
import ./wiring { Inputs, Traced, first_values_are_carried }

part proofs/pairing

// The inputs of the case in which the target is true come first, and then the other's.
pub type Pairing {
  circuit: Circuit,
  // Both cases are possible, and their outcomes differ.
  differs: Wire,
  // For each of the rule's conditions, whether it's evaluated in both and goes from true to false.
  falls: List<Wire>,
  // The same, from false to true.
  rises: List<Wire>,
} where falls.size == rises.size
  claim @differs.variable < @circuit.size()
    and @circuit.has_all(@falls)
    and @circuit.has_all(@rises)

pub fn Pairing.new<C: Key + Copy + Owned>(encoding: Encoding<C>) -> Pairing {
  claim result.is_for(encoding)

  width = encoding.conditions.size
  var circuit = Circuit.new(2 * width)
  yes = add_side(edit circuit, encoding, 0)
  no = add_side(edit circuit, encoding, width)
  outcomes_differ = circuit.differ(yes.outcome, no.outcome)
  differs = circuit.all_of([yes.is_possible, no.is_possible, outcomes_differ])

  spec sides = circuit
  var falls = List<Wire>(), rises = List<Wire>()
  for number in 0..encoding.compiled.conditions.size {
    invariant circuit.extends(sides) and falls.size == rises.size == number
    invariant circuit.has_all(falls) and circuit.has_all(rises)
    invariant every values: List<Bool> {
      if circuit.fits(values) {
        every done in 0..number {
          falls[done].holds(values)
              == (yes.has(done, true, 0, values) and no.has(done, false, width, values))
            and rises[done].holds(values)
              == (yes.has(done, false, 0, values) and no.has(done, true, width, values))
        }
      }
    }

    in_both = circuit.all_of([yes.evaluated[number], no.evaluated[number]])
    (before, after) = (input(number), input(width + number))
    falls.push(circuit.all_of([in_both, before, after.negated()]))
    rises.push(circuit.all_of([in_both, before.negated(), after]))
  }

  Pairing { circuit, differs, falls, rises }
}

// The wires that describe one of the two cases.
type Side { is_possible: Wire, outcome: Wire, evaluated: List<Wire> }

fn add_side<C: Key + Copy + Owned>(
  edit circuit: Circuit,
  encoding: Encoding<C>,
  first: Size,
) -> Side {
  require first <= circuit.input_count - encoding.conditions.size
  claim circuit.extends(old circuit) and result.evaluated.size == encoding.conditions.size
  claim max(result.is_possible.variable, result.outcome.variable) < circuit.size()
  claim circuit.has_all(result.evaluated)
  claim every values: List<Bool> {
    every case: Case<C> {
      if Inputs { conditions: encoding.conditions, first }.is_run(circuit, values, case) {
        result.describes(encoding, first, values, case)
      }
    }
  }

  inputs = Inputs { conditions: encoding.conditions, first }
  is_possible = inputs.add_facts(edit circuit, encoding.facts)
  Traced { outcome, evaluated } = inputs.add_traced(edit circuit, encoding.rule)
  Side { is_possible, outcome, evaluated }
}

// Returns a pair, or none if the target has none. Both cases start from the guide.
pub fn Pairing.find<C: Key + Copy + Owned>(
  self,
  encoding: Encoding<C>,
  target: Size,
  guide: [Bool],
  edit budget: Budget,
) -> Found? fails OutOfSteps {
  require target < encoding.compiled.conditions.size and guide.size == encoding.conditions.size
  require @has_sizes_for(encoding)
  claim is_drawn_on(old budget, budget)
  claim if succeeds { budget.left < old budget.left } else { budget.left == 0 }
  claim if succeeds and @is_for(encoding) {
    match result {
      some(found) => is_allowed_pair(encoding, target, found.when_true, found.when_false)
      none => has_no_allowed_pair(encoding, target)
    }
  }

  wanted = @wanted(target)
  run = @circuit.find_run(wanted, guide + guide, edit budget) else {
    prove if @is_for(encoding) { has_no_allowed_pair(encoding, target) } by {
      no_run_means_no_pair(self, encoding, target)
    }

    return none
  }

  (count, width) = (@falls.size, guide.size)
  prove if @is_for(encoding) {
    is_allowed_pair(encoding, target, run[..count], run[width..width + count])
  } by {
    run_is_pair(self, encoding, target, run)
  }

  Found { when_true: copy run[..count], when_false: copy run[width..width + count] }
}

// The outcomes differ and the target falls, and nothing else falls or rises.
fn Pairing.wanted(self, target: Size) -> List<Wire> {
  require target < @falls.size
  claim @circuit.has_all(result)
  claim every values: List<Bool> { all_hold(result, values) == @shows(target, values) }

  var wanted: List<Wire> = [@differs, @falls[target]]
  for number in 0..@falls.size {
    if number != target {
      wanted.extend([@falls[number].negated(), @rises[number].negated()])
    }
  }

  wanted
}

pub fn Pairing.has_sizes_for<C: Key + Copy + Owned>(self, encoding: Encoding<C>) -> Bool {
  @falls.size == encoding.compiled.conditions.size
    and @circuit.input_count == 2 * encoding.conditions.size
}

pub spec fn is_allowed_pair<C: Key + Copy + Owned>(
  encoding: Encoding<C>,
  target: Int,
  yes: [Bool],
  no: [Bool],
) -> Bool {
  encoding.compiled.diagram.is_pair(target, yes, no)
    and encoding.facts_allow(yes)
    and encoding.facts_allow(no)
}

// What trying all pairs of the cases that the facts allow would establish.
pub spec fn has_no_allowed_pair<C: Key + Copy + Owned>(encoding: Encoding<C>, target: Int) -> Bool {
  every yes: Case<C> {
    every no: Case<C> {
      if all_are_true(encoding.facts, yes) and all_are_true(encoding.facts, no) {
        not encoding.compiled.diagram.is_pair(
          target,
          numbered(encoding.compiled.conditions, yes),
          numbered(encoding.compiled.conditions, no),
        )
      }
    }
  }
}
