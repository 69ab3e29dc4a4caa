// Searches for a pair for one condition, among the cases that the facts allow.
//
// The definition of a pair is built as a circuit over two cases. Each has its own inputs for the
// outside conditions too, so the two needn't agree on those.

import ./budget { Budget, OutOfSteps }
import ./circuit { Circuit, Wire, input }
import ./completion { Found }
import ./facts { Fact }
import ./rules { Rule }
import ./wiring { Inputs, Traced }

pub type Pairing {
  // The number of inputs for each case. Those of the case where the target is true come first.
  pub readonly width: Size,
  circuit: Circuit,
  // Both cases are possible and their outcomes differ, and no condition that's evaluated in both
  // goes from false to true.
  always_wanted: List<Wire>,
  // For each of the rule's conditions, whether it's evaluated in both and goes from true to false.
  pub readonly falls: List<Wire>,
}

// `conditions` has the rule's `inside_count` conditions, and then the outside ones.
pub fn Pairing.new<C: Key + Copy + Owned>(
  rule: Rule<C>,
  facts: [Fact<C>],
  conditions: Set<C>,
  inside_count: Size,
) -> Pairing {
  width = conditions.size
  var circuit = Circuit.new(2 * width)
  yes = add_side(edit circuit, rule, facts, Inputs { conditions, first: 0 })
  no = add_side(edit circuit, rule, facts, Inputs { conditions, first: width })

  var always_wanted: List<Wire> = [yes.is_possible, no.is_possible], falls = List<Wire>()
  always_wanted.push(circuit.differ(yes.outcome, no.outcome))
  for number in 0..inside_count {
    in_both = circuit.all_of([yes.evaluated[number], no.evaluated[number]])
    (before, after) = (input(number), input(width + number))
    falls.push(circuit.all_of([in_both, before, after.negated()]))
    always_wanted.push(circuit.all_of([in_both, before.negated(), after]).negated())
  }

  Pairing { width, circuit, always_wanted, falls }
}

// The wires that describe one of the two cases.
type Side { is_possible: Wire, outcome: Wire, evaluated: List<Wire> }

fn add_side<C: Key + Copy + Owned>(
  edit circuit: Circuit,
  rule: Rule<C>,
  facts: [Fact<C>],
  inputs: Inputs<C>,
) -> Side {
  is_possible = inputs.add_facts(edit circuit, facts)
  Traced { outcome, evaluated } = inputs.add_traced(edit circuit, rule)
  Side { is_possible, outcome, evaluated }
}

// Returns a pair, or none if the target has none. Both cases start from the guide.
pub fn Pairing.find(self, target: Size, guide: [Bool], edit budget: Budget) -> Found?
    fails OutOfSteps {
  require target < @falls.size and guide.size == @width

  var wanted = copy @always_wanted
  for number, falls in @falls {
    wanted.push(if number == target { falls } else { falls.negated() })
  }

  inputs = try @circuit.find_run(wanted, guide + guide, edit budget)
  Found {
    when_true: copy inputs[..@falls.size],
    when_false: copy inputs[@width..@width + @falls.size],
  }
}
