// Adds a user's rules and facts to a circuit.

import ./circuit { Circuit, Wire, input }
import ./facts { Fact }
import ./rules { Rule }

// The inputs that stand for one case. There's one for each condition, in order, from `first` on.
pub data Inputs<C: Key + Copy + Owned> { conditions: read Set<C>, first: Size }

pub fn Inputs.wire(self, condition: C) -> Wire {
  input(@first + (@conditions.position(condition) else panic("every condition has been numbered")))
}

// Returns a wire that's true when the rule holds.
pub fn Inputs.add_rule(self, edit circuit: Circuit, rule: Rule<C>) -> Wire {
  match rule {
    :condition(condition) => @wire(condition)
    :negated(inner) => @add_rule(edit circuit, inner).negated()
    :all_of(parts) | :any_of(parts) => {
      var wires = List<Wire>()
      for part in parts { wires.push(@add_rule(edit circuit, part)) }
      if rule is :all_of(_) { circuit.all_of(wires) } else { circuit.any_of(wires) }
    }
  }
}

// Returns a wire that's true when every fact holds.
pub fn Inputs.add_facts(self, edit circuit: Circuit, facts: [Fact<C>]) -> Wire {
  var wires = List<Wire>()
  for fact in facts { wires.push(@add_fact(edit circuit, fact)) }
  circuit.all_of(wires)
}

fn Inputs.add_fact(self, edit circuit: Circuit, fact: Fact<C>) -> Wire {
  match fact {
    :always(rule) => @add_rule(edit circuit, rule)
    :implies(premise, conclusion) => {
      is_premise_true = @add_rule(edit circuit, premise)
      is_conclusion_true = @add_rule(edit circuit, conclusion)
      circuit.any_of([is_premise_true.negated(), is_conclusion_true])
    }
    :at_most_one(listed) => @add_tally(edit circuit, Set.of(listed).keys()).several.negated()
    :exactly_one(listed) => {
      tally = @add_tally(edit circuit, Set.of(listed).keys())
      circuit.all_of([tally.any, tally.several.negated()])
    }
  }
}

// Wires for whether at least one of some conditions is true, and whether at least two are.
type Tally { any: Wire, several: Wire }

// Counting as it goes takes a few gates for each condition, and not one for each two of them.
fn Inputs.add_tally(self, edit circuit: Circuit, distinct: [C]) -> Tally {
  var any = circuit.constant(false), several = circuit.constant(false)
  for condition in distinct {
    wire = @wire(condition)
    is_another = circuit.all_of([any, wire])
    several = circuit.any_of([several, is_another])
    any = circuit.any_of([any, wire])
  }

  Tally { any, several }
}
