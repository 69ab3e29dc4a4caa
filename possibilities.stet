// Works out which of a rule's cases the facts allow.

import ./budget { Budget, OutOfSteps }
import ./circuit { Circuit, Wire }
import ./facts { Fact, all_conditions }
import ./rules { Rule }
import ./wiring { Inputs }

pub type Possibilities<C: Key + Copy + Owned> {
  // The circuit's inputs, which are the rule's `inside_count` conditions and then the outside ones.
  pub readonly conditions: Set<C>,
  pub readonly inside_count: Size,
  pub readonly circuit: Circuit,
  pub readonly facts_hold: Wire,
  // The last inputs that were found to make the facts hold. Each search starts from these, so facts
  // that have nothing to do with it aren't solved again.
  example: List<Bool>? = none,
}

pub fn Possibilities.new(rule: Rule<C>, facts: [Fact<C>]) -> Possibilities<C> {
  conditions = all_conditions(rule, facts)
  var circuit = Circuit.new(conditions.size)
  facts_hold = Inputs { conditions, first: 0 }.add_facts(edit circuit, facts)
  Possibilities { conditions, inside_count: rule.conditions().size, circuit, facts_hold }
}

// Whether the facts allow these values of the rule's conditions. That's free if there are no
// others.
pub fn Possibilities.allow(edit self, values: [Bool], edit budget: Budget) -> Bool
    fails OutOfSteps {
  require values.size == @inside_count

  if values.size == @conditions.size { return @facts_hold.holds(@circuit.run(values)) }

  var wanted: List<Wire> = [@facts_hold]
  for variable, value in values { wanted.push(Wire { variable, value }) }
  @example = @circuit.find_run(wanted, @guide(values), edit budget) else return false
  true
}

// Whether the facts allow any case at all. It's free once one has been found.
pub fn Possibilities.allow_any(edit self, edit budget: Budget) -> Bool fails OutOfSteps {
  if @example is none {
    @example = @circuit.find_run([@facts_hold], @guide([]), edit budget)
  }

  @example is not none
}

// Returns inputs that begin with these values, and go on like the example.
pub fn Possibilities.guide(self, values: [Bool]) -> List<Bool> {
  require values.size <= @conditions.size

  var inputs = copy values
  if @example is some(example) { inputs.extend(example[values.size..@conditions.size]) }
  inputs.grow_to(@conditions.size, false)
  inputs
}
