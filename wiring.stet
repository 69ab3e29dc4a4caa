// Adds a user's rules and facts to a circuit.

import ./circuit { Circuit, Wire, input }
import ./facts { Fact }
import ./rules { Rule }

// The inputs that stand for one case. There's one for each condition, in order, from `first` on.
pub data Inputs<C: Key + Copy + Owned> { conditions: read Set<C>, first: Size }

fn Inputs.number(self, condition: C) -> Size {
  @conditions.position(condition) else panic("every condition has been numbered")
}

fn Inputs.wire(self, condition: C) -> Wire { input(@first + @number(condition)) }

// Returns a wire that's true when the rule holds.
pub fn Inputs.add_rule(self, edit circuit: Circuit, rule: Rule<C>) -> Wire {
  match rule {
    :condition(condition) => @wire(condition)
    :negated(inner) => @add_rule(edit circuit, inner).negated()
    :all_of(parts) | :any_of(parts) => {
      var wires = List<Wire>()
      for part in parts { wires.push(@add_rule(edit circuit, part)) }
      if rule is :all_of(_) { circuit.all_of(wires) } else { circuit.any_of(wires) }
    }
  }
}

// Like `add_rule`, for a rule that's only run if `reached` is true. `evaluated` has a wire for each
// condition, by number, which is made true too when this rule evaluates the condition.
pub fn Inputs.add_run(
  self,
  edit circuit: Circuit,
  rule: Rule<C>,
  reached: Wire,
  edit evaluated: List<Wire>,
) -> Wire {
  match rule {
    :condition(condition) => {
      number = @number(condition)
      evaluated[number] = circuit.any_of([evaluated[number], reached])
      input(@first + number)
    }
    :negated(inner) => @add_run(edit circuit, inner, reached, edit evaluated).negated()
    :all_of(parts) | :any_of(parts) => {
      // A part with this outcome decides the whole, and any other passes on to the next part.
      deciding = rule is :any_of(_)
      var passes = List<Wire>(), is_next_reached = reached
      for part in parts {
        holds = @add_run(edit circuit, part, is_next_reached, edit evaluated)
        passes_on = if deciding { holds.negated() } else { holds }
        passes.push(passes_on)
        is_next_reached = circuit.all_of([is_next_reached, passes_on])
      }

      all_pass = circuit.all_of(passes)
      if deciding { all_pass.negated() } else { all_pass }
    }
  }
}

// Returns a wire that's true when every fact holds.
pub fn Inputs.add_facts(self, edit circuit: Circuit, facts: [Fact<C>]) -> Wire {
  var wires = List<Wire>()
  for fact in facts { wires.push(@add_fact(edit circuit, fact)) }
  circuit.all_of(wires)
}

fn Inputs.add_fact(self, edit circuit: Circuit, fact: Fact<C>) -> Wire {
  match fact {
    :always(rule) => @add_rule(edit circuit, rule)
    :implies(premise, conclusion) => {
      is_premise_true = @add_rule(edit circuit, premise)
      is_conclusion_true = @add_rule(edit circuit, conclusion)
      circuit.any_of([is_premise_true.negated(), is_conclusion_true])
    }
    :at_most_one(listed) => @add_tally(edit circuit, Set.of(listed).keys()).several.negated()
    :exactly_one(listed) => {
      tally = @add_tally(edit circuit, Set.of(listed).keys())
      circuit.all_of([tally.any, tally.several.negated()])
    }
  }
}

// Wires for whether at least one of some conditions is true, and whether at least two are.
type Tally { any: Wire, several: Wire }

// Counting as it goes takes a few gates for each condition, and not one for each two of them.
fn Inputs.add_tally(self, edit circuit: Circuit, distinct: [C]) -> Tally {
  var any = circuit.constant(false), several = circuit.constant(false)
  for condition in distinct {
    wire = @wire(condition)
    is_another = circuit.all_of([any, wire])
    several = circuit.any_of([several, is_another])
    any = circuit.any_of([any, wire])
  }

  Tally { any, several }
}
