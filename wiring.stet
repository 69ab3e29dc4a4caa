// Adds a user's rules and facts to a circuit.

import ./circuit { Circuit, Wire, all_hold, input }
import ./compiler { case_of, numbered }
import ./facts { Fact, all_are_true, has_any, has_several }
import ./rules { Case, Rule }

// The inputs that stand for one case. There's one for each condition, in order, from `first` on.
pub data Inputs<C: Key + Copy + Owned> { conditions: read Set<C>, first: Size }

pub fn Inputs.fit_in(self, circuit: Circuit) -> Bool {
  @first <= circuit.input_count - @conditions.size
}

// Whether the inputs have the case's values.
pub spec fn Inputs.carry(self, values: [Bool], case: Case<C>) -> Bool {
  every number, condition in @conditions.keys() {
    (values.get(@first + number) == true) == (case.get(condition) == true)
  }
}

// The case whose values the inputs have.
pub spec fn Inputs.case_in(self, values: [Bool]) -> Case<C> {
  require @first + @conditions.size <= values.size
  claim @carry(values, result)

  case_of(@conditions.keys(), values[@first..@first + @conditions.size])
}

// Any of the first few conditions can be read off in the same way.
pub proof fn first_values_are_carried<C: Key + Copy + Owned>(
  inputs: Inputs<C>,
  inside: [C],
  values: [Bool],
  case: Case<C>,
) {
  require inside.is_prefix_of(inputs.conditions.keys()), inputs.carry(values, case)
  require inputs.first + inside.size <= values.size
  claim numbered(inside, case) == values[inputs.first..inputs.first + inside.size]
}

// Whether these are the values of a run of the circuit on the case.
pub spec fn Inputs.is_run(self, circuit: Circuit, values: [Bool], case: Case<C>) -> Bool {
  circuit.fits(values) and @carry(values, case)
}

fn Inputs.number(self, condition: C) -> Size {
  claim result < @conditions.size and @conditions.keys()[result] == condition

  @conditions.position(condition) else panic("every condition has been numbered")
}

fn Inputs.wire(self, condition: C) -> Wire {
  require @first < 1 << 33
  claim result.variable < @first + @conditions.size
  claim every values: List<Bool> {
    every case: Case<C> {
      if @carry(values, case) { result.holds(values) == (case.get(condition) == true) }
    }
  }

  input(@first + @number(condition))
}

// Returns a wire that's true when the rule holds.
pub fn Inputs.add_rule(self, edit circuit: Circuit, rule: Rule<C>) -> Wire {
  require @fit_in(circuit)
  claim circuit.extends(old circuit) and result.variable < circuit.size()
  claim every values: List<Bool> {
    every case: Case<C> {
      if @is_run(circuit, values, case) { result.holds(values) == rule.holds(case) }
    }
  }

  match rule {
    :condition(condition) => @wire(condition)
    :negated(inner) => @add_rule(edit circuit, inner).negated()
    :all_of(parts) | :any_of(parts) => {
      var wires = List<Wire>()
      for at, part in parts {
        invariant circuit.extends(old circuit) and wires.size == at and circuit.has_all(wires)
        invariant every values: List<Bool> {
          every case: Case<C> {
            if @is_run(circuit, values, case) {
              every done in 0..at { wires[done].holds(values) == parts[done].holds(case) }
            }
          }
        }

        wires.push(@add_rule(edit circuit, part))
      }

      if rule is :all_of(_) { circuit.all_of(wires) } else { circuit.any_of(wires) }
    }
  }
}

// Wires for a rule's outcome, and for whether it evaluates each condition, by number.
pub data Traced { outcome: Wire, evaluated: List<Wire> }

pub fn Inputs.add_traced(self, edit circuit: Circuit, rule: Rule<C>) -> Traced {
  require @fit_in(circuit)
  claim circuit.extends(old circuit) and result.outcome.variable < circuit.size()
  claim result.evaluated.size == @conditions.size and circuit.has_all(result.evaluated)
  claim every values: List<Bool> {
    every case: Case<C> {
      if @is_run(circuit, values, case) {
        result.outcome.holds(values) == rule.holds(case)
          and every number, condition in @conditions.keys() {
            result.evaluated[number].holds(values) == rule.evaluates(case, condition)
          }
      }
    }
  }

  var evaluated = List.filled(@conditions.size, circuit.constant(false))
  outcome = @add_part(edit circuit, rule, circuit.constant(true), edit evaluated)
  Traced { outcome, evaluated }
}

// Like `add_rule`, for a rule that's only run if `reached` is true. Each condition's wire in
// `evaluated` is made true too when this rule evaluates it.
fn Inputs.add_part(
  self,
  edit circuit: Circuit,
  rule: Rule<C>,
  reached: Wire,
  edit evaluated: List<Wire>,
) -> Wire {
  require @fit_in(circuit)
    and reached.variable < circuit.size()
    and evaluated.size == @conditions.size
  proved require circuit.has_all(evaluated)
  claim circuit.extends(old circuit) and result.variable < circuit.size()
  claim evaluated.size == @conditions.size and circuit.has_all(evaluated)
  claim every values: List<Bool> {
    every case: Case<C> {
      if @is_run(circuit, values, case) { result.holds(values) == rule.holds(case) }
    }
  }

  claim every values: List<Bool> {
    every case: Case<C> {
      if @is_run(circuit, values, case) {
        every number, condition in @conditions.keys() {
          evaluated[number].holds(values)
            == ((old evaluated)[number].holds(values)
              or (reached.holds(values) and rule.evaluates(case, condition)))
        }
      }
    }
  }

  match rule {
    :condition(condition) => {
      number = @number(condition)
      evaluated[number] = circuit.any_of([evaluated[number], reached])
      input(@first + number)
    }
    :negated(inner) => @add_part(edit circuit, inner, reached, edit evaluated).negated()
    :all_of(parts) | :any_of(parts) => {
      // A part with this outcome decides the whole, and any other passes on to the next part.
      deciding = rule is :any_of(_)
      var passes = List<Wire>(), is_next_reached = reached
      for at, part in parts {
        invariant circuit.extends(old circuit) and is_next_reached.variable < circuit.size()
        invariant passes.size == at and circuit.has_all(passes)
        invariant evaluated.size == @conditions.size and circuit.has_all(evaluated)
        invariant every values: List<Bool> {
          every case: Case<C> {
            if @is_run(circuit, values, case) {
              every done in 0..at {
                passes[done].holds(values) == (parts[done].holds(case) != deciding)
              }
            }
          }
        }

        invariant every values: List<Bool> {
          every case: Case<C> {
            if @is_run(circuit, values, case) {
              is_next_reached.holds(values)
                == (reached.holds(values) and is_reached(parts, deciding, at, case))
            }
          }
        }

        invariant every values: List<Bool> {
          every case: Case<C> {
            if @is_run(circuit, values, case) {
              every number, condition in @conditions.keys() {
                evaluated[number].holds(values)
                  == ((old evaluated)[number].holds(values)
                    or (reached.holds(values)
                      and is_evaluated_before(parts, deciding, at, case, condition)))
              }
            }
          }
        }

        holds = @add_part(edit circuit, part, is_next_reached, edit evaluated)
        passes_on = if deciding { holds.negated() } else { holds }
        passes.push(passes_on)
        is_next_reached = circuit.all_of([is_next_reached, passes_on])
      }

      all_pass = circuit.all_of(passes)
      if deciding { all_pass.negated() } else { all_pass }
    }
  }
}

// Returns a wire that's true when every fact holds.
pub fn Inputs.add_facts(self, edit circuit: Circuit, facts: [Fact<C>]) -> Wire {
  require @fit_in(circuit)
  claim circuit.extends(old circuit) and result.variable < circuit.size()
  claim every values: List<Bool> {
    every case: Case<C> {
      if @is_run(circuit, values, case) { result.holds(values) == all_are_true(facts, case) }
    }
  }

  var wires = List<Wire>()
  for at, fact in facts {
    invariant circuit.extends(old circuit) and wires.size == at and circuit.has_all(wires)
    invariant every values: List<Bool> {
      every case: Case<C> {
        if @is_run(circuit, values, case) {
          every done in 0..at { wires[done].holds(values) == facts[done].holds(case) }
        }
      }
    }

    wires.push(@add_fact(edit circuit, fact))
  }

  circuit.all_of(wires)
}

fn Inputs.add_fact(self, edit circuit: Circuit, fact: Fact<C>) -> Wire {
  require @fit_in(circuit)
  claim circuit.extends(old circuit) and result.variable < circuit.size()
  claim every values: List<Bool> {
    every case: Case<C> {
      if @is_run(circuit, values, case) { result.holds(values) == fact.holds(case) }
    }
  }

  match fact {
    :always(rule) => @add_rule(edit circuit, rule)
    :implies(premise, conclusion) => {
      is_premise_true = @add_rule(edit circuit, premise)
      is_conclusion_true = @add_rule(edit circuit, conclusion)
      circuit.any_of([is_premise_true.negated(), is_conclusion_true])
    }
    :at_most_one(listed) => @add_tally(edit circuit, listed).several.negated()
    :exactly_one(listed) => {
      tally = @add_tally(edit circuit, listed)
      circuit.all_of([tally.any, tally.several.negated()])
    }
  }
}

// Wires for whether at least one of some conditions is true, and whether at least two are.
type Tally { any: Wire, several: Wire }

// Counting as it goes takes a few gates for each condition, and not one for each two of them.
fn Inputs.add_tally(self, edit circuit: Circuit, listed: [C]) -> Tally {
  require @fit_in(circuit)
  claim circuit.extends(old circuit)
  claim result.any.variable < circuit.size() and result.several.variable < circuit.size()
  claim every values: List<Bool> {
    every case: Case<C> {
      if @is_run(circuit, values, case) {
        result.any.holds(values) == has_any(case, listed)
          and result.several.holds(values) == has_several(case, listed)
      }
    }
  }

  distinct = Set.of(listed).keys()
  var any_true = circuit.constant(false), several = circuit.constant(false)
  for at, condition in distinct {
    invariant circuit.extends(old circuit)
    invariant any_true.variable < circuit.size() and several.variable < circuit.size()
    invariant every values: List<Bool> {
      every case: Case<C> {
        if @is_run(circuit, values, case) {
          any_true.holds(values) == has_any(case, distinct[..at])
            and several.holds(values) == has_several(case, distinct[..at])
        }
      }
    }

    wire = @wire(condition)
    is_another = circuit.all_of([any_true, wire])
    several = circuit.any_of([several, is_another])
    any_true = circuit.any_of([any_true, wire])
  }

  Tally { any: any_true, several }
}

// Whether each part before this one passes on to the next.
spec fn is_reached<C: Key>(parts: [Rule<C>], deciding: Bool, at: Int, case: Case<C>) -> Bool {
  every left, part in parts { left >= at or part.holds(case) != deciding }
}

spec fn is_evaluated_before<C: Key>(
  parts: [Rule<C>],
  deciding: Bool,
  end: Int,
  case: Case<C>,
  condition: C,
) -> Bool {
  any at, part in parts {
    at < end and part.evaluates(case, condition) and is_reached(parts, deciding, at, case)
  }
}
