// Encodes a rule and some facts as a circuit, and solves it.

import ./budget { Budget, OutOfSteps, is_drawn_on }
import ./circuit { Circuit, Wire, all_hold }
import ./compiler { Compiled, compile, numbered }
import ./facts {
  Fact, all_are_true, all_conditions, allow_values, are_consistent, have_outside_conditions,
}
import ./rules { Case, Rule }
import ./wiring { Inputs, first_values_are_carried }

// A rule and some facts, in the forms that the searches use. These may be only part of the facts
// that a call was given, and nothing here knows of the rest.
pub type Encoding<C: Key + Copy + Owned> {
  pub readonly rule: read Rule<C>,
  pub readonly facts: List<Fact<C>>,
  pub readonly compiled: Compiled<C>,
  // The circuit's inputs, which are the rule's conditions and then the outside ones.
  pub readonly conditions: Set<C>,
  pub readonly circuit: Circuit,
  pub readonly facts_hold: Wire,
}
  where compiled.conditions.size <= conditions.size == circuit.input_count,
    facts_hold.variable < circuit.size()
  claim @compiled.stands_for(@rule) and @compiled.conditions == @rule.conditions()
  claim @compiled.conditions.is_prefix_of(@conditions.keys())
  claim @compiled.conditions.size == @conditions.size or have_outside_conditions(@facts, @rule)
  claim every values: List<Bool> {
    every case: Case<C> {
      if Inputs { conditions: @conditions, first: 0 }.is_run(@circuit, values, case) {
        @facts_hold.holds(values) == all_are_true(@facts, case)
      }
    }
  }

pub fn Encoding.new(rule: Rule<C>, take facts: List<Fact<C>>) -> Encoding<C> {
  claim identical(result.rule, rule) and identical(result.facts, old facts)

  compiled = compile(rule)
  conditions = all_conditions(rule, facts)
  var circuit = Circuit.new(conditions.size)
  facts_hold = Inputs { conditions, first: 0 }.add_facts(edit circuit, facts)
  prove if compiled.conditions.size < conditions.size { have_outside_conditions(facts, rule) } by {
    spec outside = conditions.keys()[compiled.conditions.size]
    prove conditions.has(outside) and not compiled.conditions.has(outside)
    prove not rule.mentions(outside)
  }

  Encoding { rule, facts, compiled, conditions, circuit, facts_hold }
}

pub fn Encoding.inputs(self) -> Inputs<C> { Inputs { conditions: @conditions, first: 0 } }

// Returns whether these facts can hold with these values of the rule's conditions. That's free if
// there are no other conditions. The example holds inputs to start from, and is replaced by any
// that are found.
pub fn Encoding.solve_for(
  self,
  values: [Bool],
  edit example: List<Bool>?,
  edit budget: Budget,
) -> Bool fails OutOfSteps {
  require values.size == @compiled.conditions.size
  claim is_drawn_on(old budget, budget) and (succeeds or budget.left == 0)
  claim have_outside_conditions(@facts, @rule) or (succeeds and budget == old budget)
  claim if succeeds { result == @facts_allow(values) }

  if values.size == @conditions.size {
    run = @circuit.run(values)
    proof run_is_of_case(self, run)
    prove every whole: Case<C> {
      if numbered(@compiled.conditions, whole) == values { @inputs().carry(run, whole) }
    }

    return @facts_hold.holds(run)
  }

  wanted =
    [@facts_hold] + List.filled_by(values.size, at => Wire { variable: at, value: values[at] })
  run = @circuit.find_run(wanted, @guide(values, example), edit budget) else {
    prove every whole: Case<C> {
      if numbered(@compiled.conditions, whole) == values { not all_are_true(@facts, whole) }
    } by {
      spec other = @run_on(@circuit, whole)
      first_values_are_carried(@inputs(), @compiled.conditions, other, whole)
      prove not all_hold(wanted, other)
    }

    return false
  }

  proof run_is_of_case(self, run)
  prove every at in 0..values.size { wanted[at + 1].holds(run) }
  prove run[..values.size] == values
  example = run
  true
}

// Returns inputs that make every fact hold, or none if the facts contradict each other.
pub fn Encoding.solve(self, edit budget: Budget) -> List<Bool>? fails OutOfSteps {
  claim is_drawn_on(old budget, budget)
  claim if succeeds { budget.left < old budget.left } else { budget.left == 0 }
  claim if succeeds { (result is not none) == are_consistent(@facts) }

  run = @circuit.find_run([@facts_hold], @guide([], none), edit budget) else {
    prove every whole: Case<C> { not all_are_true(@facts, whole) } by {
      prove not all_hold([@facts_hold], @run_on(@circuit, whole))
    }

    return none
  }

  proof run_is_of_case(self, run)
  run
}

// Returns inputs that begin with these values, and go on like the example.
pub fn Encoding.guide(self, values: [Bool], example: List<Bool>?) -> List<Bool> {
  claim result.size == @conditions.size

  List.filled_by(@conditions.size, at => values.get(at) else example?.get(at) else false)
}

// Whether some values of the outside conditions make every fact hold along with these.
pub spec fn Encoding.facts_allow(self, values: [Bool]) -> Bool {
  allow_values(@facts, @compiled.conditions, values)
}

// The values that a case gives to a circuit over the same inputs.
pub spec fn Encoding.run_on(self, circuit: Circuit, whole: Case<C>) -> List<Bool> {
  require circuit.input_count == @conditions.size
  claim @inputs().is_run(circuit, result, whole) and result.size == circuit.size()

  circuit.run(numbered(@conditions.keys(), whole))
}

pub proof fn run_is_of_case<C: Key + Copy + Owned>(encoding: Encoding<C>, run: List<Bool>) {
  require encoding.circuit.fits(run), run.size >= encoding.conditions.size

  spec whole = encoding.inputs().case_in(run)
  claim encoding.facts_hold.holds(run) == all_are_true(encoding.facts, whole)
  claim numbered(encoding.compiled.conditions, whole) == run[..encoding.compiled.conditions.size]
}
