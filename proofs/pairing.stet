// Why the circuit's wanted wires are true exactly when its two cases are a possible pair.
part of pairing

// Whether the side's case evaluates the condition, and it has this value.
spec fn Side.has(self, number: Int, value: Bool, first: Int, values: [Bool]) -> Bool {
  0 <= number < @evaluated.size
    and @evaluated[number].holds(values)
    and (values.get(first + number) == true) == value
}

// The same, of a case's values.
spec fn sees(diagram: Diagram, values: [Bool], number: Int, value: Bool) -> Bool {
  diagram.evaluates(values, number) and values.get(number) == value
}

spec fn Side.describes<C: Key + Copy + Owned>(
  self,
  encoding: Encoding<C>,
  first: Int,
  values: [Bool],
  case: Case<C>,
) -> Bool {
  diagram = encoding.compiled.diagram
  own = numbered(encoding.compiled.conditions, case)
  @is_possible.holds(values) == all_are_true(encoding.facts, case)
    and @outcome.holds(values) == diagram.outcome(own)
    and every number in 0..encoding.compiled.conditions.size {
      @has(number, true, first, values) == sees(diagram, own, number, true)
        and @has(number, false, first, values) == sees(diagram, own, number, false)
    }
}

spec fn Pairing.describes<C: Key + Copy + Owned>(
  self,
  encoding: Encoding<C>,
  values: [Bool],
  yes: Case<C>,
  no: Case<C>,
) -> Bool {
  diagram = encoding.compiled.diagram
  one = numbered(encoding.compiled.conditions, yes)
  other = numbered(encoding.compiled.conditions, no)
  @differs.holds(values)
      == (all_are_true(encoding.facts, yes)
        and all_are_true(encoding.facts, no)
        and diagram.outcome(one) != diagram.outcome(other))
    and every number in 0..@falls.size {
      @falls[number].holds(values)
          == (sees(diagram, one, number, true) and sees(diagram, other, number, false))
        and @rises[number].holds(values)
          == (sees(diagram, one, number, false) and sees(diagram, other, number, true))
    }
}

spec fn second_inputs<C: Key + Copy + Owned>(encoding: Encoding<C>) -> Inputs<C> {
  Inputs { conditions: encoding.conditions, first: encoding.conditions.size }
}

// Whether the wires say what they should of any two cases.
pub spec fn Pairing.is_for<C: Key + Copy + Owned>(self, encoding: Encoding<C>) -> Bool {
  @has_sizes_for(encoding) and every values: List<Bool> {
    every yes: Case<C> {
      every no: Case<C> {
        if encoding.inputs().is_run(@circuit, values, yes)
            and second_inputs(encoding).carry(values, no) {
          @describes(encoding, values, yes, no)
        }
      }
    }
  }
}

spec fn Pairing.shows(self, target: Int, values: [Bool]) -> Bool {
  0 <= target < @falls.size
    and @differs.holds(values)
    and @falls[target].holds(values)
    and every other in 0..@falls.size {
      other == target or not (@falls[other].holds(values) or @rises[other].holds(values))
    }
}

proof fn wires_show_pair<C: Key + Copy + Owned>(
  pairing: Pairing,
  encoding: Encoding<C>,
  target: Int,
  values: [Bool],
  yes: Case<C>,
  no: Case<C>,
) {
  require pairing.has_sizes_for(encoding), pairing.describes(encoding, values, yes, no)
  claim pairing.shows(target, values)
    == (all_are_true(encoding.facts, yes)
      and all_are_true(encoding.facts, no)
      and encoding.compiled.diagram.is_pair(
        target,
        numbered(encoding.compiled.conditions, yes),
        numbered(encoding.compiled.conditions, no),
      ))
}

proof fn run_is_pair<C: Key + Copy + Owned>(
  pairing: Pairing,
  encoding: Encoding<C>,
  target: Int,
  run: List<Bool>,
) {
  require pairing.is_for(encoding), pairing.circuit.fits(run), pairing.shows(target, run)
  require run.size == pairing.circuit.size()

  spec count = encoding.compiled.conditions.size
  spec width = encoding.conditions.size
  claim is_allowed_pair(encoding, target, run[..count], run[width..width + count])

  spec yes = encoding.inputs().case_in(run)
  spec no = second_inputs(encoding).case_in(run)
  first_values_are_carried(encoding.inputs(), encoding.compiled.conditions, run, yes)
  wires_show_pair(pairing, encoding, target, run, yes, no)
}

proof fn no_run_means_no_pair<C: Key + Copy + Owned>(
  pairing: Pairing,
  encoding: Encoding<C>,
  target: Int,
) {
  require pairing.is_for(encoding)
  require every values: List<Bool> {
    not (pairing.circuit.fits(values) and pairing.shows(target, values))
  }

  claim has_no_allowed_pair(encoding, target)

  prove every yes: Case<C> {
    every no: Case<C> {
      if all_are_true(encoding.facts, yes) and all_are_true(encoding.facts, no) {
        not encoding.compiled.diagram.is_pair(
          target,
          numbered(encoding.compiled.conditions, yes),
          numbered(encoding.compiled.conditions, no),
        )
      }
    }
  } by {
    spec all = encoding.conditions.keys()
    spec run = pairing.circuit.run(numbered(all, yes) + numbered(all, no))
    prove second_inputs(encoding).carry(run, no)
  }
}
