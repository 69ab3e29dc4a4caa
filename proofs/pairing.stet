// Why the circuit's wanted wires are true exactly when its two cases are a possible pair.
part of pairing

// Whether the side's case evaluates the condition, and it has this value.
spec fn Side.has(self, number: Int, value: Bool, first: Int, values: [Bool]) -> Bool {
  0 <= number < @evaluated.size
    and @evaluated[number].holds(values)
    and (values.get(first + number) == true) == value
}

// The same, of a case's values.
spec fn sees(diagram: Diagram, values: [Bool], number: Int, value: Bool) -> Bool {
  diagram.evaluates(values, number) and values.get(number) == value
}

spec fn Side.describes<C: Key + Copy + Owned>(
  self,
  setting: Setting<C>,
  first: Int,
  values: [Bool],
  case: Case<C>,
) -> Bool {
  diagram = setting.compiled.diagram
  own = numbered(setting.compiled.conditions, case)
  @is_possible.holds(values) == all_are_true(setting.facts, case)
    and @outcome.holds(values) == diagram.outcome(own)
    and every number in 0..setting.compiled.conditions.size {
      @has(number, true, first, values) == sees(diagram, own, number, true)
        and @has(number, false, first, values) == sees(diagram, own, number, false)
    }
}

spec fn Pairing.describes<C: Key + Copy + Owned>(
  self,
  setting: Setting<C>,
  values: [Bool],
  yes: Case<C>,
  no: Case<C>,
) -> Bool {
  diagram = setting.compiled.diagram
  one = numbered(setting.compiled.conditions, yes)
  other = numbered(setting.compiled.conditions, no)
  @differs.holds(values)
      == (all_are_true(setting.facts, yes)
        and all_are_true(setting.facts, no)
        and diagram.outcome(one) != diagram.outcome(other))
    and every number in 0..@falls.size {
      @falls[number].holds(values)
          == (sees(diagram, one, number, true) and sees(diagram, other, number, false))
        and @rises[number].holds(values)
          == (sees(diagram, one, number, false) and sees(diagram, other, number, true))
    }
}

spec fn second_inputs<C: Key + Copy + Owned>(setting: Setting<C>) -> Inputs<C> {
  Inputs { conditions: setting.conditions, first: setting.conditions.size }
}

// Whether the wires say what they should of any two cases.
pub spec fn Pairing.is_for<C: Key + Copy + Owned>(self, setting: Setting<C>) -> Bool {
  @has_sizes_for(setting) and every values: List<Bool> {
    every yes: Case<C> {
      every no: Case<C> {
        if setting.inputs().is_run(@circuit, values, yes)
            and second_inputs(setting).carry(values, no) {
          @describes(setting, values, yes, no)
        }
      }
    }
  }
}

spec fn Pairing.shows(self, target: Int, values: [Bool]) -> Bool {
  0 <= target < @falls.size
    and @differs.holds(values)
    and @falls[target].holds(values)
    and every other in 0..@falls.size {
      other == target or not (@falls[other].holds(values) or @rises[other].holds(values))
    }
}

proof fn wires_show_pair<C: Key + Copy + Owned>(
  pairing: Pairing,
  setting: Setting<C>,
  target: Int,
  values: [Bool],
  yes: Case<C>,
  no: Case<C>,
) {
  require pairing.has_sizes_for(setting), pairing.describes(setting, values, yes, no)
  claim pairing.shows(target, values)
    == (all_are_true(setting.facts, yes)
      and all_are_true(setting.facts, no)
      and setting.compiled.diagram.is_pair(
        target,
        numbered(setting.compiled.conditions, yes),
        numbered(setting.compiled.conditions, no),
      ))
}

proof fn run_is_pair<C: Key + Copy + Owned>(
  pairing: Pairing,
  setting: Setting<C>,
  target: Int,
  run: List<Bool>,
) {
  require pairing.is_for(setting), pairing.circuit.fits(run), pairing.shows(target, run)
  require run.size == pairing.circuit.size()

  spec count = setting.compiled.conditions.size
  spec width = setting.conditions.size
  claim is_allowed_pair(setting, target, run[..count], run[width..width + count])

  spec yes = setting.inputs().case_in(run)
  spec no = second_inputs(setting).case_in(run)
  first_values_are_carried(setting.inputs(), setting.compiled.conditions, run, yes)
  wires_show_pair(pairing, setting, target, run, yes, no)
}

proof fn no_run_means_no_pair<C: Key + Copy + Owned>(
  pairing: Pairing,
  setting: Setting<C>,
  target: Int,
) {
  require pairing.is_for(setting)
  require every values: List<Bool> {
    not (pairing.circuit.fits(values) and pairing.shows(target, values))
  }

  claim has_no_allowed_pair(setting, target)

  prove every yes: Case<C> {
    every no: Case<C> {
      if all_are_true(setting.facts, yes) and all_are_true(setting.facts, no) {
        not setting.compiled.diagram.is_pair(
          target,
          numbered(setting.compiled.conditions, yes),
          numbered(setting.compiled.conditions, no),
        )
      }
    }
  } by {
    spec all = setting.conditions.keys()
    spec run = pairing.circuit.run(numbered(all, yes) + numbered(all, no))
    prove second_inputs(setting).carry(run, no)
  }
}
