// Boolean functions as circuits of and-gates, which is the form in which the solver is asked about
// them. A wire is a literal, whose variable is either an input or a gate.

import ./budget { Budget, OutOfSteps }
import ./solver { Clause, Literal }

pub type Wire = Literal

// The inputs are numbered first, and then the gates. A gate is true if all its parts are, and they
// all have lower numbers. Equal gates are one gate, so the solver needn't find out that they agree.
pub type Circuit { pub readonly input_count: Size, gates: Set<List<Wire>> }

pub fn Circuit.new(input_count: Size) -> Circuit {
  var gates = Set<List<Wire>>()
  gates.put([])  // This one is always true.
  Circuit { input_count, gates }
}

pub fn Circuit.size(self) -> Int { @input_count + @gates.size }

pub fn input(number: Size) -> Wire { Wire { variable: number, value: true } }

pub fn Circuit.constant(self, value: Bool) -> Wire { Wire { variable: @input_count, value } }

// Returns a wire that's true when all the parts are.
// allow(slow-guard): it goes through the parts anyway.
pub fn Circuit.all_of(edit self, parts: [Wire]) -> Wire {
  require every part in parts { part.variable < @size() }

  if parts.has(@constant(false)) { return @constant(false) }
  needed = parts.filter(part => part != @constant(true))
  if needed.size == 1 { return needed[0] }

  position = @gates.position(needed) else @gates.size
  @gates.put(needed)
  Wire { variable: @input_count + position, value: true }
}

// allow(slow-guard): it goes through the parts anyway.
pub fn Circuit.any_of(edit self, parts: [Wire]) -> Wire {
  require every part in parts { part.variable < @size() }

  @all_of(parts.map(part => part.negated())).negated()
}

// Returns a wire that's true when just one of the two is.
pub fn Circuit.differ(edit self, one: Wire, other: Wire) -> Wire {
  require one.variable < @size() and other.variable < @size()

  either = @any_of([one, other])
  both = @all_of([one, other])
  @all_of([either, both.negated()])
}

// Returns the value of each input and each gate.
pub fn Circuit.run(self, inputs: [Bool]) -> List<Bool> {
  require inputs.size == @input_count

  var values = copy inputs
  for parts in @gates { values.push(parts.all(part => part.holds(values))) }
  values
}

// Returns inputs that make all the wanted wires true, or none if there aren't any. The guide has
// the inputs to try first.
// allow(slow-guard): it goes through the wanted wires anyway.
pub fn Circuit.find_inputs(self, wanted: [Wire], guide: [Bool], edit budget: Budget) -> List<Bool>?
    fails OutOfSteps {
  require guide.size == @input_count, every wire in wanted { wire.variable < @size() }

  var values = try solver.solve(@clauses(wanted), @run(guide), edit budget)
  values.truncate(@input_count)
  values
}

// Says that the wanted wires are true, and that each gate is true exactly when all its parts are.
fn Circuit.clauses(self, wanted: [Wire]) -> List<Clause> {
  var clauses = List<Clause>()
  for position in 0..@gates.size {
    gate = Wire { variable: @input_count + position, value: true }
    parts = @gates.key_at(position)
    clauses.push([gate] + parts.map(part => part.negated()))
    for part in parts { clauses.push([gate.negated(), part]) }
  }

  for wire in wanted { clauses.push([wire]) }
  clauses
}
