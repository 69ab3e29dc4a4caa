// Boolean functions as circuits of and-gates, which is the form in which the solver is asked about
// them. A wire is a literal, whose variable is either an input or a gate.

import ./budget { Budget, OutOfSteps, is_drawn_on }
import ./solver { Clause, Literal, meets, solves }

pub type Wire = Literal

// The inputs are numbered first, and then the gates. A gate is true if all its parts are, and they
// all have lower numbers. Equal gates are one gate, so the solver needn't find out that they agree.
pub type Circuit { pub readonly input_count: Size, gates: Set<List<Wire>> }
  where input_count < 1 << 33  // That's enough for two cases, each with all that a Map can hold.
  claim @gates.size > 0 and @gates.key_at(0).size == 0
  claim every position in 0..@gates.size {
    every part in @gates.key_at(position) { part.variable < @input_count + position }
  }

pub fn Circuit.new(input_count: Size) -> Circuit {
  require input_count < 1 << 33

  var gates = Set<List<Wire>>()
  gates.put([])  // This one is always true.
  Circuit { input_count, gates }
}

pub fn Circuit.size(self) -> Int { @input_count + @gates.size }

pub fn input(number: Size) -> Wire { Wire { variable: number, value: true } }

pub fn Circuit.constant(self, value: Bool) -> Wire {
  claim result.variable < @size()
  claim every values: List<Bool> {
    if @fits(values) { result.holds(values) == value }
  }

  Wire { variable: @input_count, value }
}

// Returns a wire that's true when all the parts are.
// allow(slow-guard): it goes through the parts anyway.
pub fn Circuit.all_of(edit self, parts: [Wire]) -> Wire {
  require every part in parts { part.variable < @size() }

  claim @extends(old self) and result.variable < @size()
  claim every values: List<Bool> {
    if @fits(values) { result.holds(values) == all_hold(parts, values) }
  }

  if parts.has(@constant(false)) { return @constant(false) }
  needed = parts.filter(part => part != @constant(true))
  if needed.size == 1 { return needed[0] }

  position = @gates.position(needed) else @gates.size
  @gates.put(needed)
  @gate(position)
}

// allow(slow-guard): it goes through the parts anyway.
pub fn Circuit.any_of(edit self, parts: [Wire]) -> Wire {
  require every part in parts { part.variable < @size() }

  claim @extends(old self) and result.variable < @size()
  claim every values: List<Bool> {
    if @fits(values) {
      result.holds(values) == any part in parts { part.holds(values) }
    }
  }

  @all_of(parts.map(part => part.negated())).negated()
}

// Returns a wire that's true when just one of the two is.
pub fn Circuit.differ(edit self, one: Wire, other: Wire) -> Wire {
  require one.variable < @size() and other.variable < @size()

  claim @extends(old self) and result.variable < @size()
  claim every values: List<Bool> {
    if @fits(values) {
      result.holds(values) == (one.holds(values) != other.holds(values))
    }
  }

  either = @any_of([one, other])
  both = @all_of([one, other])
  @all_of([either, both.negated()])
}

// Returns the value of each input and each gate.
pub fn Circuit.run(self, inputs: [Bool]) -> List<Bool> {
  require inputs.size == @input_count

  claim never panics
  claim result.size == @size() and inputs.is_prefix_of(result) and @fits(result)

  var values = copy inputs
  for position in 0..@gates.size {
    values.push(@gates.key_at(position).all(part => part.holds(values)))
  }

  values
}

// Returns the values of a run in which all the wanted wires are true, or none if there isn't one.
// The guide has the inputs to try first.
// allow(slow-guard): it goes through the wanted wires anyway.
pub fn Circuit.find_run(self, wanted: [Wire], guide: [Bool], edit budget: Budget) -> List<Bool>?
    fails OutOfSteps {
  require guide.size == @input_count, every wire in wanted { wire.variable < @size() }

  claim is_drawn_on(old budget, budget)
  claim if succeeds { budget.left < old budget.left } else { budget.left == 0 }
  claim if succeeds and result is some(values) {
    values.size == @size() and @fits(values) and all_hold(wanted, values)
  }

  claim if succeeds and result is none {
    every values: List<Bool> { not (@fits(values) and all_hold(wanted, values)) }
  }

  solver.solve(@clauses(wanted), @run(guide), edit budget)
}

// Says that the wanted wires are true, and that each gate is true exactly when all its parts are.
fn Circuit.clauses(self, wanted: [Wire]) -> List<Clause> {
  proved require every wire in wanted { wire.variable < @size() }
  claim are_clauses_over(result, @size())
  claim every values: List<Bool> {
    solves(values, result) == (@fits(values) and all_hold(wanted, values))
  }

  var clauses = List<Clause>()
  for position in 0..@gates.size {
    invariant every values: List<Bool> {
      solves(values, clauses) == every done in 0..position { @gate_fits(done, values) }
    }

    add_gate(edit clauses, @gate(position), @gates.key_at(position))
  }

  for wire in wanted { add_clause(edit clauses, [wire]) }

  clauses
}

fn add_gate(edit clauses: List<Clause>, gate: Wire, parts: [Wire]) {
  claim every count: Int {
    if are_clauses_over(old clauses, count)
        and gate.variable < count
        and every part in parts { part.variable < count } {
      are_clauses_over(clauses, count)
    }
  }

  claim every values: List<Bool> {
    solves(values, clauses)
      == (solves(values, old clauses) and gate.holds(values) == all_hold(parts, values))
  }

  for at, part in parts {
    invariant every values: List<Bool> {
      solves(values, clauses)
        == (solves(values, old clauses)
          and (not gate.holds(values) or all_hold(parts[..at], values)))
    }

    add_clause(edit clauses, [gate.negated(), part])
  }

  add_clause(edit clauses, [gate] + parts.map(part => part.negated()))
}

fn add_clause(edit clauses: List<Clause>, take clause: Clause) {
  claim clauses == old clauses + [old clause]
  claim every values: List<Bool> {
    solves(values, clauses) == (solves(values, old clauses) and meets(values, old clause))
  }

  clauses.push(clause)
}

fn Circuit.gate(self, position: Size) -> Wire {
  require position <= @gates.size

  Wire { variable: @input_count + position, value: true }
}

pub spec fn all_hold(wires: [Wire], values: [Bool]) -> Bool {
  every wire in wires { wire.holds(values) }
}

pub spec fn Circuit.has_all(self, wires: [Wire]) -> Bool {
  every wire in wires { wire.variable < @size() }
}

// Whether each gate has the value that its parts give it.
pub spec fn Circuit.fits(self, values: [Bool]) -> Bool {
  every position in 0..@gates.size { @gate_fits(position, values) }
}

spec fn Circuit.gate_fits(self, position: Int, values: [Bool]) -> Bool {
  0 <= position < @gates.size
    and (values.get(@input_count + position) == true) == all_hold(@gates.key_at(position), values)
}

// Whether gates have only been added since `earlier`, so that its wires still mean the same.
pub spec fn Circuit.extends(self, earlier: Circuit) -> Bool {
  @input_count == earlier.input_count and @size() >= earlier.size() and every values: List<Bool> {
    if @fits(values) { earlier.fits(values) }
  }
}

spec fn are_clauses_over(clauses: [Clause], variable_count: Int) -> Bool {
  every clause in clauses {
    clause.size > 0 and every literal in clause { literal.variable < variable_count }
  }
}
