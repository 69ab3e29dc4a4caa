// Why a solver that finds no values has missed none. Each clause that it learns follows from the
// given ones, and so does each value that it treats as certain.
part of solver

spec fn is_clause_over(clause: [Literal], variable_count: Int) -> Bool {
  clause.size > 0 and every literal in clause { literal.variable < variable_count }
}

spec fn is_implied(clauses: [Clause], clause: [Literal]) -> Bool {
  every values: List<Bool> {
    if solves(values, clauses) { meets(values, clause) }
  }
}

// Whether `clauses` are the given ones, and then some that follow from them.
spec fn adds_nothing(given: [Clause], clauses: [Clause]) -> Bool {
  given.is_prefix_of(clauses) and every values: List<Bool> {
    if solves(values, given) { solves(values, clauses) }
  }
}

// Whether every solution has each of the values that's at depth 0.
spec fn are_certain(clauses: [Clause], known: [Bool?], causes: [Cause]) -> Bool {
  known.size == causes.size and every values: List<Bool> {
    if solves(values, clauses) {
      every variable, value in known {
        value is none or causes[variable].depth > 0 or value == (values.get(variable) == true)
      }
    }
  }
}

spec fn Solver.has_kept_problem(self, earlier: Solver) -> Bool {
  @clauses == earlier.clauses and @order == earlier.order and @values.size == earlier.values.size
}

// Each variable is set at most once, and then followed up once.
spec fn Solver.work_left(self) -> Int {
  @values.count(value => value is none) + @trail.size - @followed
}

spec fn Lesson.has(self, literal: Literal) -> Bool { @recent.has(literal) or @earlier.has(literal) }

spec fn Lesson.is_over(self, variable_count: Int) -> Bool {
  every literal: Literal {
    if @has(literal) { literal.variable < variable_count }
  }
}

spec fn Lesson.is_met(self, values: [Bool]) -> Bool {
  any literal: Literal { @has(literal) and literal.holds(values) }
}
