fn is_solution(values: [Bool], clauses: [Clause]) -> Bool {
  clauses.all(clause => clause.any(literal => values[literal.variable] == literal.value))
}

fn has_solution(clauses: [Clause], count: Size) -> Bool {
  for bits in 0..1 << count {
    if is_solution(List.filled_by(count, at => ((bits >> at) & 1) == 1), clauses) { return true }
  }

  false
}

fn random_clause(edit rng: random.Rng, size: Size, count: Size) -> Clause {
  List.filled_by(size, _ => Literal { variable: rng.below(count), value: rng.chance(0.5) })
}

// Each pigeon is in a hole, and no two share one. With too few holes, that's slow to rule out.
fn pigeons_in_holes(pigeons: Size, holes: Size) -> List<Clause> {
  var clauses = List<Clause>()
  for pigeon in 0..pigeons {
    places = List.filled_by(holes, hole => Literal { variable: pigeon * holes + hole, value: true })
    clauses.push(places)
    for other in 0..pigeon {
      for hole, place in places {
        clauses.push([place.negated(), Literal { variable: other * holes + hole, value: false }])
      }
    }
  }

  clauses
}

test "values are found exactly when trying them all finds some" (seed: u32) {
  var rng = random.new(seed), budget = Budget.new(100_000)
  count = rng.between(1, 9)
  clauses = List.filled_by(rng.below(5 * count), _ => {
    size = if rng.chance(0.8) { 3 } else { rng.between(1, 5) }
    random_clause(edit rng, size, count)
  })

  found = solve(clauses, List.filled_by(count, _ => rng.chance(0.5)), edit budget)
  expect (found is not none) == has_solution(clauses, count)
  if found is some(values) { expect values.size == count and is_solution(values, clauses) }
}

test "a hidden solution is never ruled out, though it takes several rounds to find one" (
  seed: u32,
) {
  var rng = random.new(seed), budget = Budget.new(1_000_000)
  hidden = List.filled_by(60, _ => rng.chance(0.5))
  clauses = List
    .filled_by(300, _ => random_clause(edit rng, 3, 60))
    .filter(clause => is_solution(hidden, [clause]))
  expect solve(clauses, [false; 60], edit budget) is some(values) and is_solution(values, clauses)
}

test "pigeons fit only if there are enough holes" {
  holes = each(1..7)
  guide = List.filled((holes + 1) * holes, each(false, true))
  var budget = Budget.new(100_000)
  expect solve(pigeons_in_holes(holes, holes), guide, edit budget) is not none
  expect solve(pigeons_in_holes(holes + 1, holes), guide, edit budget) is none
}

test "a guide that meets every clause is the answer, in one step" {
  guide = [false, true, true, false]
  var budget = Budget.new(1)
  expect solve(pigeons_in_holes(2, 2), guide, edit budget) == guide and budget.left == 0
}

test "a step is a run of guesses, or a value that's taken back" {
  // Guessing that 0 is false forces 1, and ends in a conflict. Both are taken back.
  (a, b) = (Literal { variable: 0, value: true }, Literal { variable: 1, value: true })
  var budget = Budget.new(100)
  expect solve([[a, b], [a, b.negated()]], [false, false], edit budget) is some([true, _])
  expect budget.spent() == 2 + 2
}

test "a search that's too hard spends its whole budget, and gives no answer" {
  var budget = Budget.new(each(0, 1, 2, 5_000))
  expect solve(pigeons_in_holes(13, 12), [false; 156], edit budget) fails OutOfSteps {}
  expect budget.left == 0
}

test "a first guess that leads into a hard part doesn't hold the search up for good" {
  // The pigeons only have to fit if 0 is true.
  way_out = Literal { variable: 0, value: false }
  clauses = pigeons_in_holes(13, 12).map(clause => {
    [way_out] + clause.map(literal => Literal { ..literal, variable: literal.variable + 1 })
  })

  var budget = Budget.new(5_000)
  expect solve(clauses, [true; 157], edit budget) is some([false, ..])
}
