// Finds values that satisfy a list of clauses, or establishes that there are none.
//
// This is a SAT solver with clause learning. It guesses a value, and sets those that then have no
// choice. When a clause can't be met, it learns a new one that rules out the cause, and takes back
// the guesses since. So a conflict is met once, and not again for each unrelated guess before it.

import random
import ./budget { Budget, OutOfSteps, is_drawn_on }

part proofs/solver

// Says that a variable has this value.
pub data Literal { variable: Size, value: Bool }

pub fn Literal.negated(self) -> Literal { Literal { variable: @variable, value: not @value } }

pub fn Literal.holds(self, values: [Bool]) -> Bool { (values.get(@variable) == true) == @value }

// At least one of the literals has to hold.
pub type Clause = List<Literal>

pub spec fn meets(values: [Bool], clause: [Literal]) -> Bool {
  any literal in clause { literal.holds(values) }
}

pub spec fn solves(values: [Bool], clauses: [Clause]) -> Bool {
  every clause in clauses { meets(values, clause) }
}

// A round's length is in conflicts, each of which adds a clause. No more than that many are kept
// from earlier rounds, so the longest round keeps memory from growing with the budget.
const first_round = 10
const longest_round = 10_000

// Returns a value for each variable, or none if no values meet every clause. The guide has the
// values to try first. A step is a run of guesses, up to a conflict or an answer, or a value that's
// taken back.
// allow(slow-guard): it goes through the clauses anyway.
pub fn solve(take clauses: List<Clause>, guide: [Bool], edit budget: Budget) -> List<Bool>?
    fails OutOfSteps {
  require every clause in clauses {
    not clause.is_empty() and every literal in clause { literal.variable < guide.size }
  }

  claim terminates
  claim is_drawn_on(old budget, budget) and (succeeds or budget.left == 0)
  claim if succeeds { budget.left < old budget.left }
  claim if succeeds and result is some(values) {
    values.size == guide.size and solves(values, old clauses)
  }

  claim if succeeds and result is none {
    every values: List<Bool> { not solves(values, old clauses) }
  }

  spec given = clauses
  given_count = clauses.size
  var solver = Solver.new(clauses, guide, List.filled_by(guide.size, variable => variable))
  var round = first_round, conflicts = 0
  var rng = random.new(0)  // The seed is fixed, so the same call always gives the same answer.
  loop {
    decreases budget.left
    invariant solver.values.size == guide.size and adds_nothing(given, solver.clauses)

    // The learned clauses are limited, whatever the budget.
    invariant 0 <= conflicts < round <= longest_round
      and solver.clauses.size <= given_count + longest_round + 1 + conflicts

    budget.spend()
    conflict = solver.guess_until_conflict() else return solver.solution()
    learned = solver.learn_from(conflict)
    if learned.is_empty() { return none }

    conflicts += 1
    depth = if conflicts < round and learned.size > 1 { solver.depth_of(learned[1]) } else { 0 }
    budget.spend_many(solver.retreat_to(depth))
    if conflicts >= round {
      // An early guess can lead into a part that's too hard, so the next round may guess otherwise.
      for literal in learned { solver.guide[literal.variable] = rng.chance(0.5) }
      solver = solver.restarted(given_count, round)
      round = min(round + round / 10, longest_round)
      conflicts = 0
    }

    solver.add(learned)
  }
}

// How a variable got its value. `depth` is the solver's at the time, so a value at depth 0 is
// certain. `reason` is the position of the clause that left it no choice.
type Cause { depth: Size, reason: Size? }

type Solver {
  // The given clauses, and then the learned ones.
  clauses: List<Clause> = [],
  // Two literals of each clause. It can't force a value or fail until one of those is false, so
  // it's only looked at then.
  watched: List<(Literal, Literal)> = [],
  // Where in each clause the last stand-in was found. Going on from there, and not from the start,
  // keeps a very long clause from taking quadratic time.
  bookmarks: List<Size> = [],
  // For each literal's slot, the positions of the clauses that watch it.
  watchers: List<List<Size>>,
  values: List<Bool?>,
  causes: List<Cause>,
  // The literals that hold, oldest first. Those from `followed` on haven't been followed up yet.
  trail: List<Literal> = [],
  followed: Size = 0,
  // The trail's length just after the latest guess, or 0 if none is in force.
  depth: Size = 0,
  // The value to guess for each variable, which is the last one that it had.
  guide: List<Bool>,
  // The order in which to guess. The variables of the latest conflicts come first.
  order: List<Size>,
}
  where values.size == causes.size == guide.size,
    watchers.size == 2 * values.size,
    watched.size == bookmarks.size == clauses.size
  claim every clause in @clauses { is_clause_over(clause, @values.size) }
  claim every pair in @watched {
    pair.0.variable < @values.size and pair.1.variable < @values.size
  }
  claim every positions in @watchers {
    every position in positions { position < @clauses.size }
  }
  claim every cause in @causes {
    if cause.reason is some(position) { position < @clauses.size }
  }
  claim every literal in @trail { literal.variable < @values.size }
  claim every variable in @order { variable < @values.size }
  claim every variable, value in @values { value is none or @causes[variable].depth <= @depth }
  claim are_certain(@clauses, @values, @causes)

fn Literal.slot(self) -> Int {
  2 * @variable + if @value { 1 } else { 0 }
}

fn Solver.new(
  take clauses: List<Clause>,
  take guide: List<Bool>,
  take order: List<Size>,
) -> Solver {
  proved require every clause in clauses { is_clause_over(clause, guide.size) }
  proved require every variable in order { variable < guide.size }
  claim result.clauses == old clauses and result.values.size == old guide.size

  var solver = Solver {
    watchers: List.filled(2 * guide.size, List<Size>()),
    values: List<Bool?>.filled(guide.size, none),
    causes: List.filled(guide.size, Cause { depth: 0, reason: none }),
    guide,
    order,
  }

  for clause in take clauses { solver.add(clause) }

  solver
}

// Starts again with the given clauses, and the shortest few of the learned ones.
fn Solver.restarted(take self, given_count: Size, kept_count: Size) -> Solver {
  require given_count <= @clauses.size
  claim (old @clauses)[..given_count].is_prefix_of(result.clauses)
  claim every clause in result.clauses { (old @clauses).has(clause) }
  claim result.clauses.size <= given_count + kept_count and result.values.size == old @values.size

  var clauses = take @clauses
  var learned = clauses.split_off(given_count)
  learned.sort_by_int(clause => clause.size)
  learned.truncate(kept_count)
  clauses.append(learned)
  Solver.new(clauses, take @guide, take @order)
}

fn Solver.is_true(self, literal: Literal) -> Bool {
  require literal.variable < @values.size

  @values[literal.variable] == literal.value
}

fn Solver.is_false(self, literal: Literal) -> Bool {
  require literal.variable < @values.size

  @is_true(literal.negated())
}

fn Solver.depth_of(self, literal: Literal) -> Size {
  require literal.variable < @values.size

  @causes[literal.variable].depth
}

// Adds a clause and watches its first two literals, which have to be the last to have become false.
fn Solver.add(edit self, take clause: Clause) {
  proved require is_clause_over(clause, @values.size)
  claim @clauses == old @clauses + [old clause] and @values.size == old @values.size

  first = clause[0]
  second = clause.get(1) else first
  is_forced = @values[first.variable] is none
    and clause.all(literal => literal == first or @is_false(literal))

  position = @clauses.size
  @clauses.push(clause)
  @watched.push((first, second))
  @bookmarks.push(0)
  @watchers[first.slot()].push(position)
  @watchers[second.slot()].push(position)
  if is_forced { @set(first, position) }
}

fn Solver.set(edit self, literal: Literal, reason: Size?) {
  require literal.variable < @values.size
  proved require @values[literal.variable] is none
  proved require if reason is some(position) { position < @clauses.size }
  proved require @depth > 0 or is_implied(@clauses, [literal])
  claim @has_kept_problem(old self) and @watchers == old @watchers
  claim @work_left() == (old self).work_left()

  @values[literal.variable] = literal.value
  @causes[literal.variable] = Cause { depth: @depth, reason }
  @trail.push(literal)
}

// Returns the position of a clause that can't be met, or none once every variable has a value.
fn Solver.guess_until_conflict(edit self) -> Size? {
  claim terminates
  claim @has_kept_problem(old self) and if result is some(position) { position < @clauses.size }

  if @follow_up() is some(conflict) { return conflict }

  for at in 0..@order.size {
    variable = @order[at]
    if @values[variable] is not none { continue }

    @depth = max(@depth, @trail.size + 1)
    @set(Literal { variable, value: @guide[variable] }, none)
    if @follow_up() is some(conflict) { return conflict }
  }

  none
}

// Sets each value that has no choice left. Returns the position of a clause that can't be met.
fn Solver.follow_up(edit self) -> Size? {
  claim terminates
  claim @has_kept_problem(old self) and if result is some(position) { position < @clauses.size }

  while @followed < @trail.size {
    decreases max(@work_left(), 0)

    lost = @trail[@followed].negated()
    @followed += 1

    spec work_left = @work_left()
    for at in reverse 0..@watchers[lost.slot()].size {
      invariant @has_kept_problem(old self) and @work_left() == work_left

      position = @watchers[lost.slot()][at]
      (first, second) = @watched[position]
      other = if first == lost { second } else { first }
      if @is_true(other) { continue }

      if @stand_in(position, other) is some(bookmark) {
        next = @clauses[position][bookmark]
        @bookmarks[position] = bookmark
        @watched[position] = (other, next)
        _ = @watchers[lost.slot()].swap_remove(at)
        @watchers[next.slot()].push(position)
      } else if @is_false(other) {
        return position
      } else {
        @set(other, position)
      }
    }
  }

  none
}

// Returns where the clause has a literal that can still hold, apart from `other`.
fn Solver.stand_in(self, position: Size, other: Literal) -> Size? {
  require position < @clauses.size
  claim if result is some(at) { at < @clauses[position].size }
  claim if result is none {
    every literal in @clauses[position] { literal == other or @is_false(literal) }
  }

  clause = @clauses[position]
  for at in @bookmarks[position]..clause.size {
    if clause[at] != other and not @is_false(clause[at]) { return at }
  }

  clause.find_where(literal => literal != other and not @is_false(literal))
}

// A clause that's being learned, split by whether a literal became false since the last guess.
type Lesson { recent: Set<Literal> = Set(), earlier: Set<Literal> = Set() }

// Returns a clause that follows from the others, and that has only one literal from the latest
// depth. Its deepest literals come first. It's empty if the clauses can't all be met.
fn Solver.learn_from(edit self, conflict: Size) -> Clause {
  require conflict < @clauses.size
  claim @clauses == old @clauses and @values.size == old @values.size
  claim is_implied(@clauses, result) and every literal in result { literal.variable < @values.size }

  var lesson = Lesson {}, is_involved = List.filled(@values.size, false)
  @include(edit lesson, conflict, none)
  for literal in reverse @trail {
    invariant lesson.is_over(@values.size) and is_involved.size == @values.size
    invariant every values: List<Bool> {
      if solves(values, @clauses) { lesson.is_met(values) }
    }

    if lesson.recent.size <= 1 { break }
    if not lesson.recent.has(literal.negated()) { continue }

    // The literal is replaced by those that forced it.
    reason = @causes[literal.variable].reason else break
    _ = lesson.recent.swap_remove(literal.negated())
    @include(edit lesson, reason, literal)
    is_involved[literal.variable] = true
  }

  var learned = lesson.recent.keys() + lesson.earlier.keys()
  learned.sort_by_int(literal => -@depth_of(literal))
  for literal in learned { is_involved[literal.variable] = true }
  @order = @order.filter(variable => is_involved[variable])
    + @order.filter(variable => not is_involved[variable])

  learned
}

// Adds a clause's literals, apart from the one that it forced and any that are certainly false.
fn Solver.include(self, edit lesson: Lesson, position: Size, forced: Literal?) {
  require position < @clauses.size
  claim if (old lesson).is_over(@values.size) { lesson.is_over(@values.size) }
  claim every literal: Literal {
    if (old lesson).has(literal) { lesson.has(literal) }
  }

  claim every literal in @clauses[position] {
    lesson.has(literal) or literal == forced or (@is_false(literal) and @depth_of(literal) == 0)
  }

  for literal in @clauses[position] {
    if literal == forced or (@is_false(literal) and @depth_of(literal) == 0) { continue }

    if @depth_of(literal) == @depth {
      lesson.recent.add(literal)
    } else {
      lesson.earlier.add(literal)
    }
  }
}

// Takes back each value that's deeper than `depth`, and returns how many there were.
fn Solver.retreat_to(edit self, depth: Size) -> Size {
  claim terminates
  claim @has_kept_problem(old self)

  for variable in 0..@values.size {
    if @causes[variable].depth > depth and @values[variable] is some(value) {
      @guide[variable] = value
      @values[variable] = none
    }
  }

  size_before = @trail.size
  while @trail.last() is some(last) and @values[last.variable] is none { _ = @trail.pop() }
  @followed = min(@followed, @trail.size)
  @depth = depth
  size_before - @trail.size
}

// That the watching misses no clause isn't proved, so each answer is checked.
fn Solver.solution(self) -> List<Bool> {
  claim result.size == @values.size and solves(result, @clauses)

  values = @values.map(value => value == true)
  if not @clauses.all(clause => clause.any(literal => literal.holds(values))) {
    panic("a clause that isn't met is noticed as a conflict")
  }

  values
}
