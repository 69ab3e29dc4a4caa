// A slow, plain version of SPEC.md, which calls none of the package's code.
import mcdc { Case, Fact, Rule }

// With so few, a generated rule often repeats one.
pub type Letter = a | b | c | d

pub data Run<C: Key> { outcome: Bool, seen: List<C> }

pub fn run<C: Key + Copy>(rule: Rule<C>, case: Case<C>) -> Run<C> {
  match rule {
    :condition(condition) => Run { outcome: case[condition], seen: [condition] }
    :negated(inner) => {
      inside = run(inner, case)
      Run { outcome: not inside.outcome, seen: inside.seen }
    }
    :all_of(parts) => run_until(parts, case, false)
    :any_of(parts) => run_until(parts, case, true)
  }
}

fn run_until<C: Key + Copy>(parts: [Rule<C>], case: Case<C>, stop: Bool) -> Run<C> {
  if parts.is_empty() { return Run { outcome: not stop, seen: [] } }
  left = run(parts[0], case)
  if left.outcome == stop { return left }
  right = run_until(parts[1..], case, stop)
  Run { outcome: right.outcome, seen: left.seen + right.seen }
}

pub fn conditions_of<C: Key + Copy>(rule: Rule<C>) -> List<C> {
  match rule {
    :condition(condition) => [condition]
    :negated(inner) => conditions_of(inner)
    :all_of(parts) | :any_of(parts) => Set.of(parts.flat_map(part => conditions_of(part))).keys()
  }
}

pub fn all_cases<C: Key + Copy>(rule: Rule<C>) -> List<Case<C>> { cases_over(conditions_of(rule)) }

fn cases_over<C: Key + Copy>(conditions: [C]) -> List<Case<C>> {
  List.filled_by(1 << conditions.size, bits => {
    var case = Map<C, Bool>()
    for at, condition in conditions { case[condition] = ((bits >> at) & 1) == 1 }
    case
  })
}

pub fn is_pair<C: Key + Copy>(rule: Rule<C>, condition: C, yes: Case<C>, no: Case<C>) -> Bool {
  one = run(rule, yes)
  other = run(rule, no)
  in_both = one.seen.filter(seen => other.seen.has(seen))
  one.outcome != other.outcome
    and in_both.has(condition)
    and yes[condition]
    and not no[condition]
    and in_both.all(seen => seen == condition or yes[seen] == no[seen])
}

pub fn has_pair<C: Key + Copy>(rule: Rule<C>, condition: C, cases: [Case<C>]) -> Bool {
  cases.any(yes => yes[condition] and cases.any(no => is_pair(rule, condition, yes, no)))
}

fn holds<C: Key + Copy>(fact: Fact<C>, case: Case<C>) -> Bool {
  match fact {
    :always(rule) => run(rule, case).outcome
    :implies(one, other) => run(other, case).outcome or not run(one, case).outcome
    :at_most_one(listed) => case.count((condition, value) => value and listed.has(condition)) <= 1
    :exactly_one(listed) => case.count((condition, value) => value and listed.has(condition)) == 1
  }
}

pub fn outside_conditions<C: Key + Copy>(rule: Rule<C>, facts: [Fact<C>]) -> List<C> {
  mentioned = facts.flat_map(fact => match fact {
    :always(inner) => conditions_of(inner)
    :implies(one, other) => conditions_of(one) + conditions_of(other)
    :at_most_one(listed) | :exactly_one(listed) => listed
  })

  Set.of(mentioned).keys().filter(condition => not conditions_of(rule).has(condition))
}

// The rule's cases for which some values of the outside conditions make every fact hold.
pub fn allowed_cases<C: Key + Copy>(rule: Rule<C>, facts: [Fact<C>]) -> List<Case<C>> {
  outsides = cases_over(outside_conditions(rule, facts))
  all_cases(rule).filter(case => outsides.any(outside => {
    var whole = copy case
    for condition, value in outside { whole[condition] = value }
    facts.all(fact => holds(fact, whole))
  }))
}

// Whether the case's outcome changes if each appearance of the condition is replaced by the value.
pub fn changes<C: Key + Copy>(rule: Rule<C>, condition: C, value: Bool, case: Case<C>) -> Bool {
  var fixed = copy case
  fixed[condition] = value
  run(rule, fixed).outcome != run(rule, case).outcome
}

// Whether `other` differs from the case only in skipped conditions, and has each usual value that
// the case has, and more.
pub fn is_more_usual<C: Key + Copy>(
  rule: Rule<C>,
  usual: Map<C, Bool>,
  other: Case<C>,
  case: Case<C>,
) -> Bool {
  changed = conditions_of(rule).filter(condition => other[condition] != case[condition])
  changed.any(condition => usual.get(condition) == other[condition])
    and changed.all(condition => usual.get(condition) != case[condition])
    and run(rule, case).seen.all(condition => not changed.has(condition))
}
