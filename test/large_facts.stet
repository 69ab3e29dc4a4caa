// Runs the sizes that README.md gives for facts through a built program.
import mcdc { Fact, Rule, Suite }
import random
import ./helpers/numbered { all_of, any_of, chain, implies, is_true, numbers }
import ./helpers/pigeons { needs_pigeons }
import ./helpers/verdicts { is_decided }

// Runs both searches on the default budget, and requires that they decide every condition.
fn decide(title: Str, rule: Rule<Int>, facts: [Fact<Int>], limit: Duration = 10s) {
  started = Clock.monotonic()
  suite = mcdc.generate_with_facts(rule, facts)
  generated = Clock.monotonic()
  report = mcdc.redundancy(rule, facts)
  (first, second) = (generated - started, Clock.monotonic() - generated)
  Console.print("{title}: {suite.steps} steps in {first}, and {report.steps} in {second}")

  if not is_decided(suite) or report.verdicts.any((_, need) => need is :undecided) {
    panic("a condition was left undecided")
  }

  if max(first, second) > limit { panic("a call took too long") }
  for period in [1, 2, 3] { decide_with_usual(rule, facts, suite, period, limit) }
}

// Every `period`th condition is usually true, which clashes with many of the facts here.
fn decide_with_usual(
  rule: Rule<Int>,
  facts: [Fact<Int>],
  plain: Suite<Int>,
  period: Int,
  limit: Duration,
) {
  usual = Map.of(rule.conditions(), number => (number, number % period == 0))
  started = Clock.monotonic()
  suite = mcdc.generate_with_facts(rule, facts, usual: usual)
  time = Clock.monotonic() - started
  Console.print("  with usual values: {suite.steps} steps in {time}")

  for number, verdict in suite.verdicts {
    if verdict is :undecided or (verdict == :no_pair) != (plain.verdicts[number] == :no_pair) {
      panic("usual values changed a verdict")
    }
  }

  if time > limit { panic("a call with usual values took too long") }
}

// Clauses such as "low or (medium and waiver) or (high and approval)", each with one risk level.
fn decide_clauses(count: Int) {
  clauses = List.filled_by(count, at => Rule<Int>.any_of([
    is_true(5 * at),
    all_of([5 * at + 1, 5 * at + 2]),
    all_of([5 * at + 3, 5 * at + 4]),
  ]))
  facts = List.filled_by(count, at => Fact<Int>.exactly_one([5 * at, 5 * at + 1, 5 * at + 3]))
  decide("{count} clauses", :all_of(clauses), facts)
}

// A rule of the listed appearances, in which "and" and "or" take turns.
fn drawn_rule(edit rng: random.Rng, leaves: [Int], is_all: Bool) -> Rule<Int> {
  max_depth 100

  if leaves.size == 1 {
    return if rng.chance(0.2) { :negated(is_true(leaves[0])) } else { is_true(leaves[0]) }
  }

  var parts = List<Rule<Int>>()
  for chunk in leaves.chunks(leaves.size.ceil_div(rng.between(2, 6))) {
    parts.push(drawn_rule(edit rng, chunk, not is_all))
  }

  if is_all { :all_of(parts) } else { :any_of(parts) }
}

// Facts about the first `variety` numbers. They all hold if just the multiples of 3 are true.
fn drawn_facts(edit rng: random.Rng, count: Int, variety: Int) -> List<Fact<Int>> {
  List.filled_by(count, _ => {
    (any, other) = (rng.below(variety), rng.below(variety))
    (yes, no) = (3 * rng.below(variety / 3), 3 * rng.below(variety / 3) + rng.between(1, 2))
    match rng.below(4) {
      0 => Fact<Int>.exactly_one([yes, no, 3 * rng.below(variety / 3) + 1])
      1 => :at_most_one([any, no])
      2 => implies(no, any)
      else => :implies(all_of([any, other]), is_true(yes))
    }
  })
}

// A rule of 60 conditions, with up to 60 repeats.
fn decide_drawn(seed: Int, fact_count: Int, variety: Int) {
  var rng = random.new(seed)
  var leaves = List.filled_by(60, at => at) + List.filled_by(rng.below(61), _ => rng.below(60))
  rng.shuffle(edit leaves)
  rule = drawn_rule(edit rng, leaves, rng.chance(0.5))
  decide("rule {seed}, with {fact_count} facts", rule, drawn_facts(edit rng, fact_count, variety))
}

// Condition 0 can only be true if 13 pigeons fit in 12 holes, which takes too long to rule out.
fn stop_at_default_budget() {
  facts = needs_pigeons(0, (pigeon, hole) => 100 + 12 * pigeon + hole)
  started = Clock.monotonic()
  report = mcdc.redundancy(any_of([0, 1]), facts)
  Console.print("a hard condition: {Clock.monotonic() - started}")
  if report.steps != 10_000_000 or report.verdicts[1] is not :needed(_) {
    panic("a hard condition didn't stop at the default budget")
  }
}

fn main() {
  implied = [implies(0, 1)]
  decide("a chain of 40", chain(40), implied)
  decide_clauses(12)
  decide_clauses(40)
  for seed in 0..20 { decide_drawn(seed, 3 * seed, 90) }
  decide_drawn(20, 2_000, 3_000)
  decide("a chain of 1,000", chain(1_000), implied, limit: 2m)

  var nested: Rule<Int> = is_true(0)
  for level in 0..100_000 { nested = :all_of([nested, is_true(level % 8)]) }
  deep = mcdc.generate_with_facts(nested, implied)
  if deep.verdicts.filter((_, verdict) => verdict is not :pair(_)).keys() != [1]
      or mcdc.redundancy(nested, implied, budget: 20).steps != 20 {
    panic("a deep rule wasn't covered, or didn't stop at its budget")
  }

  started = Clock.monotonic()
  wide = chain(100_000)
  if mcdc.generate_with_facts(wide, [:always(:negated(wide))], budget: 4).steps != 4
      or mcdc.redundancy(wide, implied, budget: 4).verdicts[0] is not :needed(_)
      or mcdc.redundancy(any_of(numbers(0, 100_000)), [], budget: 4).steps != 4 {
    panic("a very wide rule didn't stop at its budget")
  }

  Console.print("100,000 conditions: {Clock.monotonic() - started}")
  stop_at_default_budget()
}
