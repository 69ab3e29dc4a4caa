// Runs the sizes that README.md gives for facts through a built program.
import mcdc { Fact, Rule, Suite }
import random
import ./helpers/checks { check, measured, timed }
import ./helpers/numbered { all_of, any_of, chain, implies, is_true, nested, numbers }
import ./helpers/pigeons { needs_pigeons }
import ./helpers/verdicts { is_decided }

// Runs both searches on the default budget, and requires that they decide every condition.
fn decide(title: Str, rule: Rule<Int>, facts: [Fact<Int>], limit: Duration = 10s) {
  suite = timed(title, () => mcdc.generate_with_facts(rule, facts), limit)
  check(is_decided(suite), "each condition is decided")
  report = timed("  its redundancy", () => mcdc.redundancy(rule, facts), limit)
  check(report.verdicts.all((_, need) => need is not :undecided), "each condition is judged")
  for period in [1, 2, 3] { decide_with_usual(rule, facts, suite, period, limit) }
}

// Every `period`th condition is usually true, which clashes with many of the facts here.
fn decide_with_usual(
  rule: Rule<Int>,
  facts: [Fact<Int>],
  plain: Suite<Int>,
  period: Int,
  limit: Duration,
) {
  usual = Map.of(rule.conditions(), number => (number, number % period == 0))
  suite =
    timed("  with usual values", () => mcdc.generate_with_facts(rule, facts, usual: usual), limit)
  check(is_decided(suite), "each condition is decided with usual values")
  for number, verdict in suite.verdicts {
    check((verdict == :no_pair) == (plain.verdicts[number] == :no_pair), "the verdicts stay")
  }
}

// Clauses such as "low or (medium and waiver) or (high and approval)", each with one risk level.
fn decide_clauses(count: Int) {
  clauses = List.filled_by(count, at => Rule<Int>.any_of([
    is_true(5 * at),
    all_of([5 * at + 1, 5 * at + 2]),
    all_of([5 * at + 3, 5 * at + 4]),
  ]))
  facts = List.filled_by(count, at => Fact<Int>.exactly_one([5 * at, 5 * at + 1, 5 * at + 3]))
  decide("{count} clauses", :all_of(clauses), facts)
}

// A rule of the listed appearances, in which "and" and "or" take turns.
fn drawn_rule(edit rng: random.Rng, leaves: [Int], is_all: Bool) -> Rule<Int> {
  max_depth 100

  if leaves.size == 1 {
    return if rng.chance(0.2) { :negated(is_true(leaves[0])) } else { is_true(leaves[0]) }
  }

  var parts = List<Rule<Int>>()
  for chunk in leaves.chunks(leaves.size.ceil_div(rng.between(2, 6))) {
    parts.push(drawn_rule(edit rng, chunk, not is_all))
  }

  if is_all { :all_of(parts) } else { :any_of(parts) }
}

// Facts about the first `variety` numbers. They all hold if just the multiples of 3 are true.
fn drawn_facts(edit rng: random.Rng, count: Int, variety: Int) -> List<Fact<Int>> {
  List.filled_by(count, _ => {
    (any, other) = (rng.below(variety), rng.below(variety))
    (yes, no) = (3 * rng.below(variety / 3), 3 * rng.below(variety / 3) + rng.between(1, 2))
    match rng.below(4) {
      0 => Fact<Int>.exactly_one([yes, no, 3 * rng.below(variety / 3) + 1])
      1 => :at_most_one([any, no])
      2 => implies(no, any)
      else => :implies(all_of([any, other]), is_true(yes))
    }
  })
}

// A rule of 60 conditions, with up to 60 repeats.
fn decide_drawn(seed: Int, fact_count: Int, variety: Int) {
  var rng = random.new(seed)
  var leaves = List.filled_by(60, at => at) + List.filled_by(rng.below(61), _ => rng.below(60))
  rng.shuffle(edit leaves)
  rule = drawn_rule(edit rng, leaves, rng.chance(0.5))
  decide("rule {seed}, with {fact_count} facts", rule, drawn_facts(edit rng, fact_count, variety))
}

// Condition 0 can only be true if 13 pigeons fit in 12 holes, which takes too long to rule out.
fn stop_at_default_budget() {
  facts = needs_pigeons(0, (pigeon, hole) => 100 + 12 * pigeon + hole)
  (report, _) = measured("a hard condition", () => mcdc.redundancy(any_of([0, 1]), facts))
  check(
    report.steps == 10_000_000 and report.verdicts[1] is :needed(_),
    "a hard condition stops at the default budget, and the other is judged",
  )
}

fn cover_deep_rule() {
  (rule, facts) = (nested(100_000), [implies(0, 1)])
  suite = mcdc.generate_with_facts(rule, facts)
  check(
    suite.verdicts.filter((_, verdict) => verdict is not :pair(_)).keys() == [1],
    "a deep rule is covered, apart from its implied condition",
  )
  check(mcdc.redundancy(rule, facts, budget: 20).steps == 20, "a deep rule stops at its budget")
}

fn stop_in_wide_rules() {
  (all, any) = (chain(100_000), any_of(numbers(0, 100_000)))
  suite = mcdc.generate_with_facts(all, [:always(:negated(all))], budget: 4)
  check(suite.steps == 4, "a wide rule stops at its budget")
  report = mcdc.redundancy(all, [implies(0, 1)], budget: 4)
  check(report.verdicts[0] is :needed(_), "a wide rule's first condition is judged")
  check(mcdc.redundancy(any, [], budget: 4).steps == 4, "a wide rule's redundancy stops too")
}

fn main() {
  implied = [implies(0, 1)]
  decide("a chain of 40", chain(40), implied)
  decide_clauses(12)
  decide_clauses(40)
  for seed in 0..20 { decide_drawn(seed, 3 * seed, 90) }
  decide_drawn(20, 2_000, 3_000)
  decide("a chain of 1,000", chain(1_000), implied, limit: 2m)
  cover_deep_rule()
  stop_in_wide_rules()
  stop_at_default_budget()
}
