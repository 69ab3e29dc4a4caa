// Puts usual values in rules whose conditions are groups of codes from long lists.
import mcdc { Fact, Rule }
import random
import ../test/helpers/checks { check, timed }
import ../test/helpers/numbered { all_of, any_of, group, numbers }
import ../test/helpers/verdicts { is_covered }

fn is_in_group(code: Int, number: Int) -> Bool { code * code * (number + 1) % 10_007 % 5 == 0 }

// Conditions 0 to 19 are groups of codes, and 20 to 39 are free.
fn cover_groups(code_count: Size, usual_value: Bool) {
  rule: Rule<Int> = :all_of(List.filled_by(20, at => any_of([20 + at, at])))
  codes = numbers(1_000, code_count)
  var facts: List<Fact<Int>> = [:exactly_one(codes)]
  for at in 0..20 {
    facts += group(at, codes.filter(code => is_in_group(code, at)))
  }

  usual = Map.of(rule.conditions(), number => (number, usual_value))
  suite = timed(
    "{code_count} codes, usually {usual_value}",
    () => mcdc.generate_with_facts(rule, facts, usual: usual),
  )
  check(is_covered(suite), "usual values cost no pair")

  for case in suite.cases {
    evaluated = rule.evaluate(case).evaluated
    kept = rule.conditions().filter(at => evaluated.has(at) or case[at] == usual_value)
    check(numbers(20, 20).all(at => kept.has(at)), "a free condition keeps its usual value")

    fitting = codes.filter(code => kept.all(at => at >= 20 or is_in_group(code, at) == case[at]))
    check(not fitting.is_empty(), "some code makes the case possible")
    check(
      fitting.all(code => numbers(0, 20).all(at => is_in_group(code, at) == case[at])),
      "a usual value only gives way if it has to",
    )
  }
}

// Each clause has a free condition and then a drawn group of codes, from one of two lists.
fn usual_values_stay_cheap(seed: Int) {
  var rng = random.new(seed)
  is_any = rng.chance(0.5)
  clauses =
    List.filled_by(20, at => if is_any { all_of([20 + at, at]) } else { any_of([20 + at, at]) })
  rule: Rule<Int> = if is_any { :any_of(clauses) } else { :all_of(clauses) }

  lists = [numbers(1_000, rng.between(300, 600)), numbers(2_000, rng.between(50, 300))]
  var facts: List<Fact<Int>> = [:exactly_one(lists[0]), :at_most_one(lists[1])]
  share = [0.04, 0.2, 0.5][rng.below(3)]
  for at in 0..20 {
    facts += group(at, lists[at / 15].filter(_ => rng.chance(share)))
  }

  usual_share = [0.5, 0.9, 1.0][rng.below(3)]
  usual = Map.of(rule.conditions(), number => (number, rng.chance(usual_share)))
  plain = mcdc.generate_with_facts(rule, facts)
  suite = mcdc.generate_with_facts(rule, facts, usual: usual)
  Console.print("seed {seed}: {plain.steps} steps, and {suite.steps} with usual values")
  check(suite.steps <= 3 * plain.steps + 100_000, "usual values leave an easy rule easy")
}

fn main() {
  cover_groups(1_000, true)
  cover_groups(2_000, false)
  for seed in 0..12 { usual_values_stay_cheap(seed) }
}
