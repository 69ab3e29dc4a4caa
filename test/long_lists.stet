// Runs long logs, and long lists of codes, through a built program. Each call has the default
// budget.
import mcdc { Case, Fact, Pair, Rule, Suite }
import random
import ./helpers/checks { check, timed }
import ./helpers/numbered { all_of, any_of, group, is_true, numbers }
import ./helpers/verdicts { is_covered }

// The case in which each of the conditions 0 to 5 is that bit of the number.
fn bits_of(number: Int) -> Case<Int> {
  Map.of(numbers(0, 6), bit => (bit, ((number >> bit) & 1) == 1))
}

fn pairs_with(when_true: Size, partners: [Size]) -> List<Pair> {
  partners.map(when_false => Pair { when_true, when_false })
}

fn check_logs() {
  log = List.filled_by(100_000, bits_of)
  six = all_of(numbers(0, 6))
  var facts: List<Fact<Int>> = [:exactly_one(numbers(1_000, 250))]
  for bit in 0..6 {
    facts += group(bit, numbers(1_000, 250).filter(code => bits_of(code - 1_000)[bit]))
  }

  pairs = pairs_with(63, [0, 1, 3, 7, 15, 31])
  report = timed("a log", () => mcdc.coverage_with_facts(six, log, facts))
  check(report.pairs.values() == pairs, "the log has its first pairs")

  suite = timed("a log, extended", () => mcdc.extend_with_facts(six, log, facts))
  check(suite.cases == log, "no case is added or moved")
  check(suite.verdicts.values() == pairs.map(pair => mcdc.Verdict.pair(pair)), "the pairs stay")
  check(suite.steps == mcdc.extend_with_facts(six, log[..64], facts).steps, "repeats are free")

  facts.push(:always(:negated(six)))
  spoiled = List.filled_by(100_000, at => bits_of(at % 63)) + [bits_of(63)]
  refused = timed("a log that ends badly", () => {
    _ = mcdc.coverage_with_facts(six, spoiled, facts) catch mcdc.BadCase(bad) { return some(bad) }
    none
  })

  check(refused == :impossible(100_000), "the last case is impossible")

  codes: List<Fact<Int>> = [:exactly_one(numbers(1_000, 3_000))]
  short = timed("a log of 8 cases", () => mcdc.coverage_with_facts(all_of([0, 1, 2]), log, codes))
  check(short.pairs.values() == pairs_with(7, [0, 1, 3]), "the log has its first pairs")
}

fn is_in_group(code: Int, number: Int) -> Bool { code * code * (number + 1) % 10_007 % 5 == 0 }

// Conditions 0 to 19 are groups of codes, and 20 to 39 are free.
fn cover_groups(code_count: Size, usual_value: Bool) {
  rule: Rule<Int> = :all_of(List.filled_by(20, at => any_of([20 + at, at])))
  codes = numbers(1_000, code_count)
  var facts: List<Fact<Int>> = [:exactly_one(codes)]
  for at in 0..20 {
    facts += group(at, codes.filter(code => is_in_group(code, at)))
  }

  usual = Map.of(rule.conditions(), number => (number, usual_value))
  suite = timed(
    "{code_count} codes, usually {usual_value}",
    () => mcdc.generate_with_facts(rule, facts, usual: usual),
  )
  check(is_covered(suite), "usual values cost no pair")

  for case in suite.cases {
    evaluated = rule.evaluate(case).evaluated
    kept = rule.conditions().filter(at => evaluated.has(at) or case[at] == usual_value)
    check(numbers(20, 20).all(at => kept.has(at)), "a free condition keeps its usual value")

    fitting = codes.filter(code => kept.all(at => at >= 20 or is_in_group(code, at) == case[at]))
    check(not fitting.is_empty(), "some code makes the case possible")
    check(
      fitting.all(code => numbers(0, 20).all(at => is_in_group(code, at) == case[at])),
      "a usual value only gives way if it has to",
    )
  }
}

// Each clause has a free condition and then a drawn group of codes, from one of two lists.
fn usual_values_stay_cheap(seed: Int) {
  var rng = random.new(seed)
  is_any = rng.chance(0.5)
  clauses =
    List.filled_by(20, at => if is_any { all_of([20 + at, at]) } else { any_of([20 + at, at]) })
  rule: Rule<Int> = if is_any { :any_of(clauses) } else { :all_of(clauses) }

  lists = [numbers(1_000, rng.between(300, 600)), numbers(2_000, rng.between(50, 300))]
  var facts: List<Fact<Int>> = [:exactly_one(lists[0]), :at_most_one(lists[1])]
  share = [0.04, 0.2, 0.5][rng.below(3)]
  for at in 0..20 {
    facts += group(at, lists[at / 15].filter(_ => rng.chance(share)))
  }

  usual_share = [0.5, 0.9, 1.0][rng.below(3)]
  usual = Map.of(rule.conditions(), number => (number, rng.chance(usual_share)))
  plain = mcdc.generate_with_facts(rule, facts)
  suite = mcdc.generate_with_facts(rule, facts, usual: usual)
  Console.print("seed {seed}: {plain.steps} steps, and {suite.steps} with usual values")
  check(suite.steps <= 3 * plain.steps + 100_000, "usual values leave an easy rule easy")
}

// "(0 or 1 or 2) and (3 or 4 or 5) and …", which has 60 conditions.
const threes: Rule<Int> = :all_of(List.filled_by(20, at => any_of(numbers(3 * at, 3))))

fn cover_threes(title: Str, unrelated: [Fact<Int>]) {
  suite = timed(title, () => mcdc.generate_with_facts(threes, unrelated))
  check(is_covered(suite), "unrelated facts cost no pair")
  report = timed("  its redundancy", () => mcdc.redundancy(threes, unrelated))
  check(report.verdicts.all((_, need) => need is :needed(_)), "each condition is needed")
}

fn ignore_unrelated_facts() {
  codes: Fact<Int> = :exactly_one(numbers(1_000, 30_000))
  cover_threes("30,000 unrelated codes", [codes])
  short_lists = List.filled_by(5_000, at => Fact<Int>.exactly_one(numbers(1_000 + 5 * at, 5)))
  cover_threes("5,000 unrelated facts", short_lists)

  // The solver's first guesses for each of these lead to a conflict.
  awkward = List.filled_by(
    5_000,
    at => Fact<Int>.implies(is_true(1_004 + 5 * at), all_of(numbers(1_002 + 5 * at, 2))),
  )
  cover_threes("5,000 unrelated conflicts", short_lists + awkward)

  clashing: List<Fact<Int>> = [codes, :always(all_of([1_000, 1_001]))]
  suite = timed("a contradiction", () => mcdc.generate_with_facts(threes, clashing))
  check(suite.cases.is_empty() and suite.verdicts.values() == [:no_pair; 60], "nothing is possible")
  is_refused = timed("  its redundancy", () => {
    _ = mcdc.redundancy(threes, clashing) catch _ { return true }
    false
  })

  check(is_refused, "the redundancy check finds the contradiction")
}

fn main() {
  ignore_unrelated_facts()
  check_logs()
  cover_groups(1_000, true)
  cover_groups(2_000, false)
  for seed in 0..12 { usual_values_stay_cheap(seed) }
}
