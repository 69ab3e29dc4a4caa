// Checks that many cases don't take far longer together than they do a few at a time. Both are
// timed here, so the machine's speed doesn't matter.
import mcdc { Case, Rule }
import random
import ./helpers/checks { check, measured }
import ./helpers/numbered { clauses }

const batch_size = 50
const most_slowdown = 16

// Runs `work`, which has to keep pace with checking the cases in small batches.
fn keep_pace<E>(title: Str, rule: Rule<Int>, cases: [Case<Int>], work: fn() fails E) {
  (_, apart) = measured("{title}, in batches", () => {
    for batch in cases.chunks(batch_size) { _ = mcdc.coverage(rule, batch, _ => true) }
  })

  (_, together) = measured("  and all at once", work)
  check(together <= apart * most_slowdown, "many cases keep pace with a few")
}

fn random_cases(edit rng: random.Rng, rule: Rule<Int>) -> List<Case<Int>> {
  conditions = rule.conditions()
  List.filled_by(50_000, _ => Map.of(conditions, condition => (condition, rng.chance(0.5))))
}

// An editor checks a log of applications, and finds the one clause that's redundant.
fn log_keeps_pace() {
  var rng = random.new(0)
  redundant: Rule<Int> = :any_of([:all_of([:condition(100), :condition(101)]), :condition(100)])
  rule: Rule<Int> = :all_of([redundant, clauses(15, 4)])

  // Random cases alone don't cover the last clauses.
  cases = random_cases(edit rng, rule) + mcdc.generate(rule, _ => true).cases
  keep_pace("a log", rule, cases, () => {
    report = mcdc.coverage(rule, cases, _ => true)
    check(report.uncovered == [101], "just the redundant clause is uncovered")
  })
}

// A rule of about `size` leaves, whose levels take turns to be `all_of` and `any_of`. Each leaf is
// one of the first `variety` numbers.
fn random_rule(edit rng: random.Rng, size: Int, variety: Int, is_all: Bool) -> Rule<Int> {
  if size < 2 {
    leaf: Rule<Int> = :condition(rng.below(variety))
    return if rng.chance(0.3) { :negated(leaf) } else { leaf }
  }

  count = 2 + rng.below(min(size, 6) - 1)

  // allow(may-not-terminate): each level at least halves the size.
  parts = List.filled_by(count, _ => random_rule(edit rng, size / count, variety, not is_all))
  if is_all { :all_of(parts) } else { :any_of(parts) }
}

// The rule may repeat many of its conditions or next to none, and the cases may come sorted.
fn drawn_cases_keep_pace(seed: Size) {
  var rng = random.new(seed)
  variety = if rng.chance(0.5) { 60 } else { 1_000_000 }
  rule = random_rule(edit rng, 120, variety, rng.chance(0.5))
  var cases = random_cases(edit rng, rule)
  if rng.chance(0.5) { cases.sort_by(case => case.values()) }

  is_extended = seed % 2 == 1
  keep_pace("seed {seed}", rule, cases, () => {
    if is_extended {
      _ = mcdc.extend(rule, cases, _ => true, budget: 10_000)
    } else {
      _ = mcdc.coverage(rule, cases, _ => true)
    }
  })
}

// `generate` checks its own cases against each other, and the budget doesn't count that.
fn wide_rule_keeps_pace() {
  rule = clauses(1_500, 2)
  suite = mcdc.generate(rule, _ => true)
  keep_pace("a wide rule", rule, suite.cases, () => { _ = mcdc.generate(rule, _ => true) })
}

fn main() {
  log_keeps_pace()
  wide_rule_keeps_pace()
  for seed in 0..8 { drawn_cases_keep_pace(seed) }
}
