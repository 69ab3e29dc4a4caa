// Checks that many cases don't take far longer together than they do a few at a time. Both are
// timed here, so the machine's speed doesn't matter.
import mcdc { Case, Rule }
import random
import ./helpers/numbered { clauses }

const batch_size = 50
const most_slowdown = 16

// Runs `work`, and says whether it kept pace with checking the cases in small batches.
fn keeps_pace(title: Str, rule: Rule<Int>, cases: [Case<Int>], work: fn()) -> Bool {
  started = Clock.monotonic()
  for batch in cases.chunks(batch_size) {
    _ = mcdc.coverage(rule, batch, _ => true) catch _ { panic("the cases are complete") }
  }

  batched = Clock.monotonic()
  work()
  (apart, together) = (batched - started, Clock.monotonic() - batched)
  is_fast = together <= apart * most_slowdown
  Console.print(
    "{if is_fast { "ok" } else { "SLOW" }}: {title}: {together.ms()} ms, against {apart.ms()} ms"
  )
  is_fast
}

fn random_cases(edit rng: random.Rng, rule: Rule<Int>) -> List<Case<Int>> {
  conditions = rule.conditions()
  List.filled_by(50_000, _ => Map.of(conditions, condition => (condition, rng.chance(0.5))))
}

// An editor checks a log of applications, and finds the one clause that's redundant.
fn log_keeps_pace() -> Bool {
  var rng = random.new(0)
  redundant: Rule<Int> = :any_of([:all_of([:condition(100), :condition(101)]), :condition(100)])
  rule: Rule<Int> = :all_of([redundant, clauses(15, 4)])

  // Random cases alone don't cover the last clauses.
  cases = random_cases(edit rng, rule) + mcdc.generate(rule, _ => true).cases
  keeps_pace("a log", rule, cases, () => {
    report = mcdc.coverage(rule, cases, _ => true) catch _ { panic("the cases are complete") }
    if report.uncovered != [101] {
      panic("the redundant clause wasn't the one that's uncovered")
    }
  })
}

// A rule of about `size` leaves, whose levels take turns to be `all_of` and `any_of`. Each leaf is
// one of the first `variety` numbers.
fn random_rule(edit rng: random.Rng, size: Int, variety: Int, is_all: Bool) -> Rule<Int> {
  if size < 2 {
    leaf: Rule<Int> = :condition(rng.below(variety))
    return if rng.chance(0.3) { :negated(leaf) } else { leaf }
  }

  count = 2 + rng.below(min(size, 6) - 1)

  // allow(may-not-terminate): each level at least halves the size.
  parts = List.filled_by(count, _ => random_rule(edit rng, size / count, variety, not is_all))
  if is_all { :all_of(parts) } else { :any_of(parts) }
}

// The rule may repeat many of its conditions or next to none, and the cases may come sorted.
fn drawn_cases_keep_pace(seed: Size) -> Bool {
  var rng = random.new(seed)
  variety = if rng.chance(0.5) { 60 } else { 1_000_000 }
  rule = random_rule(edit rng, 120, variety, rng.chance(0.5))
  var cases = random_cases(edit rng, rule)
  if rng.chance(0.5) { cases.sort_by(case => case.values()) }

  is_extended = seed % 2 == 1
  keeps_pace("seed {seed}", rule, cases, () => {
    if is_extended {
      _ = mcdc.extend(rule, cases, _ => true, budget: 10_000) catch _ {
        panic("the cases are complete")
      }
    } else {
      _ = mcdc.coverage(rule, cases, _ => true) catch _ { panic("the cases are complete") }
    }
  })
}

// `generate` checks its own cases against each other, and the budget doesn't count that.
fn wide_rule_keeps_pace() -> Bool {
  rule = clauses(1_500, 2)
  suite = mcdc.generate(rule, _ => true)
  keeps_pace("a wide rule", rule, suite.cases, () => { _ = mcdc.generate(rule, _ => true) })
}

fn main() {
  results = [log_keeps_pace(), wide_rule_keeps_pace()]
    + List.filled_by(8, seed => drawn_cases_keep_pace(seed))
  if results.has(false) { panic("checking many cases was too slow") }
}
