// Giving a case again changes nothing but the positions of those after it, whatever the budget.
import mcdc { BadCase, Case, Coverage, Suite, UndecidedCase }
import random
import ../helpers/draws { Drawn, random_rule }
import ../helpers/model

// After each case, gives some of those so far again, with a value that the rule doesn't mention.
fn with_repeats(edit rng: random.Rng, cases: [Case<Int>]) -> List<Case<Int>> {
  var log = List<Case<Int>>()
  for at, case in cases {
    log.push(case)
    for _ in 0..rng.below(4) {
      var again = cases[rng.below(at + 1)]
      again[-1] = rng.chance(0.5)
      log.push(again)
    }
  }

  log
}

// Describes what a call did, with the cases themselves in place of their positions.
fn describe(cases: [Case<Int>], call: fn() -> Text fails BadCase | UndecidedCase) -> Text {
  call() catch failure {
    match failure {
      BadCase(:impossible(position) | :incomplete(position)) => "{cases[position]} is bad"
      UndecidedCase(undecided) => "{cases[undecided.position]} is undecided"
    }
  }
}

fn describe_suite(given: [Case<Int>], suite: Suite<Int>) -> Text {
  verdicts = suite.verdicts.map((_, verdict) => match verdict {
    :pair(pair) => "{suite.cases[pair.when_true]} {suite.cases[pair.when_false]}"
    else => "{verdict}"
  })

  "{verdicts}, adding {suite.cases[given.size..]} in {suite.steps} steps"
}

fn describe_report(given: [Case<Int>], report: Coverage<Int>) -> Text {
  "{report.pairs.map((condition, pair) => (condition, given[pair.when_true], given[pair.when_false]))}"
}

test "with facts, repeats change no answer and cost no steps" (seed: u32) {
  var rng = random.new(seed)
  Drawn { rule, facts, possible } =
    Drawn.new(edit rng, leaves: rng.between(1, 14), variety: 5, fact_variety: 8)
  cases =
    model.all_cases(rule).filter(case => rng.chance(if possible.has(case) { 0.3 } else { 0.02 }))
  budget = if rng.chance(0.5) { mcdc.default_budget } else { rng.below(40) }

  answers = [cases, with_repeats(edit rng, cases)].map(
    log => (
      describe(log, () => describe_report(log, mcdc.coverage_with_facts(rule, log, facts, budget))),
      describe(log, () => describe_suite(log, mcdc.extend_with_facts(rule, log, facts, budget))),
    )
  )
  expect answers[0] == answers[1]
}

test "with a function, repeats change no answer and cost no steps" (seed: u32) {
  // Few cases are possible, so that the search has to try many guides.
  var rng = random.new(seed)
  rule = random_rule(edit rng, rng.between(8, 16), 9)
  possible = model.all_cases(rule).filter(_ => rng.chance(0.1))
  cases = possible.filter(_ => rng.chance(0.2))
  budget = rng.below(3_000)

  answers = [cases, with_repeats(edit rng, cases)].map(
    log => describe_suite(log, mcdc.extend(rule, log, case => possible.has(case), budget))
  )
  expect answers[0] == answers[1]
}
