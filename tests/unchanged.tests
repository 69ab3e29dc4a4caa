// Calls with no usual values have to give the answers that they gave before there were any.
import mcdc { Suite }
import random
import ./model

// Folds a suite's cases, verdicts and steps into a checksum.
fn mix(edit sum: u64, suite: Suite<Int>) {
  cases = suite.cases.map(case => case.values())
  for byte in "{cases} {suite.verdicts} {suite.steps}".bytes { sum = sum *% 31 +% u64(byte) }
}

test "with no usual values, the cases, verdicts and steps are those that were recorded" {
  var with_function: u64 = 0, with_facts: u64 = 0
  for seed in 0..200 {
    var rng = random.new(seed)
    rule = model.random_rule(edit rng, rng.between(1, 14), 6)
    facts = model.random_facts(edit rng, 8)
    possible = model.allowed_cases(rule, facts)
    existing = possible.filter(_ => rng.chance(0.1))
    budget = if seed % 2 == 0 { mcdc.default_budget } else { rng.below(100) }

    mix(edit with_function, mcdc.generate(rule, case => possible.has(case), budget))
    mix(edit with_function, mcdc.extend(rule, existing, case => possible.has(case), budget))
    mix(edit with_facts, mcdc.generate_with_facts(rule, facts, budget))
    mix(edit with_facts, mcdc.extend_with_facts(rule, existing, facts))
  }

  expect with_function == 3043568753753880216
  expect with_facts == 7838155502828315820
}
