// The search may choose other cases than it once did, but ordinary calls mustn't get worse.
import mcdc { Suite }
import random
import ../helpers/draws { Drawn }
import ../helpers/model

type Totals { cases: Int = 0, undecided: Int = 0, steps: Int = 0 }

fn Totals.add(edit self, suite: Suite<Int>) {
  @cases += suite.cases.size
  @undecided += suite.verdicts.count((_, verdict) => verdict == :undecided)
  @steps += suite.steps
}

// Other choices are luckier for some rules than for others, so each total has a little room.
fn Totals.expect_no_worse(self, recorded: Totals) {
  expect @cases <= recorded.cases + 10 and @undecided <= recorded.undecided + 5
  expect @steps <= recorded.steps + 500
}

test "on the whole, drawn rules get suites as small, and are decided as cheaply, as was recorded" {
  var with_function = Totals {}, with_facts = Totals {}
  for seed in 0..200 {
    var rng = random.new(seed)
    Drawn { rule, facts, possible } =
      Drawn.new(edit rng, leaves: rng.between(1, 14), variety: 6, fact_variety: 8)
    existing = possible.filter(_ => rng.chance(0.1))
    budget = if seed % 2 == 0 { mcdc.default_budget } else { rng.below(100) }

    with_function.add(mcdc.generate(rule, case => possible.has(case), budget))
    with_function.add(mcdc.extend(rule, existing, case => possible.has(case), budget))
    with_facts.add(mcdc.generate_with_facts(rule, facts, budget))
    with_facts.add(mcdc.extend_with_facts(rule, existing, facts))
  }

  with_function.expect_no_worse(Totals { cases: 972, undecided: 162, steps: 13_523 })
  with_facts.expect_no_worse(Totals { cases: 982, undecided: 49, steps: 11_771 })
}
