// What's expected of any suite, whether it came from a function or from facts.
import mcdc { Case, Rule, Suite }
import ./model

// Checks all that a suite says against the model, which tries every pair of possible cases.
pub fn expect_sound<C: Key + Copy + Owned>(rule: Rule<C>, suite: Suite<C>, possible: [Case<C>]) {
  expect suite.verdicts.keys() == model.conditions_of(rule)
  expect suite.cases.all(case => possible.has(case))

  report = mcdc.coverage(rule, suite.cases, case => possible.has(case))
  for condition, verdict in suite.verdicts {
    expect (verdict is :pair(_)) == report.pairs.has(condition)
    match verdict {
      :pair(pair) => {
        expect model.is_pair(
          rule,
          condition,
          suite.cases[pair.when_true],
          suite.cases[pair.when_false],
        )
      }
      :no_pair => expect not model.has_pair(rule, condition, possible)
      :undecided => {}
    }
  }
}

// Checks that a larger budget kept each case, and each verdict that was settled.
pub fn expect_continues<C: Key + Copy + Owned>(short: Suite<C>, long: Suite<C>) {
  expect long.cases.first_items(short.cases.size) == short.cases
  expect short.verdicts.all(
    (condition, verdict) => verdict == :undecided or verdict == long.verdicts[condition]
  )
}
