import mcdc { Rule }
import sim
import tasks
import ../helpers/model { Letter }
import ../helpers/numbered { any_of }
import ../helpers/spelling { read_values }

// a and (b or not a or c)
const sample: Rule<Letter> =
  :all_of([:condition(:a), :any_of([:condition(:b), :negated(:condition(:a)), :condition(:c)])])

test "a repeated condition is listed once" { expect sample.conditions() == [:a, :b, :c] }

test "evaluation stops as soon as the outcome is known" {
  stopped = sample.evaluate(Map.of_pairs([(:a, false), (:b, true), (:c, true)]))
  expect not stopped.outcome and stopped.evaluated == [:a]

  finished = sample.evaluate(Map.of_pairs([(:a, true), (:b, false), (:c, true)]))
  expect finished.outcome and finished.evaluated == [:a, :b, :c]
}

test "a case only needs values for the conditions that are reached" {
  rule = any_of([0, 1])
  evaluation = rule.evaluate(read_values(rule, "T-"))
  expect evaluation.outcome and evaluation.evaluated == [0]

  sim.allow_panics(1)
  lacking = read_values(rule, "F-")
  expect tasks.isolated(() => rule.evaluate(lacking)) fails tasks.StopReport { reason: :panic, .. }
}

test "all of nothing is true, and any of nothing is false" {
  expect Rule<Letter>.all_of([]).evaluate(Map()).outcome
  expect not Rule<Letter>.any_of([]).evaluate(Map()).outcome
}

test "a rule is evaluated as the model says" (rule: Rule<Letter>) {
  expect rule.conditions() == model.conditions_of(rule)
  for case in model.all_cases(rule) {
    actual = rule.evaluate(case)
    expected = model.run(rule, case)
    expect actual.outcome == expected.outcome and actual.evaluated == Set.of(expected.seen).keys()
  }
}
