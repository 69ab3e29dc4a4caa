import ./test/helpers/model { Letter }

test "each appearance of a condition is one branch" {
  // a or not (b and a)
  compiled =
    compile<Letter>(:any_of([:condition(:a), :negated(:all_of([:condition(:b), :condition(:a)]))]))

  expect compiled.conditions == [:a, :b]
  expect compiled.diagram.entry == 2
  expect compiled.diagram.branches == [
    Branch { condition: 0, if_true: false_end, if_false: true_end },
    Branch { condition: 1, if_true: 0, if_false: true_end },
    Branch { condition: 0, if_true: true_end, if_false: 1 },
  ]
}

test "a diagram has its rule's outcome, and skips the same conditions" (rule: Rule<Letter>) {
  compiled = compile(rule)
  for case in model.all_cases(rule) {
    trace = compiled.diagram.trace(compiled.values_of(case) else panic("the case is complete"))
    expected = model.run(rule, case)
    expect trace.outcome == expected.outcome
    for number, condition in compiled.conditions {
      expect trace.seen[number]
        == if expected.seen.has(condition) { case.get(condition) } else { none }
    }
  }
}
