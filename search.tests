import ./compiler { compile }
import ./rules { Rule }
import ./tests/model { Letter }

test "a pair is found exactly when the model has one, whatever the guide" (
  rule: Rule<Letter>,
  impossible: u16,
  guide: [Bool; 4],
) {
  compiled = compile(rule)
  var possible = List<Map<Letter, Bool>>()
  for at, case in model.all_cases(rule) {
    if ((impossible >> at) & 1) == 0 { possible.push(case) }
  }

  for target, condition in compiled.conditions {
    var budget = Budget.new(1_000)
    found = find_pair(
      compiled.diagram,
      target,
      guide[..compiled.conditions.size],
      edit budget,
      values => possible.has(compiled.case_of(values)),
    )

    expect (found is not none) == model.has_pair(rule, condition, possible)
    if found is some(pair) {
      yes = compiled.case_of(pair.when_true)
      no = compiled.case_of(pair.when_false)
      expect model.is_pair(rule, condition, yes, no) and possible.has(yes) and possible.has(no)
    }
  }
}

test "with no repeats and nothing impossible, a wrong turn costs one step" {
  rule: Rule<Int> = :all_of(List.filled_by(30, at => Rule<Int>.any_of([
    :condition(2 * at),
    :condition(2 * at + 1),
  ])))
  diagram = compile(rule).diagram
  guide = List.filled(60, each(false, true))
  for target in 0..60 {
    var budget = Budget.new(2 * 60 + 3)
    expect find_pair(diagram, target, guide, edit budget, _ => true) is not none
  }
}
