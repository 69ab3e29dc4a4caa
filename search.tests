import ./compiler { compile }
import ./rules { Rule }
import ./test/helpers/draws { possible_cases }
import ./test/helpers/model { Letter }

test "a pair is found exactly when the model has one, whatever the guide" (
  rule: Rule<Letter>,
  impossible: u16,
  guide: [Bool; 4],
) {
  compiled = compile(rule)
  possible = possible_cases(rule, impossible)
  for target, condition in compiled.conditions {
    var budget = Budget.new(1_000), completer = Completer.new(compiled.diagram.condition_count)
    found = find_pair(
      compiled.diagram,
      target,
      guide[..compiled.conditions.size],
      edit completer,
      edit budget,
      values => possible.has(compiled.case_of(values)),
    )

    expect (found is not none) == model.has_pair(rule, condition, possible)
    if found is some(pair) {
      yes = compiled.case_of(pair.when_true)
      no = compiled.case_of(pair.when_false)
      expect model.is_pair(rule, condition, yes, no) and possible.has(yes) and possible.has(no)
    }
  }
}

test "with no repeats and nothing impossible, a wrong turn costs one step" {
  rule: Rule<Int> = :all_of(List.filled_by(30, at => Rule<Int>.any_of([
    :condition(2 * at),
    :condition(2 * at + 1),
  ])))
  diagram = compile(rule).diagram
  guide = List.filled(60, each(false, true))
  for target in 0..60 {
    var budget = Budget.new(2 * 60 + 3), completer = Completer.new(diagram.condition_count)
    expect find_pair(diagram, target, guide, edit completer, edit budget, _ => true) is not none
  }
}

// Thirty clauses that give 2^30 routes from `first` to `last`.
fn far_apart(first: Rule<Int>, last: Rule<Int>) -> Diagram {
  clauses = List.filled_by(30, at => Rule<Int>.any_of([:condition(100 + at), :condition(200 + at)]))
  compile<Int>(:all_of([first, :all_of(clauses), last])).diagram
}

test "a dead end is explored once, however many routes lead to it" {
  // 0 and … and (0 or 1), which never evaluates 1.
  diagram = far_apart(:condition(0), :any_of([:condition(0), :condition(1)]))
  var budget = Budget.new(200), completer = Completer.new(diagram.condition_count)
  expect find_pair(diagram, 61, [true; 62], edit completer, edit budget, _ => true) is none
}

test "a dead end isn't blamed on a route that has other values for what lies ahead" {
  // (0 or 2) and … and (0 or 1), which evaluates 1 only if 0 is false.
  diagram =
    far_apart(:any_of([:condition(0), :condition(2)]), :any_of([:condition(0), :condition(1)]))
  var budget = Budget.new(200), completer = Completer.new(diagram.condition_count)
  expect find_pair(diagram, 62, [true; 63], edit completer, edit budget, _ => true) is not none
}

test "a search stays right when it has to forget its dead ends" {
  // The diagram of "a dead end is explored once", with so many unused conditions that 64 MiB has
  // room for 41 of its 61 dead ends.
  small = far_apart(:condition(0), :any_of([:condition(0), :condition(1)]))
  diagram = Diagram { ..small, condition_count: 400_000 }
  guide = List.filled(400_000, true)
  var search = Search {
    diagram,
    target: 61,
    guide,
    last_nodes: last_nodes(diagram),
    chosen: List<Bool?>.filled(400_000, none),
  }

  var budget = Budget.new(200), completer = Completer.new(400_000)
  ending = search.explore(diagram.entry, diagram.entry, edit completer, edit budget, _ => true)
  expect ending is :same_outcome and search.dead_ends.size == 61 - 41
}
