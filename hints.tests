import random
import ./test/helpers/model

test "a group that's true rules out the rest of each list that holds it" {
  facts: List<Fact<Int>> = [
    :exactly_one([1, 2, 3, 4]),
    :at_most_one([2, 5]),
    :implies(:condition(0), :all_of([:negated(any_of([3, 2])), any_of([4, 5])])),
  ]
  expect hints_from(facts) == [:implies(any_of([3, 2]), :negated(any_of([1, 4])))]
}

test "of very many groups, only the largest get hints" {
  codes = List.filled_by(100, at => at)
  groups = List.filled_by(100, at => Fact<Int>.always(any_of(codes[..at])))
  hints = hints_from(groups + [:at_most_one(codes)])
  expect hints.size == 64 and hints[0] == :implies(any_of(codes[..99]), :negated(any_of([99])))
}

test "hints rule out no case that the facts allow" (seed: u32) {
  var rng = random.new(seed)
  drawn = List.filled_by(4, _ => List.filled_by(rng.below(7), _ => rng.below(5)))
  facts: List<Fact<Int>> = [
    :at_most_one(drawn[0]),
    :exactly_one(drawn[1]),
    :implies(any_of(drawn[2].first_items(2)), any_of(drawn[3].first_items(3))),
  ]
  rule = any_of([0, 1, 2, 3, 4])
  expect model.allowed_cases(rule, facts + hints_from(facts)) == model.allowed_cases(rule, facts)
}
