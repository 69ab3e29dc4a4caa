import mcdc { Case, Fact, Pair, Rule, UndecidedCase }
import random
import ../helpers/draws { Drawn }
import ../helpers/model { Letter }
import ../helpers/samples { ages, all_of, eligible, only, too_hard }
import ../helpers/spelling { read_letters }

test "a case's value for an outside condition is dropped, and one that's impossible is named" {
  var first = only(eligible, ["over_25", "over_18", "licensed"])
  first["over_21"] = false
  cases: List<Case<Text>> = [first, only(eligible, ["licensed"])]
  report = mcdc.coverage_with_facts(eligible, cases, ages)
  expect report.pairs.keys() == ["over_25"] and report.uncovered == ["over_18", "licensed"]
  expect report.pairs["over_25"] == Pair { when_true: 0, when_false: 1 }

  with_bad = cases + [only(eligible, ["over_25", "licensed"])]
  expect mcdc.coverage_with_facts(eligible, with_bad, ages) fails :impossible(2)
}

fn is_possible(values: Str, fact: Fact<Letter>) -> Bool {
  rule: Rule<Letter> = :all_of([:condition(:a), :condition(:b)])
  _ = mcdc.coverage_with_facts(rule, [read_letters(values)], [fact]) catch _ { return false }
  true
}

// A condition that's listed twice counts once, and c is an outside condition.
test is_possible {
  "TF", :at_most_one([:a, :b, :a]) => true
  "TT", :at_most_one([:a, :b])     => false
  "TF", :exactly_one([:a, :b, :a]) => true
  "FF", :exactly_one([:a, :b])     => false
  "FF", :exactly_one([:a, :b, :c]) => true
  "TT", :at_most_one([])           => true
  "TT", :exactly_one([])           => false
}

test "checking is free with no outside conditions, and otherwise can run out" {
  case = only(eligible, ["over_25", "licensed"])
  direct = [samples.implies("over_25", "over_18")]
  expect mcdc.coverage_with_facts(eligible, [case], direct, budget: 0) fails :impossible(0)
  expect mcdc.coverage_with_facts(eligible, [case], ages, budget: 0) fails UndecidedCase {
    position: 0,
  }

  cases = [only(eligible, []), only(eligible, ["over_18"]), only(eligible, ["licensed"])]
  expect mcdc.coverage_with_facts(eligible, cases, direct, budget: 0).uncovered.size == 3
  expect mcdc.coverage_with_facts(eligible, cases, ages, budget: 3).uncovered.size == 3
  expect mcdc.coverage_with_facts(eligible, cases, ages, budget: 2) fails UndecidedCase {
    position: 2,
  }

  repeated = cases[..] + cases
  expect mcdc.coverage_with_facts(eligible, repeated, ages, budget: 3).uncovered.size == 3
}

test "a case that's too hard to rule out is undecided, and not impossible" {
  rule = all_of(["hard", "easy"])
  cases = [only(rule, ["easy"]), only(rule, ["hard"]), Map()]
  expect mcdc.coverage_with_facts(rule, cases, too_hard("hard"), 5_000) fails UndecidedCase {
    position: 1,
  }

  expect "{UndecidedCase { position: 1 }}" == "case 1 is undecided, since the budget ran out"
}

test "an incomplete case is refused, and an outside value doesn't stand in for a missing one" {
  partial: Case<Text> = Map.of_pairs([("over_25", true), ("over_21", true), ("licensed", true)])
  expect mcdc.coverage_with_facts(eligible, [only(eligible, []), partial], ages) fails :incomplete(
    1
  )
}

test "just the cases that the model allows are accepted, and get the report that a function would" (
  seed: u32,
) {
  var rng = random.new(seed)
  Drawn { rule, facts, possible } =
    Drawn.new(edit rng, leaves: rng.between(1, 8), variety: 4, fact_variety: rng.between(3, 7))
  budget = if model.outside_conditions(rule, facts).is_empty() { 0 } else { mcdc.default_budget }

  report = mcdc.coverage_with_facts(rule, possible, facts, budget)
  expect report == mcdc.coverage(rule, possible, _ => true)
  for case in model.all_cases(rule).filter(case => not possible.has(case)) {
    expect mcdc.coverage_with_facts(rule, [case], facts, budget) fails :impossible(0)
  }
}
