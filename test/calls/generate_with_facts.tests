import mcdc { Case, Fact, Rule, UndecidedCase }
import random
import ../helpers/draws { Drawn }
import ../helpers/model
import ../helpers/samples { ages, all_of, any_of, eligible, implies, named, only, too_hard }
import ../helpers/suites { expect_continues, expect_sound }
import ../helpers/verdicts { is_decided }

// The conditions that have no pair, once all are decided and the cases pass the coverage check.
fn pairless(rule: Rule<Text>, facts: [Fact<Text>]) -> List<Text> {
  suite = mcdc.generate_with_facts(rule, facts)
  without_pair = suite.verdicts.filter((_, verdict) => verdict == :no_pair).keys()
  expect is_decided(suite)
  expect mcdc.coverage_with_facts(rule, suite.cases, facts).uncovered == without_pair
  without_pair
}

test "an implication carries through an outside condition, which is in no case" {
  expect pairless(eligible, ages) == ["over_18"]
  expect pairless(any_of(["over_25", "over_18"]), ages).is_empty()
  for case in mcdc.generate_with_facts(eligible, ages).cases {
    expect case.keys() == eligible.conditions() and (case["over_18"] or not case["over_25"])
  }
}

test "with facts and no budget, everything is undecided" {
  suite = mcdc.generate_with_facts(eligible, ages, budget: 0)
  expect suite.verdicts.values() == [:undecided; 3] and suite.cases.is_empty() and suite.steps == 0
}

test "of two conditions that imply each other, only the first has a pair" {
  expect pairless(all_of(["a", "b"]), [implies("a", "b"), implies("b", "a")]) == ["b"]
}

test "the cases of a pair may need different outside values" {
  rule = any_of(["car", "van"])
  expect pairless(rule, [:exactly_one(["car", "van", "bike"])]).is_empty()
  expect pairless(rule, [:at_most_one(["car", "van"])]).is_empty()
  expect pairless(rule, [:exactly_one(["car", "van", "car"])]) == ["car", "van"]
}

test "facts that contradict each other give no cases and no pairs" {
  suite = mcdc.generate_with_facts(all_of(["a", "b"]), samples.contradiction)
  expect suite.cases.is_empty() and suite.verdicts.values() == [:no_pair, :no_pair]
  expect mcdc.generate_with_facts(all_of([]), samples.contradiction).verdicts.is_empty()
}

test "rules of the trade's size are wholly decided" {
  expect pairless(samples.forty, [implies("0", "1")]) == ["1"]
  expect pairless(samples.twelve_clauses, samples.twelve_risks)
    == List.filled_by(12, at => "high {at}")
}

test "with no facts, a chain reuses its cases" {
  expect mcdc.generate_with_facts(samples.forty, []).cases.size == 41
}

test "extending with facts keeps the cases without their outside values, or names a bad one" {
  all_true = only(eligible, ["over_25", "over_18", "licensed"])
  var cases = List.filled(1, all_true) + [only(eligible, ["licensed"])]
  cases[0]["over_21"] = false
  suite = mcdc.extend_with_facts(eligible, cases, ages)
  expect suite.cases.size == 3 and suite.cases[..2] == [all_true, cases[1]]

  cases.push(only(eligible, ["over_25", "licensed"]))
  expect mcdc.extend_with_facts(eligible, cases, ages) fails :impossible(2)
  expect mcdc.extend_with_facts(eligible, cases, ages, 2) fails UndecidedCase { position: 2 }
}

test "a rule with no conditions keeps its given cases, emptied, unless the facts allow none" {
  nothing: Rule<Int> = :all_of([])
  given: List<Case<Int>> = [Map.of_pairs([(5, true)]), Map()]
  suite = mcdc.extend_with_facts(nothing, given, [])
  expect suite.cases == [Map(), Map()] and suite.verdicts.is_empty()
  expect mcdc.extend_with_facts(nothing, given, [:exactly_one([])]) fails :impossible(0)
}

test "checking the cases comes out of the same budget, but only if there are outside conditions" {
  rule = named("over_25")
  cases = [only(rule, []), only(rule, ["over_25"])]
  expect mcdc.extend_with_facts(rule, cases, ages).steps == 2

  suite = mcdc.extend_with_facts(rule, cases, [implies("over_25", "over_25")], budget: 0)
  expect is_decided(suite) and suite.steps == 0
}

test "conditions that are too hard for the facts don't starve the others" {
  // Each hard one comes before the easy ones, and could also be used on the way to them.
  rule: Rule<Text> = :all_of([any_of(["hard", "a"]), any_of(["harder", "b"]), named("c")])
  suite = mcdc.generate_with_facts(rule, too_hard("hard") + too_hard("harder"), budget: 50_000)
  expect suite.verdicts.filter((_, verdict) => verdict is :pair(_)).keys() == ["a", "b", "c"]
  expect suite.verdicts["hard"] == :undecided and suite.steps == 50_000
}

test "facts that are too hard don't starve a condition that could never have a pair" {
  rule: Rule<Text> = :any_of([named("a"), all_of(["a", "b"])])
  suite = mcdc.generate_with_facts(rule, too_hard("x") + [:always(named("x"))], budget: 5_000)
  expect suite.verdicts.values() == [:undecided, :no_pair] and suite.cases.is_empty()
}

test "with facts, every verdict agrees with trying all pairs, whatever the budget" (seed: u32) {
  var rng = random.new(seed)
  Drawn { rule, facts, possible } =
    Drawn.new(edit rng, leaves: rng.between(1, 14), variety: 5, fact_variety: rng.between(4, 8))

  suite = mcdc.generate_with_facts(rule, facts)
  expect is_decided(suite) and suite.cases.size <= 2 * suite.verdicts.size
  expect suite == mcdc.generate_with_facts(rule, facts, suite.steps)
  expect_sound(rule, suite, possible)

  budget = rng.below(suite.steps)
  short = mcdc.generate_with_facts(rule, facts, budget)
  expect short.steps == budget and not is_decided(short)
  expect_sound(rule, short, possible)
  expect_continues(short, suite)

  existing = possible.filter(_ => rng.chance(0.2))
  extended = mcdc.extend_with_facts(rule, existing, facts)
  expect is_decided(extended) and extended.cases.first_items(existing.size) == existing
  expect_sound(rule, extended, possible)
}
