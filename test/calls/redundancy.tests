import mcdc { Contradiction, Evidence, Fact, Need, Rule }
import random
import ../helpers/draws { Drawn }
import ../helpers/model
import ../helpers/numbered { chain, is_true }
import ../helpers/samples { ages, all_of, any_of, eligible, implies, named, only, too_hard }
import ../helpers/spelling { read_values }

fn word_for<C: Key>(need: Need<C>) -> Text {
  match need {
    :redundant(fixing) => "{fixing.name}"
    :needed(_) => "needed"
    :undecided => "undecided"
  }
}

// Each condition's verdict, once the cases of those that are needed have been checked.
fn verdicts(
  rule: Rule<Text>,
  facts: [Fact<Text>],
  budget: Size = mcdc.default_budget,
) -> List<Text> {
  report = mcdc.redundancy(rule, facts, budget)
  expect report.verdicts.keys() == rule.conditions()
  expect report.steps == budget or report.verdicts.all((_, need) => need is not :undecided)
  for condition, need in report.verdicts {
    :needed(Evidence { against_true, against_false }) = need else continue
    expect against_true.keys() == rule.conditions() and against_false.keys() == rule.conditions()
    expect model.changes(rule, condition, true, against_true)
    expect model.changes(rule, condition, false, against_false)
    _ = mcdc.coverage_with_facts(rule, [against_true, against_false], facts)
  }

  report.verdicts.map((_, need) => word_for(need))
}

test "a condition that another implies is redundant as true, unless there's no budget" {
  expect verdicts(eligible, ages) == ["needed", "as_true", "needed"]
  expect verdicts(eligible, ages, budget: 0) == ["undecided", "undecided", "undecided"]
}

test "a condition that has a pair can still be redundant" {
  rule = any_of(["over_25", "over_18"])
  evidence = Evidence { against_true: only(rule, []), against_false: only(rule, ["over_18"]) }
  expect mcdc.redundancy(rule, ages).verdicts.values() == [:redundant(:as_false), :needed(evidence)]
}

test "each condition is judged with the others left in place" {
  both_ways = [implies("a", "b"), implies("b", "a")]
  expect verdicts(all_of(["a", "b"]), both_ways) == ["as_true", "as_true"]

  // Once a has been fixed, it's an outside condition, and b has to stay.
  expect verdicts(all_of(["b"]), both_ways) == ["needed"]
}

test "a condition that never matters is redundant as either" {
  expect verdicts(:any_of([named("a"), all_of(["a", "b"])]), []) == ["needed", "as_either"]
}

test "alternatives are needed, unless one of them always holds" {
  rule = any_of(["car", "van"])
  expect verdicts(rule, [:exactly_one(["car", "van", "bike"])]) == ["needed", "needed"]
  expect verdicts(rule, [:at_most_one(["car", "van"])]) == ["needed", "needed"]
  expect verdicts(rule, [:exactly_one(["car", "van", "car"])]) == ["as_true", "as_true"]
}

test "facts that contradict each other are refused, even for a rule with no conditions" {
  rule = each(all_of(["a", "b"]), all_of([]))
  expect mcdc.redundancy(rule, samples.contradiction) fails Contradiction {}
  expect mcdc.redundancy(rule, [:exactly_one([])]) fails Contradiction {}
  expect "{Contradiction {}}" == "the facts contradict each other"
}

test "a contradiction isn't reported until the budget allows it to be found" {
  facts: List<Fact<Int>> = [:always(is_true(0)), :always(:negated(is_true(0)))]
  report = mcdc.redundancy(chain(2), facts, budget: 0)
  expect report.steps == 0 and report.verdicts.values() == [:undecided, :undecided]
  expect mcdc.redundancy(chain(2), facts) fails Contradiction {}
}

test "a negated condition that another rules out is redundant as false" {
  rule: Rule<Int> = :all_of([is_true(0), :negated(is_true(1))])
  evidence = Evidence {
    against_true: read_values(rule, "FF"),
    against_false: read_values(rule, "TF"),
  }

  expect mcdc.redundancy(rule, [:at_most_one([0, 1])]).verdicts.values()
    == [:needed(evidence), :redundant(:as_false)]
}

test "rules of the trade's size are wholly judged" {
  expect verdicts(samples.forty, [implies("0", "1")])
    == List<Text>.filled_by(40, at => if at == 1 { "as_true" } else { "needed" })
  expect verdicts(samples.twelve_clauses, samples.twelve_risks) == List<Text>.filled(60, "needed")
}

test "nothing is called redundant until some case is known to be possible" {
  rule: Rule<Text> = :any_of([named("a"), all_of(["a", "b"])])
  expect verdicts(rule, too_hard("x") + [:always(named("x"))], 5_000) == ["undecided", "undecided"]
}

test "conditions that are too hard to judge don't starve the others, and aren't half judged" {
  // Fixing a hard one true is soon seen to change an outcome, but not that false would do.
  rule: Rule<Text> = :all_of([any_of(["hard", "a"]), any_of(["harder", "b"]), named("c")])
  expect verdicts(rule, too_hard("hard") + too_hard("harder"), 50_000)
    == ["undecided", "needed", "undecided", "needed", "needed"]
}

test "every verdict agrees with trying all cases, and a larger budget keeps it" (seed: u32) {
  var rng = random.new(seed)
  Drawn { rule, facts, possible } =
    Drawn.new(edit rng, leaves: rng.between(1, 14), variety: 5, fact_variety: rng.between(4, 8))
  if possible.is_empty() {
    expect mcdc.redundancy(rule, facts) fails Contradiction {}
    return
  }

  report = mcdc.redundancy(rule, facts)
  expect report.verdicts.keys() == model.conditions_of(rule)
  expect report == mcdc.redundancy(rule, facts, report.steps)
  for condition, need in report.verdicts {
    against_true = possible.filter(case => model.changes(rule, condition, true, case))
    against_false = possible.filter(case => model.changes(rule, condition, false, case))
    match (against_true.is_empty(), against_false.is_empty()) {
      (true, true) => expect need == :redundant(:as_either)
      (true, false) => expect need == :redundant(:as_true)
      (false, true) => expect need == :redundant(:as_false)
      (false, false) => {
        expect need is :needed(evidence)
          and against_true.has(evidence.against_true)
          and against_false.has(evidence.against_false)
      }
    }
  }

  budget = rng.below(report.steps)
  short = mcdc.redundancy(rule, facts, budget)
  expect short.steps == budget and short.verdicts.keys() == report.verdicts.keys()
  expect short.verdicts.all(
    (condition, need) => need == :undecided or need == report.verdicts[condition]
  )
}
