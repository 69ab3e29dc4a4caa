// Facts that have nothing to do with the rule only matter if they contradict each other.
import mcdc { Contradiction, Fact, Pair, Rule, UndecidedCase }
import random
import ../helpers/draws { Drawn, random_facts, random_rule }
import ../helpers/model
import ../helpers/numbered { chain, implies }
import ../helpers/samples { ages, all_of, contradiction, eligible, named, only, too_hard }
import ../helpers/spelling { read_values, spell }

fn shifted(rule: Rule<Int>, by: Int) -> Rule<Int> {
  match rule {
    :condition(number) => :condition(number + by)
    :negated(inner) => :negated(shifted(inner, by))
    :all_of(parts) => :all_of(parts.map(part => shifted(part, by)))
    :any_of(parts) => :any_of(parts.map(part => shifted(part, by)))
  }
}

// Drawn facts about five conditions, from `first` on.
fn facts_from(edit rng: random.Rng, first: Int) -> List<Fact<Int>> {
  random_facts(edit rng, 5).map(fact => match fact {
    :always(rule) => Fact<Int>.always(shifted(rule, first))
    :implies(one, other) => :implies(shifted(one, first), shifted(other, first))
    :at_most_one(listed) => :at_most_one(listed.map(number => number + first))
    :exactly_one(listed) => :exactly_one(listed.map(number => number + first))
  })
}

fn can_hold(facts: [Fact<Int>]) -> Bool {
  not model.allowed_cases<Int>(:all_of([]), facts).is_empty()
}

test "unrelated facts are solved once, and then change neither the answers nor the steps" (
  seed: u32,
) {
  var rng = random.new(seed)
  rule = random_rule(edit rng, rng.between(1, 14), 6)
  related =
    random_facts(edit rng, 6).filter(fact => model.outside_conditions(rule, [fact]).is_empty())
  (before, after) = (facts_from(edit rng, 100), facts_from(edit rng, 200))
  facts = before + related + after

  suite = mcdc.generate_with_facts(rule, facts)
  if not (can_hold(before) and can_hold(related) and can_hold(after)) {
    expect suite.cases.is_empty() and suite.verdicts.all((_, verdict) => verdict == :no_pair)
    expect mcdc.redundancy(rule, facts) fails Contradiction {}
    expect mcdc.coverage_with_facts(rule, model.all_cases(rule), facts) fails :impossible(0)
    return
  }

  // This is what it costs to solve them.
  nothing: Rule<Int> = :all_of([])
  extra = mcdc.redundancy(nothing, before + after).steps - mcdc.redundancy(nothing, []).steps

  // If they take more than one turn, the conditions have turns in between.
  plain = mcdc.generate_with_facts(rule, related)
  expect suite.cases == plain.cases and suite.verdicts == plain.verdicts
  expect suite.steps == plain.steps + extra or extra > 64

  judged = mcdc.redundancy(rule, related)
  expect mcdc.redundancy(rule, facts) == mcdc.Redundancy { ..judged, steps: judged.steps + extra }

  possible = model.allowed_cases(rule, related)
  expect mcdc.coverage_with_facts(rule, possible, facts, extra)
    == mcdc.coverage_with_facts(rule, possible, related)
}

test "repeats, usual values and an unrelated fact can all be in one call" {
  rule = chain(3)
  given = ["TTT", "TTT", "TTF"].map(word => read_values(rule, word))
  facts: List<Fact<Int>> = [implies(2, 0), :exactly_one([10, 11])]
  suite = mcdc.extend_with_facts(rule, given, facts, usual: read_values(rule, "TTT"))
  expect suite.cases.map(spell) == ["TTT", "TTT", "TTF", "FTF", "TFT"]
  expect suite.verdicts.values()
    == [3, 4, 2].map(when_false => mcdc.Verdict.pair(Pair { when_true: 0, when_false }))
}

test "each unrelated group costs a step, however many cases are checked" {
  rule = chain(2)
  cases = ["TT", "TF", "FT", "FF"].map(word => read_values(rule, word))
  facts = [10, 20, 30].map(first => Fact<Int>.at_most_one([first, first + 1]))
  expect mcdc.coverage_with_facts(rule, cases, facts, 3).pairs.values()
    == [2, 1].map(when_false => Pair { when_true: 0, when_false })
  expect mcdc.coverage_with_facts(rule, cases, facts, 2) fails UndecidedCase { position: 0 }
}

test "a fact with no conditions isn't set aside, so checking a case against it is free" {
  rule = chain(2)
  cases = [read_values(rule, "TT")]
  expect mcdc.coverage_with_facts(rule, cases, [:always(:any_of([]))], 0) fails :impossible(0)
  expect mcdc.coverage_with_facts(rule, cases, [:always(:all_of([]))], 0).uncovered == [0, 1]
}

test "no case is possible until the unrelated facts are known to hold" {
  facts = ages + too_hard("x") + [:always(named("x"))]
  suite = mcdc.generate_with_facts(eligible, facts, 5_000)
  expect suite.cases.is_empty() and suite.verdicts.values() == [:undecided, :no_pair, :undecided]

  cases = [only(eligible, [])]
  expect mcdc.coverage_with_facts(eligible, cases, facts, 5_000) fails UndecidedCase { position: 0 }
  expect mcdc.coverage_with_facts(
    eligible,
    [only(eligible, ["over_25"])],
    facts,
    5_000,
  ) fails :impossible(0)
}

test "a plain contradiction is found beside facts that are too hard, whichever are related" {
  hard = too_hard("hard") + [:always(named("hard"))]
  facts = if each(false, true) { hard + contradiction } else { contradiction + hard }
  rule = all_of([each("hard", "x", "other")])
  expect mcdc.generate_with_facts(rule, facts, 5_000).verdicts.values() == [:no_pair]
  expect mcdc.redundancy(rule, facts, 5_000) fails Contradiction {}
  expect mcdc.coverage_with_facts(
    rule,
    [only(rule, rule.conditions().map(name => name[..]))],
    facts,
    5_000,
  ) fails :impossible(0)
}
