import mcdc { Case, Fact, Rule, Suite }
import random
import ../helpers/draws { Drawn }
import ../helpers/model
import ../helpers/numbered { chain, clauses, numbers }
import ../helpers/samples { all_of, all_true, any_of, eligible, implies, named, too_hard }
import ../helpers/spelling { read_values, spell }
import ../helpers/suites { expect_continues, expect_sound }
import ../helpers/verdicts { is_covered, is_decided, pair_count }

const abc = all_of(["a", "b", "c"])

fn sorted(cases: [Case<Text>]) -> Text { cases.map(spell).sorted().join(" ") }

fn true_count(case: Case<Int>) -> Int { case.count((_, value) => value) }

fn paired(suite: Suite<Text>) -> List<Text> {
  suite.verdicts.filter((_, verdict) => verdict is :pair(_)).keys()
}

fn pair_for(suite: Suite<Text>, name: Str) -> Text {
  :pair(pair) = suite.verdicts[name] else panic("it has a pair")
  "{spell(suite.cases[pair.when_true])} {spell(suite.cases[pair.when_false])}"
}

// Generates a suite, or extends one if there are cases, and checks it against the model. A test
// that calls this runs both with facts, and with a function that says the same.
fn suite_for(
  rule: Rule<Text>,
  usual: Map<Text, Bool>,
  facts: [Fact<Text>] = [],
  cases: [Case<Text>] = [],
  budget: Size = mcdc.default_budget,
) -> Suite<Text> {
  uses_facts = each(false, true)
  possible = model.allowed_cases(rule, facts)
  suite = match (uses_facts, cases.is_empty()) {
    (false, true) => mcdc.generate(rule, case => possible.has(case), budget, usual)
    (false, false) => mcdc.extend(rule, cases, case => possible.has(case), budget, usual)
    (true, true) => mcdc.generate_with_facts(rule, facts, budget, usual)
    (true, false) => mcdc.extend_with_facts(rule, cases, facts, budget, usual)
  }

  expect_sound(rule, suite, possible)
  suite
}

test "skipped conditions take their usual values" {
  low = suite_for(abc, read_values(abc, "FFF"))
  expect sorted(low.cases) == "FFF TFF TTF TTT" and paired(low).size == 3
  high = suite_for(abc, read_values(abc, "TTT"))
  expect sorted(high.cases) == "FTT TFT TTF TTT" and paired(high).size == 3
}

test "the car is moving when the pedal is pressed" {
  rule: Rule<Text> = :any_of([
    named("pedal"),
    :all_of([named("obstacle"), named("moving"), :negated(named("overridden"))]),
  ])
  suite = suite_for(rule, read_values(rule, "FFTF"))
  expect sorted(suite.cases) == "FFTF FTFF FTTF FTTT TFTF" and paired(suite).size == 4
}

test "usual values may leave conditions out, and name some that the rule doesn't have" {
  suite = suite_for(any_of(["a", "b", "c"]), Map.of_pairs([("c", true), ("z", true)]))
  expect paired(suite).size == 3 and pair_for(suite, "c") == "FFT FFF"
  expect suite.cases.all(case => case["c"] or not (case["a"] or case["b"]))
  expect suite.cases.all(case => not case.has("z"))
}

test "a repeated condition is only skipped if all its appearances are" {
  rule: Rule<Text> = :any_of([all_of(["a", "b"]), all_of(["c", "b"])])
  suite = suite_for(rule, read_values(rule, "-FT"))
  expect paired(suite).size == 3 and pair_for(suite, "c") == "FTT FFF"
  expect suite.cases.all(case => case["c"] or not (case["a"] and case["b"]))
}

test "an implied condition has no pair with usual values either" {
  suite = suite_for(eligible, read_values(eligible, "-TT"), [implies("over_25", "over_18")])
  expect sorted(suite.cases) == "FTT TTF TTT"
  expect suite.verdicts["over_18"] == :no_pair and paired(suite) == ["over_25", "licensed"]
}

test "only the cases that are added take usual values" {
  suite = suite_for(abc, read_values(abc, "FFF"), cases: [read_values(abc, "FTT")])
  expect spell(suite.cases[0]) == "FTT" and sorted(suite.cases[1..]) == "TFF TTF TTT"
  expect paired(suite).size == 3
}

test "with usual values and no budget, everything is undecided" {
  suite = suite_for(abc, read_values(abc, "TTT"), budget: 0)
  expect suite.cases.is_empty() and suite.verdicts.values() == [:undecided; 3]
}

test "a usual value that would make a case impossible gives way, and the pair is kept" {
  rule = all_of(["over_18", "over_25"])
  suite = suite_for(rule, read_values(rule, "TT"), [implies("over_25", "over_18")])
  expect sorted(suite.cases) == "FF TF TT" and paired(suite).size == 2
}

test "only the usual values that clash give way" {
  rule = all_of(["a", "b", "c", "d"])
  suite = suite_for(rule, read_values(rule, "-TTT"), [implies("c", "a")])
  expect pair_for(suite, "a") == "TTTT FTFT"
}

test "a skipped condition with no usual value changes, so that another can keep its own" {
  suite = suite_for(abc, read_values(abc, "-T-"), [implies("b", "c")])
  expect pair_for(suite, "a") == "TTT FTT"
}

test "usual values that are only possible together are kept, though another clashes" {
  rule = all_of(["a", "b", "c", "d"])
  facts = [implies("b", "c"), implies("c", "b"), implies("d", "a")]
  expect pair_for(suite_for(rule, read_values(rule, "-TTT"), facts), "a") == "TTTT FTTF"
}

test "usual values that no case could have cost no pair" {
  suite =
    suite_for(any_of(["a", "b", "c"]), read_values(abc, "TTT"), [:at_most_one(["a", "b", "c"])])
  expect sorted(suite.cases) == "FFF FFT FTF TFF" and paired(suite).size == 3
}

test "a clash that's too hard to establish costs no pair, and no other usual value" {
  // 39 can't be true without 0, but it would take 2^37 calls to establish that.
  usual: Map<Text, Bool> = Map.of_pairs([("38", true), ("39", true)])
  suite = mcdc.generate(samples.forty, case => case["0"] or not case["39"], usual: usual)
  expect paired(suite).size == 40 and suite.steps < 50_000
  for case in suite.cases {
    expect case["39"] == case["0"] or samples.forty.evaluate(case).evaluated.has("39")
    expect case["38"] or samples.forty.evaluate(case).evaluated.has("38")
  }

  short = mcdc.generate(samples.forty, case => case["0"] or not case["39"], 5_000, usual)
  expect short.verdicts["0"] == :undecided and paired(short).size == 39
  expect_continues(short, suite)
}

test "usual values that nearly all clash cost no pair" {
  rule = clauses(each(15, 20), 2)
  suite = mcdc.generate(rule, case => true_count(case) <= 3, 1_000_000, all_true(rule))
  expect is_covered(suite)

  // A case only has fewer than three if it skips nothing that's false.
  for case in suite.cases {
    expect true_count(case) <= 3
    expect true_count(case) == 3
      or case.all((number, value) => value or rule.evaluate(case).evaluated.has(number))
  }
}

test "every combination of 12 skipped conditions is tried" {
  // Where 0 is false, the others have to agree. Only the last has a usual value.
  rule = chain(13)
  usual: Map<Int, Bool> = Map.of_pairs([(12, true)])
  suite =
    mcdc.generate(rule, case => case[0] or case.count((_, value) => value) % 12 == 0, usual: usual)
  expect suite.cases.filter(case => not case[0]).map(case => case[12]) == [true]
}

test "the top of a ladder stays usual with facts, or with a function if its rungs are usual too" {
  // 39 implies 38, and so on down to 36.
  rule = numbered.any_of(numbers(0, 40))
  rungs = [37, 38, 39]
  suite = if each(false, true) {
    facts = rungs.map(rung => numbered.implies(rung, rung - 1))
    mcdc.generate_with_facts(rule, facts, usual: Map.of_pairs([(39, true)]))
  } else {
    usual = Map.of(numbers(36, 4), number => (number, true))
    mcdc.generate(rule, case => rungs.all(rung => case[rung - 1] or not case[rung]), usual: usual)
  }

  expect pair_count(suite) == 37 and rungs.all(rung => suite.verdicts[rung] == :no_pair)
  expect suite.cases.size == 38
  expect suite.cases.filter(case => not case[39]).map(true_count) == [0]
}

test "a usual value for an outside condition is ignored" {
  facts = [implies("b", "x"), implies("y", "a")]
  suite = suite_for(abc, Map.of_pairs([("b", true), ("x", false), ("y", true)]), facts)
  expect suite.cases.all(case => case["a"] or case["b"]) and paired(suite).size == 3
}

test "a usual value gives way if it clashes through an outside condition" {
  rule = all_of(["over_18", "over_25", "licensed"])
  expect pair_for(suite_for(rule, read_values(rule, "TTT"), samples.ages), "over_18") == "TTT FFT"
}

test "a usual value that's too hard for the facts only holds up cases that skip its condition" {
  // The cases for b and c evaluate the hard one, but the case in which a is false skips it.
  rule: Rule<Text> = :all_of([named("a"), any_of(["hard", "b"]), named("c")])
  suite = mcdc.generate_with_facts(rule, too_hard("hard"), 50_000, read_values(rule, "-T--"))
  expect paired(suite) == ["b", "c"] and suite.verdicts["a"] == :undecided
}

// What's drawn, with some cases to start from, and usual values.
type Job {
  rule: Rule<Int>,
  facts: List<Fact<Int>>,
  possible: List<Case<Int>>,
  existing: List<Case<Int>>,
  usual: Map<Int, Bool>,
}

fn Job.new(edit rng: random.Rng) -> Job {
  Drawn { rule, facts, possible } =
    Drawn.new(edit rng, leaves: rng.between(3, 14), variety: 6, fact_variety: 8)
  share = if rng.chance(0.5) { 0.0 } else { 0.1 }
  var usual = Map<Int, Bool>()
  for condition in 0..8 {
    if rng.chance(0.75) { usual[condition] = rng.chance(0.5) }
  }

  Job { rule, facts, possible, existing: possible.filter(_ => rng.chance(share)), usual }
}

// The suite is sound, keeps the existing cases, and adds none that could be more usual.
fn Job.expect_usual(self, suite: Suite<Int>) {
  expect_sound(@rule, suite, @possible)
  expect suite.cases.first_items(@existing.size) == @existing
  for case in suite.cases[@existing.size..] {
    expect not @possible.any(other => model.is_more_usual(@rule, @usual, other, case))
  }
}

test "with a function, no added case could be more usual, whatever the budget" (seed: u32) {
  var rng = random.new(seed), job = Job.new(edit rng)
  share = rng.float()
  job.possible = job.possible.filter(case => job.existing.has(case) or rng.chance(share))
  Job { rule, possible, existing, usual, .. } = job

  var calls = 0
  suite = mcdc.extend(rule, existing, case => {
    calls += 1
    possible.has(case)
  }, usual: usual)

  expect is_decided(suite) and calls - existing.size <= suite.steps
  expect suite == mcdc.extend(rule, existing, case => possible.has(case), suite.steps, usual)
  job.expect_usual(suite)

  budget = rng.between(0, suite.steps)
  short = mcdc.extend(rule, existing, case => possible.has(case), budget, usual)
  expect short.steps == budget
  job.expect_usual(short)
  expect_continues(short, suite)
}

test "with facts, no added case could be more usual, whatever the budget" (seed: u32) {
  var rng = random.new(seed)
  job = Job.new(edit rng)
  Job { rule, facts, existing, usual, .. } = job

  suite = mcdc.extend_with_facts(rule, existing, facts, usual: usual)
  expect is_decided(suite)
  expect suite == mcdc.extend_with_facts(rule, existing, facts, suite.steps, usual)
  job.expect_usual(suite)

  // Checking the existing cases may take all of a short budget.
  budget = rng.between(0, suite.steps)
  short = mcdc.extend_with_facts(rule, existing, facts, budget, usual) catch mcdc.UndecidedCase(_) {
    return
  }

  expect short.steps == budget
  job.expect_usual(short)
  expect_continues(short, suite)
}

test "usual values that the rule doesn't have change nothing, not even the steps" (seed: u32) {
  var rng = random.new(seed)
  Job { rule, facts, possible, usual, .. } = Job.new(edit rng)
  others = usual.filter((condition, _) => not model.conditions_of(rule).has(condition))
  expect mcdc.generate(rule, case => possible.has(case), usual: others)
    == mcdc.generate(rule, case => possible.has(case))
  expect mcdc.generate_with_facts(rule, facts, usual: others)
    == mcdc.generate_with_facts(rule, facts)
}
