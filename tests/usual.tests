import mcdc { Case, Fact, Rule, Suite }
import ./model
import ./samples { all_of, any_of, eligible, implies, named, only }
import ./suites { expect_sound }

const abc = all_of(["a", "b", "c"])

// Reads values such as "T-F", in the rule's order. A dash leaves its condition out.
fn values(rule: Rule<Text>, letters: Str) -> Map<Text, Bool> {
  var found = Map<Text, Bool>()
  for at, name in rule.conditions() {
    if letters[at] != '-' { found[name] = letters[at] == 'T' }
  }

  found
}

fn letters(case: Case<Text>) -> Text {
  case.map((_, value) => if value { "T" } else { "F" }).join("")
}

fn sorted(cases: [Case<Text>]) -> Text { cases.map(letters).sorted().join(" ") }

fn paired(suite: Suite<Text>) -> List<Text> {
  suite.verdicts.filter((_, verdict) => verdict is :pair(_)).keys()
}

fn pair_for(suite: Suite<Text>, name: Str) -> Text {
  :pair(pair) = suite.verdicts[name] else panic("it has a pair")
  "{letters(suite.cases[pair.when_true])} {letters(suite.cases[pair.when_false])}"
}

// Generates a suite, or extends one if there are cases, and checks it against the model.
fn suite_for(
  rule: Rule<Text>,
  usual: Map<Text, Bool>,
  facts: [Fact<Text>] = [],
  cases: [Case<Text>] = [],
  budget: Size = mcdc.default_budget,
) -> Suite<Text> {
  possible = model.allowed_cases(rule, facts)
  suite = if cases.is_empty() {
    mcdc.generate(rule, case => possible.has(case), budget, usual)
  } else {
    mcdc.extend(rule, cases, case => possible.has(case), budget, usual)
  }

  expect_sound(rule, suite, possible)
  suite
}

test "skipped conditions take their usual values" {
  low = suite_for(abc, values(abc, "FFF"))
  expect sorted(low.cases) == "FFF TFF TTF TTT" and paired(low).size == 3
  high = suite_for(abc, values(abc, "TTT"))
  expect sorted(high.cases) == "FTT TFT TTF TTT" and paired(high).size == 3
}

test "the car is moving when the pedal is pressed" {
  rule: Rule<Text> = :any_of([
    named("pedal"),
    :all_of([named("obstacle"), named("moving"), :negated(named("overridden"))]),
  ])
  suite = suite_for(rule, values(rule, "FFTF"))
  expect sorted(suite.cases) == "FFTF FTFF FTTF FTTT TFTF" and paired(suite).size == 4
}

test "usual values may leave conditions out, and name some that the rule doesn't have" {
  suite = suite_for(any_of(["a", "b", "c"]), Map.of_pairs([("c", true), ("z", true)]))
  expect paired(suite).size == 3 and pair_for(suite, "c") == "FFT FFF"
  expect suite.cases.all(case => case["c"] or not (case["a"] or case["b"]))
  expect suite.cases.all(case => not case.has("z"))
}

test "a repeated condition is only skipped if all its appearances are" {
  rule: Rule<Text> = :any_of([all_of(["a", "b"]), all_of(["c", "b"])])
  suite = suite_for(rule, values(rule, "-FT"))
  expect paired(suite).size == 3 and pair_for(suite, "c") == "FTT FFF"
  expect suite.cases.all(case => case["c"] or not (case["a"] and case["b"]))
}

test "an implied condition has no pair with usual values either" {
  suite = suite_for(eligible, values(eligible, "-TT"), [implies("over_25", "over_18")])
  expect sorted(suite.cases) == "FTT TTF TTT"
  expect suite.verdicts["over_18"] == :no_pair and paired(suite) == ["over_25", "licensed"]
}

test "only the cases that are added take usual values" {
  suite = suite_for(abc, values(abc, "FFF"), cases: [values(abc, "FTT")])
  expect letters(suite.cases[0]) == "FTT" and sorted(suite.cases[1..]) == "TFF TTF TTT"
  expect paired(suite).size == 3
}

test "with usual values and no budget, everything is undecided" {
  suite = suite_for(abc, values(abc, "TTT"), budget: 0)
  expect suite.cases.is_empty() and suite.verdicts.values() == [:undecided; 3]
}

test "a usual value that would make a case impossible gives way, and the pair is kept" {
  rule = all_of(["over_18", "over_25"])
  suite = suite_for(rule, values(rule, "TT"), [implies("over_25", "over_18")])
  expect sorted(suite.cases) == "FF TF TT" and paired(suite).size == 2
}
