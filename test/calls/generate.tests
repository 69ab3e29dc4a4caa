import mcdc { Case, Rule }
import random
import ../helpers/draws { possible_cases, random_rule }
import ../helpers/model { Letter }
import ../helpers/numbered { any_of, chain, clauses, numbers }
import ../helpers/samples { all_true }
import ../helpers/spelling { read_letters }
import ../helpers/suites { expect_continues, expect_sound }
import ../helpers/verdicts { is_covered, is_decided, pair_count }

const a: Rule<Letter> = :condition(:a)
const b: Rule<Letter> = :condition(:b)
const c: Rule<Letter> = :condition(:c)

test "three conditions are shown by four cases" {
  rule: Rule<Letter> = :all_of([a, :any_of([b, :negated(c)])])
  suite = mcdc.generate(rule, _ => true)
  expect suite.cases.size == 4 and is_covered(suite)
  expect_sound(rule, suite, model.all_cases(rule))
}

test "a redundant clause has no pair" {
  suite = mcdc.generate<Letter>(:any_of([:all_of([a, b]), a]), _ => true)
  expect suite.verdicts[:a] is :pair(_) and suite.verdicts[:b] == :no_pair
}

test "a condition that an earlier one implies has no pair" {
  suite = mcdc.generate<Letter>(:all_of([a, b]), case => case[:b] or not case[:a])
  expect suite.verdicts[:a] is :pair(_) and suite.verdicts[:b] == :no_pair
}

test "conditions that always agree have a pair only where one of them is skipped" {
  suite = mcdc.generate<Letter>(:any_of([a, b]), case => case[:a] == case[:b])
  expect suite.verdicts[:a] is :pair(_) and suite.verdicts[:b] == :no_pair
  expect suite.cases == [read_letters("TT"), read_letters("FF")]
}

test "if nothing is possible, there are no cases and no pairs" {
  suite = mcdc.generate<Letter>(:any_of([a, b]), _ => false)
  expect suite.cases.is_empty() and suite.verdicts.values() == [:no_pair, :no_pair]
}

test "a rule with no conditions needs no cases" {
  suite = mcdc.generate<Letter>(:all_of([]), _ => true)
  expect suite.cases.is_empty() and suite.verdicts.is_empty() and suite.steps == 0
}

test "the default budget is the one that README.md gives" {
  expect mcdc.default_budget == 10_000_000
}

test "with no budget, everything is undecided" {
  suite = mcdc.generate<Letter>(:any_of([a, b]), _ => true, budget: 0)
  expect suite.cases.is_empty() and suite.verdicts.values() == [:undecided, :undecided]
}

test "the largest budget gives the same suite as one that's just enough" (rule: Rule<Letter>) {
  suite = mcdc.generate(rule, _ => true, budget: 1 << 56)
  expect is_decided(suite) and suite == mcdc.generate(rule, _ => true, budget: suite.steps)
}

test "every verdict agrees with trying all pairs" (rule: Rule<Letter>, impossible: u16) {
  possible = possible_cases(rule, impossible)
  suite = mcdc.generate(rule, case => possible.has(case))
  expect is_decided(suite)
  expect_sound(rule, suite, possible)
}

test "verdicts on larger rules agree with trying all pairs" (seed: u32) {
  var rng = random.new(seed)
  rule = random_rule(edit rng, rng.between(4, 14), 6)
  share = rng.float()
  possible = model.all_cases(rule).filter(_ => rng.chance(share))
  suite = mcdc.generate(rule, case => possible.has(case))
  expect is_decided(suite)
  expect_sound(rule, suite, possible)
}

test "a short budget is kept to, and only leaves things undecided" (
  rule: Rule<Letter>,
  impossible: u16,
  budget: u8,
) {
  possible = possible_cases(rule, impossible)
  var calls = 0
  suite = mcdc.generate(rule, case => {
    calls += 1
    possible.has(case)
  }, budget)

  expect calls <= suite.steps <= budget
  expect is_decided(suite) or suite.steps == budget
  expect_sound(rule, suite, possible)
  expect_continues(suite, mcdc.generate(rule, case => possible.has(case)))
}

test "a condition that's too hard doesn't starve the others" {
  // 0 can't be true, but that takes 2^39 calls to establish.
  rule = any_of(numbers(0, 40))
  suite = mcdc.generate(rule, case => not case[0], budget: 5_000)
  expect suite.verdicts[0] == :undecided and suite.steps == 5_000
  expect pair_count(suite) == 39
}

test "pairs are found even if the first route to them is impossible" {
  // (not 0 or 1) and 20 clauses and 2. The search starts with 0 false, which rules out 2.
  free = List.filled_by(20, at => Rule<Int>.any_of([:condition(100 + at), :condition(200 + at)]))
  rule: Rule<Int> =
    :all_of([:any_of([:negated(:condition(0)), :condition(1)]), :all_of(free), :condition(2)])
  suite = mcdc.generate(rule, case => case[0] or not case[2], budget: 200_000)

  // 0 has no pair, since the rule is never true when it's false, but that's too hard to establish.
  expect suite.verdicts[0] == :undecided
  expect suite.verdicts.all((condition, verdict) => condition == 0 or verdict is :pair(_))
}

test "extending a suite adds only what's missing" {
  existing = [read_letters("TTT"), read_letters("TFT")]
  suite = mcdc.extend<Letter>(:all_of([a, b, c]), existing, _ => true)
  expect suite.cases.size == 4 and suite.cases[..2] == existing
  expect suite.verdicts[:b] == :pair(mcdc.Pair { when_true: 0, when_false: 1 })
}

test "a complete suite needs no budget and no more cases" (rule: Rule<Letter>) {
  first = mcdc.generate(rule, _ => true)
  again = mcdc.extend(rule, first.cases, _ => true, budget: 0)
  expect again.cases == first.cases
  for condition, verdict in first.verdicts {
    expect again.verdicts[condition] == if verdict == :no_pair { :undecided } else { verdict }
  }
}

test "a suite isn't built on a case that's incomplete or impossible" {
  rule: Rule<Letter> = :all_of([a, b])
  expect mcdc.extend(rule, [read_letters("T")], _ => true) fails :incomplete(0)
  expect mcdc.extend(rule, [read_letters("TF")], case => case[:b]) fails :impossible(0)
}

test "a rule with no conditions keeps its given cases, emptied, unless nothing is possible" {
  nothing = chain(0)
  given: List<Case<Int>> = [Map.of_pairs([(5, true)]), Map()]
  suite = mcdc.extend(nothing, given, _ => true)
  expect suite.cases == [Map(), Map()] and suite.verdicts.is_empty()
  expect mcdc.extend(nothing, given, _ => false) fails :impossible(0)
}

test "an extended suite agrees with trying all pairs" (
  rule: Rule<Letter>,
  impossible: u16,
  left_out: u16,
) {
  possible = possible_cases(rule, impossible)
  existing = possible_cases(rule, impossible | left_out)
  suite = mcdc.extend(rule, existing, case => possible.has(case))
  expect is_decided(suite) and suite.cases.first_items(existing.size) == existing
  expect_sound(rule, suite, possible)
}

test "one known case is enough to start from, where possible cases are rare" {
  // Only the cases within one flip of the known one are possible, which is 61 out of 2^60.
  rule = chain(60)
  known = Map.of(rule.conditions(), at => (at, true))
  suite =
    mcdc.extend(rule, [known], case => case.count((_, value) => not value) <= 1, budget: 5_000)
  expect is_covered(suite)
}

test "a known case that leads the search astray costs no pair" {
  // 0 implies 3, 4 implies 7, and so on up to 16 and 19.
  rule = clauses(each(16, 20), 2)
  suite = mcdc.extend(
    rule,
    [all_true(rule)],
    case => [0, 4, 8, 12, 16].all(at => case[at + 3] or not case[at]),
    budget: 100_000,
  )
  expect is_covered(suite) and suite.cases[0] == all_true(rule)
}

test "pairs are found even if every possible case is far from the first guide" {
  // The first guide is all false, and most of the clauses' first conditions have to be true.
  rule: Rule<Int> =
    :all_of(List.filled_by(20, at => Rule<Int>.any_of([:condition(at), :condition(100 + at)])))
  suite =
    mcdc.generate(rule, case => case.count((at, value) => at < 100 and value) >= 18, budget: 50_000)
  expect is_covered(suite)
}

test "the steps are the calls and the points, and the given cases are free" {
  // A rule of one condition has one point, and each of its two cases takes one call.
  var calls = 0
  suite = mcdc.extend(a, List.filled(5, read_letters("T")), _ => {
    calls += 1
    true
  })

  expect suite.steps == 3 and calls == 5 + 2
}

test "a chain takes one call for each case that's given, and one for each that's needed" {
  count = each(1, 5, 40)
  rule = chain(count)
  existing = List.filled(each(0, 3), Map.of(rule.conditions(), at => (at, true)))
  var calls = 0
  _ = mcdc.extend(rule, existing, _ => {
    calls += 1
    true
  })

  expect calls == existing.size + count + 1
}

test "extending a suite keeps to a short budget, and a larger one carries on from it" (
  seed: u32,
  budget: u8,
) {
  var rng = random.new(seed)
  rule = random_rule(edit rng, rng.between(4, 14), 6)
  share = rng.float()
  possible = model.all_cases(rule).filter(_ => rng.chance(share))
  existing = possible.filter(_ => rng.chance(0.1))

  var asked = List<Case<Int>>()
  suite = mcdc.extend(rule, existing, case => {
    asked.push(copy case)
    possible.has(case)
  }, budget)

  expect asked.size - existing.size <= suite.steps <= budget
  expect asked.all(case => case.keys() == model.conditions_of(rule))
  expect is_decided(suite) or suite.steps == budget
  expect_sound(rule, suite, possible)
  expect_continues(suite, mcdc.extend(rule, existing, case => possible.has(case)))
}

test "a search that can't finish keeps to its budget, through long turns and short probes" {
  // 0 can't be true, but that takes 2^39 calls to establish.
  rule = any_of(numbers(0, 40))
  existing = List.filled(each(0, 3), Map.of(rule.conditions(), at => (at, false)))
  budget = each(1, 83, 84, 5_000, 20_000)
  var calls = 0
  suite = mcdc.extend(rule, existing, case => {
    calls += 1
    not case[0]
  }, budget)

  expect calls - existing.size <= budget and suite.steps == budget
  expect_continues(suite, mcdc.extend(rule, existing, case => not case[0], 2 * budget))
}

// A case over all four letters, which lists them in any order.
type Listing { values: [Bool; 4], order: u32 }
type Listings = List<Listing> where it.size <= 8

fn Listing.case(self) -> Case<Letter> {
  var letters = List.filled_by(4, at => Letter.all[at]), rng = random.new(@order)
  rng.shuffle(edit letters)
  Map.of(letters, letter => (letter, @values[Int(letter)]))
}

test "given cases keep their positions and values, whatever else they list and in any order" (
  rule: Rule<Letter>,
  listings: Listings,
) {
  conditions = model.conditions_of(rule)
  existing = listings.map(listing => listing.case())
  suite = mcdc.extend(rule, existing, case => case.keys() == conditions)
  for position, given in existing {
    expect suite.cases[position].keys() == conditions
    expect suite.cases[position].values() == conditions.map(condition => given[condition])
  }

  expect_sound(rule, suite, model.all_cases(rule))
}

test "a given case is put in the rule's order, loses what isn't in the rule, and may be a repeat" {
  shuffled: Case<Letter> = Map.of_pairs([(:d, true), (:b, true), (:a, false)])
  suite = mcdc.extend<Letter>(:all_of([a, b]), [shuffled, shuffled], _ => true, budget: 0)
  expect suite.cases.size == 2
  expect suite.cases.all(case => case.keys() == [:a, :b] and case.values() == [false, true])
}
