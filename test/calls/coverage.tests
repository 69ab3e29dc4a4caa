import mcdc { BadCase, Case, Pair, Rule }
import random
import ../helpers/draws { random_rule }
import ../helpers/model { Letter }
import ../helpers/spelling { read_letters }

const a_and_b: Rule<Letter> = :all_of([:condition(:a), :condition(:b)])

test "a report names each pair by position, and lists the conditions that have none" {
  report =
    mcdc.coverage(a_and_b, [read_letters("TF"), read_letters("TF"), read_letters("TT")], _ => true)
  expect report.pairs == Map.of_pairs([(Letter.b, Pair { when_true: 2, when_false: 0 })])
  expect report.uncovered == [:a]
}

test "no cases cover nothing" {
  expect mcdc.coverage(a_and_b, [], _ => true).uncovered == [:a, :b]
}

test "a condition that's skipped in one case is free to differ, and gets no credit" {
  report = mcdc.coverage(a_and_b, [read_letters("TT"), read_letters("FF")], _ => true)
  expect report.pairs.keys() == [:a] and report.uncovered == [:b]
}

test "two evaluated conditions that flip together get no credit" {
  // (a and b) or c
  rule: Rule<Letter> = :any_of([a_and_b, :condition(:c)])
  expect mcdc.coverage(rule, [read_letters("TFT"), read_letters("FFF")], _ => true).pairs.is_empty()
}

test "a case that's incomplete or impossible is refused" {
  expect mcdc.coverage(
    a_and_b,
    [read_letters("TT"), read_letters("F")],
    _ => true,
  ) fails :incomplete(1)
  expect mcdc.coverage(
    a_and_b,
    [read_letters("TT"), read_letters("FT")],
    case => case[:a],
  ) fails :impossible(1)
}

test "a failure names the first bad case, and says what's wrong with it" {
  cases = [read_letters("TT"), read_letters("FT"), read_letters("T")]
  expect mcdc.coverage(a_and_b, cases, case => case[:a]) fails :impossible(1)
  expect mcdc.coverage(a_and_b, cases, _ => true) fails :incomplete(2)
  expect "{BadCase.impossible(1)}" == "case 1 is an impossible combination"
  expect "{BadCase.incomplete(2)}" == "case 2 has no value for one of the rule's conditions"
}

test "a case may list conditions in any order, along with some that aren't in the rule" {
  shuffled: Case<Letter> = Map.of_pairs([(:d, true), (:b, true), (:a, false)])
  report = mcdc.coverage(a_and_b, [shuffled, read_letters("TTF")], case => case.keys() == [:a, :b])
  expect report.pairs == Map.of_pairs([(Letter.a, Pair { when_true: 1, when_false: 0 })])
}

// A rule over four letters has at most 16 different cases.
type Picks = List<u8> where it.size <= 32

test "a condition is covered exactly when the model finds a pair" (
  rule: Rule<Letter>,
  picks: Picks,
) {
  all = model.all_cases(rule)
  cases = picks.map(pick => all[Int(pick) % all.size])
  report = mcdc.coverage(rule, cases, _ => true)

  conditions = model.conditions_of(rule)
  expect report.pairs.keys() == conditions.filter(c => model.has_pair(rule, c, cases))
  expect report.uncovered == conditions.filter(c => not model.has_pair(rule, c, cases))
  for condition, pair in report.pairs {
    expect model.is_pair(rule, condition, cases[pair.when_true], cases[pair.when_false])

    // Of several pairs, it's the one whose later case comes first.
    expect not model.has_pair(rule, condition, cases[..max(pair.when_true, pair.when_false)])
  }
}

test "larger rules are credited as the model says, with the first pair" (seed: u32) {
  var rng = random.new(seed)
  rule = random_rule(edit rng, rng.between(4, 20), 8)
  all = model.all_cases(rule)
  cases = List.filled_by(rng.below(25), _ => all[rng.below(all.size)])
  report = mcdc.coverage(rule, cases, _ => true)

  for condition in model.conditions_of(rule) {
    expect report.pairs.get(condition) == first_pair(rule, condition, cases)
  }
}

// Of the pairs whose later case comes first, the one whose earlier case does.
fn first_pair(rule: Rule<Int>, condition: Int, cases: [Case<Int>]) -> Pair? {
  for later in 0..cases.size {
    for earlier in 0..later {
      for (when_true, when_false) in [(earlier, later), (later, earlier)] {
        if model.is_pair(rule, condition, cases[when_true], cases[when_false]) {
          return Pair { when_true, when_false }
        }
      }
    }
  }

  none
}
