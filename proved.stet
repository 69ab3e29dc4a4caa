// This file is only here for its proofs. A function that takes a closure is proved for the closures
// that it's given, so these pass one that can stand for any: a lookup in an arbitrary list.
//
// `mcdc.ask_numbered` only panics on values of the wrong size, which `finish_with_function` claims
// it never gets. The two functions that the calls with facts leave out check their rule on every
// call.

// This covers the whole package. It can't go in mcdc.stet, where it would bind importers too: some
// guards are only proved by claims, which an importer's release doesn't use, so it would be
// refused.
must only panic explicitly

import ./mcdc { Case, Coverage, Fact, Redundancy, Rule, Suite }
import ./solver
import ./wiring

pub type Entries = List<MapEntry<Int, Bool>>

// The coverage check accepts a generated suite, and credits just the conditions that have a pair.
pub fn generated_suite_passes(
  rule: Rule<Int>,
  possible: [Entries],
  budget: Size,
  usual: Map<Int, Bool>,
) -> Bool {
  claim succeeds and result
  claim terminates
  claim never panics except ["deep recursion", mcdc.ask_numbered]

  suite = mcdc.generate(rule, case => possible.has(case.entry_list()), budget, usual)
  report = mcdc.coverage(rule, suite.cases, case => possible.has(case.entry_list()))
  suite.verdicts.all((condition, verdict) => (verdict is :pair(_)) == report.pairs.has(condition))
}

pub fn extend_for_any(
  rule: Rule<Int>,
  cases: [Case<Int>],
  possible: [Entries],
  budget: Size,
  usual: Map<Int, Bool>,
) -> Suite<Int> {
  claim terminates
  claim never panics except ["deep recursion", mcdc.ask_numbered]

  mcdc.extend(rule, cases, case => possible.has(case.entry_list()), budget, usual)
}

pub fn coverage_for_any(rule: Rule<Int>, cases: [Case<Int>], possible: [Entries]) -> Coverage<Int> {
  claim terminates
  claim never panics except ["deep recursion"]

  mcdc.coverage(rule, cases, case => possible.has(case.entry_list()))
}

// Unless it runs out of steps of its own, the coverage check accepts a suite that came from facts,
// and credits just the conditions that have a pair.
pub fn suite_from_facts_passes(
  rule: Rule<Int>,
  facts: [Fact<Int>],
  budget: Size,
  usual: Map<Int, Bool>,
  checking_budget: Size,
) -> Bool {
  claim succeeds and result
  claim terminates
  claim never panics except ["deep recursion", solver.Solver.solution, wiring.Inputs.number]

  suite = mcdc.generate_with_facts(rule, facts, budget, usual)
  report = mcdc.coverage_with_facts(
    rule, suite.cases, facts, checking_budget,
  ) catch mcdc.UndecidedCase(_) {
    return true
  }

  suite.verdicts.all((condition, verdict) => (verdict is :pair(_)) == report.pairs.has(condition))
}

pub fn extend_for_any_facts(
  rule: Rule<Int>,
  cases: [Case<Int>],
  facts: [Fact<Int>],
  budget: Size,
  usual: Map<Int, Bool>,
) -> Suite<Int> {
  claim terminates
  claim never panics except ["deep recursion", solver.Solver.solution, wiring.Inputs.number]

  mcdc.extend_with_facts(rule, cases, facts, budget, usual)
}

pub fn redundancy_for_any_facts(
  rule: Rule<Int>,
  facts: [Fact<Int>],
  budget: Size,
) -> Redundancy<Int> {
  claim terminates
  claim never panics except ["deep recursion", solver.Solver.solution, wiring.Inputs.number]

  mcdc.redundancy(rule, facts, budget)
}

// Usual values never turn a pair into "no pair", or the other way, whatever the two budgets are.
pub fn usual_values_keep_verdicts(
  rule: Rule<Int>,
  possible: [Entries],
  budgets: (Size, Size),
  usual: Map<Int, Bool>,
) -> Bool {
  claim result

  both_agree(rule, case => possible.has(case.entry_list()), budgets, usual)
}

fn both_agree(
  rule: Rule<Int>,
  is_possible: fn(Case<Int>) -> Bool,
  budgets: (Size, Size),
  usual: Map<Int, Bool>,
) -> Bool {
  claim result

  plain = mcdc.generate(rule, is_possible, budgets.0)
  agree(plain, mcdc.generate(rule, is_possible, budgets.1, usual))
}

pub fn usual_values_keep_verdicts_with_facts(
  rule: Rule<Int>,
  facts: [Fact<Int>],
  budgets: (Size, Size),
  usual: Map<Int, Bool>,
) -> Bool {
  claim result

  plain = mcdc.generate_with_facts(rule, facts, budgets.0)
  agree(plain, mcdc.generate_with_facts(rule, facts, budgets.1, usual))
}

// Whether each condition that both suites decide has a pair in both, or in neither.
fn agree(one: Suite<Int>, other: Suite<Int>) -> Bool {
  one.verdicts.all((condition, verdict) => match verdict {
    :pair(_) => other.verdicts.get(condition) is some(:pair(_) | :undecided)
    :no_pair => other.verdicts.get(condition) is some(:no_pair | :undecided)
    :undecided => true
  })
}
