// This file is only here for its proofs. A function that takes a closure is proved for the closures
// that it's given, so these pass one that can stand for any: a lookup in an arbitrary list.
//
// `mcdc.ask_numbered` only panics on values of the wrong size, which `finish` claims it never gets.
// The two functions that the calls with facts leave out check their rule on every call.

// This covers the whole package. It can't go in mcdc.stet, where it would bind importers too: some
// guards are only proved by claims, which an importer's release doesn't use, so it would be
// refused.
must only panic explicitly

import ./mcdc { Case, Coverage, Fact, Redundancy, Rule, Suite }
import ./solver
import ./wiring

pub type Entries = List<MapEntry<Int, Bool>>

// The coverage check accepts a generated suite, and credits just the conditions that have a pair.
pub fn generated_suite_passes(rule: Rule<Int>, possible: [Entries], budget: Size) -> Bool {
  claim succeeds and result
  claim terminates
  claim never panics except ["deep recursion", mcdc.ask_numbered]

  suite = mcdc.generate(rule, case => possible.has(case.entry_list()), budget)
  report = mcdc.coverage(rule, suite.cases, case => possible.has(case.entry_list()))
  suite.verdicts.all((condition, verdict) => (verdict is :pair(_)) == report.pairs.has(condition))
}

pub fn extend_for_any(
  rule: Rule<Int>,
  cases: [Case<Int>],
  possible: [Entries],
  budget: Size,
) -> Suite<Int> {
  claim terminates
  claim never panics except ["deep recursion", mcdc.ask_numbered]

  mcdc.extend(rule, cases, case => possible.has(case.entry_list()), budget)
}

pub fn coverage_for_any(rule: Rule<Int>, cases: [Case<Int>], possible: [Entries]) -> Coverage<Int> {
  claim terminates
  claim never panics except ["deep recursion"]

  mcdc.coverage(rule, cases, case => possible.has(case.entry_list()))
}

// Unless it runs out of steps of its own, the coverage check accepts a suite that came from facts,
// and credits just the conditions that have a pair.
pub fn suite_from_facts_passes(
  rule: Rule<Int>,
  facts: [Fact<Int>],
  budget: Size,
  checking_budget: Size,
) -> Bool {
  claim succeeds and result
  claim terminates
  claim never panics except ["deep recursion", solver.Solver.solution, wiring.Inputs.number]

  suite = mcdc.generate_with_facts(rule, facts, budget)
  report = mcdc.coverage_with_facts(
    rule, suite.cases, facts, checking_budget,
  ) catch mcdc.UndecidedCase(_) {
    return true
  }

  suite.verdicts.all((condition, verdict) => (verdict is :pair(_)) == report.pairs.has(condition))
}

pub fn extend_for_any_facts(
  rule: Rule<Int>,
  cases: [Case<Int>],
  facts: [Fact<Int>],
  budget: Size,
) -> Suite<Int> {
  claim terminates
  claim never panics except ["deep recursion", solver.Solver.solution, wiring.Inputs.number]

  mcdc.extend_with_facts(rule, cases, facts, budget)
}

pub fn redundancy_for_any_facts(
  rule: Rule<Int>,
  facts: [Fact<Int>],
  budget: Size,
) -> Redundancy<Int> {
  claim terminates
  claim never panics except ["deep recursion", solver.Solver.solution, wiring.Inputs.number]

  mcdc.redundancy(rule, facts, budget)
}
