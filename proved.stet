// This file is only here for its proofs. A function that takes a closure is proved for the closures
// that it's given, so these pass one that can stand for any: a lookup in an arbitrary list.
//
// `mcdc.ask_numbered` only panics on values of the wrong size, which `finish` claims it never gets.

// This covers the whole package. It can't go in mcdc.stet, where it would bind importers too: some
// guards are only proved by claims, which an importer's release doesn't use, so it would be
// refused.
must only panic explicitly

import ./mcdc { Case, Coverage, Rule, Suite }

pub type Entries = List<MapEntry<Int, Bool>>

// The coverage check accepts a generated suite, and credits just the conditions that have a pair.
pub fn generated_suite_passes(rule: Rule<Int>, possible: [Entries], budget: Size) -> Bool {
  claim succeeds and result
  claim terminates
  claim never panics except ["deep recursion", mcdc.ask_numbered]

  suite = mcdc.generate(rule, case => possible.has(case.entry_list()), budget)
  report = mcdc.coverage(rule, suite.cases, case => possible.has(case.entry_list()))
  suite.verdicts.all((condition, verdict) => (verdict is :pair(_)) == report.pairs.has(condition))
}

pub fn extend_for_any(
  rule: Rule<Int>,
  cases: [Case<Int>],
  possible: [Entries],
  budget: Size,
) -> Suite<Int> {
  claim terminates
  claim never panics except ["deep recursion", mcdc.ask_numbered]

  mcdc.extend(rule, cases, case => possible.has(case.entry_list()), budget)
}

pub fn coverage_for_any(rule: Rule<Int>, cases: [Case<Int>], possible: [Entries]) -> Coverage<Int> {
  claim terminates
  claim never panics except ["deep recursion"]

  mcdc.coverage(rule, cases, case => possible.has(case.entry_list()))
}
