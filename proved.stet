// This file is only here for its proofs. A function that takes a closure is proved for the closures
// that it's given, so these pass one that can stand for any: a lookup in an arbitrary list.
import ./mcdc { Case, Coverage, Rule }

pub type Entries = List<MapEntry<Int, Bool>>

pub fn coverage_for_any(rule: Rule<Int>, cases: [Case<Int>], possible: [Entries]) -> Coverage<Int> {
  mcdc.coverage(rule, cases, case => possible.has(case.entry_list()))
}
