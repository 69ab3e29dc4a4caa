// Why looking a trace up in the index finds each case that it makes a pair with.
part of ledger

// Whether the index has each trace with this outcome, and no number that isn't a trace's.
spec fn is_index_of(index: Index, traces: [Trace], outcome: Bool) -> Bool {
  (every number: Size { number < traces.size or not index.lists(number) }) and every number: Size {
    if number < traces.size and traces[number].outcome == outcome {
      index.has(traces[number].seen, number)
    }
  }
}

proof fn traces_show_pair(
  diagram: Diagram,
  condition: Int,
  one: [Bool],
  one_trace: Trace,
  other: [Bool],
  other_trace: Trace,
) {
  require one.size == other.size == diagram.condition_count
  require diagram.has_trace(one, one_trace) and diagram.has_trace(other, other_trace)
  claim are_partners(diagram, condition, one, other)
    == differ_only_in(one_trace, other_trace, condition)
}

// Changing the conditions that a case skips doesn't change what it's a pair with.
pub proof fn alike_cases_gain_pair(
  record: Ledger,
  condition: Int,
  before: [List<Bool>],
  after: [List<Bool>],
) {
  require record.gains_pair(condition, before), before.size == after.size
  require every at in 0..before.size { record.diagram.runs_alike(before[at], after[at]) }
  claim record.gains_pair(condition, after)
}
