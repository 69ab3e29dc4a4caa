// The coverage check. A ledger holds cases, and knows which conditions they show at work.

import ./diagram { Diagram, Trace }

// Two positions in a list of cases. The condition is true in the first and false in the second.
pub data Pair { when_true: Size, when_false: Size }

pub type Ledger {
  pub readonly diagram: Diagram,
  pub readonly cases: List<List<Bool>>,
  // The first pair that was found for each condition.
  pub readonly pairs: List<Pair?>,
  // Cases with the same trace cover the same things, so only the first of them is compared.
  first_cases: Map<Trace, Size>,
}

pub fn Ledger.new(take diagram: Diagram) -> Ledger {
  pairs = List<Pair?>.filled(diagram.condition_count, none)
  Ledger { diagram, cases: [], pairs, first_cases: Map() }
}

// Adds a case, and credits each condition for which it completes a pair.
pub fn Ledger.add(edit self, take values: List<Bool>) {
  trace = @diagram.trace(values)
  position = @cases.size
  @cases.push(values)
  if @first_cases.has(trace) { return }

  for earlier, earlier_position in @first_cases {
    condition = shown_by(trace, earlier) else continue
    if @pairs[condition] is not none { continue }
    @pairs[condition] = if trace.seen[condition] == true {
      Pair { when_true: position, when_false: earlier_position }
    } else {
      Pair { when_true: earlier_position, when_false: position }
    }
  }

  @first_cases[trace] = position
}

// Whether some case in the ledger would make a pair for the condition with this one.
pub fn Ledger.has_partner(self, values: [Bool], condition: Size) -> Bool {
  trace = @diagram.trace(values)
  @first_cases.any((other, _) => shown_by(trace, other) == condition)
}

// Returns the position of the newest case that evaluates the condition, not counting repeats.
pub fn Ledger.last_case_reaching(self, condition: Size) -> Size? {
  for at in reverse 0..@first_cases.size {
    if @first_cases.key_at(at).seen[condition] is not none { return @first_cases.value_at(at) }
  }

  none
}

// Returns the condition that two cases are a pair for, if any. There can't be more than one.
fn shown_by(one: Trace, other: Trace) -> Size? {
  if one.outcome == other.outcome { return none }

  var flipped: Size? = none
  for condition, seen in one.seen {
    if seen is some(value) and other.seen[condition] == (not value) {
      if flipped is not none { return none }
      flipped = condition
    }
  }

  flipped
}
