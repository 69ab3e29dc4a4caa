// The coverage check. A ledger holds cases, and knows which conditions they show at work.

import ./diagram { Diagram, Trace }

// Two positions in a list of cases. The condition is true in the first and false in the second.
pub data Pair { when_true: Size, when_false: Size }

pub type Ledger {
  pub readonly diagram: Diagram,
  pub readonly cases: List<List<Bool>>,
  // The first pair that was found for each condition.
  pub readonly pairs: List<Pair?>,
  // Cases with the same trace cover the same things, so only the first of them is compared.
  first_cases: Map<Trace, Size>,
}
  where pairs.size == diagram.condition_count,
    every case in cases { case.size == diagram.condition_count }
  // A condition is credited exactly when two of the cases are a pair for it.
  claim every condition, pair in @pairs {
    if pair is some(found) { shows(@diagram, @cases, condition, found) }
  }
  claim every condition, pair in @pairs {
    if pair is none {
      every yes in @cases {
        every no in @cases { not @diagram.is_pair(condition, yes, no) }
      }
    }
  }
  claim every trace, at in @first_cases {
    at < @cases.size and @diagram.has_trace(@cases[at], trace)
  }
  claim every case in @cases {
    any trace, _ in @first_cases { @diagram.has_trace(case, trace) }
  }

pub spec fn shows(diagram: Diagram, cases: [List<Bool>], condition: Int, pair: Pair) -> Bool {
  pair.when_true < cases.size
    and pair.when_false < cases.size
    and diagram.is_pair(condition, cases[pair.when_true], cases[pair.when_false])
}

pub spec fn Ledger.extends(self, earlier: Ledger) -> Bool {
  @diagram == earlier.diagram and earlier.cases.is_prefix_of(@cases)
}

// The most cases that the ledger could come to hold, at two for each condition that lacks a pair.
pub spec fn Ledger.most_cases(self) -> Int { @cases.size + 2 * @pairs.count(pair => pair is none) }

pub fn Ledger.new(take diagram: Diagram) -> Ledger {
  claim result.diagram == old diagram and result.cases.is_empty()

  pairs = List<Pair?>.filled(diagram.condition_count, none)
  Ledger { diagram, cases: [], pairs, first_cases: Map() }
}

// Adds a case, and credits each condition for which it completes a pair.
pub fn Ledger.add(edit self, take values: List<Bool>) {
  require values.size == @diagram.condition_count
  claim @diagram == old @diagram and @cases == old @cases + [old values]
  claim @pairs == old @pairs or @most_cases() < (old self).most_cases()
  claim every condition, pair in old @pairs { pair is none or @pairs[condition] == pair }

  trace = @diagram.trace(values)
  position = @cases.size
  @cases.push(values)
  if @first_cases.has(trace) { return }

  for earlier, earlier_position in @first_cases {
    invariant @pairs.size == @diagram.condition_count
    invariant @pairs == old @pairs
      or @pairs.count(pair => pair is none) < (old @pairs).count(pair => pair is none)
    invariant every condition, pair in old @pairs { pair is none or @pairs[condition] == pair }
    invariant every condition, pair in @pairs {
      if pair is some(found) { shows(@diagram, @cases, condition, found) }
    }

    invariant every condition, pair in @pairs {
      if pair is none {
        every done, _ in @first_cases {
          _rest.has(done) or not differ_only_in(trace, done, condition)
        }
      }
    }

    condition = shown_by(trace, earlier) else continue
    if @pairs[condition] is not none { continue }
    @pairs[condition] = if trace.seen[condition] == true {
      Pair { when_true: position, when_false: earlier_position }
    } else {
      Pair { when_true: earlier_position, when_false: position }
    }
  }

  @first_cases[trace] = position
}

// Whether some case in the ledger would make a pair for the condition with this one.
pub fn Ledger.has_partner(self, values: [Bool], condition: Size) -> Bool {
  require values.size == @diagram.condition_count
  claim result == any case in @cases {
    @diagram.is_pair(condition, case, values) or @diagram.is_pair(condition, values, case)
  }

  trace = @diagram.trace(values)
  @first_cases.any((other, _) => shown_by(trace, other) == condition)
}

// Returns the position of the newest case that evaluates the condition, not counting repeats.
pub fn Ledger.last_case_reaching(self, condition: Size) -> Size? {
  require condition < @diagram.condition_count

  for at in reverse 0..@first_cases.size {
    if @first_cases.key_at(at).seen[condition] is not none { return @first_cases.value_at(at) }
  }

  none
}

// Returns the condition that two cases are a pair for, if any. There can't be more than one.
fn shown_by(one: Trace, other: Trace) -> Size? {
  require one.seen.size == other.seen.size
  claim every condition in 0..one.seen.size {
    (result == condition) == differ_only_in(one, other, condition)
  }

  claim if result is some(condition) { condition < one.seen.size }

  if one.outcome == other.outcome { return none }

  var flipped: Size? = none
  for condition, seen in one.seen {
    invariant if flipped is some(first) { first < condition }
    invariant every done in 0..condition { flips(one, other, done) == (flipped == done) }

    if seen is some(value) and other.seen[condition] == (not value) {
      if flipped is some(first) {
        prove flips(one, other, first) and flips(one, other, condition)
        return none
      }

      flipped = condition
    }
  }

  flipped
}

spec fn flips(one: Trace, other: Trace, condition: Int) -> Bool {
  0 <= condition < min(one.seen.size, other.seen.size)
    and one.seen[condition] is some(value)
    and other.seen[condition] == (not value)
}

spec fn differ_only_in(one: Trace, other: Trace, condition: Int) -> Bool {
  one.outcome != other.outcome
    and flips(one, other, condition)
    and every at in 0..one.seen.size { at == condition or not flips(one, other, at) }
}
