// The coverage check. A ledger holds cases, and knows which conditions they show at work.

import ./diagram { Diagram, Trace }
import ./index { Index, flips, flips_only }

part proofs/ledger

// Two positions in a list of cases. The condition is true in the first and false in the second.
pub data Pair { when_true: Size, when_false: Size }

pub type Ledger {
  pub readonly diagram: Diagram,
  pub readonly cases: List<List<Bool>>,
  // The first pair that was found for each condition.
  pub readonly pairs: List<Pair?>,
  // Cases with the same trace cover the same things, so only the first of them is compared.
  first_cases: Map<Trace, Size>,
  // Those traces, by outcome. Each is numbered by its position in `first_cases`.
  true_traces: Index,
  false_traces: Index,
}
  where pairs.size == diagram.condition_count,
    true_traces.condition_count == false_traces.condition_count == diagram.condition_count,
    every case in cases { case.size == diagram.condition_count }
  // A condition is credited exactly when two of the cases are a pair for it.
  claim every condition, pair in @pairs {
    if pair is some(found) { shows(@diagram, @cases, condition, found) }
  }
  claim every condition, pair in @pairs {
    if pair is none {
      every yes in @cases {
        every no in @cases { not @diagram.is_pair(condition, yes, no) }
      }
    }
  }
  claim every trace, at in @first_cases {
    at < @cases.size and @diagram.has_trace(@cases[at], trace)
  }
  claim every case in @cases {
    any trace, _ in @first_cases { @diagram.has_trace(case, trace) }
  }
  claim is_index_of(@true_traces, @first_cases.keys(), true)
  claim is_index_of(@false_traces, @first_cases.keys(), false)

pub spec fn shows(diagram: Diagram, cases: [List<Bool>], condition: Int, pair: Pair) -> Bool {
  pair.when_true < cases.size
    and pair.when_false < cases.size
    and diagram.is_pair(condition, cases[pair.when_true], cases[pair.when_false])
}

pub spec fn Ledger.extends(self, earlier: Ledger) -> Bool {
  @diagram == earlier.diagram and earlier.cases.is_prefix_of(@cases)
}

// The most cases that the ledger could come to hold, at two for each condition that lacks a pair.
pub spec fn Ledger.most_cases(self) -> Int { @cases.size + 2 * @pairs.count(pair => pair is none) }

// Whether these are one case that has a partner in the ledger, or two that are a pair.
pub spec fn Ledger.gains_pair(self, condition: Int, added: [List<Bool>]) -> Bool {
  if added.size == 2 { return @diagram.is_pair(condition, added[0], added[1]) }
  added.size == 1 and any case in @cases { are_partners(@diagram, condition, added[0], case) }
}

pub fn Ledger.new(take diagram: Diagram) -> Ledger {
  claim result.diagram == old diagram and result.cases.is_empty()

  pairs = List<Pair?>.filled(diagram.condition_count, none)
  empty = Index.new(diagram.condition_count)
  Ledger { diagram, cases: [], pairs, first_cases: Map(), true_traces: empty, false_traces: empty }
}

// Adds a case, and credits each condition for which it completes a pair.
pub fn Ledger.add(edit self, take values: List<Bool>) {
  require values.size == @diagram.condition_count
  claim @diagram == old @diagram and @cases == old @cases + [old values]
  claim @pairs == old @pairs or @most_cases() < (old self).most_cases()
  claim every condition, pair in old @pairs { pair is none or @pairs[condition] == pair }

  trace = @diagram.trace(values)
  if @first_cases.has(trace) {
    @cases.push(values)
    return
  }

  partners = @partners(values, @pairs.map(pair => pair is none))
  position = @cases.size
  @cases.push(values)
  for condition, partner in partners {
    earlier = partner else continue
    @pairs[condition] = if trace.seen[condition] == true {
      Pair { when_true: position, when_false: earlier }
    } else {
      Pair { when_true: earlier, when_false: position }
    }
  }

  edit traces = if trace.outcome { @true_traces } else { @false_traces }
  traces.add(trace.seen, @first_cases.size)
  @first_cases[trace] = position
}

// Whether some case in the ledger would make a pair for the condition with this one.
pub fn Ledger.has_partner(self, values: [Bool], condition: Size) -> Bool {
  require condition < values.size == @diagram.condition_count
  claim result == any case in @cases { are_partners(@diagram, condition, values, case) }

  @partners(values, List.filled_by(values.size, at => at == condition))[condition] is not none
}

// For each wanted condition, returns the first case that would make a pair for it with this one.
fn Ledger.partners(self, values: [Bool], is_wanted: [Bool]) -> List<Size?> {
  require values.size == is_wanted.size == @diagram.condition_count
  claim result.size == is_wanted.size
  claim every condition, partner in result {
    if partner is some(at) {
      is_wanted[condition]
        and at < @cases.size
        and are_partners(@diagram, condition, values, @cases[at])
    }
  }

  claim every condition, partner in result {
    if partner is none and is_wanted[condition] {
      every case in @cases { not are_partners(@diagram, condition, values, case) }
    }
  }

  trace = @diagram.trace(values)
  opposite = if trace.outcome { @false_traces } else { @true_traces }
  numbers = opposite.one_flip_from(trace.seen, is_wanted)

  var partners = List<Size?>.filled(values.size, none)
  for at, number in numbers {
    invariant every condition, partner in partners {
      if partner is none and is_wanted[condition] {
        every done in 0..at {
          not differ_only_in(trace, @first_cases.key_at(numbers[done]), condition)
        }
      }
    }

    condition = shown_by(trace, @first_cases.key_at(number)) else continue
    if is_wanted[condition] and partners[condition] is none {
      proof traces_show_pair(
        @diagram,
        condition,
        values,
        trace,
        @cases[@first_cases.value_at(number)],
        @first_cases.key_at(number),
      )
      partners[condition] = @first_cases.value_at(number)
    }
  }

  prove every condition, partner in partners {
    if partner is none and is_wanted[condition] {
      every number: Size {
        if number < @first_cases.size {
          not differ_only_in(trace, @first_cases.key_at(number), condition)
        }
      }
    }
  }

  prove every case in @cases {
    every other, _ in @first_cases {
      every condition in 0..values.size {
        if @diagram.has_trace(case, other) {
          are_partners(@diagram, condition, values, case) == differ_only_in(trace, other, condition)
        }
      }
    }
  }

  partners
}

pub spec fn are_partners(diagram: Diagram, condition: Int, one: [Bool], other: [Bool]) -> Bool {
  diagram.is_pair(condition, one, other) or diagram.is_pair(condition, other, one)
}

// Returns the condition that two cases are a pair for, if any. There can't be more than one.
fn shown_by(one: Trace, other: Trace) -> Size? {
  require one.seen.size == other.seen.size
  claim every condition in 0..one.seen.size {
    (result == condition) == differ_only_in(one, other, condition)
  }

  claim if result is some(condition) { condition < one.seen.size }

  if one.outcome == other.outcome { return none }

  var flipped: Size? = none
  for condition, seen in one.seen {
    invariant if flipped is some(first) { first < condition }
    invariant every done in 0..condition { flips(one.seen, other.seen, done) == (flipped == done) }

    if seen is some(value) and other.seen[condition] == (not value) {
      if flipped is some(first) {
        prove flips(one.seen, other.seen, first) and flips(one.seen, other.seen, condition)
        return none
      }

      flipped = condition
    }
  }

  flipped
}

spec fn differ_only_in(one: Trace, other: Trace, condition: Int) -> Bool {
  one.outcome != other.outcome and flips_only(one.seen, other.seen, condition)
}
