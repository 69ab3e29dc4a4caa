// A rule as a flow chart of branches, which is the form that the search and the coverage check use.
// Conditions are numbered here, so a case is just a list of truth values.

part proofs/diagram

// Where evaluation goes next. It's either a branch's position, or one of the two ends.
pub type Node = Int where it >= -2

pub const true_end: Node = -1
pub const false_end: Node = -2

// One appearance of a condition in the rule.
pub data Branch { condition: Size, if_true: Node, if_false: Node }

pub fn Branch.next(self, value: Bool) -> Node {
  if value { @if_true } else { @if_false }
}

// The rule's leftmost branch comes last, so evaluation only ever moves to a lower node.
pub data Diagram { condition_count: Size, branches: List<Branch>, entry: Node }
  where entry < branches.size,
    every node, branch in branches {
      branch.condition < condition_count and branch.if_true < node and branch.if_false < node
    }

// What evaluating a case reveals. `seen` has each condition's value, or none if it was skipped.
pub data Trace { outcome: Bool, seen: List<Bool?> }

pub fn Diagram.trace(self, values: [Bool]) -> Trace {
  require values.size == @condition_count
  claim @has_trace(values, result)

  var seen = List<Bool?>.filled(@condition_count, none), node = @entry
  while node >= 0 {
    invariant @has_seen(values, seen, node)

    branch = @branches[node]
    seen[branch.condition] = values[branch.condition]
    node = branch.next(values[branch.condition])
  }

  Trace { outcome: node == true_end, seen }
}

// These definitions are only for claims. They give an answer for any branches, even unsound ones.

pub spec fn next_node(branches: [Branch], node: Int, values: [Bool]) -> Int {
  require 0 <= node < branches.size
  claim result < node

  branch = branches[node]
  min(if values.get(branch.condition) == true { branch.if_true } else { branch.if_false }, node - 1)
}

pub spec fn ends_true(branches: [Branch], node: Int, values: [Bool]) -> Bool {
  decreases max(node + 1, 0)

  if not (0 <= node < branches.size) { return node == true_end }
  ends_true(branches, next_node(branches, node, values), values)
}

pub spec fn reads(branches: [Branch], node: Int, values: [Bool], condition: Int) -> Bool {
  decreases max(node + 1, 0)

  if not (0 <= node < branches.size) { return false }
  branches[node].condition == condition
    or reads(branches, next_node(branches, node, values), values, condition)
}

pub spec fn Diagram.outcome(self, values: [Bool]) -> Bool { ends_true(@branches, @entry, values) }

pub spec fn Diagram.evaluates(self, values: [Bool], condition: Int) -> Bool {
  reads(@branches, @entry, values, condition)
}

pub spec fn Diagram.sees(self, values: [Bool], seen: [Bool?]) -> Bool {
  seen.size == @condition_count and every condition, value in seen {
    value == if @evaluates(values, condition) { values.get(condition) } else { none }
  }
}

// Whether `seen` has the right values, and lacks only some that are read from `node` on.
pub spec fn Diagram.has_seen(self, values: [Bool], seen: [Bool?], node: Int) -> Bool {
  seen.size == @condition_count and every condition, value in seen {
    (value is none or value == values.get(condition))
      and @evaluates(values, condition)
        == (value is not none or reads(@branches, node, values, condition))
  }
}

pub spec fn Diagram.has_trace(self, values: [Bool], trace: Trace) -> Bool {
  trace.outcome == @outcome(values) and @sees(values, trace.seen)
}

// Whether two cases have the same outcome, and evaluate the same conditions to the same values.
pub spec fn Diagram.runs_alike(self, one: [Bool], other: [Bool]) -> Bool {
  one.size == other.size and @outcome(one) == @outcome(other) and every condition in 0..one.size {
    @evaluates(one, condition) == @evaluates(other, condition)
      and if @evaluates(one, condition) { one[condition] == other[condition] }
  }
}

// `Rule.is_pair`, for numbered conditions.
pub spec fn Diagram.is_pair(self, condition: Int, when_true: [Bool], when_false: [Bool]) -> Bool {
  when_true.size == @condition_count
    and when_false.size == @condition_count
    and 0 <= condition < @condition_count
    and @outcome(when_true) != @outcome(when_false)
    and @evaluates(when_true, condition)
    and @evaluates(when_false, condition)
    and when_true[condition]
    and not when_false[condition]
    and every other in 0..@condition_count {
      if other != condition and @evaluates(when_true, other) and @evaluates(when_false, other) {
        when_true[other] == when_false[other]
      }
    }
}
