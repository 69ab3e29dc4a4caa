// A rule as a flow chart of branches, which is the form that the search and the coverage check use.
// Conditions are numbered here, so a case is just a list of truth values.

// Where evaluation goes next. It's either a branch's position, or one of the two ends.
pub type Node = Int where it >= -2

pub const true_end: Node = -1
pub const false_end: Node = -2

// One appearance of a condition in the rule.
pub data Branch { condition: Size, if_true: Node, if_false: Node }

pub fn Branch.next(self, value: Bool) -> Node {
  if value { @if_true } else { @if_false }
}

// The rule's leftmost branch comes last, so evaluation only ever moves to a lower node.
pub data Diagram { condition_count: Size, branches: List<Branch>, entry: Node }

// What evaluating a case reveals. `seen` has each condition's value, or none if it was skipped.
pub data Trace { outcome: Bool, seen: List<Bool?> }

pub fn Diagram.trace(self, values: [Bool]) -> Trace {
  var seen = List<Bool?>.filled(@condition_count, none), node = @entry
  while node >= 0 {
    branch = @branches[node]
    seen[branch.condition] = values[branch.condition]
    node = branch.next(values[branch.condition])
  }

  Trace { outcome: node == true_end, seen }
}
