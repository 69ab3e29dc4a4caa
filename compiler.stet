// Turns a user's rule into a diagram, and converts cases between the two.

import ./diagram {
  Branch, Diagram, Node, ends_true, false_end, growing_keeps_routes, reads, true_end,
}
import ./rules { Case, Rule }

part proofs/compiler

// A condition's number in the diagram is its position in `conditions`.
pub data Compiled<C: Key + Copy + Owned> { conditions: List<C>, diagram: Diagram }
  where diagram.condition_count == conditions.size,
    conditions.size < 1 << 32  // They came from a Set, so a Map has room for them too.

pub fn compile<C: Key + Copy + Owned>(rule: Rule<C>) -> Compiled<C> {
  claim result.stands_for(rule) and result.conditions == rule.conditions()

  conditions = rule.condition_set()
  var branches = List<Branch>()
  entry = add_branches(rule, conditions, true_end, false_end, edit branches)

  // allow(slow-guard): it's one pass over the branches, once for each call.
  diagram = Diagram { condition_count: conditions.size, branches, entry }
  Compiled { conditions: conditions.keys(), diagram }
}

// Adds branches that evaluate the rule and then go on to `if_true` or `if_false`, and returns the
// node where they start. Parts are added from right to left, so that each knows what follows it.
fn add_branches<C: Key + Copy + Owned>(
  rule: Rule<C>,
  conditions: Set<C>,
  if_true: Node,
  if_false: Node,
  edit branches: List<Branch>,
) -> Node {
  proved require if_true < branches.size and if_false < branches.size
  proved require every condition: C {
    if rule.mentions(condition) { conditions.has(condition) }
  }

  claim if are_sound(old branches, conditions.size) { are_sound(branches, conditions.size) }
  claim result < branches.size and (old branches).is_prefix_of(branches)
  claim every case: Case<C> {
    leads_to(
      rule,
      case,
      conditions.keys(),
      branches,
      result,
      if rule.holds(case) { if_true } else { if_false },
    )
  }

  match rule {
    :condition(condition) => {
      number = conditions.position(condition) else panic("every condition has been numbered")
      branches.push(Branch { condition: number, if_true, if_false })
      branches.size - 1
    }
    :negated(inner) => add_branches(inner, conditions, if_false, if_true, edit branches)
    :all_of(parts) | :any_of(parts) => {
      // A part with this outcome decides the whole, and any other passes on to the next part.
      deciding = rule is :any_of(_)
      (decided, undecided) = if deciding { (if_true, if_false) } else { (if_false, if_true) }
      spec chain = Chain { parts, deciding, conditions: conditions.keys(), decided, undecided }

      var rest = undecided
      for at, part in reverse parts {
        // `rest` is where the parts that have been added so far begin.
        invariant chain.starts_at(at, branches, rest)

        spec before = branches
        spec following = rest
        (on_true, on_false) = if deciding { (decided, rest) } else { (rest, decided) }
        rest = add_branches(part, conditions, on_true, on_false, edit branches)
        proof chain_grows(chain, at, before, following, branches, rest)
      }

      rest
    }
  }
}

spec fn are_sound(branches: [Branch], condition_count: Int) -> Bool {
  every node, branch in branches {
    branch.condition < condition_count and branch.if_true < node and branch.if_false < node
  }
}

// Returns none unless the case has a value for each of the rule's conditions.
pub fn Compiled.values_of(self, case: Case<C>) -> List<Bool>? {
  claim (result is not none) == @is_complete(case)
  claim if result is some(found) { found.size == @conditions.size }
  claim if result is some(found) { found == numbered(@conditions, case) }

  var values = List<Bool>()
  for condition in @conditions { values.push(try case.get(condition)) }
  values
}

// Returns each condition's value in the map, if it has one.
pub fn Compiled.look_up(self, values: Map<C, Bool>) -> List<Bool?> {
  claim result.size == @conditions.size

  @conditions.map(condition => values.get(condition))
}

pub fn Compiled.case_of(self, values: [Bool]) -> Case<C> {
  require values.size == @conditions.size

  case_of(@conditions, values)
}

pub fn case_of<C: Key + Copy + Owned>(conditions: [C], values: [Bool]) -> Case<C> {
  require values.size == conditions.size < 1 << 32
  claim never panics
  claim if are_distinct(conditions) { result.keys() == conditions and result.values() == values }

  var case = Map<C, Bool>()
  case.reserve(conditions.size)
  for number, condition in conditions {
    invariant if are_distinct(conditions) {
      case.keys() == conditions[..number] and case.values() == values[..number]
    }

    case[condition] = values[number]
  }

  case
}

// A case's values, in the order of `conditions`.
pub spec fn numbered<C: Key + Copy + Owned>(conditions: [C], case: Case<C>) -> [Bool] {
  conditions.map(condition => case.get(condition) == true)
}

pub spec fn are_distinct<C: Key + Copy + Owned>(conditions: [C]) -> Bool {
  every later in 0..conditions.size {
    every earlier in 0..later { conditions[earlier] != conditions[later] }
  }
}

pub spec fn Compiled.is_complete(self, case: Case<C>) -> Bool {
  every condition in @conditions { case.has(condition) }
}

// Whether the diagram has the rule's outcome, and evaluates the same conditions, for every case.
pub spec fn Compiled.stands_for(self, rule: Rule<C>) -> Bool {
  @diagram.condition_count == @conditions.size
    and are_distinct(@conditions)
    and (every condition: C { @conditions.has(condition) == rule.mentions(condition) })
    and every case: Case<C> {
      leads_to(
        rule,
        case,
        @conditions,
        @diagram.branches,
        @diagram.entry,
        if rule.holds(case) { true_end } else { false_end },
      )
    }
}

// Whether starting at `from` is the same as evaluating the rule, and then starting at `to`.
spec fn leads_to<C: Key + Copy + Owned>(
  rule: Rule<C>,
  case: Case<C>,
  conditions: [C],
  branches: [Branch],
  from: Int,
  to: Int,
) -> Bool {
  values = numbered(conditions, case)
  ends_true(branches, from, values) == ends_true(branches, to, values)
    and every number, condition in conditions {
      reads(branches, from, values, number)
        == (rule.evaluates(case, condition) or reads(branches, to, values, number))
    }
}
