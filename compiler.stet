// Turns a user's rule into a diagram, and converts cases between the two.

import ./diagram { Branch, Diagram, Node, false_end, true_end }
import ./rules { Case, Rule }

// A condition's number in the diagram is its position in `conditions`.
pub data Compiled<C: Key + Copy + Owned> { conditions: List<C>, diagram: Diagram }

pub fn compile<C: Key + Copy + Owned>(rule: Rule<C>) -> Compiled<C> {
  conditions = rule.condition_set()
  var branches = List<Branch>()
  entry = add_branches(rule, conditions, true_end, false_end, edit branches)
  diagram = Diagram { condition_count: conditions.size, branches, entry }
  Compiled { conditions: conditions.keys(), diagram }
}

// Adds branches that evaluate the rule and then go on to `if_true` or `if_false`, and returns the
// node where they start. Parts are added from right to left, so that each knows what follows it.
fn add_branches<C: Key + Copy + Owned>(
  rule: Rule<C>,
  conditions: Set<C>,
  if_true: Node,
  if_false: Node,
  edit branches: List<Branch>,
) -> Node {
  match rule {
    :condition(condition) => {
      number = conditions.position(condition) else panic("every condition has been numbered")
      branches.push(Branch { condition: number, if_true, if_false })
      branches.size - 1
    }
    :negated(inner) => add_branches(inner, conditions, if_false, if_true, edit branches)
    :all_of(parts) => {
      var rest = if_true
      for _, part in reverse parts {
        rest = add_branches(part, conditions, rest, if_false, edit branches)
      }

      rest
    }
    :any_of(parts) => {
      var rest = if_false
      for _, part in reverse parts {
        rest = add_branches(part, conditions, if_true, rest, edit branches)
      }

      rest
    }
  }
}

// Returns none unless the case has a value for each of the rule's conditions.
pub fn Compiled.values_of(self, case: Case<C>) -> List<Bool>? {
  var values = List<Bool>()
  for condition in @conditions { values.push(try case.get(condition)) }
  values
}

pub fn Compiled.case_of(self, values: [Bool]) -> Case<C> {
  var case = Map<C, Bool>()
  case.reserve(@conditions.size)
  for number, condition in @conditions { case[condition] = values[number] }
  case
}
