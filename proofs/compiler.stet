// Why a diagram means the same as its rule.
part of compiler

// The parts of an `all_of` or an `any_of`. The first whose outcome is `deciding` leads to
// `decided`.
spec data Chain<C: Key + Copy + Owned> {
  parts: List<Rule<C>>,
  deciding: Bool,
  conditions: List<C>,
  decided: Int,
  undecided: Int,
}

// Whether starting at `from` evaluates the parts from `first` on, and then goes where they lead.
spec fn Chain.starts_at(self, first: Int, branches: [Branch], from: Int) -> Bool {
  0 <= first and every case: Case<C> { @runs(case, first, branches, from) }
}

spec fn Chain.runs(self, case: Case<C>, first: Int, branches: [Branch], from: Int) -> Bool {
  require 0 <= first

  values = numbered(@conditions, case)
  is_decided = any at in first..@parts.size { @parts[at].holds(case) == @deciding }
  to = if is_decided { @decided } else { @undecided }
  ends_true(branches, from, values) == ends_true(branches, to, values)
    and every number, condition in @conditions {
      reads(branches, from, values, number)
        == (@evaluates(case, first, condition) or reads(branches, to, values, number))
    }
}

spec fn Chain.evaluates(self, case: Case<C>, first: Int, condition: C) -> Bool {
  require 0 <= first

  any at in first..@parts.size {
    @parts[at].evaluates(case, condition)
      and every left in first..at { @parts[left].holds(case) != @deciding }
  }
}

// Adding a part's branches in front of those that follow it makes the chain one part longer.
proof fn chain_grows<C: Key + Copy + Owned>(
  chain: Chain<C>,
  at: Int,
  before: [Branch],
  following: Int,
  after: [Branch],
  start: Int,
) {
  require 0 <= at < chain.parts.size, before.is_prefix_of(after)
  require max(following, max(chain.decided, chain.undecided)) < before.size
  require chain.starts_at(at + 1, before, following)
  require every case: Case<C> {
    leads_to(
      chain.parts[at],
      case,
      chain.conditions,
      after,
      start,
      if chain.parts[at].holds(case) == chain.deciding { chain.decided } else { following },
    )
  }

  claim chain.starts_at(at, after, start)

  prove every case: Case<C> { chain.runs(case, at, after, start) } by {
    spec values = numbered(chain.conditions, case)
    growing_keeps_routes(before, after, following, values)
    growing_keeps_routes(before, after, chain.decided, values)
    growing_keeps_routes(before, after, chain.undecided, values)
    prove chain.runs(case, at + 1, before, following)
  }
}

// Only the rule's own conditions are ever evaluated.
proof fn evaluated_is_mentioned<C: Key + Copy + Owned>(rule: Rule<C>, case: Case<C>, condition: C) {
  claim if rule.evaluates(case, condition) { rule.mentions(condition) }

  match rule {
    :condition(_) => {}
    :negated(inner) => evaluated_is_mentioned(inner, case, condition)
    :all_of(parts) | :any_of(parts) => {
      prove every part in parts {
        if part.evaluates(case, condition) { part.mentions(condition) }
      } by {
        evaluated_is_mentioned(part, case, condition)
      }
    }
  }
}

// Two cases are a pair in the rule exactly when their values are a pair in the diagram.
pub proof fn pairs_agree<C: Key + Copy + Owned>(
  compiled: Compiled<C>,
  rule: Rule<C>,
  number: Int,
  yes: Case<C>,
  no: Case<C>,
) {
  require compiled.stands_for(rule), 0 <= number < compiled.conditions.size
  require compiled.is_complete(yes), compiled.is_complete(no)
  claim rule.is_pair(compiled.conditions[number], yes, no) == compiled.diagram.is_pair(
    number,
    numbered(compiled.conditions, yes),
    numbered(compiled.conditions, no),
  )

  spec yes_values = numbered(compiled.conditions, yes)
  spec no_values = numbered(compiled.conditions, no)
  prove compiled.diagram.outcome(yes_values) == rule.holds(yes)
    and compiled.diagram.outcome(no_values) == rule.holds(no)

  prove every other: C {
    if rule.evaluates(yes, other) { compiled.conditions.has(other) }
  } by {
    evaluated_is_mentioned(rule, yes, other)
  }
}

pub proof fn values_read_back<C: Key + Copy + Owned>(compiled: Compiled<C>, case: Case<C>) {
  require case.keys() == compiled.conditions
  claim compiled.is_complete(case) and numbered(compiled.conditions, case) == case.values()
}
