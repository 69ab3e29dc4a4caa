// Draws small rules and facts, and the cases that are possible for them.
import mcdc { Case, Fact, Rule }
import random
import ./model { Letter }

// A rule with its facts, and the cases that the model says they allow.
pub data Drawn { rule: Rule<Int>, facts: List<Fact<Int>>, possible: List<Case<Int>> }

// The rule is over the first `variety` numbers, and the facts are over the first `fact_variety`.
pub fn Drawn.new(edit rng: random.Rng, leaves: Int, variety: Int, fact_variety: Int) -> Drawn {
  rule = random_rule(edit rng, leaves, variety)
  facts = random_facts(edit rng, fact_variety)
  Drawn { rule, facts, possible: model.allowed_cases(rule, facts) }
}

// A rule with the given number of leaves, each of which is one of the first `variety` numbers.
pub fn random_rule(edit rng: random.Rng, leaves: Int, variety: Int) -> Rule<Int> {
  var rule: Rule<Int> = :condition(rng.below(variety))
  if leaves > 1 {
    var parts = List<Rule<Int>>(), left = leaves
    while left > 0 {
      size = 1 + rng.below(min(left, leaves - 1))
      parts.push(random_rule(edit rng, size, variety))
      left -= size
    }

    rule = if rng.chance(0.5) { :all_of(parts) } else { :any_of(parts) }
  }

  if rng.chance(0.3) { :negated(rule) } else { rule }
}

// Up to four facts about the first `variety` numbers.
pub fn random_facts(edit rng: random.Rng, variety: Int) -> List<Fact<Int>> {
  List.filled_by(rng.below(5), _ => {
    one = random_rule(edit rng, rng.between(1, 4), variety)
    other = random_rule(edit rng, rng.between(1, 3), variety)
    listed = List.filled_by(rng.below(6), _ => rng.below(variety))
    match rng.below(5) {
      0 => Fact<Int>.always(one)
      1 => :at_most_one(listed)
      2 => :exactly_one(listed)
      else => :implies(one, other)
    }
  })
}

// The cases whose bits in `impossible` are clear.
pub fn possible_cases(rule: Rule<Letter>, impossible: u16) -> List<Case<Letter>> {
  var possible = List<Case<Letter>>()
  for at, case in model.all_cases(rule) {
    if ((impossible >> at) & 1) == 0 { possible.push(case) }
  }

  possible
}
