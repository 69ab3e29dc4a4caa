// Decides rules of clauses, and drawn rules of 60 conditions, each call in under 10 seconds.
import mcdc { Fact, Rule }
import random
import ./helpers/deciding { decide }
import ./helpers/numbered { all_of, chain, implies, is_true }

// Clauses such as "low or (medium and waiver) or (high and approval)", each with one risk level.
fn decide_clauses(count: Int) {
  clauses = List.filled_by(count, at => Rule<Int>.any_of([
    is_true(5 * at),
    all_of([5 * at + 1, 5 * at + 2]),
    all_of([5 * at + 3, 5 * at + 4]),
  ]))
  facts = List.filled_by(count, at => Fact<Int>.exactly_one([5 * at, 5 * at + 1, 5 * at + 3]))
  decide("{count} clauses", :all_of(clauses), facts)
}

// A rule of the listed appearances, in which "and" and "or" take turns.
fn drawn_rule(edit rng: random.Rng, leaves: [Int], is_all: Bool) -> Rule<Int> {
  max_depth 100

  if leaves.size == 1 {
    return if rng.chance(0.2) { :negated(is_true(leaves[0])) } else { is_true(leaves[0]) }
  }

  var parts = List<Rule<Int>>()
  for chunk in leaves.chunks(leaves.size.ceil_div(rng.between(2, 6))) {
    parts.push(drawn_rule(edit rng, chunk, not is_all))
  }

  if is_all { :all_of(parts) } else { :any_of(parts) }
}

// Facts about the first `variety` numbers. They all hold if just the multiples of 3 are true.
fn drawn_facts(edit rng: random.Rng, count: Int, variety: Int) -> List<Fact<Int>> {
  List.filled_by(count, _ => {
    (any, other) = (rng.below(variety), rng.below(variety))
    (yes, no) = (3 * rng.below(variety / 3), 3 * rng.below(variety / 3) + rng.between(1, 2))
    match rng.below(4) {
      0 => Fact<Int>.exactly_one([yes, no, 3 * rng.below(variety / 3) + 1])
      1 => :at_most_one([any, no])
      2 => implies(no, any)
      else => :implies(all_of([any, other]), is_true(yes))
    }
  })
}

// A rule of 60 conditions, with up to 60 repeats.
fn decide_drawn(seed: Int, fact_count: Int, variety: Int) {
  var rng = random.new(seed)
  var leaves = List.filled_by(60, at => at) + List.filled_by(rng.below(61), _ => rng.below(60))
  rng.shuffle(edit leaves)
  rule = drawn_rule(edit rng, leaves, rng.chance(0.5))
  decide("rule {seed}, with {fact_count} facts", rule, drawn_facts(edit rng, fact_count, variety))
}

fn main() {
  decide("a chain of 40", chain(40), [implies(0, 1)])
  decide_clauses(12)
  decide_clauses(40)
  for seed in 0..20 { decide_drawn(seed, 3 * seed, 90) }
  decide_drawn(20, 2_000, 3_000)
}
