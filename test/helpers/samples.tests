// Rules and facts that several files of tests use.
import mcdc { Case, Fact, Rule }
import ./pigeons { needs_pigeons }

pub fn named(name: Str) -> Rule<Text> { :condition(name) }

pub fn all_of(names: [Str]) -> Rule<Text> { :all_of(names.map(name => named(name))) }

pub fn any_of(names: [Str]) -> Rule<Text> { :any_of(names.map(name => named(name))) }

pub fn implies(one: Str, other: Str) -> Fact<Text> { :implies(named(one), named(other)) }

// The rule's case in which just these conditions are true.
pub fn only(rule: Rule<Text>, names: [Str]) -> Case<Text> {
  Map.of(rule.conditions(), name => (name, names.has(name)))
}

pub const eligible = all_of(["over_25", "over_18", "licensed"])

pub const ages: List<Fact<Text>> = [implies("over_25", "over_21"), implies("over_21", "over_18")]

// Facts under which it's too hard to establish that `name` can't be true. Their other conditions
// are outside ones.
pub fn too_hard(name: Str) -> List<Fact<Text>> {
  needs_pigeons<Text>(name, (pigeon, hole) => "{name}: {pigeon} in {hole}")
}

// All of 40 conditions, named by their positions.
pub const forty: Rule<Text> = :all_of(List.filled_by(40, at => named("{at}")))

// Each clause is "low or (medium and waiver) or (high and approval)", over conditions of its own.
pub const twelve_clauses: Rule<Text> = :all_of(List.filled_by(12, at => Rule<Text>.any_of([
  named("low {at}"),
  all_of(["medium {at}", "waiver {at}"]),
  all_of(["high {at}", "approval {at}"]),
])))

pub const twelve_risks: List<Fact<Text>> =
  List.filled_by(12, at => Fact<Text>.exactly_one(["low {at}", "medium {at}", "high {at}"]))

pub const contradiction: List<Fact<Text>> = [:always(all_of(["x", "y"])), :at_most_one(["x", "y"])]

pub fn all_true(rule: Rule<Int>) -> Case<Int> {
  Map.of(rule.conditions(), number => (number, true))
}
