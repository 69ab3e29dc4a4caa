// A problem that's too hard for the search with facts.
import mcdc { Fact, Rule }

// Says that the condition can only be true if 13 pigeons fit in 12 holes. They don't, but no budget
// here is enough to establish that. `place` names the condition that a pigeon is in a hole.
pub fn needs_pigeons<C: Key + Copy + Owned>(
  condition: C,
  place: fn(Size, Size) -> C,
) -> List<Fact<C>> {
  var facts = List<Fact<C>>()
  for pigeon in 0..13 {
    places = List.filled_by(12, hole => Rule<C>.condition(place(pigeon, hole)))
    facts.push(:implies(:condition(condition), :any_of(places)))
  }

  for hole in 0..12 {
    facts.push(:at_most_one(List.filled_by(13, pigeon => place(pigeon, hole))))
  }

  facts
}
