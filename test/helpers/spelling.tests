// Cases written as words such as "TFT", which have a letter for each condition.
import mcdc { Case, Rule }
import ./model { Letter }

// Reads values for the rule's conditions, in their order. A dash leaves its condition out.
pub fn read_values<C: Key + Copy + Owned>(rule: Rule<C>, word: Str) -> Map<C, Bool> {
  read_over(rule.conditions(), word)
}

// Reads values for a, b, c and d, as far as the word goes.
pub fn read_letters(word: Str) -> Case<Letter> { read_over(Letter.all, word) }

fn read_over<C: Key + Copy + Owned>(conditions: [C], word: Str) -> Map<C, Bool> {
  var values = Map<C, Bool>()
  for at, letter in word.bytes {
    if letter != '-' { values[conditions[at]] = letter == 'T' }
  }

  values
}

pub fn spell<C: Key>(case: Case<C>) -> Text {
  case.map((_, value) => if value { "T" } else { "F" }).join("")
}
