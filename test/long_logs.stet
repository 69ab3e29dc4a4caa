// Checks long logs of cases, most of which are repeats, against long lists of codes.
import mcdc { Case, Fact, Pair }
import ./helpers/checks { check, timed }
import ./helpers/numbered { all_of, group, numbers }

// The case in which each of the conditions 0 to 5 is that bit of the number.
fn bits_of(number: Int) -> Case<Int> {
  Map.of(numbers(0, 6), bit => (bit, ((number >> bit) & 1) == 1))
}

fn pairs_with(when_true: Size, partners: [Size]) -> List<Pair> {
  partners.map(when_false => Pair { when_true, when_false })
}

fn main() {
  log = List.filled_by(100_000, bits_of)
  six = all_of(numbers(0, 6))
  var facts: List<Fact<Int>> = [:exactly_one(numbers(1_000, 250))]
  for bit in 0..6 {
    facts += group(bit, numbers(1_000, 250).filter(code => bits_of(code - 1_000)[bit]))
  }

  pairs = pairs_with(63, [0, 1, 3, 7, 15, 31])
  report = timed("a log", () => mcdc.coverage_with_facts(six, log, facts))
  check(report.pairs.values() == pairs, "the log has its first pairs")

  suite = timed("a log, extended", () => mcdc.extend_with_facts(six, log, facts))
  check(suite.cases == log, "no case is added or moved")
  check(suite.verdicts.values() == pairs.map(pair => mcdc.Verdict.pair(pair)), "the pairs stay")
  check(suite.steps == mcdc.extend_with_facts(six, log[..64], facts).steps, "repeats are free")

  facts.push(:always(:negated(six)))
  spoiled = List.filled_by(100_000, at => bits_of(at % 63)) + [bits_of(63)]
  refused = timed("a log that ends badly", () => {
    _ = mcdc.coverage_with_facts(six, spoiled, facts) catch mcdc.BadCase(bad) { return some(bad) }
    none
  })

  check(refused == :impossible(100_000), "the last case is impossible")

  codes: List<Fact<Int>> = [:exactly_one(numbers(1_000, 3_000))]
  short = timed("a log of 8 cases", () => mcdc.coverage_with_facts(all_of([0, 1, 2]), log, codes))
  check(short.pairs.values() == pairs_with(7, [0, 1, 3]), "the log has its first pairs")
}
