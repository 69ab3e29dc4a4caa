// Runs the sizes that README.md gives for a function through a built program.
import mcdc { Rule, Suite }
import ./helpers/checks { check, measured }
import ./helpers/numbered { chain, nested }
import ./helpers/verdicts { pair_count }

// The last few conditions are usually true, but the very last can only be true if all the others
// are.
fn cover_with_clashes(count: Int, usual_count: Int) {
  usual = Map.of(List.filled_by(usual_count, at => count - 1 - at), number => (number, true))
  (suite, _) = measured(
    "{usual_count} usual of {count}",
    () => mcdc.generate(
      chain(count),
      case => not case[count - 1] or case.all((_, value) => value),
      usual: usual,
    ),
  )
  check(pair_count(suite) == count, "usual values cost no pair")
  check(
    suite.cases.all(case => usual.count((number, _) => not case[number]) <= 2),
    "a usual value only gives way to a clash",
  )
}

fn main() {
  cover_with_clashes(300, 300)
  cover_with_clashes(60, 30)
  cover_with_clashes(60, 1)

  long = mcdc.generate(chain(1_000), _ => true)
  check(pair_count(long) == 1_000 and long.cases.size == 1_001, "a long rule is covered")
  report = mcdc.coverage(chain(1_000), long.cases, _ => true)
  check(report.pairs.size == 1_000, "a long rule's suite passes the coverage check")

  implied = mcdc.generate(chain(22), case => case[1] or not case[0])
  check(
    implied.verdicts[1] == :no_pair and pair_count(implied) == 21,
    "the default budget settles an implied condition",
  )

  // It would take 2^24 calls to establish that 0 can't be false.
  generated = mcdc.generate(chain(25), case => case[0])
  extended = mcdc.extend(chain(25), [], case => case[0])
  check(
    generated.steps == 10_000_000 and generated.verdicts[0] == :undecided and extended == generated,
    "a hard rule stops at the default budget",
  )

  wide = mcdc.generate(chain(100_000), _ => true, budget: 300_000)
  check(wide.verdicts[0] is :pair(_) and wide.steps == 300_000, "a wide rule stops at its budget")

  check(pair_count(mcdc.generate(nested(100_000), _ => true)) == 8, "a deep rule is covered")
}
