// Runs the sizes that README.md speaks of through a built program.
import mcdc { Rule, Suite }
import ./helpers/numbered { chain }
import ./helpers/verdicts { pair_count }

// The last few conditions are usually true, but the very last can only be true if all the others
// are.
fn cover_with_clashes(count: Int, usual_count: Int) {
  usual = Map.of(List.filled_by(usual_count, at => count - 1 - at), number => (number, true))
  started = Clock.monotonic()
  suite = mcdc.generate(
    chain(count),
    case => not case[count - 1] or case.all((_, value) => value),
    usual: usual,
  )
  Console.print(
    "{usual_count} usual of {count}: {suite.steps} steps in {Clock.monotonic() - started}"
  )
  if pair_count(suite) != count { panic("usual values cost a pair") }
  if suite.cases.any(case => usual.count((number, _) => not case[number]) > 2) {
    panic("a usual value gave way without a clash")
  }
}

fn main() {
  cover_with_clashes(300, 300)
  cover_with_clashes(60, 30)
  cover_with_clashes(60, 1)

  long = mcdc.generate(chain(1_000), _ => true)
  if pair_count(long) != 1_000 or long.cases.size != 1_001 { panic("a long rule wasn't covered") }
  if mcdc.coverage(chain(1_000), long.cases, _ => true).pairs.size != 1_000 {
    panic("a long rule's suite failed the coverage check")
  }

  implied = mcdc.generate(chain(22), case => case[1] or not case[0])
  if implied.verdicts[1] != :no_pair or pair_count(implied) != 21 {
    panic("an implied condition wasn't settled by the default budget")
  }

  // It would take 2^24 calls to establish that 0 can't be false.
  generated = mcdc.generate(chain(25), case => case[0])
  extended = mcdc.extend(chain(25), [], case => case[0])
  if generated.steps != 10_000_000 or generated.verdicts[0] != :undecided or extended != generated {
    panic("a hard rule didn't stop at the default budget")
  }

  wide = mcdc.generate(chain(100_000), _ => true, budget: 300_000)
  if wide.verdicts[0] is not :pair(_) or wide.steps != 300_000 {
    panic("a very wide rule didn't stop at its budget")
  }

  var nested: Rule<Int> = :condition(0)
  for level in 0..100_000 { nested = :all_of([nested, :condition(level % 8)]) }
  if pair_count(mcdc.generate(nested, _ => true)) != 8 { panic("a deep rule wasn't covered") }
}
