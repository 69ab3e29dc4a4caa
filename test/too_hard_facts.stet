// Spends the whole default budget on facts that are too hard.
import mcdc
import ./helpers/checks { check, measured }
import ./helpers/numbered { any_of }
import ./helpers/pigeons { needs_pigeons }

// Condition 0 can only be true if 13 pigeons fit in 12 holes, which takes too long to rule out.
fn main() {
  facts = needs_pigeons(0, (pigeon, hole) => 100 + 12 * pigeon + hole)
  (report, _) = measured("a hard condition", () => mcdc.redundancy(any_of([0, 1]), facts))
  check(
    report.steps == 10_000_000 and report.verdicts[1] is :needed(_),
    "a hard condition stops at the default budget, and the other is judged",
  )
}
