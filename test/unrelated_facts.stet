// Runs a rule beside long lists of facts that have nothing to do with it.
import mcdc { Fact, Rule }
import ./helpers/checks { check, timed }
import ./helpers/numbered { all_of, any_of, is_true, numbers }
import ./helpers/verdicts { is_covered }

// "(0 or 1 or 2) and (3 or 4 or 5) and …", which has 60 conditions.
const threes: Rule<Int> = :all_of(List.filled_by(20, at => any_of(numbers(3 * at, 3))))

fn cover_threes(title: Str, unrelated: [Fact<Int>]) {
  suite = timed(title, () => mcdc.generate_with_facts(threes, unrelated))
  check(is_covered(suite), "unrelated facts cost no pair")
  report = timed("  its redundancy", () => mcdc.redundancy(threes, unrelated))
  check(report.verdicts.all((_, need) => need is :needed(_)), "each condition is needed")
}

fn main() {
  codes: Fact<Int> = :exactly_one(numbers(1_000, 30_000))
  cover_threes("30,000 unrelated codes", [codes])
  short_lists = List.filled_by(5_000, at => Fact<Int>.exactly_one(numbers(1_000 + 5 * at, 5)))
  cover_threes("5,000 unrelated facts", short_lists)

  // The solver's first guesses for each of these lead to a conflict.
  awkward = List.filled_by(
    5_000,
    at => Fact<Int>.implies(is_true(1_004 + 5 * at), all_of(numbers(1_002 + 5 * at, 2))),
  )
  cover_threes("5,000 unrelated conflicts", short_lists + awkward)

  clashing: List<Fact<Int>> = [codes, :always(all_of([1_000, 1_001]))]
  suite = timed("a contradiction", () => mcdc.generate_with_facts(threes, clashing))
  check(suite.cases.is_empty() and suite.verdicts.values() == [:no_pair; 60], "nothing is possible")
  is_refused = timed("  its redundancy", () => {
    _ = mcdc.redundancy(threes, clashing) catch _ { return true }
    false
  })

  check(is_refused, "the redundancy check finds the contradiction")
}
