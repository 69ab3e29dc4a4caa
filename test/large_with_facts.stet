// Runs the largest rules that README.md gives for facts through a built program.
import mcdc
import ./helpers/checks { check }
import ./helpers/deciding { decide }
import ./helpers/numbered { any_of, chain, implies, nested, numbers }

fn cover_deep_rule() {
  (rule, facts) = (nested(100_000), [implies(0, 1)])
  suite = mcdc.generate_with_facts(rule, facts)
  check(
    suite.verdicts.filter((_, verdict) => verdict is not :pair(_)).keys() == [1],
    "a deep rule is covered, apart from its implied condition",
  )
  check(mcdc.redundancy(rule, facts, budget: 20).steps == 20, "a deep rule stops at its budget")
}

fn stop_in_wide_rules() {
  (all, any) = (chain(100_000), any_of(numbers(0, 100_000)))
  suite = mcdc.generate_with_facts(all, [:always(:negated(all))], budget: 4)
  check(suite.steps == 4, "a wide rule stops at its budget")
  report = mcdc.redundancy(all, [implies(0, 1)], budget: 4)
  check(report.verdicts[0] is :needed(_), "a wide rule's first condition is judged")
  check(mcdc.redundancy(any, [], budget: 4).steps == 4, "a wide rule's redundancy stops too")
}

fn main() {
  decide("a chain of 1,000", chain(1_000), [implies(0, 1)], limit: 2m)
  cover_deep_rule()
  stop_in_wide_rules()
}
