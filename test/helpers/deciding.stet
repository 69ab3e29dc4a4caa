// What the scripts expect of a rule with facts that isn't too hard.
import mcdc { Fact, Rule, Suite }
import ./checks { check, timed }
import ./verdicts { is_decided }

// Runs both searches on the default budget, and requires that they decide every condition.
pub fn decide(title: Str, rule: Rule<Int>, facts: [Fact<Int>], limit: Duration = 10s) {
  suite = timed(title, () => mcdc.generate_with_facts(rule, facts), limit)
  check(is_decided(suite), "each condition is decided")
  report = timed("  its redundancy", () => mcdc.redundancy(rule, facts), limit)
  check(report.verdicts.all((_, need) => need is not :undecided), "each condition is judged")
  for period in [1, 2, 3] { decide_with_usual(rule, facts, suite, period, limit) }
}

// Every `period`th condition is usually true, which clashes with many of the facts here.
fn decide_with_usual(
  rule: Rule<Int>,
  facts: [Fact<Int>],
  plain: Suite<Int>,
  period: Int,
  limit: Duration,
) {
  usual = Map.of(rule.conditions(), number => (number, number % period == 0))
  suite =
    timed("  with usual values", () => mcdc.generate_with_facts(rule, facts, usual: usual), limit)
  check(is_decided(suite), "each condition is decided with usual values")
  for number, verdict in suite.verdicts {
    check((verdict == :no_pair) == (plain.verdicts[number] == :no_pair), "the verdicts stay")
  }
}
