// Prints test cases for a brake controller, and finds a clause that can't be tested by itself.
import mcdc { Case, Rule }

type Signal = pedal | obstacle | fast | moving | overridden

// pedal or (obstacle and fast and moving and not overridden)
const should_brake: Rule<Signal> = :any_of([
  :condition(:pedal),
  :all_of([
    :condition(:obstacle),
    :condition(:fast),
    :condition(:moving),
    :negated(:condition(:overridden)),
  ]),
])

// A car that's going fast is moving.
fn is_possible(case: Case<Signal>) -> Bool { case[:moving] or not case[:fast] }

fn main() {
  suite = mcdc.generate(should_brake, is_possible)
  for position, case in suite.cases {
    values = case.map((signal, value) => if value { signal.name } else { "!{signal.name}" })
    action = if should_brake.evaluate(case).outcome { "brake" } else { "don't brake" }
    Console.print("case {position}: {values.join(" ")} => {action}")
  }

  for signal, verdict in suite.verdicts {
    Console.print(match verdict {
      :pair(pair) => "{signal.name}: cases {pair.when_true} and {pair.when_false}"
      :no_pair => "{signal.name}: no pair exists"
      :undecided => "{signal.name}: undecided, so try a larger budget"
    })
  }

  report = mcdc.coverage(should_brake, suite.cases.first_items(3), is_possible)
  Console.print("The first three cases leave out: {report.uncovered.map(s => s.name).join(", ")}")
}
