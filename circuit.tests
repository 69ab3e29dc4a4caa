import random

// The inputs whose values are the bits of a number below 16.
fn inputs_of(bits: Int) -> List<Bool> { List.filled_by(4, at => ((bits >> at) & 1) == 1) }

// A wire, with its value for each of the 16 choices of inputs.
type Tabled { wire: Wire, table: u16 }

fn pick(edit rng: random.Rng, known: [Tabled]) -> Tabled {
  one = known[rng.below(known.size)]
  if rng.chance(0.5) { one } else { Tabled { wire: one.wire.negated(), table: ~one.table } }
}

test "each wire has its truth table, and inputs are found exactly when it has a true row" (
  seed: u32,
) {
  var rng = random.new(seed), circuit = Circuit.new(4)
  var known: List<Tabled> = [Tabled { wire: circuit.constant(false), table: 0 }]
  tables: [u16; 4] = [0xAAAA, 0xCCCC, 0xF0F0, 0xFF00]
  for number, table in tables { known.push(Tabled { wire: input(number), table }) }

  for _ in 0..6 {
    parts = List.filled_by(rng.below(4), _ => pick(edit rng, known))
    var all: u16 = 0xFFFF, any: u16 = 0
    for part in parts {
      all &= part.table
      any |= part.table
    }

    (one, other) = (pick(edit rng, known), pick(edit rng, known))
    known.push(Tabled { wire: circuit.all_of(parts.map(part => part.wire)), table: all })
    known.push(Tabled { wire: circuit.any_of(parts.map(part => part.wire)), table: any })
    known.push(Tabled {
      wire: circuit.differ(one.wire, other.wire),
      table: one.table ^ other.table,
    })
  }

  for bits in 0..16 {
    values = circuit.run(inputs_of(bits))
    expect known.all(each => each.wire.holds(values) == (((each.table >> bits) & 1) == 1))
  }

  (one, other) = (pick(edit rng, known), pick(edit rng, known))
  var budget = Budget.new(10_000)
  found = circuit.find_run([one.wire, other.wire], inputs_of(rng.below(16)), edit budget)
  expect (found is not none) == ((one.table & other.table) != 0)
  if found is some(values) {
    expect values == circuit.run(values[..4])
      and one.wire.holds(values)
      and other.wire.holds(values)
  }
}

test "a gate is only added if it's new, and has more than one part that matters" {
  var circuit = Circuit.new(2)
  both = circuit.all_of([input(0), input(1)])
  size = circuit.size()
  expect circuit.all_of([input(0), circuit.constant(true), input(1)]) == both
  expect circuit.all_of([both, circuit.constant(true)]) == both
  expect circuit.all_of([both, circuit.constant(false)]) == circuit.constant(false)
  expect circuit.all_of([]) == circuit.constant(true) and circuit.size() == size
}
