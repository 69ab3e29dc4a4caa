// An entry counts as 128 bytes, and 4 more for each condition. A cache has 64 MiB.
test is_cache_full {
  524_287, 0     => false
  524_288, 0     => true
  262_143, 32    => false
  262_144, 32    => true
  166, 100_000   => false
  167, 100_000   => true
  0, 100_000_000 => true
}

test "a turn is cut to what's left, and is paid for whether or not it runs out" {
  var budget = Budget.new(10)
  budget.with_turn(4, turn => turn.spend())
  expect budget.left == 9
  expect budget.with_turn(4, turn => turn.spend_many(5)) fails OutOfSteps {}
  expect budget.left == 5
  expect budget.with_turn(100, turn => turn.left) == 5
}
