test "the guide fills the gaps, and what was seen is kept" {
  var budget = Budget.new(1)
  found = complete([true, none, none], [false, true, false], edit budget, _ => true)
  expect found == [true, true, false]
}

test "every completion is tried once, nearest first, before the answer is none" {
  var budget = Budget.new(16), tried = List<List<Bool>>()
  found = complete([none, true, none, none, none], [false; 5], edit budget, values => {
    tried.push(copy values)
    false
  })

  expect found is none and budget.left == 0
  expect Set.of(tried).size == 16 and tried.all(values => values[1])
  expect tried.map(values => values.count(value => value)).is_sorted()
}

test "a budget that's one step short gives no answer" {
  var budget = Budget.new(3)
  expect complete([none, none], [false, false], edit budget, _ => false) fails OutOfSteps {}
}

test "one wrong value among many is mended in few steps" (wrong: u8) {
  var budget = Budget.new(257)
  seen = List<Bool?>.filled(256, none)
  expect complete(seen, [false; 256], edit budget, values => values[wrong]) is not none
}

test "an evaluation that has been ruled out costs nothing the next time, on either side" {
  var budget = Budget.new(4), completer = Completer.new(3)
  ruled_out: List<Bool?> = [true, none, none]
  other: List<Bool?> = [false, none, none]
  expect completer.complete_both(ruled_out, other, [false; 3], edit budget, v => not v[0]) is none
  expect budget.left == 0
  expect completer.complete_both(other, ruled_out, [false; 3], edit budget, v => not v[0]) is none
}

test "the side that skips less is tried first" {
  var budget = Budget.new(1), completer = Completer.new(2)
  found = completer.complete_both([true, none], [false, true], [false; 2], edit budget, _ => false)
  expect found is none
}

test "a full cache is emptied, and what it forgot is worked out again" {
  // At this size, 64 MiB has room for 16 answers.
  size = 1_000_000
  guide = List.filled(size, false)
  var budget = Budget.new(18), completer = Completer.new(size)
  for turn in 0..18 {
    var seen = List<Bool?>.filled(size, false)
    seen[turn % 17] = true
    found = completer.answer(seen, guide, edit budget, values => values[0])
    expect (found is not none) == (turn % 17 == 0)
    expect completer.answers.size == turn % 16 + 1
  }

  expect budget.left == 0
}
