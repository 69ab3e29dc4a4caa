import ./compiler { compile }

// "0 and 1 and 2"
fn three() -> Diagram {
  compile<Int>(:all_of([:condition(0), :condition(1), :condition(2)])).diagram
}

// Each search of a turn, as its kind's first letter and its length.
fn describe_turn(scale: Scale, were_given_cases: Bool) -> Text {
  cases: List<List<Bool>> = if were_given_cases { [[true, true, true]] } else { [] }
  Guides.new(three(), cases).tries(scale).map(next => "{next.kind.name[..1]}{next.scale}").join(" ")
}

test describe_turn {
  1, true   => "l1"
  2, false  => "l2 n1"
  2, true   => "l2 n1 f1"
  16, false => "l16 n3 n3 n3"
  32, true  => "l32 n5 n5 n5 n5 n5 f5 f5"
}

test "the next long search follows a route, and the one after goes back to a known case" {
  var guides = Guides.new(three(), [[true, false, false]])
  guides.add_route(three(), 0, Found { when_true: [true; 3], when_false: [false; 3] })
  expect guides.choose(:long_search, 0) == [true, true, true]
  expect guides.choose(:long_search, 0) == [true, false, false]
}
