// With only five conditions, evaluations often begin alike or repeat.
type Seen = [Bool?; 5]

// The plain way to answer, by looking at each evaluation.
fn scan(all: [Seen], seen: Seen, is_wanted: [Bool; 5]) -> List<Size> {
  var numbers = List<Size>()
  for number, other in all {
    flipped = [0, 1, 2, 3, 4].filter(
      at => seen[at] is not none and other[at] is not none and seen[at] != other[at]
    )
    if flipped.size == 1 and is_wanted[flipped[0]] { numbers.push(number) }
  }

  numbers
}

fn index_of(all: [Seen]) -> Index {
  var index = Index.new(5)
  for number, seen in all { index.add(seen, number) }
  index
}

test "an index finds just what a scan would" (all: List<Seen>, seen: Seen, is_wanted: [Bool; 5]) {
  expect index_of(all).one_flip_from(seen, is_wanted) == scan(all, seen, is_wanted)
}

test "a condition that either side skipped isn't a flip" {
  index = index_of([
    [true, true, none, false, true],
    [false, none, true, none, true],
    [false, true, true, true, false],
  ])

  expect index.one_flip_from([true, true, false, none, none], [true; 5]).is_empty()
  expect index.one_flip_from([true, true, none, true, none], [true; 5]) == [0, 1, 2]
  expect index.one_flip_from([true, true, none, true, none], [true, true, true, false, true])
    == [1, 2]
}

test "evaluations that begin alike share a path" {
  index = index_of([[true, none, true, true, true], [true, none, true, false, none]])
  expect index.root.children.map(child => child.run) == [[true, none, true]]
  expect index.root.children[0].children.map(child => child.run) == [[true, true], [false, none]]
}
