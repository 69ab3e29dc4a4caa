type Item = u8 where it < 12
type Short = List<Item> where it.size <= 3

// Passes the lower label across each shared item, until nothing changes.
fn plain_labels(lists: [List<Item>]) -> List<Size> {
  var labels = List<Size>.filled_by(lists.size, at => at)
  for _ in lists {
    for one, list in lists {
      for other in 0..lists.size {
        if list.any(item => lists[other].has(item)) {
          labels[one] = min(labels[one], labels[other])
        }
      }
    }
  }

  labels
}

test "lists get the same label exactly when they're linked" (drawn: List<Short>) {
  lists = drawn.first_items(12).map(list => copy list[..])
  expect label_linked(lists) == plain_labels(lists)
}

test "a link can go through a later list" {
  expect label_linked<Int>([[1], [2], [], [3, 4], [2, 5], [5, 1], [4]]) == [0, 0, 2, 3, 0, 0, 3]
}
