// Finds which lists are linked by the items that they share, directly or through other lists.

// Returns a label for each list, which is the position of the first that it's linked to.
pub fn label_linked<T: Key + Copy + Owned>(lists: [List<T>]) -> List<Size> {
  claim terminates
  claim result.size == lists.size and every at, label in result { label <= at }
  claim every one, list in lists {
    every other in 0..lists.size {
      if share(list, lists[other]) { result[one] == result[other] }
    }
  }

  var holders = holders_of(lists), labels = List<Size?>.filled(lists.size, none)
  for first in 0..lists.size {
    if labels[first] is not none { continue }

    labels[first] = first
    var queue: List<Size> = [first]
    while queue.pop() is some(at) {
      for item in lists[at] {
        // Each item is only followed once, however many lists hold it.
        for other in holders.swap_remove(item) else [] {
          if labels[other] is none {
            labels[other] = first
            queue.push(other)
          }
        }
      }
    }
  }

  labels.map(label => label else panic("every list has been reached"))
}

// For each item, the positions of the lists that hold it.
fn holders_of<T: Key + Copy + Owned>(lists: [List<T>]) -> Map<T, List<Size>> {
  var holders = Map<T, List<Size>>()
  for at, list in lists {
    for item in list { holders.get_or_insert(item, []).push(at) }
  }

  holders
}

pub spec fn share<T: Key>(one: [T], other: [T]) -> Bool {
  any item in one { other.has(item) }
}
