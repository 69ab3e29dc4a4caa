// Finds which lists are linked by the items that they share, directly or through other lists.

// Returns a label for each list, which is the position of the first that it's linked to.
pub fn label_linked<T: Key + Copy + Owned>(lists: [List<T>]) -> List<Size> {
  claim terminates
  claim result.size == lists.size and every at, label in result { label <= at }
  claim every one in 0..lists.size {
    every other in 0..lists.size {
      if share(lists[one], lists[other]) { result[one] == result[other] }
    }
  }

  var holders = holders_of(lists), labels = List<Size?>.filled(lists.size, none)
  for first in 0..lists.size {
    invariant lists_unlabeled(holders, lists, labels)
    invariant every at, label in labels {
      if label is some(given) { given <= at and given < first } else { at >= first }
    }

    invariant every one in 0..lists.size {
      every other in 0..lists.size {
        if share(lists[one], lists[other]) { labels[one] == labels[other] }
      }
    }

    if labels[first] is none { spread(lists, first, edit holders, edit labels) }
  }

  List.filled_by(lists.size, at => labels[at] else panic("every list has been reached"))
}

// For each item, the positions of the lists that hold it.
fn holders_of<T: Key + Copy + Owned>(lists: [List<T>]) -> Map<T, List<Size>> {
  claim are_below(result, lists.size)
  claim every at, list in lists {
    every item in list { is_holder(result, item, at) }
  }

  var holders = Map<T, List<Size>>()
  for at, list in lists {
    invariant are_below(holders, lists.size)
    invariant every done in 0..at {
      every item in lists[done] { is_holder(holders, item, done) }
    }

    for next, item in list {
      invariant are_below(holders, lists.size)
      invariant every done in 0..at {
        every held in lists[done] { is_holder(holders, held, done) }
      }

      invariant every done in 0..next { is_holder(holders, list[done], at) }

      holders.get_or_insert(item, []).push(at)
    }
  }

  holders
}

// Gives `first` as a label to that list, and to each without one that it's linked to. An item is
// removed from `holders` when it's followed, so that's done once, however many lists hold it.
fn spread<T: Key + Copy + Owned>(
  lists: [List<T>],
  first: Size,
  edit holders: Map<T, List<Size>>,
  edit labels: List<Size?>,
) {
  proved require lists_unlabeled(holders, lists, labels)
    and first < lists.size
    and labels[first] is none
  claim terminates
  claim lists_unlabeled(holders, lists, labels) and labels[first] == first
  claim only_gains(old labels, labels, first)
  claim every at in 0..lists.size {
    labels[at] == (old labels)[at] or is_surrounded(lists, labels, at)
  }

  labels[first] = first
  var queue: List<Size> = [first]
  while queue.pop() is some(next) {
    decreases queue.size + labels.count(label => label is none)
    invariant lists_unlabeled(holders, lists, labels) and labels[first] == first
    invariant only_gains(old labels, labels, first) and every at in queue { at < lists.size }
    invariant every at in 0..lists.size {
      labels[at] == (old labels)[at] or queue.has(at) or is_surrounded(lists, labels, at)
    }

    spec work_left = queue.size + labels.count(label => label is none)
    for count, item in lists[next] {
      invariant queue.size + labels.count(label => label is none) == work_left
      invariant lists_unlabeled(holders, lists, labels) and labels[first] == first
      invariant only_gains(old labels, labels, first) and every at in queue { at < lists.size }
      invariant every at in 0..lists.size {
        labels[at] == (old labels)[at]
          or queue.has(at)
          or at == next
          or is_surrounded(lists, labels, at)
      }

      invariant every done in 0..count {
        every other in 0..lists.size {
          if lists[other].has(lists[next][done]) { labels[other] is not none }
        }
      }

      if holders.swap_remove(item) is some(others) {
        label_all(others, first, edit labels, edit queue)
      }
    }
  }
}

// Labels and queues each of these that has no label.
fn label_all(others: [Size], label: Size, edit labels: List<Size?>, edit queue: List<Size>) {
  proved require every other in others { other < labels.size }
  claim only_gains(old labels, labels, label)
    and every other in others { labels[other] is not none }
  claim every at in old queue { queue.has(at) }
  claim every at in queue { (old queue).has(at) or at < labels.size }
  claim every at in 0..labels.size { labels[at] == (old labels)[at] or queue.has(at) }
  claim queue.size + labels.count(each => each is none)
    == (old queue).size + (old labels).count(each => each is none)

  for other in others {
    if labels[other] is none {
      labels[other] = label
      queue.push(other)
    }
  }
}

pub spec fn share<T: Key>(one: [T], other: [T]) -> Bool {
  any item in one { other.has(item) }
}

spec fn is_holder<T: Key>(holders: Map<T, List<Size>>, item: T, at: Int) -> Bool {
  holders.get(item) is some(positions) and any position in positions { position == at }
}

spec fn are_below<T: Key>(holders: Map<T, List<Size>>, size: Int) -> Bool {
  every _, positions in holders {
    every position in positions { position < size }
  }
}

// Whether each list that has no label can still be found from each of its items.
spec fn lists_unlabeled<T: Key>(
  holders: Map<T, List<Size>>,
  lists: [List<T>],
  labels: [Size?],
) -> Bool {
  labels.size == lists.size and are_below(holders, lists.size) and every at, list in lists {
    labels[at] is not none or every item in list { is_holder(holders, item, at) }
  }
}

spec fn only_gains(before: [Size?], after: [Size?], label: Size) -> Bool {
  after.size == before.size and every at in 0..after.size {
    after[at] == before[at] or (before[at] is none and after[at] == label)
  }
}

// Whether each list that shares an item with this one has a label.
spec fn is_surrounded<T: Key>(lists: [List<T>], labels: [Size?], at: Int) -> Bool {
  0 <= at < lists.size == labels.size and every other in 0..lists.size {
    if share(lists[at], lists[other]) { labels[other] is not none }
  }
}
