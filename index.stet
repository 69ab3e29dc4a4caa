// Finds the evaluations that are one flip away from a given one, without looking at them all.

part proofs/index

// A tree of numbered evaluations. A path from the root spells out what one saw of each condition in
// turn, and those that begin alike share a path. So one flip too many rules out a whole subtree.
pub type Index { pub readonly condition_count: Size, root: Subtree }
  claim @root.fits_in(@condition_count)

pub fn Index.new(condition_count: Size) -> Index { Index { condition_count, root: Subtree {} } }

pub fn Index.add(edit self, seen: [Bool?], number: Size) {
  require seen.size == @condition_count

  @root.add(seen, number, 0)
}

// Returns, in rising order, the numbers of the evaluations that flip a wanted condition and no
// other.
pub fn Index.one_flip_from(self, seen: [Bool?], is_wanted: [Bool]) -> List<Size> {
  require is_wanted.size == seen.size == @condition_count
  claim every number in result { @lists(number) }
  claim every other: List<Bool?> {
    every number: Size {
      every condition in 0..seen.size {
        if @has(other, number) and is_wanted[condition] and flips_only(seen, other, condition) {
          result.has(number)
        }
      }
    }
  }

  var found = List<Size>()
  @root.gather(seen, is_wanted, 0, false, edit found)
  found.sort()
  found
}

// Where a method takes `start`, it's the condition at which the subtree's run begins.
type Subtree {
  // What all the evaluations here saw, from where the parent's run stops.
  run: List<Bool?> = [],
  // The evaluations that end with this run.
  numbers: List<Size> = [],
  // Their runs begin differently, so there are at most three.
  children: List<Subtree> = [],
}

fn Subtree.add(edit self, seen: [Bool?], number: Size, start: Size) {
  proved require @fits_in(seen.size - start)
  claim terminates
  claim @fits_in(seen.size - start) and @has(seen, number, start)
  claim every other: Size {
    @lists(other) == ((old self).lists(other) or other == number)
  }

  claim every other: List<Bool?> {
    every earlier: Size {
      if (old self).has(other, earlier, start) { @has(other, earlier, start) }
    }
  }

  var shared = 0
  while shared < @run.size and @run[shared] == seen[start + shared] { shared += 1 }
  if shared < @run.size { @split(shared) }

  next = start + shared
  if next == seen.size {
    @numbers.push(number)
  } else if @children.find_where(child => child.run.first() == some(seen[next])) is some(at) {
    // allow(deep-input): each level takes at least one more of the rule's conditions.
    @children[at].add(seen, number, next)
  } else {
    @children.push(Subtree { run: copy seen[next..], numbers: [number] })
  }
}

// Keeps the first `size` values of the run, and moves all else to a new child.
fn Subtree.split(edit self, size: Size) {
  require size <= @run.size

  child = Subtree {
    run: @run.split_off(size),
    numbers: replace(edit @numbers, []),
    children: replace(edit @children, []),
  }

  @children.push(child)
}

// `had_flipped` says whether the path to this subtree has used up the one flip.
fn Subtree.gather(
  self,
  seen: [Bool?],
  is_wanted: [Bool],
  start: Size,
  had_flipped: Bool,
  edit found: List<Size>,
) {
  require is_wanted.size == seen.size
  proved require @fits_in(seen.size - start)
  claim every number in old found { found.has(number) }
  claim every number in found { (old found).has(number) or @lists(number) }
  claim @is_gathered(seen, is_wanted, start, had_flipped, found)

  var has_flipped = had_flipped
  for offset, value in @run {
    invariant every other: List<Bool?> {
      every condition in 0..seen.size {
        if @runs_along(other, start)
            and flips_only(seen, other, condition)
            and had_flipped == (condition < start) {
          has_flipped == (condition < start + offset)
        }
      }
    }

    if value is some(one) and seen[start + offset] == (not one) {
      if has_flipped or not is_wanted[start + offset] { return }
      has_flipped = true
    }
  }

  if has_flipped { found.extend(@numbers) }
  next = start + @run.size
  for at, child in @children {
    invariant every done in 0..at {
      @children[done].is_gathered(seen, is_wanted, next, has_flipped, found)
    }

    child.gather(seen, is_wanted, next, has_flipped, edit found)
  }
}
