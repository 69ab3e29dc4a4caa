// The index's claims are written in terms of these definitions.
part of index

pub spec fn Index.has(self, seen: [Bool?], number: Size) -> Bool { @root.has(seen, number, 0) }

pub spec fn Index.lists(self, number: Size) -> Bool { @root.lists(number) }

// Whether a path spells out `seen` from `start` on, and ends with this number.
spec fn Subtree.has(self, seen: [Bool?], number: Size, start: Int) -> Bool {
  @runs_along(seen, start)
    and ((start + @run.size == seen.size and @numbers.has(number))
      or any child in @children { child.has(seen, number, start + @run.size) })
}

spec fn Subtree.runs_along(self, seen: [Bool?], start: Int) -> Bool {
  0 <= start <= seen.size - @run.size
    and every offset, value in @run { seen[start + offset] == value }
}

spec fn Subtree.lists(self, number: Size) -> Bool {
  @numbers.has(number) or any child in @children { child.lists(number) }
}

// Whether no path is longer than `size`.
spec fn Subtree.fits_in(self, size: Int) -> Bool {
  @run.size <= size and every child in @children { child.fits_in(size - @run.size) }
}

pub spec fn flips(one: [Bool?], other: [Bool?], condition: Int) -> Bool {
  0 <= condition < min(one.size, other.size)
    and one[condition] is some(value)
    and other[condition] == (not value)
}

pub spec fn flips_only(one: [Bool?], other: [Bool?], condition: Int) -> Bool {
  one.size == other.size
    and flips(one, other, condition)
    and every at in 0..one.size { at == condition or not flips(one, other, at) }
}

// Whether `found` has each of this subtree's evaluations that flips just one wanted condition.
spec fn Subtree.is_gathered(
  self,
  seen: [Bool?],
  is_wanted: [Bool],
  start: Int,
  had_flipped: Bool,
  found: [Size],
) -> Bool {
  every other: List<Bool?> {
    every number: Size {
      every condition in 0..is_wanted.size {
        if @has(other, number, start)
            and is_wanted[condition]
            and flips_only(seen, other, condition)
            and had_flipped == (condition < start) {
          found.has(number)
        }
      }
    }
  }
}
