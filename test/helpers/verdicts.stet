// Sums up a suite's verdicts. Both the scripts and the tests use it.
import mcdc { Suite }

pub fn pair_count<C: Key>(suite: Suite<C>) -> Size {
  suite.verdicts.count((_, verdict) => verdict is :pair(_))
}

pub fn is_covered<C: Key>(suite: Suite<C>) -> Bool { pair_count(suite) == suite.verdicts.size }

pub fn is_decided<C: Key>(suite: Suite<C>) -> Bool {
  suite.verdicts.all((_, verdict) => verdict is not :undecided)
}
