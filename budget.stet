// Limits the steps that a search takes, and the memory that it uses.

import ./asking
import ./search

pub type Budget { pub readonly limit: Size, pub readonly left: Size } where left <= limit

// The work that has really been done so far, in the call whose claim asks.
pub spec fn steps_taken() -> Int { asking.ask.calls.size + search.Search.visit.calls.size }

// Whether just that work was paid for.
pub spec fn is_charged(before: Budget, after: Budget) -> Bool {
  after.left <= before.left and after.left == before.left - steps_taken()
}

pub spec fn is_drawn_on(before: Budget, after: Budget) -> Bool {
  after.limit == before.limit and after.left <= before.left
}

pub data OutOfSteps {}

pub fn Budget.new(steps: Size) -> Budget { Budget { limit: steps, left: steps } }

pub fn Budget.spent(self) -> Size { @limit - @left }

pub fn Budget.spend(edit self) fails OutOfSteps {
  if @left == 0 { fail OutOfSteps {} }
  @left -= 1
}

// Spends all that's left, if that isn't enough.
pub fn Budget.spend_many(edit self, steps: Size) fails OutOfSteps {
  is_short = steps > @left
  @left -= min(steps, @left)
  if is_short { fail OutOfSteps {} }
}

// Runs `work` with a budget of its own, which has `steps` or all that's left, whichever is less.
// What it spends comes out of this budget, even if it fails.
pub inline fn Budget.with_turn<T: Owned, E>(
  edit self,
  steps: Int,
  work: fn(edit Budget) -> T fails E,
) -> T fails E {
  require steps >= 0

  var turn = Budget.new(min(steps, @left))
  answer = work(edit turn) catch failure {
    @left -= turn.spent()
    fail failure
  }

  @left -= turn.spent()
  answer
}

// A condition's first turn in a search through facts. An easy one takes only a step or two.
pub const first_turn_with_facts = 64

const cache_bytes = 64 << 20

// Whether a cache should be emptied, by a rough estimate of its size. That only costs steps, and it
// keeps memory from growing with the budget.
pub fn is_cache_full(entries: Size, condition_count: Size) -> Bool {
  claim result == ((entries + 1) * entry_bytes(condition_count) > 64 * 1024 * 1024)

  entries >= cache_bytes / (128 + 4 * condition_count)
}

// The limit that README.md gives. A cache keeps its newest entry, however large that is.
pub spec fn fits_in_cache(entries: Int, condition_count: Int) -> Bool {
  entries <= 1 or entries * entry_bytes(condition_count) <= 64 * 1024 * 1024
}

spec fn entry_bytes(condition_count: Int) -> Int { 128 + 4 * condition_count }
