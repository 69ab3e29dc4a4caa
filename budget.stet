// Counts the steps of a search, and stops it when they run out.

pub type Budget { pub readonly left: Size }

pub data OutOfSteps {}

pub fn Budget.new(steps: Size) -> Budget { Budget { left: steps } }

pub fn Budget.spend(edit self) fails OutOfSteps {
  if @left == 0 { fail OutOfSteps {} }
  @left -= 1
}
