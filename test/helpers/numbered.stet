// Builds rules and facts whose conditions are numbers. Both the scripts and the tests use it.
import mcdc { Fact, Rule }

pub fn numbers(first: Int, count: Size) -> List<Int> { List.filled_by(count, at => first + at) }

pub fn is_true(number: Int) -> Rule<Int> { :condition(number) }

pub fn all_of(conditions: [Int]) -> Rule<Int> { :all_of(conditions.map(is_true)) }

pub fn any_of(conditions: [Int]) -> Rule<Int> { :any_of(conditions.map(is_true)) }

// "0 and 1 and 2 and …", with this many conditions.
pub fn chain(count: Size) -> Rule<Int> { all_of(numbers(0, count)) }

// Any of `count` clauses, each of which needs all of its own conditions. With a width of 2, that's
// "(0 and 1) or (2 and 3) or …".
pub fn clauses(count: Size, width: Size) -> Rule<Int> {
  :any_of(List.filled_by(count, at => all_of(numbers(at * width, width))))
}

// "((0 and 0) and 1) and …", which goes through the conditions 0 to 7 again and again.
pub fn nested(levels: Size) -> Rule<Int> {
  var rule = is_true(0)
  for level in 0..levels { rule = :all_of([rule, is_true(level % 8)]) }
  rule
}

pub fn implies(one: Int, other: Int) -> Fact<Int> { :implies(is_true(one), is_true(other)) }

// Says that the condition is true just when one of the codes is.
pub fn group(condition: Int, codes: [Int]) -> List<Fact<Int>> {
  [:implies(is_true(condition), any_of(codes)), :implies(any_of(codes), is_true(condition))]
}
