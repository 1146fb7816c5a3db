const infinity = F64.infinity()

test "each kind of observation has the ends that it should" {
  expect "{Bracket.between(3.0, 6.0)}" == "(3, 6]"
  expect "{Bracket.exactly(4.5)}" == "[4.5, 4.5]"
  expect "{Bracket.after(9.0)}" == "(9, Infinity)"
  expect "{Bracket.by(2.0)}" == "(-Infinity, 2]"
  expect "{Bracket(:closed(1.0), :open(2.0))}" == "[1, 2)"
}

test "a bracket gives back the ends that it was made from" {
  lower = each(End.closed(1.0), :open(1.0), :unbounded)
  upper = each(End.closed(2.0), :open(2.0), :unbounded)
  bracket = Bracket(lower, upper)
  expect bracket.lower() == lower and bracket.upper() == upper
  expect bracket.contains(1.0) == (lower is not :open(_))
  expect bracket.contains(2.0) == (upper is not :open(_))
  expect bracket.contains(1.5) and not bracket.contains(F64.nan())
}

test "a bracket with no time in it is refused" {
  expect Bracket.between(6.0, 3.0) fails :empty
  expect Bracket.between(3.0, 3.0) fails :empty
  expect Bracket(:closed(3.0), :open(3.0)) fails :empty
  expect Bracket(:open(3.0), :open(3.0)) fails :empty
  expect Bracket.exactly(each(infinity, -infinity)) fails :empty
  expect Bracket.after(infinity) fails :empty
  expect Bracket.by(-infinity) fails :empty
}

test "an end has to be a number" {
  expect Bracket.between(F64.nan(), 1.0) fails :not_a_number
  expect Bracket.between(1.0, F64.nan()) fails :not_a_number
  expect Bracket.exactly(F64.nan()) fails :not_a_number
  expect Bracket.after(F64.nan()) fails :not_a_number
  expect Bracket.by(F64.nan()) fails :not_a_number
}

test "a refusal says what was wrong" {
  expect "{BadBracket.not_a_number}" == "an end of the bracket isn't a number"
  expect "{BadBracket.empty}" == "no time lies between the bracket's ends"
}

test "times are compared exactly" {
  expect not Bracket.exactly(0.3).contains(0.1 + 0.2)
  expect Bracket.between(0.3, 0.1 + 0.2).contains(0.1 + 0.2)
  expect Bracket(:open(0.3), :open(0.1 + 0.2)) succeeds
}

test "an infinite end is an unbounded one" {
  expect Bracket.between(3.0, infinity) == Bracket.after(3.0)
  expect Bracket(:closed(-infinity), :closed(3.0)) == Bracket.by(3.0)
}

test "negative zero is zero" {
  expect "{Bracket.exactly(-0.0)}" == "[0, 0]"
  expect Bracket.between(-0.0, 0.0) fails :empty
}
