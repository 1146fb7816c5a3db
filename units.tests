const infinity = F64.infinity()

test "a bracket has to come wholly after the entry" {
  early = each(
    Bracket.between(1.0, 3.0),
    Bracket(:closed(2.0), :closed(3.0)),
    Bracket.exactly(2.0),
    Bracket.by(3.0),
  )

  expect Unit(early, 2.0) fails :too_late

  unit = Unit(Bracket.between(2.0, 3.0), 2.0)
  expect unit.bracket == Bracket.between(2.0, 3.0) and unit.entry() == 2.0
}

test "an entry of NaN or Infinity is refused with any bracket" {
  bracket = each(Bracket.by(3.0), Bracket.exactly(2.0), Bracket.after(F64.max_value()))
  expect Unit(bracket, F64.nan()) fails :not_a_number
  expect Unit(bracket, infinity) fails :too_late
}

test "an entry of -Infinity is none" {
  unit = Unit(Bracket.by(3.0), -infinity)
  expect unit.entry() is none and unit == Unit(Bracket.by(3.0))
}

test "an entry of negative zero is zero" {
  expect "{Unit(Bracket.after(0.0), -0.0).entry() else infinity}" == "0"
}

test "a refusal says what was wrong with the entry" {
  expect "{BadEntry.not_a_number}" == "the entry isn't a number"
  expect "{BadEntry.too_late}" == "the bracket holds a time at or before the entry"
}

test "a unit says nothing just if its bracket is after its entry" {
  expect Unit(Bracket.after(2.0), 2.0).says_nothing()
  expect not Unit(each(Bracket.after(2.5), Bracket.between(2.0, 1e300)), 2.0).says_nothing()
  expect not Unit(Bracket(:unbounded, :unbounded)).says_nothing()
}
