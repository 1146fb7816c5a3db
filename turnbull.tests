// The calls' options and their errors. The tests of the answers are in tests/, by subject.

test "there has to be a bracket" {
  expect fit([]) fails :no_brackets
  expect fit_unconfirmed([]) fails :no_brackets
  expect "{FitError.no_brackets}" == "there are no brackets to fit"
}

test "the default options are the documented ones" {
  expect Options {} == Options { tolerance: 1e-9, max_rounds: 1000 }
}

test "a caller's mistakes have no value of the type that's asked for" {
  expect Time.of(F64.nan()) is none
  expect Percent.of(each(-1e-9, 100.000001, F64.nan())) is none
  expect Tolerance.of(each(-1e-300, 1.0, F64.nan())) is none
}
