// Small surveys that tests on several subjects use.

import turnbull { Bracket, Estimate, fit }

pub fn brackets_between(ends: [(Int, Int)]) -> List<Bracket> {
  ends.map(((from, to)) => Bracket.between(F64(from), F64(to)))
}

// The treated group of Freireich's leukemia trial (1963), in weeks of remission.
pub fn remissions() -> List<Bracket> {
  ended = [6, 6, 6, 7, 10, 13, 16, 22, 23].map(week => Bracket.exactly(F64(week)))
  unfinished = [6, 9, 10, 11, 17, 19, 20, 25, 32, 32, 34, 35].map(week => Bracket.after(F64(week)))
  ended + unfinished
}

// A quarter fail on day 1 exactly, half between days 3 and 6, and a quarter outlast day 9.
pub fn quarters() -> Estimate {
  leak = Bracket.between(3.0, 6.0)
  fit([Bracket.exactly(1.0), leak, leak, Bracket.after(9.0)])
}

// With one visit each, the best curve is the share found failed, pooled where that would fall.
// That's 1/2 at day 1 and 2/7 at day 3, which pool to 1/3.
pub fn pooled() -> Estimate {
  failed = [1.0, 3.0, 3.0].map(time => Bracket.by(time))
  intact = [1.0, 3.0, 3.0, 3.0, 3.0, 3.0].map(time => Bracket.after(time))
  fit(failed + intact)
}
