// Fits large and very regular surveys, and prints how long they take. It fails if a fit doesn't
// converge, or has a wrong answer.

import turnbull { Bracket, Estimate }

// Each day has `copies` short brackets that start `offset` into it, and every `step` days there's a
// long one.
fn two_schedules(
  days: Int,
  short: F64,
  copies: Size,
  offset: F64,
  long: F64,
  step: Int,
) -> List<Bracket> {
  var observed = List<Bracket>()
  for day in 0..days {
    start = F64(day)
    observed.grow_by(copies, Bracket.between(start + offset, start + offset + short))
    if day % step == 0 { observed.push(Bracket.between(start, start + long)) }
  }

  observed
}

type Fault { message: Text }

Fault is Shown {
  fn text(self) -> Text { @message }
}

fn timed<E>(name: Str, fitted: fn() -> Estimate fails E) -> Estimate fails E {
  start = Clock.monotonic()
  estimate = fitted()
  taken = Clock.monotonic() - start
  Console.print("{name.pad_end(15)} {estimate.rounds} rounds, {taken.ms()} ms")
  estimate
}

fn main() {
  // The best fit has probability on 7,999 overlaps, and only just leaves the other 72,000 empty.
  halves = timed("half days", () => turnbull.fit(two_schedules(40_000, 10.0, 3, 0.5, 20.0, 1)))
  middle = halves.cumulative(20_009.75)
  if halves.curve().size != 15_999 or middle.lower != middle.upper {
    fail Fault { message: "it shows doubt where there's none" }
  }
}
