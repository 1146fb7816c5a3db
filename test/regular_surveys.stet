// Fits large and very regular surveys, and prints how long they take. It fails if a fit doesn't
// converge, takes far longer than exact times do, or has a wrong answer.

import random
import turnbull { Bracket, Estimate, Unit }

// Each day has `copies` short brackets that start `offset` into it, and every `step` days there's a
// long one.
fn two_schedules(
  days: Int,
  short: F64,
  copies: Size,
  offset: F64,
  long: F64,
  step: Int,
) -> List<Unit> {
  var observed = List<Bracket>()
  for day in 0..days {
    start = F64(day)
    observed.grow_by(copies, Bracket.between(start + offset, start + offset + short))
    if day % step == 0 { observed.push(Bracket.between(start, start + long)) }
  }

  observed.map(bracket => Unit(bracket))
}

// One unit enters each day and is intact `step` days later. Every `step` days, one that was watched
// from new fails within `width` days.
fn daily_entries(days: Int, width: F64, step: Int) -> List<Unit> {
  var units = List.filled(10, Unit(Bracket.after(F64(days + 40)), 0.0))
  for day in 0..days {
    start = F64(day)
    units.push(Unit(Bracket.after(F64(day + step)), start))
    if day % step == 0 { units.push(Unit(Bracket.between(start, start + width), 0.0)) }
  }

  units
}

// Each day, one unit ends a watch of two days, and one with no entry fails within three.
fn short_watches(days: Int) -> List<Unit> {
  var units = List.filled(10, Unit(Bracket.after(F64(days + 40))))
  for day in 0..days {
    start = F64(day)
    units.push(Unit(Bracket.after(start), start - 2.0))
    units.push(Unit(Bracket.between(start + 0.5, start + 3.5)))
  }

  units
}

type Fault { message: Text }

Fault is Shown {
  fn text(self) -> Text { @message }
}

// Comparing with 100,000 exact times keeps the machine's speed out of it. A search that creeps
// takes a thousand times as long.
const most_times_as_long = 300

fn timed(name: Str, units: [Unit]) -> Estimate {
  exact_times = List.filled_by(100_000, day => Bracket.exactly(F64(day)))
  start = Clock.monotonic()
  estimate = turnbull.fit_units(units)
  fitted = Clock.monotonic()
  _ = turnbull.fit(exact_times)
  (taken, yardstick) = (fitted - start, Clock.monotonic() - fitted)

  cost = "{estimate.rounds} rounds, {taken.ms()} ms"
  Console.print("{name.pad_end(14)} {cost}, and {yardstick.ms()} ms for exact times")
  if estimate.rounds > 50 or taken > yardstick * most_times_as_long {
    fail Fault { message: "that took too long" }
  }

  estimate
}

fn main() {
  var rng = random.new(1)
  for _ in 0..20 {
    (short, long, step) = (F64(rng.between(2, 10)), F64(rng.between(10, 40)), rng.between(1, 7))
    _ = timed("{short}, {long} and {step}", two_schedules(10_000, short, 1, 0.0, long, step))
  }

  _ = timed("two schedules", two_schedules(100_000, 3.0, 1, 0.0, 14.0, 3))
  _ = timed("daily entries", daily_entries(75_000, 5.0, 3))
  _ = timed("long brackets", daily_entries(100_000, 50.0, 30))
  _ = timed("short watches", short_watches(50_000))

  // The best fit has probability on 7,999 overlaps, and only just leaves the other 72,000 empty.
  halves = timed("half days", two_schedules(40_000, 10.0, 3, 0.5, 20.0, 1))
  middle = halves.cumulative(20_009.75)
  if halves.curve().size != 15_999 or middle.lower != middle.upper {
    fail Fault { message: "it shows doubt where there's none" }
  }

  early = List.filled(5_000_000, Unit(Bracket.between(0.0, 1.0), 0.0))
  later = [Unit(Bracket.between(1.0, 2.0), 0.0), Unit(Bracket.after(2.0), 1.0)]
  chance = timed("early failures", early + later).chance_of_failing(1.0, 2.0)
  if not (chance.lower.is_near(0.5, 1e-9) and chance.upper == chance.lower) {
    fail Fault { message: "the chance of failing isn't a half" }
  }
}
