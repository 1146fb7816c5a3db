// Fits large and very regular surveys, and prints how long they take. It fails if a fit doesn't
// converge, takes far longer than exact times do, or has a wrong answer.

import random
import turnbull { Bracket, Estimate, Unit }
import ../samples/regular { DailyEntries, TwoSchedules }

fn without_entries(shape: TwoSchedules) -> List<Unit> {
  shape.brackets().map(bracket => Unit(bracket))
}

// The units that fail were watched from new, and each of the others for one period.
fn failures_from_new(days: Int, width: Int, period: Int) -> List<Unit> {
  shape = DailyEntries {
    days,
    watched_for: period,
    failure_every: period,
    failure_width: width,
    failure_lead: days,
    survivors: 10,
  }

  shape.units()
}

// Each day, one unit ends a watch of two days, and one with no entry fails within three.
fn short_watches(days: Int) -> List<Unit> {
  var units = List.filled(10, Unit(Bracket.after(F64(days + 40))))
  for day in 0..days {
    start = F64(day)
    units.push(Unit(Bracket.after(start), start - 2.0))
    units.push(Unit(Bracket.between(start + 0.5, start + 3.5)))
  }

  units
}

type Fault { message: Text }

Fault is Shown {
  fn text(self) -> Text { @message }
}

// Comparing with 100,000 exact times keeps the machine's speed out of it. A search that creeps
// takes a thousand times as long.
const most_times_as_long = 300

fn timed(name: Str, units: [Unit]) -> Estimate {
  exact_times = List.filled_by(100_000, day => Bracket.exactly(F64(day)))
  start = Clock.monotonic()
  estimate = turnbull.fit_units(units)
  fitted = Clock.monotonic()
  _ = turnbull.fit(exact_times)
  (taken, yardstick) = (fitted - start, Clock.monotonic() - fitted)

  cost = "{estimate.rounds} rounds, {taken.ms()} ms"
  Console.print("{name.pad_end(14)} {cost}, and {yardstick.ms()} ms for exact times")
  if estimate.rounds > 50 or taken > yardstick * most_times_as_long {
    fail Fault { message: "that took too long" }
  }

  estimate
}

fn main() {
  var rng = random.new(1)
  for _ in 0..20 {
    (short, long, step) = (F64(rng.between(2, 10)), F64(rng.between(10, 40)), rng.between(1, 7))
    shape = TwoSchedules { days: 10_000, short_width: short, long_width: long, long_every: step }
    _ = timed("{short}, {long} and {step}", without_entries(shape))
  }

  fortnights = TwoSchedules { days: 100_000, short_width: 3.0, long_width: 14.0, long_every: 3 }
  _ = timed("two schedules", without_entries(fortnights))
  _ = timed("daily entries", failures_from_new(days: 75_000, width: 5, period: 3))
  _ = timed("long brackets", failures_from_new(days: 100_000, width: 50, period: 30))
  _ = timed("short watches", short_watches(50_000))

  // The best fit has probability on 7,999 overlaps, and only just leaves the other 72,000 empty.
  half_days = TwoSchedules {
    days: 40_000,
    short_width: 10.0,
    short_copies: 3,
    short_offset: 0.5,
    long_width: 20.0,
    long_every: 1,
  }

  halves = timed("half days", without_entries(half_days))
  middle = halves.cumulative(20_009.75)
  if halves.curve().size != 15_999 or middle.lower != middle.upper {
    fail Fault { message: "it shows doubt where there's none" }
  }

  early = List.filled(5_000_000, Unit(Bracket.between(0.0, 1.0), 0.0))
  later = [Unit(Bracket.between(1.0, 2.0), 0.0), Unit(Bracket.after(2.0), 1.0)]
  chance = timed("early failures", early + later).chance_of_failing(1.0, 2.0)
  if not (chance.lower.is_near(0.5, 1e-9) and chance.upper == chance.lower) {
    fail Fault { message: "the chance of failing isn't a half" }
  }
}
