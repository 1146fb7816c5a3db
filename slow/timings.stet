// Times the shapes of survey that are slowest to fit, for the table in README.md. It takes over a
// minute, so the gate doesn't run it. It fails if a fit doesn't converge.

import random
import turnbull { Bracket, Estimate, Unit }
import ../samples/regular { DailyEntries, TwoSchedules, chain }

// Starts are spread evenly from 0 to 1000, and widths logarithmically from 0.001 to 1000.
fn mixed_widths(size: Size) -> List<Bracket> {
  var rng = random.new(1)
  List.filled_by(size, _ => {
    start = 1000.0 * rng.float()
    Bracket.between(start, start + (10.0).pow(6.0 * rng.float() - 3.0))
  })
}

// Each day starts a short bracket, a long one and an unfinished case. At a million, the best fit
// has tens of thousands of true shares on each side of 1e-10, which is the worst for removing
// traces.
fn many_small_shares(size: Size) -> List<Bracket> {
  List.filled_by(size, at => {
    day = F64(at / 3)
    Bracket.between(day, day + [103_144.0, F64.infinity(), 71.0][at % 3])
  })
}

// One unit in a hundred enters late, which leaves it a close call whether each overlap is empty.
fn late_chain(size: Size, width: Int) -> List<Unit> {
  var rng = random.new(1)
  List.filled_by(size, day => {
    entry = if rng.chance(0.01) { F64(rng.below(day + 1)) } else { -F64.infinity() }
    Unit(Bracket.between(F64(day), F64(day + width)), entry)
  })
}

fn report(shape: Str, observed: [Bracket]) {
  report_time(shape, observed.size, () => turnbull.fit(observed))
}

fn report_late(shape: Str, units: [Unit]) {
  report_time(shape, units.size, () => turnbull.fit_units(units))
}

fn report_time<E>(shape: Str, size: Size, fitted: fn() -> Estimate fails E) fails E {
  start = Clock.monotonic()
  estimate = fitted()
  taken = Clock.monotonic() - start
  cost = "{estimate.overlaps().size} overlaps, {estimate.rounds} rounds, {taken.ms()} ms"
  Console.print("{shape.pad_end(13)} {size} brackets, {cost}")
}

fn main() {
  for size in [100_000, 1_000_000] {
    report("(i, i + 2]", chain(size, 2))
    report("(i, i + 10]", chain(size, 10))
    shape = TwoSchedules { days: size * 3 / 4, short_width: 3.0, long_width: 14.0, long_every: 3 }
    report("two schedules", shape.brackets())
    report("mixed widths", mixed_widths(size))
    report("small shares", many_small_shares(size))
  }

  report_late("late, 10 days", late_chain(100_000, 10))
  report_late("late, 100", late_chain(100_000, 100))

  // The rounds creep here, and the brackets are too long for a band.
  daily = DailyEntries {
    days: 97_000,
    watched_for: 30,
    failure_every: 30,
    failure_width: 140,
    failure_lead: 97_000,
    survivors: 10,
  }

  report_late("daily entries", daily.units())
}
