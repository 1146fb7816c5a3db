// Chances of failing whose answers are known, seen as a caller sees them.

import sim
import tasks
import turnbull { BadStart, Bounds, Bracket, Estimate, Unit, fit, fit_units }
import ../expectations { expect_bounds }
import ../late_helpers { entered, sliding_failure }

const forever = F64.infinity()

fn expect_chance(estimate: Estimate, from: F64, to: F64, chance: F64) {
  expect_bounds(estimate.chance_of_failing(from, to), chance, chance)
}

test "the chance is a part of the units that are still intact" {
  later = [Bracket.between(3.0, 6.0), Bracket.between(6.0, 9.0), Bracket.after(9.0)]
  estimate = fit([Bracket.between(0.0, 3.0)] + later.flat_map(bracket => List.filled(3, bracket)))
  expect_chance(estimate, 0.0, 3.0, 0.1)
  expect_chance(estimate, 3.0, 6.0, 1.0 / 3.0)
  expect_chance(estimate, 6.0, 9.0, 0.5)
  expect_chance(estimate, 3.0, 9.0, 2.0 / 3.0)
}

fn seals() -> Estimate {
  fit([
    Bracket.exactly(1.0),
    Bracket.between(3.0, 6.0),
    Bracket.between(2.0, 7.0),
    Bracket.after(9.0),
  ])
}

test "an event at the first time doesn't count, and one at the second does" {
  expect_chance(seals(), 0.0, 1.0, 0.25)
  expect_chance(seals(), 1.0, 6.0, 2.0 / 3.0)
  expect_chance(seals(), 6.0, 9.0, 0.0)
  expect_chance(seals(), 2.0, forever, 1.0)
}

test "equal times give 0, even inside an overlap" {
  time = each(2.0, 1.0, 4.0, 12.0, -forever)
  expect seals().chance_of_failing(time, time) == Bounds { lower: 0.0, upper: 0.0 }
}

test "a time inside an overlap gets a lower and an upper chance" {
  expect_bounds(seals().chance_of_failing(2.0, 4.0), 0.0, 2.0 / 3.0)
  expect_bounds(seals().chance_of_failing(7.0, 12.0), 0.0, 1.0)
  expect_bounds(seals().chance_of_failing(-forever, 4.0), 0.25, 0.75)
  expect_bounds(seals().chance_of_failing(4.0, each(5.0, 7.0)), 0.0, 2.0 / 3.0)
}

test "a unit that's intact inside the last overlap is sure to fail by its end" {
  expect_chance(seals(), 12.0, forever, 1.0)
  expect_bounds(seals().chance_of_failing(12.0, 13.0), 0.0, 1.0)
  expect_chance(fit([Bracket.between(0.0, 2.0), Bracket.between(2.0, 4.0)]), 3.0, 4.0, 1.0)
}

test "the chance can be asked from the earliest entry on" {
  estimate = fit_units(
    entered(0.0, [Bracket.exactly(1.0), Bracket.exactly(4.0)])
      + entered(1.0, [Bracket.exactly(3.0), Bracket.after(5.0)])
  )

  expect_chance(estimate, 0.0, 3.0, 2.0 / 3.0)
  expect_chance(estimate, 1.0, 3.0, 1.0 / 3.0)
  expect_chance(estimate, 3.0, 4.0, 0.5)
  expect estimate.chance_of_failing(each(-1.0, -forever), each(3.0, -1.0)) fails :too_early(entry)
    and entry == 0.0
  expect "{BadStart.too_early(0.0)}"
    == "no unit was watched that young, since the earliest entry is 0"
}

test "an early failure among few units doesn't lift the chance from a later age" {
  estimate = fit_units(
    entered(0.0, [Bracket.between(0.0, 10.0), Bracket.after(10.0)])
      + entered(10.0, List.filled(5, Bracket.between(10.0, 20.0)))
      + entered(10.0, List.filled(95, Bracket.after(20.0)))
  )

  expect_chance(estimate, 0.0, 20.0, 0.525)
  expect_chance(estimate, 10.0, 20.0, 0.05)
}

test "the chance is refused from a time that no unit lasts beyond" {
  estimate = fit([Bracket.between(0.0, 2.0), Bracket.between(2.0, 4.0)])
  expect_chance(estimate, 2.0, 4.0, 1.0)
  (from, to) = each((4.0, 5.0), (7.0, 7.0), (forever, forever))
  expect estimate.chance_of_failing(from, to) fails :too_late
  expect "{BadStart.too_late}" == "no unit lasts that long, since the curve has already reached 1"
}

test "a NaN, or a second time before the first, panics" {
  sim.allow_panics(1)
  estimate = fit([Bracket.between(0.0, 2.0), Bracket.between(2.0, 4.0)])
  (from, to) = each((3.0, 1.0), (7.0, 5.0), (F64.nan(), 1.0), (1.0, F64.nan()), (7.0, F64.nan()))
  expect tasks.isolated(() => estimate.chance_of_failing(from, to)) fails tasks.StopReport { .. }
}

test "the chance takes in best fits that are neither the earliest nor the latest" {
  estimate = fit_units(sliding_failure(0.0) + sliding_failure(10.0))

  // The earliest and the latest fit both have one of the two failures in this stretch.
  expect_bounds(estimate.chance_of_failing(2.0, 12.0), 0.0, 0.75)
  expect_bounds(estimate.chance_of_failing(2.0, 14.0), 0.5, 0.75)
  expect_chance(estimate, 4.0, 14.0, 0.5)
}

test "best fits that differ at both times can agree exactly on the chance between them" {
  estimate = fit_units(
    entered(0.0, [Bracket.between(0.0, 2.0), Bracket.between(1.0, 3.0)])
      + entered(1.0, [Bracket.after(2.0), Bracket.after(5.0)])
  )

  expect_chance(estimate, 1.0, 3.0, 0.5)
  expect_bounds(estimate.chance_of_failing(1.0, 2.0), 0.0, 0.5)
}
