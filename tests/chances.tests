// The chance of failing between two times. Known answers come first, and then generated surveys.

import random
import sim
import tasks
import turnbull {
  BadStart, Bounds, Bracket, Estimate, Options, Unit, fit, fit_units, fit_units_unconfirmed,
}
import ../expectations { earliest, expect_bounds, latest, times_to_ask }
import ../helpers { Placed }
import ../late_helpers {
  Arrival, daily_failures, entered, model_best_fits, model_chance, random_fleet, random_relay,
  sliding_failure, watched_units,
}

const forever = F64.infinity()

fn expect_chance(estimate: Estimate, from: F64, to: F64, chance: F64) {
  expect_bounds(estimate.chance_of_failing(from, to), chance, chance)
}

test "the chance is a part of the units that are still intact" {
  later = [Bracket.between(3.0, 6.0), Bracket.between(6.0, 9.0), Bracket.after(9.0)]
  estimate = fit([Bracket.between(0.0, 3.0)] + later.flat_map(bracket => List.filled(3, bracket)))
  expect_chance(estimate, 0.0, 3.0, 0.1)
  expect_chance(estimate, 3.0, 6.0, 1.0 / 3.0)
  expect_chance(estimate, 6.0, 9.0, 0.5)
  expect_chance(estimate, 3.0, 9.0, 2.0 / 3.0)
}

fn seals() -> Estimate {
  fit([
    Bracket.exactly(1.0),
    Bracket.between(3.0, 6.0),
    Bracket.between(2.0, 7.0),
    Bracket.after(9.0),
  ])
}

test "an event at the first time doesn't count, and one at the second does" {
  expect_chance(seals(), 0.0, 1.0, 0.25)
  expect_chance(seals(), 1.0, 6.0, 2.0 / 3.0)
  expect_chance(seals(), 6.0, 9.0, 0.0)
  expect_chance(seals(), 2.0, forever, 1.0)
}

test "equal times give 0, even inside an overlap" {
  time = each(2.0, 1.0, 4.0, 12.0, -forever)
  expect seals().chance_of_failing(time, time) == Bounds { lower: 0.0, upper: 0.0 }
}

test "a time inside an overlap gets a lower and an upper chance" {
  expect_bounds(seals().chance_of_failing(2.0, 4.0), 0.0, 2.0 / 3.0)
  expect_bounds(seals().chance_of_failing(7.0, 12.0), 0.0, 1.0)
  expect_bounds(seals().chance_of_failing(-forever, 4.0), 0.25, 0.75)
  expect_bounds(seals().chance_of_failing(4.0, each(5.0, 7.0)), 0.0, 2.0 / 3.0)
}

test "a unit that's intact inside the last overlap is sure to fail by its end" {
  expect_chance(seals(), 12.0, forever, 1.0)
  expect_bounds(seals().chance_of_failing(12.0, 13.0), 0.0, 1.0)
  expect_chance(fit([Bracket.between(0.0, 2.0), Bracket.between(2.0, 4.0)]), 3.0, 4.0, 1.0)
}

test "the chance can be asked from the earliest entry on" {
  estimate = fit_units(
    entered(0.0, [Bracket.exactly(1.0), Bracket.exactly(4.0)])
      + entered(1.0, [Bracket.exactly(3.0), Bracket.after(5.0)])
  )

  expect_chance(estimate, 0.0, 3.0, 2.0 / 3.0)
  expect_chance(estimate, 1.0, 3.0, 1.0 / 3.0)
  expect_chance(estimate, 3.0, 4.0, 0.5)
  expect estimate.chance_of_failing(each(-1.0, -forever), each(3.0, -1.0)) fails :too_early(entry)
    and entry == 0.0
  expect "{BadStart.too_early(0.0)}"
    == "no unit was watched that young, since the earliest entry is 0"
}

test "an early failure among few units doesn't lift the chance from a later age" {
  estimate = fit_units(
    entered(0.0, [Bracket.between(0.0, 10.0), Bracket.after(10.0)])
      + entered(10.0, List.filled(5, Bracket.between(10.0, 20.0)))
      + entered(10.0, List.filled(95, Bracket.after(20.0)))
  )

  expect_chance(estimate, 0.0, 20.0, 0.525)
  expect_chance(estimate, 10.0, 20.0, 0.05)
}

test "the chance is refused from a time that no unit lasts beyond" {
  estimate = fit([Bracket.between(0.0, 2.0), Bracket.between(2.0, 4.0)])
  expect_chance(estimate, 2.0, 4.0, 1.0)
  (from, to) = each((4.0, 5.0), (7.0, 7.0), (forever, forever))
  expect estimate.chance_of_failing(from, to) fails :too_late
  expect "{BadStart.too_late}" == "no unit lasts that long, since the curve has already reached 1"
}

test "a NaN, or a second time before the first, panics" {
  sim.allow_panics(1)
  estimate = fit([Bracket.between(0.0, 2.0), Bracket.between(2.0, 4.0)])
  (from, to) = each((3.0, 1.0), (7.0, 5.0), (F64.nan(), 1.0), (1.0, F64.nan()), (7.0, F64.nan()))
  expect tasks.isolated(() => estimate.chance_of_failing(from, to)) fails tasks.StopReport { .. }
}

test "the chance takes in best fits that are neither the earliest nor the latest" {
  estimate = fit_units(sliding_failure(0.0) + sliding_failure(10.0))

  // The earliest and the latest fit both have one of the two failures in this stretch.
  expect_bounds(estimate.chance_of_failing(2.0, 12.0), 0.0, 0.75)
  expect_bounds(estimate.chance_of_failing(2.0, 14.0), 0.5, 0.75)
  expect_chance(estimate, 4.0, 14.0, 0.5)
}

test "best fits that differ at both times can agree exactly on the chance between them" {
  estimate = fit_units(
    entered(0.0, [Bracket.between(0.0, 2.0), Bracket.between(1.0, 3.0)])
      + entered(1.0, [Bracket.after(2.0), Bracket.after(5.0)])
  )

  expect_chance(estimate, 1.0, 3.0, 0.5)
  expect_bounds(estimate.chance_of_failing(1.0, 2.0), 0.0, 0.5)
}

fn can_start_at(estimate: Estimate, time: F64) -> Bool {
  time >= (estimate.earliest_entry else time) and estimate.cumulative(time).lower < 1.0
}

// Every way of moving the shares within their overlaps, to either side of each of the two times.
fn placings(shares: Placed, spans: [Bracket], from: F64, to: F64) -> List<Placed> {
  var all = [shares].map(each => copy each)
  for at, span in spans {
    times = [from, from + 0.125, to, to + 0.125].filter(time => span.contains(time))
    all += all.flat_map(placed => times.map(time => {
      var moved = copy placed
      moved[at].0 = time
      moved
    }))
  }

  all
}

fn model_bounds(fits: [Placed], spans: [Bracket], from: F64, to: F64) -> Bounds {
  chances = fits
    .flat_map(shares => placings(shares, spans, from, to))
    .filter_map(shares => model_chance(shares, from, to))
    .sorted_by(chance => chance)
  Bounds { lower: chances[0], upper: chances[chances.size - 1] }
}

fn expect_chances_of_best_fits(units: [Unit]) {
  estimate = fit_units(units)
  fits = model_best_fits(units, earliest(estimate))
  spans = estimate.overlaps().map(overlap => overlap.span)
  times = times_to_ask(estimate)
  for at, from in times {
    if not can_start_at(estimate, from) {
      expect estimate.chance_of_failing(from, from) fails _
      continue
    }

    for to in times[at..] {
      bounds = estimate.chance_of_failing(from, to)
      model = model_bounds(fits, spans, from, to)
      expect bounds.lower.is_near(model.lower, 1e-9) and bounds.upper.is_near(model.upper, 1e-9)
      expect (bounds.lower == bounds.upper) == model.lower.is_near(model.upper, 1e-9)
    }
  }
}

test "the chances are the lowest and the highest of all the best fits" (arrivals: List<Arrival>) {
  expect_chances_of_best_fits(watched_units(arrivals))
}

test "the chances are those of all the best fits where many levels slide" (seed: u32) {
  expect_chances_of_best_fits(each(random_fleet(seed, 13), random_relay(seed, 3)))
}

test "drawn relays often have best fits besides the earliest and the latest" {
  expect List
      .filled_by(50, seed => random_relay(u32(seed), 3))
      .count(units => { model_best_fits(units, earliest(fit_units(units))).size > 2 })
    > 5
}

fn expect_orderly_chances(estimate: Estimate, from: F64) {
  var before = Bounds { lower: 0.0, upper: 0.0 }
  for to in times_to_ask(estimate).filter(time => time >= from) {
    bounds = estimate.chance_of_failing(from, to)
    expect before.lower <= bounds.lower <= bounds.upper and before.upper <= bounds.upper <= 1.0
    if from == (estimate.earliest_entry else -F64.infinity()) {
      expect bounds == estimate.cumulative(to)
    }

    before = bounds
  }

  expect before == Bounds { lower: 1.0, upper: 1.0 }
}

// Sixty stages are far beyond the limit of the arithmetic, so the last shares are rounded to none.
test "the chances climb from 0 to 1 in order, even if the fit is unconfirmed" (seed: u32) {
  estimate =
    fit_units_unconfirmed(random_relay(seed, each(6, 60)), Options { max_rounds: each(0, 1, 20) })
  starts = times_to_ask(estimate).filter(time => can_start_at(estimate, time))
  var rng = random.new(seed)
  for from in [0.0, starts[rng.below(starts.size)], starts[starts.size - 1]] {
    expect_orderly_chances(estimate, from)
  }
}

// Half of the units fail on each of the twenty days before day 0, so one in a million lasts to it.
// There a fit is only as exact as its tolerance, so that's tighter than the margin below.
test "what befell other units before all of these entered changes no chance" (seed: u32) {
  units = each(random_fleet(seed, 13), random_relay(seed, 3))
  alone = fit_units(units)
  earlier = daily_failures(from: -20, to: 0, lasting: 1)
  together = fit_units(earlier + units, Options { tolerance: 1e-10 })

  // The check can need a trace in an overlap that's truly empty, which then parts the two values.
  has_traces = (earliest(together) + latest(together)).any(((_, share)) => 0.0 < share < 1e-13)
  times = times_to_ask(alone)
  for at, from in times {
    if not can_start_at(alone, from) { continue }
    for to in times[at..] {
      (expected, found) = (alone.chance_of_failing(from, to), together.chance_of_failing(from, to))
      expect found.lower.is_near(expected.lower, 1e-9) and found.upper.is_near(expected.upper, 1e-9)
      expect has_traces or (found.lower == found.upper) == (expected.lower == expected.upper)
    }
  }
}
