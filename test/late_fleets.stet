// Fits large made-up fleets whose units join at ages of up to 1,000 days, and prints how long they
// take. It fails if a fit doesn't converge, strays from the true curve, or takes far longer than
// the same number of exact times does. It does the same for asking each unit's chance of failing.

import random
import turnbull { Bracket, Estimate, Unit }

const size = 100_000

// Lives follow a Weibull curve with this scale and a shape of 2, so the 10% life is 325 days.
const scale = 1000.0

const most_times_as_long = 100

type Shape = exact | one_visit | weekly | quarterly | random_days | random_times

fn wait_for_visit(shape: Shape, edit rng: random.Rng) -> F64 {
  match shape {
    :exact | :one_visit => (730.0 * rng.float()).floor() + 1.0
    :weekly => 7.0
    :quarterly => 91.0
    :random_days => (60.0 * rng.float()).floor() + 1.0
    :random_times => 1.0 + 200.0 * rng.float()
  }
}

// A unit is inspected for up to two years.
fn observe(shape: Shape, entry: F64, life: F64, edit rng: random.Rng) -> Bracket {
  last_day = if shape is :exact | :one_visit { entry } else { entry + 730.0 * rng.float() }
  var last_clear = entry
  while last_clear <= last_day {
    visit = last_clear + wait_for_visit(shape, edit rng)
    if life <= visit {
      return if shape is :exact {
        Bracket.exactly(life)
      } else {
        Bracket.between(last_clear, visit)
      }
    }

    last_clear = visit
  }

  Bracket.after(last_clear)
}

// Units that failed before they would have joined are never seen.
fn fleet(shape: Shape) -> List<Unit> {
  var rng = random.new(1), units = List<Unit>()
  while units.size < size {
    entry = F64(rng.below(1001))
    life = scale * (-(1.0 - rng.float()).ln()).sqrt()
    if life > entry {
      units.push(Unit(observe(shape, entry, life, edit rng), entry))
    }
  }

  units
}

// How far the true curve lies outside the estimate's bounds, at the worst of nine times.
fn worst_error(estimate: Estimate) -> F64 {
  var worst = 0.0
  for tenth in 1..10 {
    truth = F64(tenth) / 10.0
    bounds = estimate.cumulative(scale * (-(1.0 - truth).ln()).sqrt())
    worst = max(worst, max(bounds.lower - truth, truth - bounds.upper))
  }

  worst
}

fn lasting_to(age: F64) -> F64 { (-(age / scale).powi(2)).exp() }

// How far the true chance of failing within 90 days lies outside the bounds, at the worst of the
// units' entries. A chance has two of the curve's errors, divided by the probability of lasting, so
// this is scaled back to compare with one of those.
fn worst_chance_error(estimate: Estimate, units: [Unit]) -> F64 {
  var worst = 0.0
  for unit in units {
    age = unit.entry() else panic("every unit has an entry")
    truth = 1.0 - lasting_to(age + 90.0) / lasting_to(age)
    bounds = estimate.chance_of_failing(age, age + 90.0)
    worst = max(worst, max(bounds.lower - truth, truth - bounds.upper) * lasting_to(age) / 2.0)
  }

  worst
}

// Every ten days, one unit fails before or after a change of watch, and nothing says which. So
// every other level can slide by itself, which is the slowest case for a chance.
fn has_right_sliding_chance() -> Bool {
  (stages, lasting) = (size * 3 / 10, size / 10)
  var units = List.filled(lasting, Unit(Bracket.after(F64(10 * stages))))
  for stage in 0..stages {
    day = F64(10 * stage)
    units.push(Unit(Bracket.between(day + 1.0, day + 4.0), day))
    units.push(Unit(Bracket.after(day + 3.0), day))
    units.push(Unit(Bracket.after(day + 10.0), day + 2.0))
  }

  estimate = turnbull.fit_units(units)
  start = Clock.monotonic()
  bounds = estimate.chance_of_failing(1002.0, 2002.0)
  taken = Clock.monotonic() - start
  Console.print("sliding       {estimate.overlaps().size} overlaps, one chance in {taken.ms()} ms")

  // From 99 to 101 of the failures lie between the two times.
  outlasting = 1.0 - 1.0 / F64(lasting + 2)
  bounds.lower.is_near(1.0 - outlasting.powi(99), 1e-9)
    and bounds.upper.is_near(1.0 - outlasting.powi(101), 1e-9)
}

fn main() -> u8 {
  exact_times = List.filled_by(size, day => Bracket.exactly(F64(day)))
  for shape in Shape.all {
    units = fleet(shape)
    start = Clock.monotonic()
    estimate = turnbull.fit_units(units)
    fitted = Clock.monotonic()
    _ = turnbull.fit(exact_times)
    (taken, yardstick) = (fitted - start, Clock.monotonic() - fitted)

    error = worst_error(estimate)
    cost = "{estimate.overlaps().size} overlaps, {estimate.rounds} rounds, {taken.ms()} ms"
    Console.print("{shape.name.pad_end(13)} {cost}, off by {error.to_fixed(4)}")

    asked = Clock.monotonic()
    chance_error = worst_chance_error(estimate, units)
    asking = Clock.monotonic() - asked
    Console.print(
      "              {size} chances, {asking.ms()} ms, off by {chance_error.to_fixed(4)}"
    )

    // Ignoring the entries would be off by 0.1 or more.
    if max(error, chance_error) > 1.0 / F64(size).cbrt() {
      Log.line("that's too far from the true curve")
      return 1
    }

    if max(taken, asking) > yardstick * most_times_as_long {
      Log.line("that took too long, when exact times took {yardstick.ms()} ms")
      return 1
    }
  }

  if not has_right_sliding_chance() {
    Log.line("that chance is wrong")
    return 1
  }

  0
}
