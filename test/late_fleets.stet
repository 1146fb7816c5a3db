// Fits large made-up fleets whose units join at ages of up to 1,000 days, and prints how long they
// take. It fails if a fit doesn't converge, strays from the true curve, or takes far longer than
// the same number of exact times does.

import random
import turnbull { Bracket, Estimate, Unit }

const size = 100_000

// Lives follow a Weibull curve with this scale and a shape of 2, so the 10% life is 325 days.
const scale = 1000.0

const most_times_as_long = 100

type Shape = exact | one_visit | weekly | quarterly | random_days | random_times

fn wait_for_visit(shape: Shape, edit rng: random.Rng) -> F64 {
  match shape {
    :exact | :one_visit => (730.0 * rng.float()).floor() + 1.0
    :weekly => 7.0
    :quarterly => 91.0
    :random_days => (60.0 * rng.float()).floor() + 1.0
    :random_times => 1.0 + 200.0 * rng.float()
  }
}

// A unit is inspected for up to two years.
fn observe(shape: Shape, entry: F64, life: F64, edit rng: random.Rng) -> Bracket {
  last_day = if shape is :exact | :one_visit { entry } else { entry + 730.0 * rng.float() }
  var last_clear = entry
  while last_clear <= last_day {
    visit = last_clear + wait_for_visit(shape, edit rng)
    if life <= visit {
      return if shape is :exact {
        Bracket.exactly(life)
      } else {
        Bracket.between(last_clear, visit)
      }
    }

    last_clear = visit
  }

  Bracket.after(last_clear)
}

// Units that failed before they would have joined are never seen.
fn fleet(shape: Shape) -> List<Unit> {
  var rng = random.new(1), units = List<Unit>()
  while units.size < size {
    entry = F64(rng.below(1001))
    life = scale * (-(1.0 - rng.float()).ln()).sqrt()
    if life > entry {
      units.push(Unit(observe(shape, entry, life, edit rng), entry))
    }
  }

  units
}

// How far the true curve lies outside the estimate's bounds, at the worst of nine times.
fn worst_error(estimate: Estimate) -> F64 {
  var worst = 0.0
  for tenth in 1..10 {
    truth = F64(tenth) / 10.0
    bounds = estimate.cumulative(scale * (-(1.0 - truth).ln()).sqrt())
    worst = max(worst, max(bounds.lower - truth, truth - bounds.upper))
  }

  worst
}

fn main() -> u8 {
  exact_times = List.filled_by(size, day => Bracket.exactly(F64(day)))
  for shape in Shape.all {
    units = fleet(shape)
    start = Clock.monotonic()
    estimate = turnbull.fit_units(units)
    fitted = Clock.monotonic()
    _ = turnbull.fit(exact_times)
    (taken, yardstick) = (fitted - start, Clock.monotonic() - fitted)

    error = worst_error(estimate)
    cost = "{estimate.overlaps().size} overlaps, {estimate.rounds} rounds, {taken.ms()} ms"
    Console.print("{shape.name.pad_end(13)} {cost}, off by {error.to_fixed(4)}")

    // Ignoring the entries would be off by 0.1 or more.
    if error > 1.0 / F64(size).cbrt() {
      Log.line("that's too far from the true curve")
      return 1
    }

    if taken > yardstick * most_times_as_long {
      Log.line("that took too long, when exact times took {yardstick.ms()} ms")
      return 1
    }
  }

  0
}
