// Fits large made-up surveys of several shapes, and prints how long they take. It fails if a fit
// doesn't converge, or strays from the true curve.

import random
import turnbull { Bracket, Estimate }

const size = 1_000_000

// The true times are spread evenly over this many days.
const days = 1000.0

type Shape =
  | exact
  | some_unfinished
  | one_visit
  | two_visits
  | random_visits
  | monthly_together
  | weekly
  | weekly_by_date
  | daily_closed
  | some_exact

fn observe(shape: Shape, edit rng: random.Rng) -> Bracket {
  life = days * rng.float()
  visit = days * rng.float()
  visits = [visit, visit + 300.0 * rng.float()]
  match shape {
    :exact => Bracket.exactly(life)
    :some_unfinished => if life <= visit { Bracket.exactly(life) } else { Bracket.after(visit) }
    :one_visit => seen_at([visit], life)
    :two_visits => seen_at(visits, life)
    :random_visits => Bracket.between(life - random_wait(edit rng), life + random_wait(edit rng))
    :monthly_together => on_schedule(0.0, 30.0, life)
    :weekly => on_schedule(visit, 7.0, life)
    :weekly_by_date => on_schedule(visit.floor(), 7.0, life)
    :daily_closed => Bracket(:closed(life.floor()), :closed(life.floor() + 1.0))
    :some_exact => if rng.below(10) == 0 { Bracket.exactly(life) } else { seen_at(visits, life) }
  }
}

fn seen_at(visits: [F64], life: F64) -> Bracket {
  last_clear = visits.last_where(visit => visit < life) else -F64.infinity()
  first_found = visits.first_where(visit => visit >= life) else F64.infinity()
  Bracket.between(last_clear, first_found)
}

fn on_schedule(any_visit: F64, period: F64, life: F64) -> Bracket {
  found = any_visit + period * ((life - any_visit) / period).ceil()
  Bracket.between(found - period, found)
}

fn random_wait(edit rng: random.Rng) -> F64 { -50.0 * (1.0 - rng.float()).ln() }

// How far the true curve lies outside the estimate's bounds, at the worst of nine times.
fn worst_error(estimate: Estimate) -> F64 {
  var worst = 0.0
  for tenth in 1..10 {
    truth = F64(tenth) / 10.0
    bounds = estimate.cumulative(truth * days)
    worst = max(worst, max(bounds.lower - truth, truth - bounds.upper))
  }

  worst
}

fn main() -> u8 {
  for shape in Shape.all {
    var rng = random.new(1)
    observed = List.filled_by(size, _ => observe(shape, edit rng))
    start = Clock.monotonic()
    estimate = turnbull.fit(observed)
    taken = Clock.monotonic() - start
    error = worst_error(estimate)
    cost = "{estimate.overlaps().size} overlaps, {estimate.rounds} rounds, {taken.ms()} ms"
    Console.print("{shape.name.pad_end(17)} {cost}, off by {error.to_fixed(4)}")

    // With one visit each, which says the least, sampling error shrinks as the cube root.
    if error > 2.0 / F64(size).cbrt() {
      Log.line("that's too far from the true curve")
      return 1
    }
  }

  0
}
