// Fits large made-up surveys of several shapes, and prints how long they take. It fails if a fit
// doesn't converge, fails a check that's worked out here from the brackets themselves, or strays
// from the true curve.

import random
import turnbull { Bracket, Estimate }

const size = 1_000_000

// The true times are spread evenly over this many days.
const days = 1000.0

type Shape =
  | exact
  | some_unfinished
  | one_visit
  | two_visits
  | random_visits
  | yearly_together
  | monthly_together
  | weekly
  | weekly_by_date
  | daily_closed
  | some_exact

fn observe(shape: Shape, edit rng: random.Rng) -> Bracket {
  life = days * rng.float()
  visit = days * rng.float()
  visits = [visit, visit + 300.0 * rng.float()]
  match shape {
    :exact => Bracket.exactly(life)
    :some_unfinished => if life <= visit { Bracket.exactly(life) } else { Bracket.after(visit) }
    :one_visit => seen_at([visit], life)
    :two_visits => seen_at(visits, life)
    :random_visits => Bracket.between(life - random_wait(edit rng), life + random_wait(edit rng))
    :yearly_together => on_schedule(0.0, 365.0, life)
    :monthly_together => on_schedule(0.0, 30.0, life)
    :weekly => on_schedule(visit, 7.0, life)
    :weekly_by_date => on_schedule(visit.floor(), 7.0, life)
    :daily_closed => Bracket(:closed(life.floor()), :closed(life.floor() + 1.0))
    :some_exact => if rng.below(10) == 0 { Bracket.exactly(life) } else { seen_at(visits, life) }
  }
}

fn seen_at(visits: [F64], life: F64) -> Bracket {
  last_clear = visits.last_where(visit => visit < life) else -F64.infinity()
  first_found = visits.first_where(visit => visit >= life) else F64.infinity()
  Bracket.between(last_clear, first_found)
}

fn on_schedule(any_visit: F64, period: F64, life: F64) -> Bracket {
  found = any_visit + period * ((life - any_visit) / period).ceil()
  Bracket.between(found - period, found)
}

fn random_wait(edit rng: random.Rng) -> F64 { -50.0 * (1.0 - rng.float()).ln() }

// How far the true curve lies outside the estimate's bounds, at the worst of nine times.
fn worst_error(estimate: Estimate) -> F64 {
  var worst = 0.0
  for tenth in 1..10 {
    truth = F64(tenth) / 10.0
    bounds = estimate.cumulative(truth * days)
    worst = max(worst, max(bounds.lower - truth, truth - bounds.upper))
  }

  worst
}

fn time_within(span: Bracket) -> F64 {
  match (span.lower(), span.upper()) {
    (:closed(time), _) | (_, :closed(time)) => time
    (:open(time), _) => time.nextafter(F64.infinity())
    (_, :open(time)) => time.nextafter(-F64.infinity())
    else => 0.0
  }
}

fn is_too_early(time: F64, bracket: Bracket) -> Bool {
  match bracket.lower() {
    :closed(first) => time < first
    :open(last_clear) => time <= last_clear
    :unbounded => false
  }
}

// Probabilities are added up in whole units, so that a small one isn't lost between two large sums.
const unit = 1.0 / F64(1 << 62)

// What a plain sum of a million floats can lose.
const rounding = F64(size) * F64.epsilon()

// Works out the gains and the likelihood again, a bracket at a time, from what a user can see.
// Returns what's wrong with the fit, if anything is.
fn fault_in(estimate: Estimate, observed: [Bracket]) -> Text? {
  overlaps = estimate.overlaps()
  times = overlaps.map(overlap => time_within(overlap.span))
  var units: List<Int> = [0]
  for at, overlap in overlaps {
    units.push(units[at] + ((overlap.probability / unit).to_int(0) else panic("not a probability")))
  }

  total = F64(units[overlaps.size]) * unit
  if not total.is_near(1.0, 1e-12) { return "the probabilities add up to {total}" }

  var steps = List.filled(times.size + 1, 0.0), likelihood = 0.0
  for bracket in observed {
    first = times.partition_point(time => is_too_early(time, bracket))
    end = first + times[first..].partition_point(time => bracket.contains(time))
    probability = F64(units[end] - units[first]) * unit
    likelihood += probability.ln()
    steps[first] += 1.0 / probability
    steps[end] -= 1.0 / probability
  }

  if not (estimate.log_likelihood() / likelihood).is_near(1.0, rounding) {
    return "the log-likelihood is {likelihood}, not {estimate.log_likelihood()}"
  }

  var sum = 0.0
  for at, overlap in overlaps {
    sum += steps[at]
    gain = sum / F64(observed.size)
    is_best = gain.is_near(1.0, 1e-9 + rounding) or (gain < 1.0 and overlap.probability == 0.0)
    if not is_best or not overlap.gain.is_near(gain, rounding) {
      return "{overlap.span} has a gain of {gain}, and reports {overlap.gain}"
    }
  }

  none
}

fn main() -> u8 {
  for shape in Shape.all {
    var rng = random.new(1)
    observed = List.filled_by(size, _ => observe(shape, edit rng))
    start = Clock.monotonic()
    estimate = turnbull.fit(observed)
    taken = Clock.monotonic() - start
    error = worst_error(estimate)
    cost = "{estimate.overlaps().size} overlaps, {estimate.rounds} rounds, {taken.ms()} ms"
    Console.print("{shape.name.pad_end(17)} {cost}, off by {error.to_fixed(4)}")

    if fault_in(estimate, observed) is some(fault) {
      Log.line("{fault}")
      return 1
    }

    // With one visit each, which says the least, sampling error shrinks as the cube root.
    if error > 2.0 / F64(size).cbrt() {
      Log.line("that's too far from the true curve")
      return 1
    }
  }

  0
}
