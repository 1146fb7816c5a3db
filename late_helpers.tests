// Generated surveys with entries, and a plain model of them that shares no code with the package.

import random
import ./brackets { Bracket }
import ./helpers { Day, Placed, Sighting, brackets_of, probes }
import ./samples/regular { DailyEntries }
import ./units { Unit }

pub fn entered(entry: F64, observed: [Bracket]) -> List<Unit> {
  observed.map(bracket => Unit(bracket, entry))
}

// A sighting of a unit that entered `lead` days before the last day on which it could have. The
// count wraps around at day 0, so that the probes stand for the whole time line.
pub data Arrival { sighting: Sighting, lead: Day? }

pub fn Arrival.entry(self) -> F64 {
  first = probes().first_where(time => @sighting.allows(time)) else panic("a sighting has a time")
  lead = @lead else return -F64.infinity()
  if first <= 0.0 { -F64.infinity() } else { first.ceil() - 1.0 - F64(lead) % first.ceil() }
}

pub fn units_of(arrivals: [Arrival]) -> List<Unit> {
  arrivals.map(arrival => Unit(brackets_of([arrival.sighting])[0], arrival.entry()))
}

// Says whether probability would do at least as well at `other` as at `time` for every unit, which
// it does by being in more brackets, and after fewer entries.
fn does_as_well(arrivals: [Arrival], other: F64, time: F64) -> Bool {
  arrivals.all(arrival => {
    (arrival.sighting.allows(other) or not arrival.sighting.allows(time))
      and (other <= arrival.entry() or time > arrival.entry())
  })
}

// The probes of each innermost overlap. Those are the times in some bracket that no neighboring
// stretch of time beats.
pub fn model_late_overlaps(arrivals: [Arrival]) -> List<List<F64>> {
  stretches = probes()
    .chunks_by(time => {
      arrivals.map(arrival => (arrival.sighting.allows(time), time > arrival.entry()))
    })
    .map(times => copy times)

  var overlaps = List<List<F64>>()
  for at, times in stretches {
    is_beaten = [at - 1, at + 1].any(other => {
      stretches.get(other) is some(others) and does_as_well(arrivals, others[0], times[0])
    })

    if not is_beaten and arrivals.any(arrival => arrival.sighting.allows(times[0])) {
      overlaps.push(times)
    }
  }

  overlaps
}

// The probes of the first overlap, other than the last, that no unit was watched through.
pub fn model_gap(arrivals: [Arrival]) -> List<F64>? {
  overlaps = model_late_overlaps(arrivals)
  overlaps[..overlaps.size - 1].first_where(times => {
    not arrivals.any(arrival => {
      arrival.entry() < times[0]
        and not probes()
          .any(time => time <= times[times.size - 1] and arrival.sighting.allows(time))
    })
  })
}

fn beyond(shares: Placed, entry: F64) -> F64 {
  shares.sum(((time, share)) => if time > entry { share } else { 0.0 })
}

fn held(shares: Placed, bracket: Bracket) -> F64 {
  shares.sum(((time, share)) => if bracket.contains(time) { share } else { 0.0 })
}

fn entry_of(unit: Unit) -> F64 { unit.entry() else -F64.infinity() }

pub fn model_late_log_likelihood(units: [Unit], shares: Placed) -> F64 {
  units.sum(unit => (held(shares, unit.bracket) / beyond(shares, entry_of(unit))).ln())
}

pub fn model_late_gain(units: [Unit], shares: Placed, time: F64) -> F64 {
  gains_at(units, shares, [time])[0]
}

fn model_late_gains(units: [Unit], shares: Placed) -> List<F64> {
  gains_at(units, shares, shares.map(((time, _)) => time))
}

fn gains_at(units: [Unit], shares: Placed, times: [F64]) -> List<F64> {
  holding = units.map(unit => (unit.bracket, 1.0 / held(shares, unit.bracket)))
  entered = units.map(unit => (entry_of(unit), 1.0 / beyond(shares, entry_of(unit))))
  times.map(time => {
    holding.sum(((bracket, part)) => if bracket.contains(time) { part } else { 0.0 })
      / entered.sum(((entry, part)) => if entry < time { part } else { 0.0 })
  })
}

pub fn model_late_passes(units: [Unit], shares: Placed, tolerance: F64) -> Bool {
  gains = model_late_gains(units, shares)
  for at, (_, share) in shares {
    if not (gains[at] <= 1.0 + tolerance and (share == 0.0 or gains[at] >= 1.0 - tolerance)) {
      return false
    }
  }

  true
}

// Lowers the probability of reaching each chosen overlap, all in proportion, until one is emptied.
// Returns none if they can't move, or if nothing stops them.
fn lowered(shares: Placed, chosen: Int) -> Placed? {
  reaching = List.filled_by(shares.size + 1, at => shares[at..].sum(((_, share)) => share))
  var factor = 0.0
  for at in 0..shares.size {
    if (chosen >> at) % 4 == 1 { factor = max(factor, reaching[at + 1] / reaching[at]) }
  }

  if not (0.0 < factor < 1.0 - 1e-9) { return none }
  moved = List.filled_by(reaching.size, at => {
    reaching[at] * if (chosen >> at) % 2 == 1 { factor } else { 1.0 }
  })

  List.filled_by(shares.size, at => (shares[at].0, (moved[at] - moved[at + 1]) / moved[0]))
}

// The best fits are a convex set in the logarithms of those probabilities, and each of its edges is
// such a move. This finds all its corners from one of them, by trying every move from each. No
// other best fit has the same empty overlaps as a corner, so it keeps one for each set of those.
pub fn model_best_fits(units: [Unit], corner: Placed) -> List<Placed> {
  best = model_late_log_likelihood(units, corner)
  var found = [corner].map(shares => copy shares), done = 0
  while done < found.size {
    for chosen in 1..(1 << corner.size) {
      moved = lowered(found[done], chosen) else continue
      if not model_late_log_likelihood(units, moved).is_near(best, 1e-11) { continue }
      if not found.any(known => empties(known) == empties(moved)) { found.push(moved) }
    }

    done += 1
  }

  found
}

fn empties(shares: Placed) -> List<Bool> { shares.map(((_, share)) => share < 1e-12) }

// The curve's rise between the two times, divided by the probability of lasting beyond the first.
// It's none if no unit does.
pub fn model_chance(shares: Placed, from: F64, to: F64) -> F64? {
  lasting = beyond(shares, from)
  if lasting == 0.0 { none } else { (lasting - beyond(shares, to)) / lasting }
}

// The arrivals' units, less those that say nothing. If that leaves none, or a gap in the watch,
// there's one more, which has no entry and outlasts them all.
pub fn watched_units(arrivals: [Arrival]) -> List<Unit> {
  var kept = arrivals.filter(arrival => {
    probes().any(time => time > arrival.entry() and not arrival.sighting.allows(time))
  })

  if kept.is_empty() or model_gap(kept) is not none {
    kept.push(Arrival {
      sighting: Sighting { a: 7, b: 7, lower: :open, upper: :unbounded },
      lead: none,
    })
  }

  units_of(kept)
}

// Units that enter at ages of up to 1,000 days, and are inspected up to three times. One
// or two are watched from new to a great age, so that there's no gap.
pub fn random_fleet(seed: u32, size: Size) -> List<Unit> {
  var rng = random.new(seed), units = List.filled(1 + seed % 2, Unit(Bracket.after(3000.0), 0.0))
  while units.size < size {
    entry = F64(rng.below(1000))
    life = 900.0 * (-(1.0 - rng.float()).ln()).sqrt()
    if life <= entry { continue }

    var last_clear = entry, first_found = F64.infinity()
    for _ in 0..=rng.below(3) {
      visit = last_clear + F64(30 + rng.below(400))
      if visit >= life {
        first_found = visit
        break
      }

      last_clear = visit
    }

    units.push(Unit(Bracket.between(last_clear, first_found), entry))
  }

  units
}

// Every ten days, new units take over the watch, and most of them fail. So about one in 2.5^stages
// would last to the end. Many levels can slide, and a long bracket holds some others only faintly.
pub fn random_relay(seed: u32, stages: Int) -> List<Unit> {
  var rng = random.new(seed), units = List<Unit>()
  for stage in 0..stages {
    day = F64(10 * stage)
    units.push(Unit(Bracket.after(day + 10.0), day))
    failed = Bracket.between(day + F64(rng.below(3)), day + F64(rng.between(7, 10)))
    units.grow_by(rng.between(1, 3), Unit(failed, day))
    if rng.chance(0.6) {
      units.push(Unit(Bracket.after(day + F64(rng.between(3, 6))), day))
      units.push(Unit(Bracket.after(day + 10.0), day + F64(rng.between(2, 5))))
    }

    if rng.chance(0.3) {
      start = day + F64(rng.below(10))
      units.push(Unit(Bracket.between(start, start + F64(rng.between(1, 10 * stages))), day))
    }
  }

  units
}

// It's short enough that at least about one in a thousand lasts to the end. Some have a few units
// missing, and some have no entries.
pub fn random_regular(seed: u32) -> List<Unit> {
  var rng = random.new(seed)
  (step, watch) = (rng.between(1, 7), rng.between(1, 8))
  (copies, last) = (rng.between(1, 3), rng.between(1, 10))
  width = if rng.chance(0.5) { step * rng.between(1, 3) } else { rng.between(1, 15) }
  days = rng.between(1, min(120, 5 * step * (watch * copies + last)))
  shape = DailyEntries {
    days,
    entering_daily: copies,
    watched_for: watch,
    failure_every: step,
    failure_width: width,
    failure_lead: [0, 1, 5, 30, days][rng.below(5)],
    survivors: last,
  }

  units = shape.units()
  match rng.below(6) {
    0 => units[..1] + units[1..].filter(_ => not rng.chance(0.02))
    1 => units.map(unit => Unit(unit.bracket))
    else => units
  }
}

// Each day, one unit enters and outlasts two days, and `failures[day]` others fail within them.
// Nothing says on which of the two, so all the odd days' levels can slide as one.
pub fn two_day_failures(failures: [Size]) -> List<Unit> {
  var units = List<Unit>()
  for day, count in failures {
    start = F64(day)
    units.push(Unit(Bracket.after(start + 2.0), start))
    units.grow_by(count, Unit(Bracket.between(start, start + 2.0), start))
  }

  units
}

// On each day between the two, one unit enters and fails, and `lasting` others enter and outlast
// the day. So if one does, each day halves the probability that's left.
pub fn daily_failures(from: Int, to: Int, lasting: Size) -> List<Unit> {
  List.filled_by(to - from, at => F64(from + at)).flat_map(day => {
    entered(day, [Bracket.between(day, day + 1.0)] + List.filled(lasting, Bracket.after(day + 1.0)))
  })
}

// Half of the units that reach `day` fail one to two days later, or else three to four.
pub fn sliding_failure(day: F64) -> List<Unit> {
  entered(day, [Bracket.between(day + 1.0, day + 4.0), Bracket.after(day + 3.0)])
    + entered(day + 2.0, [Bracket.after(day + 10.0)])
}
