// Generated surveys, and a plain model of them that shares no code with the package.

import random
import ./brackets { Bracket, End }

// With so few days, ends often tie.
pub type Day = Int where 0 <= it <= 7
pub type Kind = closed | open | unbounded
pub data Sighting { a: Day, b: Day, lower: Kind, upper: Kind }

// Twelfths include the halves, thirds and quarters at which small surveys tie.
pub type Twelfths = Int where 1 <= it <= 11

// Every end is a whole day, so these times stand for the whole time line: each day, a time between
// each two, and a time beyond each end.
pub fn probes() -> List<F64> { List.filled_by(17, i => F64(i - 1) / 2.0) }

// A sighting on a single day, with both ends bounded, is an exact one.
fn Sighting.ends(self) -> (End, End) {
  first = F64(min(@a, @b))
  last = F64(max(@a, @b))
  if @a == @b and @lower != :unbounded and @upper != :unbounded {
    return (:closed(first), :closed(last))
  }

  (end_of(@lower, first), end_of(@upper, last))
}

fn end_of(kind: Kind, time: F64) -> End {
  match kind {
    :closed => :closed(time)
    :open => :open(time)
    :unbounded => :unbounded
  }
}

pub fn Sighting.allows(self, time: F64) -> Bool {
  (lower, upper) = @ends()
  lies_between(lower, upper, time)
}

fn lies_between(lower: End, upper: End, time: F64) -> Bool {
  if lower is :closed(t) and time < t { return false }
  if lower is :open(t) and time <= t { return false }
  if upper is :closed(t) and time > t { return false }
  if upper is :open(t) and time >= t { return false }
  true
}

pub fn brackets_of(sightings: [Sighting]) -> List<Bracket> {
  sightings.map(sighting => {
    (lower, upper) = sighting.ends()
    Bracket(lower, upper)
  })
}

pub fn probes_in(bracket: Bracket) -> List<F64> { probes().filter(time => bracket.contains(time)) }

// The probes of each innermost overlap. A time is in one if no other time is allowed by the same
// sightings and by more besides, and two times are in the same one if the same sightings allow
// them.
pub fn model_overlaps(sightings: [Sighting]) -> List<List<F64>> {
  if sightings.is_empty() { return [] }
  var groups = Map<List<Bool>, List<F64>>()
  for time in probes() {
    is_beaten = probes().any(other => {
      sightings.all(s => s.allows(other) or not s.allows(time))
        and sightings.any(s => s.allows(other) and not s.allows(time))
    })

    if not is_beaten {
      groups.get_or_insert(sightings.map(s => s.allows(time)), []).push(time)
    }
  }

  groups.values()
}

// Each overlap's share is at the time that's given for it.
pub type Placed = List<(F64, F64)>

pub fn probability_by(shares: Placed, time: F64) -> F64 {
  shares.sum(((at, share)) => if at <= time { share } else { 0.0 })
}

fn model_probability(sighting: Sighting, shares: Placed) -> F64 {
  shares.sum(((time, share)) => if sighting.allows(time) { share } else { 0.0 })
}

pub fn model_log_likelihood(sightings: [Sighting], shares: Placed) -> F64 {
  sightings.sum(sighting => model_probability(sighting, shares).ln())
}

pub fn model_gain(sightings: [Sighting], shares: Placed, time: F64) -> F64 {
  allowing = sightings.filter(sighting => sighting.allows(time))
  allowing.sum(sighting => 1.0 / model_probability(sighting, shares)) / F64(sightings.size)
}

// Some units that were all seen in the same way.
pub data Batch { lower: End, upper: End, count: Size }

// A survey with more overlaps than sightings can make, at fractional and negative times, and with
// counts that are far apart. Its ends are tenths, from -50 to 150.
pub fn random_batches(seed: u32) -> List<Batch> {
  var rng = random.new(seed)
  spread = 1 + rng.below(each(20, 1000))
  widest = 1 + rng.below(1 + rng.below(spread))
  List.filled_by(1 + rng.below(80), _ => {
    first = rng.below(spread) - 500
    (from, to) = (F64(first) / 10.0, F64(first + 1 + rng.below(widest)) / 10.0)
    count = if rng.below(20) == 0 { 1 + rng.below(500) } else { 1 }
    match rng.below(12) {
      0 => Batch { lower: :closed(from), upper: :closed(from), count }
      1 => Batch { lower: :open(from), upper: :unbounded, count }
      2 => Batch { lower: :unbounded, upper: :closed(to), count }
      3 | 4 => Batch { lower: :closed(from), upper: :open(to), count }
      5 | 6 => Batch { lower: :closed(from), upper: :closed(to), count }
      7 | 8 => Batch { lower: :open(from), upper: :open(to), count }
      else => Batch { lower: :open(from), upper: :closed(to), count }
    }
  })
}

pub fn Batch.allows(self, time: F64) -> Bool { lies_between(@lower, @upper, time) }

pub fn Batch.brackets(self) -> List<Bracket> { List.filled(@count, Bracket(@lower, @upper)) }

// Each end, and a time just to either side of it, which together stand for the whole time line.
pub fn Batch.probes(self) -> List<F64> {
  [@lower, @upper].flat_map(end => match end {
    :closed(time) | :open(time) => [time - 0.05, time, time + 0.05]
    :unbounded => List<F64>()
  })
}

// A survey that's built from its own best fit, which gives each span a share in proportion to its
// count.
pub data Solved { observed: List<Bracket>, spans: List<Bracket>, counts: List<Int> }

// Each inspector sees `counts[at]` units fail between visits `at` and `at + 1`, and makes each
// visit within the same few days as the others do. Putting those units on the days that all the
// inspectors agree on is the best fit for each one's brackets, and so for all of them.
pub fn random_solved(seed: u32) -> Solved {
  var rng = random.new(seed), observed = List<Bracket>()
  period = 2 + rng.below(8)
  most_units = 1 + rng.below(5)
  counts = List.filled_by(2 + rng.below(60), _ => 1 + rng.below(most_units))
  is_regular = rng.chance(0.5)
  schedules = List.filled_by(period, inspector => List.filled_by(counts.size + 1, visit => {
    F64(visit * period + if is_regular { inspector } else { rng.below(period) })
  }))

  var spans = List<Bracket>()
  for at, count in counts {
    var last_clear = -F64.infinity(), first_found = F64.infinity()
    for visits in schedules {
      observed.grow_by(count, Bracket.between(visits[at], visits[at + 1]))
      last_clear = max(last_clear, visits[at])
      first_found = min(first_found, visits[at + 1])
    }

    spans.push(Bracket.between(last_clear, first_found))
  }

  Solved { observed, spans, counts }
}

// Units that fail within two years, and are each inspected about quarterly, on whole days.
pub fn random_quarterly(seed: u32, units: Size) -> List<Bracket> {
  var rng = random.new(seed)
  List.filled_by(units, _ => {
    life = 1 + rng.below(730)
    var last_clear = 0, first_found = 1 + rng.below(91)
    while first_found < life {
      last_clear = first_found
      first_found += 84 + rng.below(15)
    }

    Bracket.between(F64(last_clear), F64(first_found))
  })
}

// Each day has exact times and short brackets, in numbers that leave the times between the days
// just short of deserving a share. Near the two ends and a few extra brackets they do get one,
// which dies away day by day, so some true shares are far below 1e-10.
pub fn random_fading(seed: u32) -> List<Bracket> {
  var rng = random.new(seed), observed = List<Bracket>()
  (days, shorter, longer) = (30 + rng.below(70), 1 + rng.below(2), 1 + rng.below(3))
  for day in 0..days {
    start = F64(day)
    observed.grow_by(shorter, Bracket.exactly(start))
    observed.grow_by(shorter, Bracket.between(start, start + 1.5))
    observed.grow_by(longer, Bracket.between(start, start + 2.0))
    if rng.below(40) == 0 { observed.push(Bracket.between(start, start + 0.5)) }
  }

  observed
}

// Runs the optimality check on probabilities that are in proportion to the weights. Each span has
// to hold its upper end.
pub fn model_passes(observed: [Bracket], spans: [Bracket], weights: [F64], tolerance: F64) -> Bool {
  var gains = List.filled(spans.size, 0.0)
  total = weights.sum()
  positions = List.filled_by(spans.size, at => at)
  for bracket in observed {
    held = positions.filter(at => bracket.contains(spans[at].end.time))
    probability = held.sum(at => weights[at]) / total
    for at in held { gains[at] += 1.0 / probability / F64(observed.size) }
  }

  positions.all(at => {
    gains[at] <= 1.0 + tolerance and (weights[at] == 0.0 or gains[at] >= 1.0 - tolerance)
  })
}
