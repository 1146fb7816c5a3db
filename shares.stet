// A way of sharing probability among the overlaps.
//
// It's kept as running totals of whole units, so the probability of any run of overlaps is an exact
// difference. With floats, a share of one in a million near the top of the curve would keep only
// ten digits, which is too few for the optimality check.

// About how many units there are in all. Rounding moves the true total a little.
const scale = F64(1 << 61)

// Rounding never comes near this, so one unit is far too small to matter to a percentile.
const least_total = 1 << 60

// `levels[at]` counts the units before overlap `at`, and the last level counts them all.
internal type Shares { internal readonly levels: List<Units> }
  claim @levels.size >= 2 and @levels[0] == 0 and @levels[@levels.size - 1] >= least_total
  claim every i in 0..@levels.size {
    every j in 0..i { @levels[j] <= @levels[i] }
  }

type Units = Int where it >= 0

// Shares out the probability in proportion to the weights. A weight of zero gets exactly none.
internal fn Shares.of(weights: [F64]) -> Shares {
  claim result.size() == weights.size

  units_per_weight = scale / weights.sum()
  var levels: List<Units> = [0], total = 0
  for at, weight in weights {
    invariant levels.size == at + 1 and levels[0] == 0 and levels[at] == total

    total += (weight * units_per_weight).round().to_int(0) else panic("a weight isn't usable")
    levels.push(total)
  }

  if total < least_total { panic("there are no weights") }
  Shares { levels }
}

// Like `of`, but each overlap keeps only what `kept` says of the weight that reaches it. The
// difference is carried on to the next, so the rest of the curve stays where it was.
internal fn Shares.carrying(weights: [F64], kept: fn(Int, F64) -> F64) -> Shares {
  claim result.size() == weights.size

  var adjusted = List<F64>(), carried = 0.0
  for at, weight in weights {
    offered = weight + carried
    adjusted.push(kept(at, offered))
    carried = offered - adjusted[at]
  }

  Shares.of(adjusted)
}

// Says that the two curves count in the same units, and that this one is nowhere above the other.
internal spec fn Shares.is_behind(self, ahead: Shares) -> Bool {
  @levels.size == ahead.levels.size
    and @total() == ahead.total()
    and every at, level in @levels { level <= ahead.levels[at] }
}

// Takes the rounding errors out of a curve that should be nowhere above `ahead`, and equal to it at
// the levels that are tied. The shares between two of those keep their proportions.
internal fn Shares.tied_to(self, ahead: Shares, is_tied: fn(Int) -> Bool) -> Shares {
  require ahead.size() == @size()

  claim result.is_behind(ahead)

  var levels: List<Units> = [0], first = 0, end = 0
  for at in 1..=@size() {
    if at > end {
      first = end
      end = at
      while end < @size() and not is_tied(end) { end += 1 }
    }

    // Where this curve has no shares to keep in proportion, it follows the other.
    scaled = @units(first, at).mul_div(ahead.units(first, end), @units(first, end), :half_even)
    level = ahead.levels[first] + (scaled else ahead.units(first, at))
    levels.push(
      if at == end { ahead.levels[at] } else { level.clamp(levels[at - 1], ahead.levels[at]) }
    )
  }

  Shares { levels }
}

// The number of overlaps.
internal fn Shares.size(self) -> Int { @levels.size - 1 }

internal fn Shares.total(self) -> Int { @levels[@size()] }

// The units of the overlaps in `first..end`.
internal fn Shares.units(self, first: Int, end: Int) -> Int { @levels[end] - @levels[first] }

// The probability of the overlaps in `first..end`.
internal fn Shares.within(self, first: Int, end: Int) -> F64 {
  claim (result == 0.0) == (@levels[first] == @levels[end])
  claim if first <= end { 0.0 <= result <= 1.0 }
  claim if result == 0.0 { identical(result, 0.0) }
  claim if first == 0 and end == @size() { result == 1.0 }

  prove 1.0 <= F64(@total()) <= 1e19
  prove if @units(first, end) > 0 { F64(@units(first, end)) >= 1.0 }
  prove if @units(first, end) < 0 { F64(@units(first, end)) <= -1.0 }
  prove if @units(first, end) > 0 { F64(@units(first, end)) / F64(@total()) >= 1e-20 }
  prove if @units(first, end) < 0 { F64(@units(first, end)) / F64(@total()) <= -1e-20 }
  F64(@units(first, end)) / F64(@total())
}

// How far apart the two curves get.
internal fn farthest_move(from: Shares, to: Shares) -> F64 {
  var farthest = 0.0
  for end in 1..from.size() {
    farthest = max(farthest, (to.within(0, end) - from.within(0, end)).abs())
  }

  farthest
}

// Rounding to a float never makes the curve fall.
internal proof fn curve_never_falls(shares: Shares, earlier: Int, later: Int) {
  require 0 <= earlier <= later <= shares.size()

  claim shares.within(0, earlier) <= shares.within(0, later)
}

internal fn Shares.share(self, at: Int) -> F64 { @within(at, at + 1) }

// The probability of this overlap and all the later ones.
internal fn Shares.lasting_to(self, at: Int) -> F64 { @within(at, @size()) }

// The probability that a unit which lasts to level `first` doesn't last to level `end`. That's
// certain if none at all do.
internal fn Shares.chance(self, first: Int, end: Int) -> F64 {
  require 0 <= first <= @size()

  claim 0.0 <= result <= 1.0
  claim if @levels[first] == 0 { result == @within(0, end) }
  claim if first <= end and @levels[first] < @total() {
    result == F64(@units(first, end)) / F64(@units(first, @size()))
  }

  prove if @levels[first] < @total() { 1.0 <= F64(@units(first, @size())) <= 1e19 }
  if @levels[end] == @total() { return 1.0 }
  if end <= first { return 0.0 }
  F64(@units(first, end)) / F64(@units(first, @size()))
}

internal proof fn chance_rises(shares: Shares, first: Int, earlier: Int, later: Int) {
  require 0 <= first <= shares.size(), 0 <= earlier <= later <= shares.size()

  claim shares.chance(first, earlier) <= shares.chance(first, later)
}

internal fn Shares.probabilities(self) -> List<F64> { List.filled_by(@size(), at => @share(at)) }

internal fn Shares.has_share(self, at: Int) -> Bool { @units(at, at + 1) > 0 }

// The level that stands for a cumulative probability. One beyond 0 or 1 means that end of the
// curve.
internal fn Shares.level_of(self, probability: F64) -> Int {
  claim 0 <= result <= @total()
  claim if -1.0 <= probability <= 0.0 { result == 0 }
  claim if 0.0 <= probability <= 1.0 + 1e-13 {
    (F64(result) / F64(@total()) - probability).abs() <= 1e-12
  }

  claim if 1.0 + 1e-13 <= probability <= 2.0 { result == @total() }

  (probability * F64(@total())).to_int_clamped(0, @total())
}

// Returns the first and the last overlap in which the curve is at some level from `low` to `high`.
internal fn Shares.crossing(self, low: Int, high: Int) -> (Int, Int) {
  require 0 <= low <= high <= @total()

  claim 0 <= result.0 <= result.1 < @size()
  claim every at in 0..@size() { (result.0 <= at <= result.1) == @crosses(at, low, high) }

  first = @levels[1..].partition_point(level => level < low)
  end = @levels[..@size()].partition_point(level => level <= high)
  (first, end - 1)
}

internal spec fn Shares.crosses(self, at: Int, low: Int, high: Int) -> Bool {
  0 <= at < @levels.size - 1 and @levels[at] <= high and low <= @levels[at + 1]
}
