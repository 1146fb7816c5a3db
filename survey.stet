// All that the likelihood needs to know about the brackets: which overlaps each one holds.

import ./brackets { Bracket }
import ./innermost
import ./shares { Shares }

// `count` brackets that each hold just the overlaps in `first..end`.
internal data Group { first: Size, end: Size, count: F64 } where first < end

internal type Survey {
  internal readonly overlaps: List<Bracket>,
  internal readonly groups: List<Group>,
  internal readonly bracket_count: F64,
}
  claim innermost.are_in_order(@overlaps)

internal fn Survey.new(brackets: [Bracket]) -> Survey {
  claim result.overlaps == innermost.find(brackets)

  overlaps = innermost.find(brackets)
  var runs = brackets.map(bracket => run_held_by(bracket, overlaps))

  // Sorting also keeps the order of the brackets from changing how any sum rounds.
  runs.sort_by_int(run => run.1)
  runs.sort_by_int(run => run.0)

  var groups = List<Group>()
  for (first, end) in runs {
    if edit groups.last() is some(group) and group.first == first and group.end == end {
      group.count += 1.0
    } else {
      groups.push(Group { first, end, count: 1.0 })
    }
  }

  Survey { overlaps, groups, bracket_count: F64(brackets.size) }
}

// Returns the start and the end of the run of overlaps that lie within the bracket.
fn run_held_by(bracket: Bracket, overlaps: [Bracket]) -> (Size, Size) {
  proved require innermost.are_in_order(overlaps)

  claim every at, overlap in overlaps { (result.0 <= at < result.1) == bracket.covers(overlap) }

  first = overlaps.partition_point(overlap => overlap.start.is_before(bracket.start))
  end = overlaps.partition_point(overlap => not bracket.end.is_before(overlap.end))
  (first, end)
}

internal fn Survey.log_likelihood(self, shares: Shares) -> F64 {
  @groups.sum(group => group.count * shares.within(group.first, group.end).ln())
}

// How much the log-likelihood rises. Near the best fit, subtracting one log-likelihood from the
// other would leave only rounding errors, so this works from each group's exact change.
internal fn Survey.improvement(self, from: Shares, to: Shares) -> F64 {
  rise = @groups.sum(group => {
    group.count * log_ratio(from.units(group.first, group.end), to.units(group.first, group.end))
  })

  rise - @bracket_count * log_ratio(from.total(), to.total())
}

fn log_ratio(from: Int, to: Int) -> F64 { (F64(to - from) / F64(from)).log1p() }

// An overlap's gain is the mean, over all brackets, of 1 / (the bracket's probability) for those
// that hold it, and 0 for the rest. Shifting a little probability from one overlap to another
// improves the fit exactly when the second has the higher gain.
internal fn Survey.gains(self, shares: Shares) -> List<F64> {
  claim result.size == @overlaps.size

  var changes = List.filled(@overlaps.size + 1, Sum {})
  for group in @groups {
    part = group.count / (@bracket_count * shares.within(group.first, group.end))
    changes[group.first].add(part)
    changes[group.end].add(-part)
  }

  var gains = List<F64>(), running = Sum {}
  for change in changes[..@overlaps.size] {
    running.add(change.rounded)
    running.lost += change.lost
    gains.push(running.rounded + running.lost)
  }

  gains
}

// How sharply the mean log-likelihood curves as a group's probability changes.
internal fn Survey.stiffness(self, group: Group, shares: Shares) -> F64 {
  held = shares.within(group.first, group.end)
  group.count / (@bracket_count * held * held)
}

// A sum that keeps what rounding drops, so that its error doesn't grow with the number of brackets.
type Sum { rounded: F64 = 0.0, lost: F64 = 0.0 }

fn Sum.add(edit self, term: F64) {
  next = @rounded + term
  kept = next - @rounded
  @lost += (@rounded - (next - kept)) + (term - kept)
  @rounded = next
}

// The optimality check for one overlap. Gains average 1, weighted by the shares. So no shift helps
// if no gain is above 1, and none is below 1 where there's probability to take.
internal fn passes_check(gain: F64, has_share: Bool, tolerance: F64) -> Bool {
  // Broken arithmetic is never taken for success.
  claim if gain.is_nan() { not result }

  gain <= 1.0 + tolerance and (gain >= 1.0 - tolerance or not has_share)
}

internal fn is_optimal(shares: Shares, gains: [F64], tolerance: F64) -> Bool {
  require gains.size == shares.size()

  claim result == every at, gain in gains { passes_check(gain, shares.has_share(at), tolerance) }

  for at, gain in gains {
    if not passes_check(gain, shares.has_share(at), tolerance) { return false }
  }

  true
}
