// Another way to write a fit, which suits late entries and the last digits of any search. An
// overlap's hazard is the logarithm of how many times likelier a unit is to reach it than to
// outlast it.
//
// A unit's likelihood then depends only on the hazards after its entry, and keeps all its digits
// however few last that long. The log-likelihood is concave in them too, as it isn't in the shares:
// each hazard costs 1 for each unit that was watched through it, and each bracket that stops short
// of the last overlap earns ln(1 - exp(-its hazards)).

import ./shares { Shares }
import ./sums { Sum }
import ./survey { Group, Survey }

// Nothing outlasts the last overlap, so it has none. `levels[at]` adds up those before overlap
// `at`.
internal type Hazards { internal readonly values: List<F64>, levels: List<Sum> }

internal fn Hazards.new(take values: List<F64>) -> Hazards {
  var levels: List<Sum> = [Sum {}], level = Sum {}
  for value in values {
    level.add(value)
    levels.push(level)
  }

  Hazards { values, levels }
}

// The last overlap has to have a share.
internal fn Hazards.of(shares: Shares) -> Hazards {
  Hazards(
    List.filled_by(shares.size() - 1, at => (shares.share(at) / shares.lasting_to(at + 1)).log1p())
  )
}

// An overlap that too few reach is rounded to no share, which then fails the optimality check.
internal fn Hazards.shares(self) -> Shares {
  claim result.size() == @values.size + 1

  Shares.of(List.filled_by(@values.size + 1, at => {
    failing = if at < @values.size { -(-@values[at]).expm1() } else { 1.0 }
    failing * (-@levels[at].value()).exp()
  }))
}

// The hazards of the overlaps in `first..end`, added up.
internal fn Hazards.within(self, first: Int, end: Int) -> F64 {
  (@levels[end].rounded - @levels[first].rounded) + (@levels[end].lost - @levels[first].lost)
}

// Says whether a unit can outlast the group's overlaps. If not, they're sure to hold its event once
// it reaches them, whatever their hazards.
internal fn Hazards.can_outlast(self, group: Group) -> Bool { group.end <= @values.size }

// The odds that a unit outlasts the group's overlaps, once it has reached them.
fn Hazards.odds(self, group: Group) -> F64 {
  if @can_outlast(group) { 1.0 / @within(group.first, group.end).expm1() } else { 0.0 }
}

// How fast the log-likelihood rises with each hazard. What it earns isn't rounded until its cost is
// taken off, since a long chain of brackets would add up those errors.
internal fn Hazards.slopes(self, survey: Survey) -> List<F64> {
  earned = survey.unrounded_sums(group => F64(group.count) * @odds(group))
  List.filled_by(@values.size, at => {
    (earned[at].rounded - F64(survey.headcounts[at].watched)) + earned[at].lost
  })
}

// How sharply the log-likelihood curves as a group's hazards change.
internal fn Hazards.stiffness(self, group: Group) -> F64 {
  odds = @odds(group)
  F64(group.count) * odds * (1.0 + odds)
}

// With entries, there can be levels that no bracket holds in place. The pull on those is a whole
// number of units, so with a spring this weak, they either stay or go as far as they can.
internal const loose_stiffness = 1.0

// How much the log-likelihood rises. Like `likelihood.improvement`, it works from the changes.
internal fn Hazards.improvement(self, survey: Survey, to: Hazards) -> F64 {
  changes = Hazards(List.filled_by(@values.size, at => to.values[at] - @values[at]))
  var rise = Sum {}
  for at, change in changes.values { rise.add(-change * F64(survey.headcounts[at].watched)) }
  for group in survey.groups {
    if not @can_outlast(group) { continue }

    // Rounding in the changes could hide this.
    if not (to.within(group.first, group.end) > 0.0) { return -F64.infinity() }

    ratio = -(-changes.within(group.first, group.end)).expm1() * @odds(group)
    rise.add(F64(group.count) * ratio.log1p())
  }

  rise.value()
}
