// All that the likelihood needs to know about the units: which overlaps each one's bracket holds,
// and how many had entered before each overlap.

import ./brackets { Bracket }
import ./innermost
import ./sums { Sum }
import ./units { Headcount, Unit, headcounts }

// `count` brackets that each hold just the overlaps in `first..end`.
internal data Group { first: Size, end: Size, count: Size } where first < end

internal type Survey {
  internal readonly overlaps: List<Bracket>,
  internal readonly groups: List<Group>,
  internal readonly bracket_count: Size,
  // One for each overlap.
  internal readonly headcounts: List<Headcount>,
}
  claim innermost.are_in_order(@overlaps)

// Says that each bracket is counted exactly once, in a group with just the overlaps that it holds.
internal spec fn Survey.counts(self, brackets: [Bracket]) -> Bool {
  @bracket_count == brackets.size and are_groups_of(@groups, brackets, @overlaps)
}

spec fn are_groups_of(groups: [Group], brackets: [Bracket], overlaps: [Bracket]) -> Bool {
  groups.sum(group => group.count) == brackets.size
    and are_different(groups)
    and every group in groups {
      group.end <= overlaps.size
        and group.count > 0
        and group.count
          == brackets.count(bracket => holds_just(bracket, overlaps, group.first, group.end))
    }
}

spec fn holds_just(bracket: Bracket, overlaps: [Bracket], first: Int, end: Int) -> Bool {
  every at, overlap in overlaps { (first <= at < end) == bracket.covers(overlap) }
}

spec fn are_different(groups: [Group]) -> Bool {
  every i in 0..groups.size {
    every j in 0..i {
      groups[j].first != groups[i].first or groups[j].end != groups[i].end
    }
  }
}

internal fn Survey.new(brackets: [Bracket]) -> Survey {
  claim result.overlaps == innermost.find(brackets)
  claim result.counts(brackets) and not result.has_late_entries()

  overlaps = innermost.find(brackets)
  groups = groups_of(brackets, overlaps)
  counted = headcounts_without_entries(groups, overlaps.size, brackets.size)
  Survey { overlaps, groups, bracket_count: brackets.size, headcounts: counted }
}

// With no entries, a unit is watched through each overlap before its bracket.
fn headcounts_without_entries(
  groups: [Group],
  overlap_count: Size,
  bracket_count: Size,
) -> List<Headcount> {
  claim every headcount in result { headcount.entered == bracket_count }

  var watched = List.filled(overlap_count, 0)
  for group in groups {
    if group.first > 0 { watched[group.first - 1] += group.count }
  }

  for at in reverse 1..watched.size { watched[at - 1] += watched[at] }
  watched.map(count => Headcount { entered: bracket_count, watched: count })
}

internal spec fn is_overlap_of(span: Bracket, units: [Unit]) -> Bool {
  innermost.is_innermost(span, units.map(unit => unit.bracket), units.map(unit => unit.entered))
}

// Says that the overlaps, the groups and the headcounts are those of the units.
internal spec fn Survey.is_of(self, units: [Unit]) -> Bool {
  (every overlap in @overlaps { is_overlap_of(overlap, units) })
    and (every span: Bracket {
      if is_overlap_of(span, units) { @overlaps.has(span) }
    })
    and @counts(units.map(unit => unit.bracket))
    and @headcounts.size == @overlaps.size
    and every at, headcount in @headcounts { headcount.is_of(units, @overlaps[at]) }
}

internal fn Survey.of(units: [Unit]) -> Survey {
  claim result.is_of(units)

  brackets = units.map(unit => unit.bracket)
  entries = units.map(unit => unit.entered)
  overlaps = innermost.find(brackets, entries)
  prove every overlap in overlaps { is_overlap_of(overlap, units) }
  counted = headcounts(units, overlaps)
  groups = groups_of(brackets, overlaps)
  Survey { overlaps, groups, bracket_count: brackets.size, headcounts: counted }
}

// Says whether some unit entered after the first overlap. If none did, entries make no difference.
internal fn Survey.has_late_entries(self) -> Bool {
  @headcounts.first() is some(first) and first.entered < @bracket_count
}

// Says that the span is an overlap other than the last, and that no unit was watched through it.
internal spec fn is_gap(span: Bracket, units: [Unit]) -> Bool {
  is_overlap_of(span, units)
    and (any later: Bracket { is_overlap_of(later, units) and span.precedes(later) })
    and every unit in units { not unit.is_watched_through(span) }
}

internal spec fn is_first_gap(span: Bracket, units: [Unit]) -> Bool {
  is_gap(span, units)
    and every other: Bracket { not (is_gap(other, units) and other.precedes(span)) }
}

internal proof fn finds_first_gap(survey: Survey, units: [Unit]) {
  require survey.is_of(units)

  claim if survey.first_gap() is some(span) { is_first_gap(span, units) }
  claim if survey.first_gap() is none {
    every span: Bracket { not is_gap(span, units) }
  }

  prove every at, span in survey.overlaps {
    is_gap(span, units) == (at < survey.overlaps.size - 1 and survey.headcounts[at].watched == 0)
  } by {
    prove (survey.headcounts[at].watched == 0)
      == every unit in units { not unit.is_watched_through(span) }
    if at < survey.overlaps.size - 1 {
      prove is_overlap_of(survey.overlaps[at + 1], units) and span.precedes(survey.overlaps[at + 1])
    }
  }
}

// The first overlap, other than the last, that no unit was watched through.
internal fn Survey.first_gap(self) -> Bracket? {
  at = try @headcounts.find_where(headcount => headcount.watched == 0)
  if at < @overlaps.size - 1 { @overlaps[at] } else { none }
}

fn groups_of(brackets: [Bracket], overlaps: [Bracket]) -> List<Group> {
  proved require innermost.are_in_order(overlaps)

  claim are_groups_of(result, brackets, overlaps)

  runs = brackets.map(bracket => run_held_by(bracket, overlaps))
  spec unsorted = runs
  sorted = in_order(runs)
  groups = grouped(sorted)
  prove every group in groups {
    group.end <= overlaps.size
      and group.count
        == brackets.count(bracket => holds_just(bracket, overlaps, group.first, group.end))
  } by {
    runs_count_brackets(brackets, overlaps, unsorted, (group.first, group.end))
  }

  groups
}

// A run comes up once for each bracket that holds just its overlaps.
proof fn runs_count_brackets(brackets: [Bracket], overlaps: [Bracket], runs: [Run], run: Run) {
  require runs.size == brackets.size, run.0 < run.1 <= overlaps.size
  require every at, own in runs {
    own.0 < own.1 <= overlaps.size and holds_just(brackets[at], overlaps, own.0, own.1)
  }

  claim runs.count_of(run) == brackets.count(bracket => holds_just(bracket, overlaps, run.0, run.1))

  if runs.size > 0 {
    last = runs.size - 1
    own = runs[last]
    runs_count_brackets(brackets[..last], overlaps, runs[..last], run)
    if holds_just(brackets[last], overlaps, run.0, run.1) {
      prove brackets[last].covers(overlaps[own.0]) and brackets[last].covers(overlaps[own.1 - 1])
      prove brackets[last].covers(overlaps[run.0]) and brackets[last].covers(overlaps[run.1 - 1])

      // Each run holds both ends of the other, so they're the same.
      prove own == run
    }
  }
}

// The start and the end of some consecutive overlaps.
type Run = (Size, Size)

// Returns the run of overlaps that lie within the bracket.
fn run_held_by(bracket: Bracket, overlaps: [Bracket]) -> Run {
  proved require innermost.are_in_order(overlaps)

  claim holds_just(bracket, overlaps, result.0, result.1) and result.1 <= overlaps.size

  first = overlaps.partition_point(overlap => overlap.start.is_before(bracket.start))
  end = overlaps.partition_point(overlap => not bracket.end.is_before(overlap.end))
  (first, end)
}

spec fn is_rising(runs: [Run]) -> Bool {
  every i in 0..runs.size {
    every j in 0..i {
      runs[j].0 < runs[i].0 or (runs[j].0 == runs[i].0 and runs[j].1 <= runs[i].1)
    }
  }
}

// Sorting also keeps the order of the brackets from changing how any sum rounds.
fn in_order(take runs: List<Run>) -> List<Run> {
  claim is_rising(result) and is_permutation(result, old runs)

  runs.sort_by_int(run => run.1)
  runs.sort_by_int(run => run.0)
  runs
}

fn grouped(runs: [Run]) -> List<Group> {
  proved require is_rising(runs)

  claim are_different(result)
  claim result.sum(group => group.count) == runs.size
  claim every group in result {
    group.count > 0 and group.count == runs.count_of((group.first, group.end))
  }

  claim every run in runs { run.0 < run.1 }

  var groups = List<Group>()
  for at, (first, end) in runs {
    invariant groups.sum(group => group.count) == at
    invariant if at > 0 {
      groups[groups.size - 1].first == runs[at - 1].0
        and groups[groups.size - 1].end == runs[at - 1].1
    }

    invariant every i in 0..groups.size {
      every j in 0..i {
        groups[j].first < groups[i].first
          or (groups[j].first == groups[i].first and groups[j].end < groups[i].end)
      }
    }

    invariant every group in groups {
      group.count > 0 and group.count == runs[..at].count_of((group.first, group.end))
    }

    if edit groups.last() is some(group) and group.first == first and group.end == end {
      group.count += 1
    } else {
      groups.push(Group { first, end, count: 1 })
    }
  }

  groups
}

// For each overlap, adds up the parts of the groups that hold it.
internal fn Survey.sums_by_overlap(self, part_of: fn(Group) -> F64) -> List<F64> {
  claim result.size == @overlaps.size

  @unrounded_sums(part_of).map(sum => sum.value())
}

internal fn Survey.unrounded_sums(self, part_of: fn(Group) -> F64) -> List<Sum> {
  claim result.size == @overlaps.size

  var changes = List.filled(@overlaps.size + 1, Sum {})
  for group in @groups {
    part = part_of(group)
    changes[group.first].add(part)
    changes[group.end].add(-part)
  }

  var running = Sum {}
  changes.truncate(@overlaps.size)
  for edit change in changes {
    running.add(change.rounded)
    running.lost += change.lost
    change = running
  }

  changes
}
