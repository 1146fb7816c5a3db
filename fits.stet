// The earliest and the latest of the fits that are equally good.
//
// The likelihood fixes how far apart the levels at the two ends of each bracket are, so the levels
// fall into sets that can only move as one. Without late entries there's just one set. With them,
// moving a set changes the log-likelihood at a steady rate, which is a whole number, since it's a
// difference between headcounts. Where that's 0, the set can slide until it meets another.

import graph
import ./hazards { Hazards }
import ./optimality { is_optimal }
import ./shares { Shares, chance_rises }
import ./survey { Survey }

internal type Fits {
  internal readonly earliest: Shares,
  internal readonly latest: Shares,
  // None without late entries, where nothing slides.
  family: Frozen<Family>?,
}
  claim @latest.is_behind(@earliest)
  claim if @family is some(family) { family.hazards.values.size + 1 == @earliest.size() }

// All the fits that are equally good, which are those that the hazards can slide to.
type Family { play: Play, hazards: Hazards }

internal fn Fits.only(shares: Shares) -> Fits {
  Fits { earliest: shares, latest: shares, family: none }
}

// Puts tidier curves in place of these two, and makes them equal wherever these are.
internal fn Fits.tidied(self, take earliest: Shares, latest: Shares) -> Fits {
  require earliest.size() == @earliest.size()

  tied = latest.tied_to(earliest, level => @agree_at(level))
  Fits { earliest, latest: tied, family: @family }
}

fn Fits.agree_at(self, level: Int) -> Bool { @earliest.levels[level] == @latest.levels[level] }

internal fn Fits.are_same(self) -> Bool { @earliest.levels == @latest.levels }

// Says that the fits have a share for each of the survey's overlaps, and only differ if it has late
// entries.
internal spec fn Fits.suits(self, survey: Survey) -> Bool {
  @earliest.size() == survey.overlaps.size and (survey.has_late_entries() or @are_same())
}

internal fn Fits.has_share(self, at: Int) -> Bool {
  @earliest.has_share(at) or @latest.has_share(at)
}

// The lowest `Shares.chance` of all the fits that are equally good.
internal fn Fits.lowest_chance(self, first: Int, end: Int) -> F64 {
  if @extremes_from(first) is some(fits) { return fits.latest.chance(first, end) }
  @latest.chance(first, end)
}

internal fn Fits.highest_chance(self, first: Int, end: Int) -> F64 {
  if @extremes_from(first) is some(fits) { return fits.earliest.chance(first, end) }
  @earliest.chance(first, end)
}

internal proof fn both_chances_rise(fits: Fits, first: Int, earlier: Int, later: Int) {
  require 0 <= first <= fits.earliest.size(), 0 <= earlier <= later <= fits.earliest.size()

  claim fits.lowest_chance(first, earlier) <= fits.lowest_chance(first, later)
  claim fits.highest_chance(first, earlier) <= fits.highest_chance(first, later)

  extremes = fits.extremes_from(first) else fits
  chance_rises(extremes.earliest, first, earlier, later)
  chance_rises(extremes.latest, first, earlier, later)
}

// The earliest and the latest fit for units that last to a level, or none if these two serve, as
// they do if the level can't slide. If it can, the highest chance may come from a fit that's late
// up to that level and early after it.
fn Fits.extremes_from(self, level: Int) -> Fits? {
  claim if result is some(fits) { fits.earliest.size() == @earliest.size() }

  if @agree_at(level) { return none }
  @family.map(family => family.play.extremes(family.hazards, level))
}

internal spec fn Fits.both_pass(self, survey: Survey, tolerance: F64) -> Bool {
  @earliest.size() == survey.overlaps.size
    and is_optimal(survey, @earliest, tolerance)
    and is_optimal(survey, @latest, tolerance)
}

internal fn Fits.are_optimal(self, survey: Survey, tolerance: F64) -> Bool {
  claim result == @both_pass(survey, tolerance)

  is_optimal(survey, @earliest, tolerance)
    and (@are_same() or is_optimal(survey, @latest, tolerance))
}

// The set that each level is in. While one set is fixed, the others slide at no cost.
internal type Play { sets: List<Size> }

// The survey can't have a gap in its watch, or a set could slide without end.
internal fn Play.new(survey: Survey, hazards: Hazards) -> Play {
  var joined = graph.UnionFind.new()
  for group in survey.groups {
    if hazards.can_outlast(group) { _ = joined.union(group.first, group.end) }
  }

  // The rate for moving some sets is also a sum of the slopes on the overlaps around them. So if
  // all the slopes that are left between sets come to less than a half, every rate is exactly 0.
  // That tells a tie from a near one, without asking which slopes are 0 but for rounding.
  slopes = hazards.slopes(survey)
  var between = List<Int>(), spent = 0.0
  for at in 0..slopes.size {
    if joined.find(at) != joined.find(at + 1) { between.push(at) }
  }

  for at in between.sorted_by(each => slopes[each].abs()) {
    spent += slopes[at].abs()
    if spent >= 0.5 { _ = joined.union(at, at + 1) }
  }

  Play { sets: joined.labels(slopes.size + 1) }
}

// A set with less room than this, up and down together, doesn't slide. That room is rounding, or
// else too little for any share in it to be kept.
const least_room = 1e-10

// The chances count a hazard below this as rounding, so that an empty overlap gives exactly 0.
const least_hazard = 1e-13

// Slides every set as far up as it goes, and then as far down, while the set of level `first` stays
// where it is. The two curves are for units that last to that level, so they start there.
internal fn Play.extremes(self, hazards: Hazards, first: Int = 0) -> Fits {
  claim result.earliest.size() == hazards.values.size + 1

  var rises = @moves(hazards, [first], upward), falls = @moves(hazards, [first], downward)
  stuck = List
    .filled_by(rises.size, level => level)
    .filter(level => 0.0 < rises[level] + falls[level] < least_room)
  if not stuck.is_empty() {
    rises = @moves(hazards, stuck + [first], upward)
    falls = @moves(hazards, stuck + [first], downward)
  }

  earliest = slid(hazards, first, rises, upward)
  latest = slid(hazards, first, falls, downward)
  tied = latest.tied_to(earliest, level => rises[level] == 0.0 and falls[level] == 0.0)
  kept = Hazards(hazards.values.map(value => if value < least_hazard { 0.0 } else { value }))
  Fits { earliest, latest: tied, family: Frozen.of(Family { play: self, hazards: kept }) }
}

// Each gives an overlap's level that's behind in that direction, and then the one that's ahead.
fn upward(at: Int) -> (Int, Int) { (at, at + 1) }
fn downward(at: Int) -> (Int, Int) { (at + 1, at) }

// Returns how far each level can slide in one direction, while the sets of some levels are fixed.
fn Play.moves(self, hazards: Hazards, fixed: [Int], ends_of: fn(Int) -> (Int, Int)) -> List<F64> {
  var overlaps_behind = List.filled(@sets.size, List<Int>())
  for at in 0..hazards.values.size {
    (behind, ahead) = ends_of(at)
    if @sets[behind] != @sets[ahead] { overlaps_behind[@sets[ahead]].push(at) }
  }

  // A set can go as far as one ahead of it does, and then empty the overlap between them. So the
  // distances are those of the shortest paths from the fixed sets, by Dijkstra's method.
  var distances = List.filled(@sets.size, F64.infinity()), waiting = Heap<(F64, Int)>()
  for level in fixed { waiting.push((0.0, @sets[level]), is_nearer) }
  while waiting.pop(is_nearer) is some((distance, set)) {
    if distances[set] <= distance { continue }
    distances[set] = distance
    for at in overlaps_behind[set] {
      waiting.push((distance + hazards.values[at], @sets[ends_of(at).0]), is_nearer)
    }
  }

  @sets.map(set => distances[set])
}

// The fit in which each level has made its move.
fn slid(hazards: Hazards, first: Int, moves: [F64], ends_of: fn(Int) -> (Int, Int)) -> Shares {
  claim result.size() == hazards.values.size + 1

  values = List.filled_by(hazards.values.size, at => {
    if at < first { return 0.0 }
    (behind, ahead) = ends_of(at)

    // This rounds as the distances did, so an overlap that's emptied gets exactly 0.
    left = (moves[ahead] + hazards.values[at]) - moves[behind]
    if moves[ahead] == moves[behind] { hazards.values[at] } else { left }
  })

  Hazards(values).shares()
}

fn is_nearer(a: (F64, Int), b: (F64, Int)) -> Bool { a.0 < b.0 }
