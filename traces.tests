import random
import ./brackets { Bracket }
import ./helpers { random_fading }
import ./samples/regular { chain }
import ./solver
import ./units { Unit }

// A tolerance of 0 is out of reach, so the search's own shares come back, traces and all.
fn searched(survey: Survey) -> Shares { solver.solve(survey, 0.0, 20).fits.earliest }

fn tidied(survey: Survey, found: Shares, tolerance: F64) -> Shares {
  remove_from_one(survey, Search(survey), found, tolerance)
}

fn swept(survey: Survey, found: Shares, tolerance: F64, max_tries: Int) -> Shares {
  search = Search(survey)
  var tidying = Tidying { survey, search, tolerance, found, kept: copy found }
  tidying.sweep(max_tries)
  tidying.kept
}

fn expect_each_trace_needed(survey: Survey, shares: Shares, tolerance: F64) {
  expect is_optimal(survey, shares, tolerance)
  for trace in traces_in(shares) {
    without = Shares.of(List.filled_by(shares.size(), at => if at == trace {
      0.0
    } else {
      shares.share(at)
    }))

    expect not is_optimal(survey, without, tolerance)
  }
}

// A short and a long bracket start on each day. The true shares then come in every size, with many
// just above the limit, and emptying a smaller one pulls those down.
fn two_chains(days: Size, short: Int, long: Int) -> Survey {
  Survey(chain(days, short) + chain(days, long))
}

test "larger shares are held up so that the traces beside them can go" {
  survey = two_chains(days: 2500, short: 22, long: 1527)
  found = searched(survey)
  expect traces_in(found).count(at => found.share(at) > 1e-11) > 10
  expect traces_in(tidied(survey, found, 1e-9)).is_empty()
}

test "where they can't all go, no larger share goes and each trace that's left is needed" {
  survey = two_chains(days: 10_000, short: 13, long: 9606)
  found = searched(survey)
  kept = tidied(survey, found, 1e-9)
  expect not traces_in(kept).is_empty()
  expect_each_trace_needed(survey, kept, 1e-9)
  for at in 0..found.size() {
    expect (kept.share(at) >= 1e-10) or found.share(at) < 1e-10
    expect found.has_share(at) or not kept.has_share(at)
  }
}

test "a sweep alone leaves no trace that can simply be set to zero" (seed: u32) {
  survey = Survey(random_fading(seed))
  tolerance = each(1e-11, 1e-9)
  shares = swept(survey, searched(survey), tolerance, max_tries: 1000)
  expect_each_trace_needed(survey, shares, tolerance)
}

test "a sweep whose tries run out stops early, with shares that still pass the check" {
  survey = two_chains(days: 2500, short: 22, long: 1527)
  found = searched(survey)
  left = [0, 4, 10_000].map(max_tries => {
    shares = swept(survey, found, 1e-9, max_tries)
    expect is_optimal(survey, shares, 1e-9)
    traces_in(shares).size
  })

  expect left[0] == traces_in(found).size and left[0] > left[1] > left[2]
}

// Half of the units fail before the others enter. Of those, the second day has a true share of
// 1.25e-11. Without it, its gain is 1 + 2.5e-6 at first, and half as far from 1 after a refit.
test "with late entries, a true share goes just when the check can pass without it" {
  early = [Bracket.exactly(-2.0), Bracket.after(-1.0)].map(bracket => Unit(bracket))
  late = [1.0, 2.0].map(day => Bracket.between(0.0, day))
    + List.filled(200_000, Bracket.after(1.0))
    + List.filled(199_999, Bracket.after(2.0))

  survey = Survey.of(early + late.map(bracket => Unit(bracket, -1.0)))
  (tolerance, share) = each((1e-3, 0.0), (1.3e-6, 0.0), (1.2e-6, 1.25e-11))
  expect tidied(survey, searched(survey), tolerance).share(2).is_near(share, 0.01 * share)
}

// Each day halves the number that are left, so the last overlaps all have less than 1e-10. Some
// days also have a short bracket that many units share.
fn random_steep(seed: u32) -> Survey {
  var rng = random.new(seed), units = List<Unit>()
  for day in 0..36 {
    start = F64(day)
    count = 1 + rng.below(30)
    units.grow_by(count, Unit(Bracket.between(start + 0.5, start + 1.0), start))
    units.grow_by(count, Unit(Bracket.after(start + 1.0), start))
    if rng.chance(0.5) {
      units.push(Unit(Bracket.between(start, start + 0.25), start))
    }

    if rng.chance(0.5) {
      units.push(Unit(Bracket.between(start, start + 0.75), start))
    }
  }

  Survey.of(units)
}

test "where whole brackets are below the limit, each trace that's left is needed" (seed: u32) {
  survey = random_steep(seed)
  tolerance = each(1e-4, 0.3, 0.99)
  expect_each_trace_needed(survey, tidied(survey, searched(survey), tolerance), tolerance)
}
