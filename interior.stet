// Finds a best fit where the rounds are slow to, by an interior-point method (Mehrotra, 1992).
//
// A round has to say which overlaps are empty, and in a regular survey it only gets a few more of
// them right each time. This keeps every hazard above zero instead. Each has a push that holds it
// up against its slope, and every hazard times its push is brought toward 0 together. That takes a
// few dozen steps whatever the survey's shape, though each costs more than a round does.

import ./elimination
import ./finish
import ./hazard_newton { Equations }
import ./hazards { Hazards }
import ./springs { Spring, dot }
import ./survey { Survey }

// A hazard and a push for each overlap but the last, or else a change in each.
data Point { hazards: List<F64>, pushes: List<F64> }

// The gap is the mean of each hazard times its push. It starts here, and is 0 at a best fit.
const first_gap = 1e-3

// The finish is first tried at this gap, and again each time that it has shrunk by `gap_per_try`.
const first_try = 1e-10
const gap_per_try = 1e-3

// No survey that's been tried has needed half of these.
const max_steps = 200

// A step needn't be exact, but its errors mustn't swamp the smallest hazards.
const energy_to_leave = 1e-5

// Roughly how long this takes. Most surveys stop moving in under half as many rounds.
internal fn cost_in_rounds(survey: Survey) -> Int {
  count = survey.overlaps.size
  is_narrow = survey.groups.all(group => {
    group.first == 0 or group.end == count or elimination.is_narrow(group.end - group.first, count)
  })

  if is_narrow { 40 } else { 100 }
}

// Like `finish.from_guess`, but it only returns none if the arithmetic gives out. `start` just has
// to give every bracket some probability.
internal fn best_fit(survey: Survey, start: Hazards, most_slope: F64) -> Hazards? {
  claim if result is some(best) { best.values.size == start.values.size }

  // With just one overlap, there's no hazard to find.
  if start.values.is_empty() { return start }

  every_overlap = List.filled_by(start.values.size, at => at)
  var point = inside(survey, start), next_try = first_try
  for _ in 0..max_steps {
    gap = point.gap()
    if not (gap > 0.0) { break }

    hazards = Hazards(copy point.hazards)
    slopes = hazards.slopes(survey)
    springs = springs_of(survey, hazards, point.pushes)
    equations = Equations(every_overlap, springs)
    straight = point.step(equations, slopes, _ => 0.0)
    if gap < next_try {
      next_try = gap * gap_per_try
      guess = List.filled_by(start.values.size, at => guessed(point, straight, at))
      if finish.from_guess(survey, Hazards(guess), most_slope) is some(best) { return best }
    }

    // The further a step straight to a gap of 0 could go, the lower the real one aims. But the gap
    // mustn't close much faster than the likelihood rises, or the hazards get stuck near zero.
    reach = point.reach(straight, 1.0)
    to_gain = dot(slopes, straight.hazards) / F64(slopes.size)
    aim = min(gap, max(gap * (1.0 - reach).powi(2), 0.01 * max(gap, to_gain)))

    // It also makes up for how the straight one would bend.
    step = point.step(equations, slopes, at => {
      aim - reach * straight.hazards[at] * straight.pushes[at]
    })

    point.move(step, point.reach(step, 0.95))
  }

  none
}

// Lifts each hazard to where a push would balance it with the first gap, if the others stood still.
fn inside(survey: Survey, start: Hazards) -> Point {
  slopes = start.slopes(survey)
  stiffnesses = survey.sums_by_overlap(group => start.stiffness(group))
  hazards = List.filled_by(slopes.size, at => {
    // It's the root of a quadratic, in whichever form keeps its digits.
    pull = stiffnesses[at] * start.values[at] + min(slopes[at], 0.0)
    root = (pull * pull + 4.0 * stiffnesses[at] * first_gap).sqrt()
    if pull > 0.0 {
      (pull + root) / (2.0 * stiffnesses[at])
    } else {
      2.0 * first_gap / (root - pull)
    }
  })

  Point { hazards, pushes: hazards.map(hazard => first_gap / hazard) }
}

// A push rises as its hazard falls, so it acts as one more spring. No level is left loose.
fn springs_of(survey: Survey, hazards: Hazards, pushes: [F64]) -> List<Spring> {
  var springs = List.filled_by(pushes.size, at => {
    Spring { low: at, high: at + 1, stiffness: pushes[at] / hazards.values[at] }
  })

  for group in survey.groups {
    if hazards.can_outlast(group) {
      springs.push(Spring {
        low: group.first,
        high: group.end,
        stiffness: hazards.stiffness(group),
      })
    }
  }

  springs
}

fn Point.gap(self) -> F64 { dot(@hazards, @pushes) / F64(@hazards.size) }

// Newton's step to where each push balances its slope, and each hazard times its push is as aimed.
fn Point.step(self, equations: Equations, slopes: [F64], aim_at: fn(Int) -> F64) -> Point {
  aimed = List.filled_by(slopes.size, at => aim_at(at) / @hazards[at])
  pulls = List.filled_by(slopes.size, at => slopes[at] + aimed[at])
  hazards = equations.changes(pulls, energy_to_leave)
  pushes =
    List.filled_by(slopes.size, at => aimed[at] - @pushes[at] * (1.0 + hazards[at] / @hazards[at]))
  Point { hazards, pushes }
}

// The part of a step that uses up no more than the part `most` of any hazard or push.
fn Point.reach(self, step: Point, most: F64) -> F64 {
  var part = 1.0
  for at in 0..@hazards.size {
    used_up = max(-step.hazards[at] / @hazards[at], -step.pushes[at] / @pushes[at])
    if part * used_up > most { part = most / used_up }
  }

  part
}

fn Point.move(edit self, step: Point, part: F64) {
  for at in 0..@hazards.size {
    @hazards[at] += part * step.hazards[at]
    @pushes[at] += part * step.pushes[at]
  }
}

// Near the end, a straight step takes all of a hazard that should be 0, or half if it's only just
// so, and leaves the others much as they are. That tells them apart whatever their sizes.
fn guessed(point: Point, straight: Point, at: Int) -> F64 {
  stepped = point.hazards[at] + straight.hazards[at]
  if stepped > 0.75 * point.hazards[at] { stepped } else { 0.0 }
}
