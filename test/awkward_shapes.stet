// Fits surveys whose shapes are drawn at random, and fails if one takes far longer than the same
// number of exact times does. Comparing the two keeps the machine's speed out of it.

import random
import turnbull { Bracket }

const size = 100_000
const survey_count = 24

// Work that grows as the square of the size takes over a thousand times as long.
const most_times_as_long = 250

// One of the ways in which a survey's units are inspected.
type Habit = every(F64) | about(F64) | up_to(F64) | watched | unfinished

// A width of up to `size` days. About half are under 20, since short brackets are the hard ones.
fn random_width(edit rng: random.Rng) -> F64 { F64(size).pow(rng.float().powi(2)).ceil() }

fn random_habit(edit rng: random.Rng) -> Habit {
  match rng.below(10) {
    0 => :watched
    1 => :unfinished
    2 => :about(random_width(edit rng))
    3 | 4 => :up_to(random_width(edit rng))
    else => :every(random_width(edit rng))
  }
}

fn observe(habit: Habit, day: F64, edit rng: random.Rng) -> Bracket {
  match habit {
    :every(width) => Bracket.between(day, day + width)
    :about(width) => Bracket.between(day - width * rng.float(), day + 1.0 + width * rng.float())
    :up_to(width) => Bracket.between(day, day + width.pow(rng.float()))
    :watched => Bracket.exactly(day)
    :unfinished => Bracket.after(day)
  }
}

// Each day has one bracket of each habit.
fn survey(habits: [Habit], edit rng: random.Rng) -> List<Bracket> {
  List.filled_by(size, at => observe(habits[at % habits.size], F64(at / habits.size), edit rng))
}

fn time_to_fit(observed: [Bracket]) -> Duration {
  start = Clock.monotonic()
  _ = turnbull.fit(observed)
  Clock.monotonic() - start
}

fn main() -> u8 {
  var rng = random.new(1)
  exact = survey([Habit.watched], edit rng)
  for _ in 0..survey_count {
    habits = List.filled_by(1 + rng.below(3), _ => random_habit(edit rng))
    taken = time_to_fit(survey(habits, edit rng))
    yardstick = time_to_fit(exact)
    Console.print("{habits}: {taken.ms()} ms, and {yardstick.ms()} ms for exact times")
    if taken > yardstick * most_times_as_long {
      Log.line("that took too long")
      return 1
    }
  }

  0
}
