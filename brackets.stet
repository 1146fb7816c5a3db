// Stretches of time with open or closed ends. They're compared exactly, with no tolerance.

// One end of a bracket.
pub type End = closed(F64) | open(F64) | unbounded

pub type BadBracket = not_a_number | empty

BadBracket is Shown {
  fn text(self) -> Text {
    match self {
      :not_a_number => "an end of the bracket isn't a number"
      :empty => "no time lies between the bracket's ends"
    }
  }
}

pub type Time = F64 where not it.is_nan()

// A place where the time line can be cut: just before a time, or just after it. All four kinds of
// end become cuts, so one ordering settles every tie between open and closed ends.
internal data Cut { time: Time, is_after: Bool }

internal fn Cut.is_before(self, other: Cut) -> Bool {
  @time < other.time or (@time == other.time and not @is_after and other.is_after)
}

// The times from one cut to a later one. An unbounded end is an open end at infinity.
pub type Bracket { internal start: Cut, internal end: Cut }
  where start.is_before(end)
    and (start.is_after or start.time != -F64.infinity())
    and (not end.is_after or end.time != F64.infinity())

Bracket is Equal

// An infinite time is taken as an unbounded end, which is how many data sets write one.
pub fn Bracket.new(lower: End, upper: End) -> Bracket fails BadBracket {
  claim if succeeds {
    every time: F64 {
      result.contains(time) == (time.is_finite() and is_within(time, lower, upper))
    }
  }

  // A bracket with no time in it is refused, and so is one with a NaN.
  claim succeeds == has_room(lower, upper)

  // A bracket is never refused if some time fits it.
  claim if fails {
    every time: F64 { not (time.is_finite() and is_within(time, lower, upper)) }
  }

  start = match lower {
    :closed(time) => cut(time, time == -F64.infinity())
    :open(time) => cut(time, true)
    :unbounded => cut(-F64.infinity(), true)
  }

  end = match upper {
    :closed(time) => cut(time, time != F64.infinity())
    :open(time) => cut(time, false)
    :unbounded => cut(F64.infinity(), false)
  }

  if not start.is_before(end) { fail BadBracket.empty }
  Bracket { start, end }
}

spec fn is_within(time: F64, lower: End, upper: End) -> Bool {
  is_late_enough = match lower {
    :closed(t) => t <= time
    :open(t) => t < time
    :unbounded => true
  }

  is_early_enough = match upper {
    :closed(t) => time <= t
    :open(t) => time < t
    :unbounded => true
  }

  is_late_enough and is_early_enough
}

// Says whether some real number fits the ends. It needn't be one that a float can hold.
spec fn has_room(lower: End, upper: End) -> Bool {
  from = match lower {
    :closed(t) | :open(t) => t
    :unbounded => -F64.infinity()
  }

  to = match upper {
    :closed(t) | :open(t) => t
    :unbounded => F64.infinity()
  }

  from < to or (from == to and from.is_finite() and lower is :closed(_) and upper is :closed(_))
}

internal fn cut(time: F64, is_after: Bool) -> Cut {
  if time.is_nan() { fail BadBracket.not_a_number }

  // Negative zero is the same time as zero, and shouldn't print differently.
  Cut { time: if time == 0.0 { 0.0 } else { time }, is_after }
}

// The event hadn't happened at one inspection, and had by a later one: (last_clear, first_found].
pub fn Bracket.between(last_clear: F64, first_found: F64) -> Bracket fails BadBracket {
  claim succeeds == (last_clear < first_found)
  claim if succeeds {
    every time: F64 {
      result.contains(time) == (time.is_finite() and last_clear < time <= first_found)
    }
  }

  Bracket(:open(last_clear), :closed(first_found))
}

// The event was seen as it happened: [time, time].
pub fn Bracket.exactly(time: F64) -> Bracket fails BadBracket {
  claim succeeds == time.is_finite()
  claim if succeeds {
    every other: F64 { result.contains(other) == (other == time) }
  }

  Bracket(:closed(time), :closed(time))
}

// An unfinished case, where the event still hadn't happened at the last inspection.
pub fn Bracket.after(last_clear: F64) -> Bracket fails BadBracket {
  claim succeeds == (last_clear < F64.infinity())
  claim if succeeds {
    every time: F64 {
      result.contains(time) == (time.is_finite() and last_clear < time)
    }
  }

  Bracket(:open(last_clear), :unbounded)
}

// The event had already happened at the first inspection.
pub fn Bracket.by(first_found: F64) -> Bracket fails BadBracket {
  claim succeeds == (first_found > -F64.infinity())
  claim if succeeds {
    every time: F64 {
      result.contains(time) == (time.is_finite() and time <= first_found)
    }
  }

  Bracket(:unbounded, :closed(first_found))
}

pub fn Bracket.lower(self) -> End { end_at(@start.time, not @start.is_after) }

pub fn Bracket.upper(self) -> End { end_at(@end.time, @end.is_after) }

fn end_at(time: F64, is_closed: Bool) -> End {
  if not time.is_finite() { :unbounded } else if is_closed { :closed(time) } else { :open(time) }
}

pub fn Bracket.contains(self, time: F64) -> Bool {
  // The ends that a caller reads describe the same times.
  claim if time.is_finite() { result == is_within(time, @lower(), @upper()) }

  if time.is_nan() { return false }
  @start.is_before(Cut { time, is_after: true }) and Cut { time, is_after: false }.is_before(@end)
}

// Says whether every time in `other` is in this bracket.
internal fn Bracket.covers(self, other: Bracket) -> Bool {
  claim if result {
    every time: F64 { @contains(time) or not other.contains(time) }
  }

  not other.start.is_before(@start) and not @end.is_before(other.end)
}

// Says whether every time in this bracket is earlier than every time in `other`.
internal fn Bracket.precedes(self, other: Bracket) -> Bool {
  claim if result {
    every time: F64 { not (@contains(time) and other.contains(time)) }
  }

  not other.start.is_before(@end)
}

// Says whether every time in the bracket is at or before `time`.
internal fn Bracket.ends_by(self, time: Time) -> Bool {
  claim result == (@end.time <= time)
  claim if result {
    every later: F64 { not (later > time and @contains(later)) }
  }

  not Cut { time, is_after: true }.is_before(@end)
}

// Says whether some time in the bracket is at or before `time`.
internal fn Bracket.starts_by(self, time: Time) -> Bool {
  claim result == (@start.time < time or (@start.time == time and not @start.is_after))
  claim if not result {
    every earlier: F64 { not (earlier <= time and @contains(earlier)) }
  }

  @start.is_before(Cut { time, is_after: true })
}

// Prints in the usual notation, as in (3, 6] or (9, Infinity).
Bracket is Shown {
  fn text(self) -> Text {
    opening = if @start.is_after { "(" } else { "[" }
    closing = if @end.is_after { "]" } else { ")" }
    "{opening}{@start.time}, {@end.time}{closing}"
  }
}
