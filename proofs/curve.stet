// Why each stretch of the curve gives the same answer as a query at any time within it.

part of turnbull

// Says that each overlap before `end` is over by the first time after the cut, or has no share.
spec fn Estimate.is_flat_from(self, cut: Cut, end: Int) -> Bool {
  every at, span in @survey.overlaps {
    if at < end and cut.time < span.end.time {
      @fits.earliest.levels[at] == @fits.earliest.levels[end]
        and @fits.latest.levels[at] == @fits.latest.levels[end]
    }
  }
}

spec fn Estimate.agrees_with(self, stretch: Stretch) -> Bool {
  every time: Time {
    if stretch.span.contains(time) { @answers(time, stretch.cumulative) }
  }
}

spec fn Estimate.agrees_between(self, start: Cut, end: Cut, bounds: Bounds) -> Bool {
  every time: Time {
    if start.is_before(Cut { time, is_after: true })
        and Cut { time, is_after: false }.is_before(end) {
      @answers(time, bounds)
    }
  }
}

spec fn Estimate.answers(self, time: Time, bounds: Bounds) -> Bool {
  spans = @survey.overlaps
  identical(bounds.lower, @fits.latest.within(0, spans.count(span => span.ends_by(time))))
    and identical(bounds.upper, @fits.earliest.within(0, spans.count(span => span.starts_by(time))))
}

// The overlaps that are over at a time come first, and so do those that have begun.
proof fn counts_are_positions(spans: [Bracket], time: Time) {
  require innermost.are_in_order(spans)

  claim every at, span in spans {
    span.ends_by(time) == (at < spans.count(each => each.ends_by(time)))
  }

  claim every at, span in spans {
    span.starts_by(time) == (at < spans.count(each => each.starts_by(time)))
  }

  if spans.size > 0 { counts_are_positions(spans[..spans.size - 1], time) }
}

proof fn is_certain_before(estimate: Estimate, start: Cut, at: Int) {
  spec spans = estimate.survey.overlaps

  require 0 <= at <= spans.size, estimate.is_flat_from(start, at)

  claim every time: Time {
    if start.time <= time and (at == spans.size or not spans[at].starts_by(time)) {
      estimate.answers(time, estimate.bounds(at, at))
    }
  } by {
    counts_are_positions(spans, time)

    // Any overlap before `at` that isn't over yet is empty, so counting it changes nothing.
    ended = spans.count(span => span.ends_by(time))
    prove estimate.fits.latest.levels[ended] == estimate.fits.latest.levels[at]
  }
}

proof fn is_open_inside(estimate: Estimate, at: Int) {
  spec spans = estimate.survey.overlaps

  require 0 <= at < spans.size

  claim every time: Time {
    if spans[at].starts_by(time) and not spans[at].ends_by(time) {
      estimate.answers(time, estimate.bounds(at, at + 1))
    }
  } by {
    counts_are_positions(spans, time)
    prove if at > 0 { spans[at - 1].ends_by(time) }
    prove if at + 1 < spans.size { not spans[at + 1].starts_by(time) }
  }
}

// Bounds like this are the same to the last bit if they're equal.
spec fn Bounds.has_plain_zeros(self) -> Bool {
  not identical(@lower, -0.0) and not identical(@upper, -0.0)
}
