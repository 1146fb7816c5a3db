import ./helpers { Sighting, brackets_of, probes_in }
import ./late_helpers { Arrival, model_gap, model_late_overlaps, units_of }

test "brackets that hold the same overlaps are counted together" {
  survey =
    Survey([Bracket.between(0.0, 2.0), Bracket.after(0.5), Bracket.by(1.0), Bracket.exactly(5.0)])

  expect survey.groups == [
    Group { first: 0, end: 1, count: 2 },
    Group { first: 0, end: 2, count: 1 },
    Group { first: 1, end: 2, count: 1 },
  ]
}

test "an entry ends an overlap, as a closed upper end does" {
  survey = Survey.of([
    Unit(Bracket.between(0.0, 4.0)),
    Unit(Bracket.after(3.0)),
    Unit(Bracket.after(5.0), 2.0),
  ])

  expect survey.overlaps.map(span => "{span}") == ["(0, 2]", "(3, 4]", "(5, Infinity)"]
  expect survey.headcounts.map(each => (each.entered, each.watched)) == [(2, 1), (3, 1), (3, 0)]
  expect survey.has_late_entries()
}

test "entries that come before every overlap aren't late" {
  survey = Survey.of([Unit(Bracket.between(2.0, 4.0), 2.0), Unit(Bracket.after(5.0), 1.0)])
  expect not survey.has_late_entries()
}

test "the overlaps and the first gap in the watch are the plain model's" (
  first: Arrival,
  rest: List<Arrival>,
) {
  arrivals = rest + [first]
  survey = Survey.of(units_of(arrivals))
  expect survey.overlaps.map(span => probes_in(span)) == model_late_overlaps(arrivals)
  expect survey.first_gap().map(span => probes_in(span)) == model_gap(arrivals)
}

test "brackets get the headcounts of units with no entry" (first: Sighting, rest: List<Sighting>) {
  observed = brackets_of(rest + [first])
  expect Survey(observed).headcounts == Survey.of(observed.map(bracket => Unit(bracket))).headcounts
}
