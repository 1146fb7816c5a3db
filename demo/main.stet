// When do these seals start to leak? Times are months in service, and no seal leaked when new.

import turnbull { Bounds, Bracket, Estimate }

fn inspections() -> List<Bracket> {
  [
    Bracket.between(0.0, 4.0),
    Bracket.between(3.0, 6.0),  // Intact in March, and leaking in June.
    Bracket.between(3.0, 6.0),
    Bracket.between(2.0, 9.0),
    Bracket.between(6.0, 9.0),
    Bracket.between(5.0, 12.0),
    Bracket.between(9.0, 15.0),
    Bracket.between(12.0, 18.0),
    Bracket.exactly(11.0),  // This one burst while someone was watching.
    Bracket(:closed(14.0), :open(17.0)),
    Bracket.after(8.0),  // These were still intact when they were last seen.
    Bracket.after(18.0),
  ]
}

fn percent(probability: F64) -> Text { "{(100.0 * probability).to_fixed(1)}%" }

fn describe(bounds: Bounds) -> Text {
  if bounds.lower == bounds.upper { return percent(bounds.lower) }
  "{percent(bounds.lower)} to {percent(bounds.upper)}"
}

const bar_width = 40

fn bar(bounds: Bounds) -> Text {
  sure = (bounds.lower * F64(bar_width)).round().to_int_clamped(0, bar_width)
  possible = (bounds.upper * F64(bar_width)).round().to_int_clamped(0, bar_width)
  ("#".repeat(sure) + "?".repeat(possible - sure)).pad_end(bar_width)
}

fn print_overlaps(estimate: Estimate) {
  Console.print("Innermost overlap  Probability   Gain  Check")
  for overlap in estimate.overlaps() {
    span = "{overlap.span}".pad_end(19)
    share = percent(overlap.probability).pad_start(11)
    verdict = if overlap.passes_check { "passes" } else { "fails" }
    Console.print("{span}{share}  {overlap.gain.to_fixed(3)}  {verdict}")
  }
}

fn print_curve(estimate: Estimate) {
  Console.print("Months             Leaking by then (? is where the data can't say)")
  for stretch in estimate.curve() {
    span = "{stretch.span}".pad_end(19)
    Console.print("{span}|{bar(stretch.cumulative)}| {describe(stretch.cumulative)}")
  }
}

fn main() {
  estimate = turnbull.fit(inspections())
  print_overlaps(estimate)
  Console.print("")
  print_curve(estimate)
  Console.print("")
  for rank in [25.0, 50.0, 75.0, 95.0] {
    Console.print("{rank}% are leaking by some month in {estimate.percentile(rank)}")
  }
}
