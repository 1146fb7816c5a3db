import ./brackets { Bracket }

// With exact times, the slack of an overlap whose share is p is p * (1 - p).
test "slacks are within a factor of three" {
  counts = [1, 20, 300, 4]
  survey = Survey(
    List.filled_by(4, at => at).flat_map(at => List.filled(counts[at], Bracket.exactly(F64(at))))
  )
  shares = Shares.of(counts.map(count => F64(count)))
  for at, slack in slacks(survey, Search(survey), shares) {
    expect 1.0 / 3.0 < slack / (shares.share(at) * (1.0 - shares.share(at))) < 3.0
  }
}
