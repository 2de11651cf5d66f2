import ./coalition { coalitions }

test "counting all the coalitions at once agrees with counting each" (
  possible: List<Weights>,
  threshold: u8,
) {
  expect passing_counts(possible, threshold)
    == coalitions.map(group => odds_of(possible, threshold, group).passing)
}
