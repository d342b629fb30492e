import ./rules/grouping { Grouping }

test "one stone on the planet spoils a miss, and one on a moon doesn't" {
  var census = Census(5)
  census.settle(0, :on_moon)
  expect Verdict.of(census, 12, true) == :clean
  census.settle(1, :on_planet)
  expect Verdict.of(census, 12, true) == :scorched
  expect Verdict.of(census, 0, true) == :extinction
}

test "breaking up costs a star, unless it couldn't be helped" {
  var census = Census(5)
  for _ in 0..21 { census.regroup(Grouping.scattered(5)) }
  expect Verdict.of(census, 12, true) == :scattered
  expect Verdict.of(census, 12, false) == :clean
}
