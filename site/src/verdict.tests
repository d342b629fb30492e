import shading { vec2 }
import ./rules/grouping { Grouping }
import ./rules/samples { census_after }
import ./space/encounters
import ./space/flight { Flight }

test "one stone on the planet spoils a miss, and one on a moon doesn't" {
  var census = Census(5)
  census.settle(0, :on_moon)
  expect Verdict.of(census, 12, true) == :clean
  census.settle(1, :on_planet)
  expect Verdict.of(census, 12, true) == :scorched
  expect Verdict.of(census, 0, true) == :extinction
}

test "breaking up costs a star, unless it couldn't be helped" {
  var census = Census(5)
  for _ in 0..21 { census.regroup(Grouping.scattered(5)) }
  expect Verdict.of(census, 12, true) == :scattered
  expect Verdict.of(census, 12, false) == :clean
}

test "two clumps aren't one piece, and nor is a clump with one stone loose" {
  expect Verdict.of(census_after([each("aaaaabbbb", "aaaaaaaab")]), 1, true) == :scattered
}

test "pieces that fall back together are one piece, whichever name they end up with" {
  census = census_after(["aaaaaaaabbbbbb", "aaaaccccbbbbbb", "aaaaaaaaaaaaaa"])
  expect census.members(1).size == 14
  expect Verdict.of(census, 12, true) == :clean
}

test "an asteroid that comes apart as it leaves isn't in one piece" {
  var flight = Flight(encounters.all[2])
  while not flight.is_over {
    if flight.steps == 10 * 60 { flight.send_tug(flight.tracks[0].bulk.at + vec2(1, -17)) }
    if flight.steps == 23 * 60 { flight.recall_tug() }
    flight.step()
  }

  expect Verdict.of(flight.census, 12, true) == :scattered
}

test "each title goes with its number of stars" {
  expect Verdict.all.map(verdict => "{verdict.stars} {verdict.title}") == [
    "0 So much for the dinosaurs",
    "1 Singed, but still here",
    "2 A miss, in pieces",
    "3 Not a scratch",
  ]
}
