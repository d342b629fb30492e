import ./samples { census_after }

test "each stone is counted once, under its clump and its fate" {
  var stones = census_after(["zaaaaaaaaaabbbby"])
  for stone in [1, 11] { stones.settle(stone, :escaped) }
  for stone in [0, 2, 3] { stones.settle(stone, :on_moon) }
  for stone in [4, 5, 6] { stones.settle(stone, :on_planet) }
  expect missed(stones) == 5
  expect rows(stones) == [
    Row { clump: 0, escaped: 1, moon: 2, planet: 3, flying: 4 },
    Row { clump: 1, escaped: 1, flying: 3 },
    Row { clump: none, moon: 1, flying: 1 },
  ]
}

test "a clump that was swallowed has no row" {
  expect rows(census_after(["aaaaabbbb", "aaaaaaaaa"])) == [Row { clump: 0, flying: 9 }]
}

expect rows(Census(0)).is_empty()
