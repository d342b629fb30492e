import shading { vec2 }
import ../rules/samples { census_after }

test "each clump and each loose stone gets a forecast from its own stones, the largest first" {
  heights: List<F32> = [-1, 1, -1, 1, -40, 38, 39, 40, 41, 42]
  stones = List.filled_by(10, id => Stone {
    id,
    at: vec2(-100, heights[id]),
    velocity: vec2(3, 0),
    radius: 0.5,
  })

  found = follow(stones, census_after(["aaaabccccc"]), [], 0)
  expect found.map(track => track.clump) == [0, 1, none]
  expect found.map(track => track.stone_count) == [5, 4, 1]
  expect found.map(track => track.bulk.at.y.round()) == [40, 0, -40]
  expect found.map(track => track.forecast.outlook) == [:misses, :hits, :misses]
}
