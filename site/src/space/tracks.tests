import shading { vec2 }
import ../rules/samples { census_after }

test "each clump and each loose stone gets a forecast from its own stones, the largest first" {
  heights: List<F32> = [-1, 1, -1, 1, -40, 38, 39, 40, 41, 42]
  stones = List.filled_by(10, id => Stone {
    id,
    at: vec2(-100, heights[id]),
    velocity: vec2(3, 0),
    radius: 0.5,
  })

  found = follow(stones, census_after(["aaaabccccc"]), [], 0)
  expect found.map(track => track.clump) == [0, 1, none]
  expect found.map(track => track.stone_count) == [5, 4, 1]
  expect found.map(track => track.bulk.at.y.round()) == [40, 0, -40]
  expect found.map(track => track.forecast.outlook) == [:misses, :hits, :misses]
}

test "only a clump needs half a unit to spare, however few its stones" {
  var narrow_misses = 0
  for k in 0..100 {
    at = vec2(-100, 20 + F32(k) * 0.03)
    stones = [Stone { id: 0, at, velocity: vec2(3, 0), radius: 0.5 }]
    for clump in [some(ClumpId(0)), none] {
      forecast = Track(clump, stones, Almanac([], 0)).forecast
      margin: F32 = if clump is none { 0 } else { 0.5 }
      if forecast.outlook == :hits { continue }
      expect forecast.outlook == if forecast.clearance < margin { :grazes } else { :misses }
      if 0 <= forecast.clearance < 0.5 { narrow_misses += 1 }
    }
  }

  expect narrow_misses > 20
}
