import shading { vec2 }

fn from_the_left(y: F32, radius: F32 = 1, moons: [Moon] = []) -> Forecast {
  Almanac(moons, 0).forecast(Bulk { at: vec2(-100, y), velocity: vec2(3, 0), radius })
}

test "a head-on path ends at the planet's surface" {
  forecast = from_the_left(0)
  expect forecast.outlook == :hits
  expect forecast.path.last() is some(end) and (end - vec2(-14.5, 0)).length() < 0.6
  expect 24 < forecast.seconds() < 27
}

test "the same path is a miss for a small clump and a graze for a large one" {
  expect from_the_left(25, radius: 1).outlook == :misses
  expect from_the_left(25, radius: 7).outlook == :grazes
}

test "exactly the margin is enough" {
  // With no strides, a path is only its start, which is half a unit clear of the planet.
  bulk = Bulk { at: vec2(-20, 0), velocity: vec2(0, 0), radius: 4.5 }
  expect Almanac { skies: [] }.forecast(bulk, margin: 0.5).outlook == :orbits
  expect Almanac { skies: [] }.forecast(Bulk { ..bulk, radius: 4.501 }, margin: 0.5).outlook
    == :grazes
}

test "it allows for where a moon will have got to" {
  // This moon reaches the x axis after about 18 seconds, as the stones arrive.
  crossing = from_the_left(0, moons: [Moon { orbit: 40, phase: 2.56, radius: 4 }])
  expect crossing.outlook == :hits_moon and crossing.meets_tide

  gone_by = from_the_left(0, moons: [Moon { orbit: 40, phase: 3.3, radius: 3 }])
  expect gone_by.outlook == :hits and not gone_by.meets_tide
}

test "a circular orbit stays circular" {
  forecast = Almanac([], 0).forecast(Bulk { at: vec2(28, 0), velocity: vec2(0, 1.58), radius: 1 })
  expect forecast.outlook == :orbits and forecast.seconds() == 90
  expect forecast.path.all(point => (point.length() - 28).abs() < 0.2)
}
