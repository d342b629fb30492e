import shading { vec2 }

test "the planet's pull falls with the square of the distance" {
  sky = Sky([], 0)
  expect (sky.pull_at(vec2(-20, 0)) - vec2(0.175, 0)).length() < 0.001
  expect (sky.pull_at(vec2(0, 40)) - vec2(0, -0.04375)).length() < 0.001
}

test "a moon moves along its orbit, and can be hit only where it is now" {
  moons = [Moon { orbit: 40, phase: 0, radius: 4 }]
  expect Sky(moons, 0).body_touching(vec2(44, 0), 0.5)?.ground == :moon

  // A quarter of this orbit takes 47.5 seconds.
  expect Sky(moons, 47.5).body_touching(vec2(44, 0), 0.5) is none
  expect Sky(moons, 47.5).body_touching(vec2(0, 44), 0.5)?.ground == :moon
}

test "only what's far out, fast and leaving has escaped" {
  expect has_escaped(vec2(60, 0), vec2(2, 0))
  expect not has_escaped(vec2(60, 0), vec2(-2, 0))
  expect not has_escaped(vec2(60, 0), vec2(1, 0))
  expect not has_escaped(vec2(30, 0), vec2(9, 0))
  expect has_escaped(vec2(0, 160), vec2(0.1, 0))
}
