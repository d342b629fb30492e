test "a direct hit burns the whole planet, and then the sparks die away" {
  var world = World(encounters.all[0])
  while not world.flight.is_over { world.step() }
  expect world.land.strikes == 180 and world.herd.survivors() == 0
  expect not world.wake.sparks.is_empty()
  for _ in 0..300 { world.step() }
  expect world.wake.sparks.is_empty()
}
