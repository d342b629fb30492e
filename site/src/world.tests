import ./viewport { laptop }

test "a direct hit burns the whole planet, and then the sparks die away" {
  var world = World(encounters.all[0], laptop.aspect)
  while not world.flight.is_over { world.step(laptop) }
  expect world.land.strikes == 180 and world.herd.survivors() == 0
  expect not world.wake.sparks.is_empty()
  for _ in 0..300 { world.step(laptop) }
  expect world.wake.sparks.is_empty()
}

test "a stone that lands on a moon starts no fire on the planet" {
  var world = World(encounters.all[4], laptop.aspect)
  while world.flight.census.count(:on_moon) == 0 and not world.flight.is_over { world.step(laptop) }
  expect world.flight.census.count(:on_moon) > 0 and not world.wake.sparks.is_empty()
  expect world.land.strikes == 0 and world.herd.survivors() == 12
}

test "a crack's flash keeps pace with its clump and then goes, and a refused one has none" {
  var world = World(encounters.all[0], laptop.aspect)
  world.flight.send_tug(world.flight.tracks[0].bulk.at - 15)
  world.crack()
  expect world.wake.crack_flashes.is_empty()
  for _ in 0..180 { world.step(laptop) }
  world.crack()
  for _ in 0..60 { world.step(laptop) }
  expect (world.wake.crack_flashes[0].cut.bulk.at - world.flight.tracks[0].bulk.at).length() < 0.2
  for _ in 0..60 { world.step(laptop) }
  expect world.wake.crack_flashes.is_empty()
}
