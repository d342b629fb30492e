import ../space/encounters
import ./land { Land }

test "they run away from the danger, by the short way round" {
  var herd = Herd()
  danger: F32 = each(0.0, 3.0, -9.0)
  for step in 0..900 { herd.step(:fleeing(danger), F32(step) / 60, 1.0 / 60.0) }
  walkers = herd.dinosaurs.filter(dinosaur => dinosaur.is_walking())
  expect walkers.all(walker => arc(danger, walker.longitude).abs() > 1.5)
}

test "one stone kills only what it lands on, and the whole asteroid kills everything" {
  var herd = Herd(), land = Land()
  target = herd.dinosaurs[0].longitude
  herd.burn(target, land.strike(target))
  expect herd.survivors() == 11
  expect 2 <= land.plots.count(plot => plot.char > 0) <= 4
  for _ in 1..180 { herd.burn(target, land.strike(target)) }
  expect herd.survivors() == 0
}

test "they're calm while the asteroid is far off, and flee when it's near" {
  var flight = Flight(encounters.all[0])
  expect Mood.of(flight) == :calm
  for _ in 0..25 * 60 { flight.step() }
  expect Mood.of(flight) is :fleeing(from)
    and (land.zenith(from, flight.time()) - vec2(-0.83, -0.55)).length() < 0.05
}

test "they cheer a miss, and not a hit" {
  var flight = Flight(encounters.all[0])
  is_towed = each(true, false)
  if is_towed { flight.send_tug(flight.tracks[0].bulk.at - vec2(0, 19)) }
  while not flight.is_over { flight.step() }
  expect (Mood.of(flight) == :cheering) == is_towed
}
