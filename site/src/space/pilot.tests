import ./encounters

// Flies a whole pass, with the autopilot taking over after this many seconds.
fn fly(encounter: Int, delay: F32) -> Flight {
  var flight = Flight(encounters.all[encounter])
  while not flight.is_over {
    if flight.time() >= delay { steer(edit flight) }
    flight.step()
  }

  flight
}

test "every asteroid is a disaster if it's left alone" {
  expect fly(each(0..encounters.all.size), 999).census.count(:on_planet) > 90
}

test "every asteroid can be made to miss, and in one piece where that's promised" {
  encounter = each(0..encounters.all.size)
  census = fly(encounter, 1).census
  expect census.count(:on_planet) == 0
  expect (census.clumps.size == 1) == encounters.all[encounter].can_stay_whole
}

test "the first encounter leaves a newcomer time to read" {
  expect fly(0, 10).census.count(:escaped) == 180
}
