import shading { vec2 }
import ../rules/fuel { full_tank }
import ./encounters

// Flies a whole pass, with the autopilot taking over after this many seconds.
fn fly(encounter: Int, delay: F32) -> Flight {
  var flight = Flight(encounters.all[encounter])
  while not flight.is_over {
    if flight.time() >= delay { steer(edit flight) }
    flight.step()
  }

  flight
}

test "every asteroid is a disaster if it's left alone" {
  expect fly(each(0..encounters.all.size), 999).census.count(:on_planet) > 90
}

test "every asteroid can be made to miss, and in one piece where that's promised" {
  encounter = each(0..encounters.all.size)
  census = fly(encounter, 1).census
  expect census.count(:on_planet) == 0
  expect (census.clumps.size == 1) == encounters.all[encounter].can_stay_whole
}

test "the first encounter leaves a newcomer time to read" {
  expect fly(0, 10).census.count(:escaped) == 180
}

test "the autopilot waits for a full tank, and then goes out again" {
  var flight = Flight(encounters.all[0])
  flight.send_tug(flight.tracks[0].bulk.at + vec2(0, 11))
  while flight.tug.fuel.tank > 0 { flight.step() }
  var most_fuel = 0
  for _ in 0..5 * steps_a_second {
    steer(edit flight)
    flight.step()
    most_fuel = max(most_fuel, flight.tug.fuel.tank)
  }

  expect most_fuel == full_tank and not flight.tug.is_docked()
}

test "the autopilot ignores the choice" {
  var plain = Flight(encounters.all[4])
  while plain.tracks.count(track => track.clump is not none) < 2 { plain.step() }
  var choosy = copy plain
  choosy.choose(choosy.tracks[1].clump)
  for _ in 0..3 * steps_a_second {
    steer(edit plain)
    steer(edit choosy)
    expect choosy.order == plain.order
    plain.step()
    choosy.step()
  }

  expect choosy.chosen is not none and choosy.order?.clump == choosy.tracks[0].clump
}
