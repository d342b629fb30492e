const head_on: Encounter = Encounter { ..encounters.all[0], velocity: vec2(2.5, 0.3) }

// The tug goes this far above the asteroid's center, which is about 6 below its top.
fn towed_from(height: F32) -> Flight {
  var flight = Flight(head_on)
  flight.send_tug(flight.tracks[0].bulk.at - vec2(0, height))
  flight
}

fn Flight.run_for(edit self, seconds: Int) {
  for _ in 0..seconds * steps_a_second { @step() }
}

fn Flight.finish(edit self) {
  while not @is_over { @step() }
}

fn Flight.run_dry(edit self) {
  while @tug.fuel.tank > 0 and not @is_over { @step() }
  expect @tug.fuel.tank == 0
}

fn Flight.clump_count(self) -> Int { @tracks.count(track => track.clump is not none) }

// Moves the lower edge of the asteroid, as it was at the start, up or down.
fn Flight.shift_edge(edit self, by: F32) {
  at_first = head_on.asteroid()
  for edit stone in @stones {
    if at_first[stone.id].at.y > head_on.from.y + 2 { stone.at.y += by }
  }
}

// Clump 1 is about 15 below clump 0.
fn split_in_two() -> Flight {
  var flight = Flight(head_on)
  flight.shift_edge(10)
  while flight.clump_count() == 1 { flight.step() }
  flight
}

// The tug is towing clump 1, which the next survey will find touching clump 0.
fn about_to_merge() -> Flight {
  var flight = split_in_two()
  flight.send_tug(flight.tracks[1].bulk.at + vec2(0, 20))
  flight.shift_edge(-10)
  flight
}

test "left alone, the whole asteroid lands, about when its forecast said" {
  var flight = Flight(head_on)
  forecast = copy flight.tracks[0].forecast
  expect forecast.outlook == :hits
  flight.finish()
  expect flight.census.count(:on_planet) == 180
  expect 0 < flight.time() - forecast.seconds() < 3
  expect flight.tug.fuel.tank == full_tank
}

test "a gentle tow takes it past the planet in one piece" {
  var flight = towed_from(18)
  flight.finish()
  expect flight.census.count(:escaped) == 180
  expect flight.census.clumps.size == 1
}

test "a hard pull draws it into a string of clumps, and leaves the tail on course" {
  var flight = towed_from(9)
  flight.run_for(30)
  expect flight.clump_count() >= 3
  flight.finish()
  expect flight.census.count(:on_planet) > 0
}

test "a close pass by a moon tears it apart, with no help from the tug" {
  moons: List<Moon> = [Moon { orbit: 50, phase: 2.3, radius: 4 }]
  var flight = Flight(Encounter { ..head_on, moons })
  flight.finish()
  expect flight.census.clumps.size >= 3
}

test "the tug pulls hardest on the nearest stones" {
  tug = Tug { at: vec2(-50, 0) }
  expect tug.pull_at(vec2(-58, 0)).x > 3 * tug.pull_at(vec2(-66, 0)).x > 0
}

test "whatever the player does, every stone is accounted for" (moves: [(i8, i8); 3]) {
  set_time_limit(240s)
  var flight = Flight(Encounter { ..head_on, from: vec2(-26, 8) })
  for move in moves {
    flight.send_tug(vec2(F32(move.0), F32(move.1)) / 4)
    flight.run_for(1)
    totals = flight.census.totals()
    expect flight.stones.size + totals.landed + totals.escaped == 180
    expect flight.tracks.sum(track => Int(track.stone_count)) == flight.stones.size
    expect flight.tug.at.is_finite() and flight.stones.all(stone => stone.at.is_finite())
  }
}

test "a split is declared two seconds after the survey that first sees the gap" {
  var flight = Flight(head_on)
  for edit stone in flight.stones {
    if stone.at.y > head_on.from.y { stone.at.y += 10 }
  }

  while flight.clump_count() == 1 { flight.step() }
  expect (flight.time() - 2.1).abs() < 0.001
}

test "a stone that's caught in orbit is still in flight when the pass is called off" {
  var flight = Flight(Encounter { ..head_on, moons: [] })
  flight.stones[0] = Stone { ..flight.stones[0], at: vec2(0, -28), velocity: vec2(1.58, 0) }
  flight.finish()
  expect flight.census.totals() == census.Totals { flying: 1, landed: 179, escaped: 0 }
  expect (flight.time() - 60).abs() < 0.2
}

test "a pass waits for a slow asteroid that's still on course" {
  var flight =
    Flight(Encounter { ..head_on, from: vec2(-125, 0), velocity: vec2(0.5, 0), moons: [] })
  flight.finish()
  expect flight.time() > 100 and flight.census.count(:on_planet) == 180
}

test "a whole asteroid in a safe orbit is called off at 100 seconds" {
  var flight = Flight(Encounter { ..head_on, from: vec2(0, -70), velocity: vec2(1, 0), moons: [] })
  flight.finish()
  expect flight.steps == 6000 and flight.stones.size == 180
}

test "a pass is called off at 200 seconds, even with stones on course" {
  var flight = Flight(Encounter { ..head_on, moons: [] })
  flight.steps = 195 * steps_a_second
  flight.finish()
  expect flight.steps == 12000 and flight.threat() == 180
}
