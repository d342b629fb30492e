import ../rules/fuel { full_tank, in_tanks }

const head_on: Encounter = Encounter { ..encounters.all[0], velocity: vec2(2.5, 0.3) }

// The tug goes this far above the asteroid's center, which is about 6 below its top.
fn towed_from(height: F32) -> Flight {
  var flight = Flight(head_on)
  flight.send_tug(flight.tracks[0].bulk.at - vec2(0, height))
  flight
}

fn Flight.run_for(edit self, seconds: Int) {
  for _ in 0..seconds * steps_a_second { @step() }
}

fn Flight.finish(edit self) {
  while not @is_over { @step() }
}

fn Flight.run_dry(edit self) {
  while @tug.fuel.tank > 0 and not @is_over { @step() }
  expect @tug.fuel.tank == 0
}

fn Flight.clump_count(self) -> Int { @tracks.count(track => track.clump is not none) }

test "left alone, the whole asteroid lands, about when its forecast said" {
  var flight = Flight(head_on)
  forecast = copy flight.tracks[0].forecast
  expect forecast.outlook == :hits
  flight.finish()
  expect flight.census.count(:on_planet) == 180
  expect 0 < flight.time() - forecast.seconds() < 3
  expect flight.tug.fuel.tank == full_tank
}

test "a gentle tow takes it past the planet in one piece" {
  var flight = towed_from(18)
  flight.finish()
  expect flight.census.count(:escaped) == 180
  expect flight.census.clumps.size == 1
}

test "a hard pull draws it into a string of clumps, and leaves the tail on course" {
  var flight = towed_from(9)
  flight.run_for(30)
  expect flight.clump_count() >= 3
  flight.finish()
  expect flight.census.count(:on_planet) > 0
}

test "a close pass by a moon tears it apart, with no help from the tug" {
  moons: List<Moon> = [Moon { orbit: 50, phase: 2.3, radius: 4 }]
  var flight = Flight(Encounter { ..head_on, moons })
  flight.finish()
  expect flight.census.clumps.size >= 3
}

test "the tug goes where it's sent, and then keeps pace with the asteroid" {
  var flight = towed_from(20)
  flight.run_for(10)
  expect (flight.tug.at - flight.tracks[0].bulk.at - vec2(0, -20)).length() < 0.5
}

test "the tug pulls hardest on the nearest stones" {
  tug = Tug { at: vec2(-50, 0) }
  expect tug.pull_at(vec2(-58, 0)).x > 3 * tug.pull_at(vec2(-66, 0)).x > 0
}

test "the tug goes home when it's recalled, or its fuel is gone" {
  var recalled = towed_from(18), drained = towed_from(9)
  recalled.run_for(5)
  recalled.recall_tug()
  recalled.run_for(5)
  expect recalled.tug.is_docked() and 0.1 < in_tanks(recalled.tug.fuel.burned) < 0.3

  drained.run_dry()
  drained.send_tug(vec2(-60, 0))
  drained.run_for(3)
  expect drained.tug.is_docked() and drained.tug.fuel.burned == full_tank
}

test "strain passes 1 under a hard pull, and not under a gentle one" {
  var hard = towed_from(13), gentle = towed_from(18)
  hard.run_for(4)
  gentle.run_for(4)
  expect hard.stones.any(stone => hard.strain_on(stone) > 1)
  expect gentle.stones.all(stone => gentle.strain_on(stone) < 1)
}

test "the tug can still be placed when no clump is left" {
  var flight = Flight(head_on)
  flight.tracks.clear()
  flight.send_tug(vec2(-30, 40))
  expect (flight.tug_goal().0 - vec2(-30, 40)).length() < 0.001
}

test "whatever the player does, every stone is accounted for" (moves: [(i8, i8); 3]) {
  set_time_limit(240s)
  var flight = Flight(Encounter { ..head_on, from: vec2(-26, 8) })
  for move in moves {
    flight.send_tug(vec2(F32(move.0), F32(move.1)) / 4)
    flight.run_for(1)
    tally = flight.census.tally()
    expect flight.stones.size + tally.landed + tally.escaped == 180
    expect flight.tracks.sum(track => Int(track.stone_count)) == flight.stones.size
    expect flight.tug.at.is_finite() and flight.stones.all(stone => stone.at.is_finite())
  }
}

test "a split is declared two seconds after the survey that first sees the gap" {
  var flight = Flight(head_on)
  for edit stone in flight.stones {
    if stone.at.y > head_on.from.y { stone.at.y += 10 }
  }

  while flight.clump_count() == 1 { flight.step() }
  expect (flight.time() - 2.1).abs() < 0.001
}

test "a stone that's caught in orbit is still in flight when the pass is called off" {
  var flight = Flight(Encounter { ..head_on, moons: [] })
  flight.stones[0] = Stone { ..flight.stones[0], at: vec2(0, -28), velocity: vec2(1.58, 0) }
  flight.finish()
  expect flight.census.tally() == census.Tally { flying: 1, landed: 179, escaped: 0 }
  expect (flight.time() - 60).abs() < 0.2
}

test "a pass waits for a slow asteroid that's still on course" {
  var flight =
    Flight(Encounter { ..head_on, from: vec2(-125, 0), velocity: vec2(0.5, 0), moons: [] })
  flight.finish()
  expect flight.time() > 100 and flight.census.count(:on_planet) == 180
}

test "a whole asteroid in a safe orbit is called off at 100 seconds" {
  var flight = Flight(Encounter { ..head_on, from: vec2(0, -70), velocity: vec2(1, 0), moons: [] })
  flight.finish()
  expect flight.steps == 6000 and flight.stones.size == 180
}

test "a pass is called off at 200 seconds, even with stones on course" {
  var flight = Flight(Encounter { ..head_on, moons: [] })
  flight.steps = 195 * steps_a_second
  flight.finish()
  expect flight.steps == 12000 and flight.threat() == 180
}

// Moves the lower edge of the asteroid, as it was at the start, up or down.
fn Flight.shift_edge(edit self, by: F32) {
  at_first = head_on.asteroid()
  for edit stone in @stones {
    if at_first[stone.id].at.y > head_on.from.y + 2 { stone.at.y += by }
  }
}

// The tug is towing clump 1, which the next survey will find touching clump 0.
fn about_to_merge() -> Flight {
  var flight = split_in_two()
  flight.send_tug(flight.tracks[1].bulk.at + vec2(0, 20))
  flight.shift_edge(-10)
  flight
}

test "the tug stays with the clump that swallows the one it's towing" {
  var flight = about_to_merge()
  station = copy flight.station else panic("the tug was sent")
  expect station.clump == 1
  for _ in 0..6 { flight.step() }
  expect flight.census.clumps[1].joined == 0
  expect flight.station == Station { ..station, clump: 0 }
}

test "the tug goes home if its clump is swallowed by one that escapes at once" {
  var flight = about_to_merge()
  for edit stone in flight.stones { stone.at.x += 200 }
  for _ in 0..6 { flight.step() }
  expect flight.census.clumps[1].joined == 0 and flight.track_of(0) is none
  expect flight.station is none
}

test "the tug goes home when its clump escapes, though another is left" {
  var flight = about_to_merge()
  flight.shift_edge(200)
  for _ in 0..6 { flight.step() }
  expect flight.clump_count() == 1 and flight.station is none
}

// ## Refuelling

test "the dock gives half a tank a second, and a tug with no order then stays home" {
  var flight = towed_from(9)
  flight.run_dry()
  while not flight.tug.is_docked() {
    expect flight.tug.fuel.tank == 0 and flight.station is none
    flight.step()
  }

  // The step that brought it home was the first of the 120.
  for _ in 1..60 { flight.step() }
  expect in_tanks(flight.tug.fuel.tank) == 0.5 and flight.tug.fuel.is_refilling
  flight.run_for(1)
  expect flight.tug.fuel.tank == full_tank and not flight.tug.fuel.is_refilling
  flight.run_for(3)
  expect flight.tug.is_docked() and flight.tug.fuel.store == full_tank
}

test "a tug that still has fuel turns back at once, or leaves the dock part full" {
  var flight = towed_from(18)
  flight.run_for(10)
  flight.recall_tug()
  is_home = each(false, true)
  for _ in 0..30 { flight.step() }
  while is_home and not flight.tug.is_docked() { flight.step() }
  store = copy flight.tug.fuel.store
  expect (store < 2 * full_tank) == is_home
  flight.send_tug(flight.tracks[0].bulk.at - vec2(0, 18))
  flight.run_for(3)
  expect (flight.tug.at - flight.tracks[0].bulk.at - vec2(0, -18)).length() < 1
  expect flight.tug.fuel.store == store
}

test "a tug that's carried through its dock takes no fuel, and one that's parked there does" {
  var passing = towed_from(18), was_docked = false
  passing.run_for(10)
  passing.send_tug(dock - passing.tracks[0].bulk.velocity * 3)
  for _ in 0..5 * 60 {
    passing.step()
    was_docked = was_docked or passing.tug.is_docked()
  }

  expect was_docked and passing.tug.fuel.store == 2 * full_tank

  var parked = passing
  parked.order_tug(Station { clump: none, bearing: north, gap: dock.length() })
  parked.run_for(3)
  expect parked.tug.fuel.tank == full_tank
}

test "the end of the pass stops the fuel, and a kept order lapses" {
  var flight = towed_from(9)
  flight.run_dry()
  flight.send_tug(vec2(-60, 0))
  while flight.tug.fuel.tank == 0 { flight.step() }
  flight.steps = 200 * steps_a_second
  flight.finish()
  fuel = copy flight.tug.fuel
  flight.run_for(3)
  expect flight.tug.fuel == fuel and fuel.is_refilling and flight.station is none
}

test "the last order is kept until the tank is full, and is measured from where its clump then is" {
  var flight = towed_from(18)
  flight.run_for(3)
  flight.tug.fuel.burn(flight.tug.fuel.tank - 1)
  flight.run_dry()
  flight.send_tug(flight.tracks[0].bulk.at + vec2(-20, 0))
  flight.send_tug(flight.tracks[0].bulk.at + vec2(0, 20))
  flight.run_for(2)
  while flight.tug.fuel.tank < full_tank {
    expect flight.tug.is_docked()
    flight.step()
  }

  flight.run_for(3)
  expect (flight.tug.at - flight.tracks[0].bulk.at - vec2(0, 20)).length() < 0.5
}

test "a kept order follows a merge, and lapses when its clump escapes" {
  var flight = about_to_merge()
  flight.tug.fuel.burn(full_tank)
  escapes = each(false, true)
  if escapes { flight.shift_edge(200) }
  for _ in 0..6 { flight.step() }
  expect flight.tug.fuel.is_refilling and flight.tug.is_docked()
  expect flight.station?.clump == if escapes { none } else { some(ClumpId(0)) }
}

test "a tug leaves with the last of the store, and once that's burned it takes no order" {
  var flight = Flight(head_on)
  for _ in 0..3 {
    flight.tug.fuel.burn(full_tank * 6 / 10)
    flight.run_for(2)
  }

  flight.tug.fuel.burn(full_tank)
  flight.send_tug(flight.tracks[0].bulk.at - vec2(0, 9))
  while flight.tug.is_docked() { flight.step() }
  expect flight.tug.fuel.store == 0 and 0.19 < in_tanks(flight.tug.fuel.tank) <= 0.2
  flight.run_dry()
  flight.send_tug(vec2(-60, 0))
  expect flight.station is none
  flight.run_for(3)
  expect flight.tug.is_docked() and flight.tug.fuel.burned == 3 * full_tank
}

// ## Choosing

// Clump 1 is about 15 below clump 0.
fn split_in_two() -> Flight {
  var flight = Flight(head_on)
  flight.shift_edge(10)
  while flight.clump_count() == 1 { flight.step() }
  flight
}

test "a press puts the tug where it was, beside the chosen clump however near another is" {
  var flight = split_in_two()
  place = flight.tracks[0].bulk.at - vec2(0, 15)
  for (chosen, towed) in [(some(ClumpId(1)), 1), (none, 0)] {
    flight.choose(chosen)
    flight.send_tug(place)
    expect flight.station?.clump == towed and (flight.tug_goal().0 - place).length() < 0.001
  }
}

test "an arrow goes to a safe distance from the chosen clump, unless the tug is on it already" {
  var flight = split_in_two()
  if each(false, true) { flight.send_tug(flight.tracks[0].bulk.at - vec2(0, 15)) }
  flight.choose(1)
  small = copy flight.tracks[1].bulk
  for distance in [F32(11), 12] {
    flight.send_tug(flight.place_toward(north) else panic("there are stones"))
    expect flight.station?.clump == 1
    expect (flight.tug_goal().0 - small.at - north * (small.radius + distance)).length() < 0.001
  }
}

test "the choice stays with the name in a split" {
  var flight = Flight(head_on)
  flight.choose(0)
  flight.shift_edge(10)
  while flight.clump_count() == 1 { flight.step() }
  expect flight.chosen == 0
}

test "the choice passes to the clump that swallows it, and a gone clump can't be chosen" {
  var flight = about_to_merge()
  flight.choose(1)
  for _ in 0..6 { flight.step() }
  expect flight.chosen == 0
  flight.choose(1)
  expect flight.chosen is none
}

test "the choice is cleared when its clump escapes, alone or inside another" {
  var flight = about_to_merge()
  flight.choose(1)
  if each(false, true) {
    flight.shift_edge(200)
  } else {
    for edit stone in flight.stones { stone.at.x += 200 }
  }

  for _ in 0..6 { flight.step() }
  expect flight.chosen is none
}

test "the choice is cleared when its clump lands" {
  var flight = Flight(Encounter { ..head_on, from: vec2(-26, 0) })
  flight.choose(0)
  flight.finish()
  expect flight.census.count(:on_planet) == 180 and flight.chosen is none
}

// ## Cracking

// The tug is on this clump, and has just reached a place this far from its center.
fn Flight.put_tug(edit self, clump: ClumpId, offset: Vec2) {
  @order_tug(Station { clump, bearing: north, gap: safe_gap })
  @tug.at = Bulk.of(@stones_in(clump)).at + offset
}

fn ready_to_crack() -> Flight {
  var flight = Flight(head_on)
  flight.put_tug(0, vec2(0, -18))
  flight
}

fn expect_refusal(flight: Flight) {
  var tried = copy flight
  expect tried.crack() is none and tried == flight
}

test "a crack parts the two sides at 2 units a second, and pushes nothing else" (
  offset: (i8, i8),
  cracks_the_smaller: Bool,
) {
  set_time_limit(240s)

  // The small clump is lopsided, so that its sides differ in weight. One stone is loose.
  var before = Flight(head_on)
  before.shift_edge(10)
  before.stones[0].at.x -= 20
  while before.clump_count() == 1 { before.step() }
  expect before.census.entries[0].is_loose

  clump = ClumpId(Int(cracks_the_smaller))
  way = vec2(F32(offset.0), F32(offset.1)) / 7
  before.put_tug(clump, way)
  var after = copy before
  expect after.crack() is not none

  (toward, bulk) = (way.normalize() else north, Bulk.of(before.stones_in(clump)))
  var near = List<Vec2>(), far = List<Vec2>()
  for i, stone in before.stones {
    expect after.stones[i] == Stone { ..stone, velocity: after.stones[i].velocity }
    push = after.stones[i].velocity - stone.velocity
    depth = (stone.at - bulk.at).dot(toward)
    if before.census.entries[stone.id].clump() != clump {
      expect push == Vec2.zero()
    } else if depth > 0.001 {
      near.push(push)
    } else if depth < -0.001 {
      far.push(push)
    }
  }

  expect near.all(push => (push - far[0] - toward * 2).length() < 0.0001)
  expect far.all(push => (near[0] - push - toward * 2).length() < 0.0001)
  expect (Bulk.of(after.stones_in(clump)).velocity - bulk.velocity).length() < 0.0001
}

test "a straggler that's alone on its side takes nearly all of the push" {
  var flight = Flight(head_on)
  flight.stones[0].at.y -= 2000
  flight.put_tug(0, vec2(0, -18))
  before = copy flight.stones
  flight.crack()
  expect (flight.stones[0].velocity.y - before[0].velocity.y + 2 * 179.0 / 180).abs() < 0.0001
  expect (flight.stones[1].velocity.y - before[1].velocity.y - 2.0 / 180).abs() < 0.0001
}

test "a clump's last stone isn't pushed, and once it has landed there's nothing to crack" {
  var flight = Flight(head_on)
  for id in 1..180 { flight.census.settle(id, :on_planet) }
  drop_settled(edit flight.stones, flight.census)
  flight.put_tug(0, vec2(0, -18))
  var cracked = copy flight
  expect cracked.crack() is not none and cracked.stones == flight.stones

  flight.census.settle(0, :on_planet)
  drop_settled(edit flight.stones, flight.census)
  expect_refusal(flight)
}

test "the piece is named after the usual wait, and can be chosen, towed and cracked in its turn" {
  var flight = ready_to_crack()
  flight.crack()
  expect flight.tug.fuel.burned == full_tank / 2 and flight.station is none
  flight.run_for(2)
  expect flight.clump_count() == 1
  flight.run_for(3)
  expect flight.clump_count() == 2 and flight.census.clumps[1].parent == 0

  flight.choose(1)
  flight.send_tug(flight.place_toward(vec2(-1, 0)) else panic("there are stones"))
  flight.run_for(3)
  expect flight.crack()?.clump == 1
  flight.run_for(5)
  expect flight.clump_count() == 3 and flight.census.clumps[2].parent == 1 and flight.chosen == 1
}

test "a second crack starts the wait for the pieces to settle afresh" {
  var flight = ready_to_crack()
  flight.crack()
  flight.run_for(2)
  flight.tug = Tug {}
  flight.put_tug(0, vec2(0, -18))
  expect flight.crack() is not none
  flight.run_for(3)
  expect flight.is_settling()
  flight.step()
  expect not flight.is_settling()
}

test "a crack reaches 30 units, and no farther" {
  var flight = Flight(head_on)
  flight.put_tug(0, vec2(18.01, 24.01))
  expect_refusal(flight)
  flight.put_tug(0, vec2(17.99, 23.99))
  expect flight.crack() is not none
}

test "exactly half a tank is enough for a crack, and the tug has then run dry" {
  var flight = ready_to_crack()
  flight.tug.fuel.burn(full_tank / 2)
  var short = copy flight
  short.tug.fuel.burn(1)
  expect_refusal(short)
  flight.crack()
  expect flight.tug.fuel.tank == 0 and flight.tug.fuel.is_refilling and flight.station is none
}

test "a kept order isn't enough for a crack, even with the clump beside the dock" {
  var flight = Flight(Encounter { ..head_on, from: dock - vec2(20, 10) })
  flight.tug.fuel.burn(full_tank)
  flight.send_tug(dock - vec2(20, 30))
  for _ in 0..90 { flight.step() }
  expect in_tanks(flight.tug.fuel.tank) == 0.75 and flight.station?.clump == 0
  expect (flight.tug.at - flight.tracks[0].bulk.at).length() < 25
  expect_refusal(flight)
}

test "a tug that has let go, is on no clump, or whose pass has just ended, can't crack" {
  var recalled = ready_to_crack(), adrift = ready_to_crack(), late = ready_to_crack()
  recalled.recall_tug()
  expect_refusal(recalled)
  adrift.order_tug(Station { clump: none, bearing: north, gap: 40 })
  expect_refusal(adrift)
  late.steps = 200 * steps_a_second
  late.finish()
  expect late.station is not none
  expect_refusal(late)
}

test "cracks among landing stones keep the heap's momentum, and lose no stone" (
  moves: [(i8, i8, u8); 2],
) {
  set_time_limit(240s)
  var flight = Flight(Encounter { ..head_on, from: vec2(-21, 4) })
  for move in moves {
    flight.send_tug(vec2(F32(move.0), F32(move.1)) / 4)
    for _ in 0..move.2 / 3 { flight.step() }
    if flight.stones.is_empty() { break }
    before = Bulk.of(flight.stones)
    flight.crack()
    after = Bulk.of(flight.stones)
    expect after.at == before.at and (after.velocity - before.velocity).length() < 0.0001
  }

  flight.run_for(1)
  expect flight.stones.size + flight.census.tally().landed + flight.census.tally().escaped == 180
  expect flight.stones.all(stone => stone.at.is_finite())
}
