import ../../rules/fuel { in_tanks }

test "the tug goes where it's sent, and then keeps pace with the asteroid" {
  var flight = towed_from(20)
  flight.run_for(10)
  expect (flight.tug.at - flight.tracks[0].bulk.at - vec2(0, -20)).length() < 0.5
}

test "the tug goes home when it's recalled, or its fuel is gone" {
  var recalled = towed_from(18), drained = towed_from(9)
  recalled.run_for(5)
  recalled.recall_tug()
  recalled.run_for(5)
  expect recalled.tug.is_docked() and 0.1 < in_tanks(recalled.tug.fuel.burned) < 0.3

  drained.run_dry()
  drained.send_tug(vec2(-60, 0))
  drained.run_for(3)
  expect drained.tug.is_docked() and drained.tug.fuel.burned == full_tank
}

test "the tug can still be placed when no clump is left" {
  var flight = Flight(head_on)
  flight.tracks.clear()
  flight.send_tug(vec2(-30, 40))
  expect (flight.tug_goal().0 - vec2(-30, 40)).length() < 0.001
}

test "the tug stays with the clump that swallows the one it's towing" {
  var flight = about_to_merge()
  station = copy flight.order else panic("the tug was sent")
  expect station.clump == 1
  for _ in 0..6 { flight.step() }
  expect flight.census.clumps[1].joined == 0
  expect flight.order == Station { ..station, clump: 0 }
}

test "the tug goes home if its clump is swallowed by one that escapes at once" {
  var flight = about_to_merge()
  for edit stone in flight.stones { stone.at.x += 200 }
  for _ in 0..6 { flight.step() }
  expect flight.census.clumps[1].joined == 0 and flight.track_of(0) is none
  expect flight.order is none
}

test "the tug goes home when its clump escapes, though another is left" {
  var flight = about_to_merge()
  flight.shift_edge(200)
  for _ in 0..6 { flight.step() }
  expect flight.clump_count() == 1 and flight.order is none
}

// ## Refuelling

test "the dock gives half a tank a second, and a tug with no order then stays home" {
  var flight = towed_from(9)
  flight.run_dry()
  while not flight.tug.is_docked() {
    expect flight.tug.fuel.tank == 0 and flight.order is none
    flight.step()
  }

  // The step that brought it home was the first of the 120.
  for _ in 1..60 { flight.step() }
  expect in_tanks(flight.tug.fuel.tank) == 0.5 and flight.tug.fuel.is_refilling
  flight.run_for(1)
  expect flight.tug.fuel.tank == full_tank and not flight.tug.fuel.is_refilling
  flight.run_for(3)
  expect flight.tug.is_docked() and flight.tug.fuel.store == full_tank
}

test "a tug that still has fuel turns back at once, or leaves the dock part full" {
  var flight = towed_from(18)
  flight.run_for(10)
  flight.recall_tug()
  is_home = each(false, true)
  for _ in 0..30 { flight.step() }
  while is_home and not flight.tug.is_docked() { flight.step() }
  store = copy flight.tug.fuel.store
  expect (store < 2 * full_tank) == is_home
  flight.send_tug(flight.tracks[0].bulk.at - vec2(0, 18))
  flight.run_for(3)
  expect (flight.tug.at - flight.tracks[0].bulk.at - vec2(0, -18)).length() < 1
  expect flight.tug.fuel.store == store
}

test "a tug that's carried through its dock takes no fuel, and one that's parked there does" {
  var passing = towed_from(18), was_docked = false
  passing.run_for(10)
  passing.send_tug(dock - passing.tracks[0].bulk.velocity * 3)
  for _ in 0..5 * 60 {
    passing.step()
    was_docked = was_docked or passing.tug.is_docked()
  }

  expect was_docked and passing.tug.fuel.store == 2 * full_tank

  var parked = passing
  parked.order_tug(Station { clump: none, bearing: north, gap: dock.length() })
  parked.run_for(3)
  expect parked.tug.fuel.tank == full_tank
}

test "the end of the pass stops the fuel, and a kept order lapses" {
  var flight = towed_from(9)
  flight.run_dry()
  flight.send_tug(vec2(-60, 0))
  while flight.tug.fuel.tank == 0 { flight.step() }
  flight.steps = 200 * steps_a_second
  flight.finish()
  fuel = copy flight.tug.fuel
  flight.run_for(3)
  expect flight.tug.fuel == fuel and fuel.is_refilling and flight.order is none
}

test "the last order is kept until the tank is full, and is measured from where its clump then is" {
  var flight = towed_from(18)
  flight.run_for(3)
  flight.tug.fuel.burn(flight.tug.fuel.tank - 1)
  flight.run_dry()
  flight.send_tug(flight.tracks[0].bulk.at + vec2(-20, 0))
  flight.send_tug(flight.tracks[0].bulk.at + vec2(0, 20))
  flight.run_for(2)
  while flight.tug.fuel.tank < full_tank {
    expect flight.tug.is_docked()
    flight.step()
  }

  flight.run_for(3)
  expect (flight.tug.at - flight.tracks[0].bulk.at - vec2(0, 20)).length() < 0.5
}

test "a kept order follows a merge, and lapses when its clump escapes" {
  var flight = about_to_merge()
  flight.tug.fuel.burn(full_tank)
  escapes = each(false, true)
  if escapes { flight.shift_edge(200) }
  for _ in 0..6 { flight.step() }
  expect flight.tug.fuel.is_refilling and flight.tug.is_docked()
  expect flight.order?.clump == if escapes { none } else { some(ClumpId(0)) }
}

test "a tug leaves with the last of the store, and once that's burned it takes no order" {
  var flight = Flight(head_on)
  for _ in 0..3 {
    flight.tug.fuel.burn(full_tank * 6 / 10)
    flight.run_for(2)
  }

  flight.tug.fuel.burn(full_tank)
  flight.send_tug(flight.tracks[0].bulk.at - vec2(0, 9))
  while flight.tug.is_docked() { flight.step() }
  expect flight.tug.fuel.store == 0 and 0.19 < in_tanks(flight.tug.fuel.tank) <= 0.2
  flight.run_dry()
  flight.send_tug(vec2(-60, 0))
  expect flight.order is none
  flight.run_for(3)
  expect flight.tug.is_docked() and flight.tug.fuel.burned == 3 * full_tank
}
