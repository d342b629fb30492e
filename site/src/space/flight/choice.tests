test "a press puts the tug where it was, beside the chosen clump however near another is" {
  var flight = split_in_two()
  place = flight.tracks[0].bulk.at - vec2(0, 15)
  for (chosen, towed) in [(some(ClumpId(1)), 1), (none, 0)] {
    flight.choose(chosen)
    flight.send_tug(place)
    expect flight.order?.clump == towed and (flight.tug_goal().0 - place).length() < 0.001
  }
}

test "an arrow goes to a safe distance from the chosen clump, unless the tug is on it already" {
  var flight = split_in_two()
  if each(false, true) { flight.send_tug(flight.tracks[0].bulk.at - vec2(0, 15)) }
  flight.choose(1)
  small = copy flight.tracks[1].bulk
  for distance in [F32(11), 12] {
    flight.send_tug(flight.place_toward(north) else panic("there are stones"))
    expect flight.order?.clump == 1
    expect (flight.tug_goal().0 - small.at - north * (small.radius + distance)).length() < 0.001
  }
}

test "the choice stays with the name in a split" {
  var flight = Flight(head_on)
  flight.choose(0)
  flight.shift_edge(10)
  while flight.clump_count() == 1 { flight.step() }
  expect flight.chosen == 0
}

test "the choice passes to the clump that swallows it, and a gone clump can't be chosen" {
  var flight = about_to_merge()
  flight.choose(1)
  for _ in 0..6 { flight.step() }
  expect flight.chosen == 0
  flight.choose(1)
  expect flight.chosen is none
}

test "the choice is cleared when its clump escapes, alone or inside another" {
  var flight = about_to_merge()
  flight.choose(1)
  if each(false, true) {
    flight.shift_edge(200)
  } else {
    for edit stone in flight.stones { stone.at.x += 200 }
  }

  for _ in 0..6 { flight.step() }
  expect flight.chosen is none
}

test "the choice is cleared when its clump lands" {
  var flight = Flight(Encounter { ..head_on, from: vec2(-26, 0) })
  flight.choose(0)
  flight.finish()
  expect flight.census.count(:on_planet) == 180 and flight.chosen is none
}
