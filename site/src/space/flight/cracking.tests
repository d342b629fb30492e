import ../../rules/fuel { in_tanks }

// The tug is on this clump, and has just reached a place this far from its center.
fn Flight.put_tug(edit self, clump: ClumpId, offset: Vec2) {
  @order_tug(Station { clump, bearing: north, gap: safe_gap })
  @tug.at = Bulk.of(@stones_in(clump)).at + offset
}

fn ready_to_crack() -> Flight {
  var flight = Flight(head_on)
  flight.put_tug(0, vec2(0, -18))
  flight
}

fn expect_refusal(flight: Flight) {
  var tried = copy flight
  expect tried.crack() is none and tried == flight
}

test "a crack parts the two sides at 2 units a second, and pushes nothing else" (
  offset: (i8, i8),
  cracks_the_smaller: Bool,
) {
  set_time_limit(240s)

  // The small clump is lopsided, so that its sides differ in weight. One stone is loose.
  var before = Flight(head_on)
  before.shift_edge(10)
  before.stones[0].at.x -= 20
  while before.clump_count() == 1 { before.step() }
  expect before.census.entries[0].is_loose

  clump = ClumpId(Int(cracks_the_smaller))
  way = vec2(F32(offset.0), F32(offset.1)) / 7
  before.put_tug(clump, way)
  var after = copy before
  expect after.crack() is not none

  (toward, bulk) = (way.normalize() else north, Bulk.of(before.stones_in(clump)))
  var near = List<Vec2>(), far = List<Vec2>()
  for i, stone in before.stones {
    expect after.stones[i] == Stone { ..stone, velocity: after.stones[i].velocity }
    push = after.stones[i].velocity - stone.velocity
    depth = (stone.at - bulk.at).dot(toward)
    if before.census.entries[stone.id].clump() != clump {
      expect push == Vec2.zero()
    } else if depth > 0.001 {
      near.push(push)
    } else if depth < -0.001 {
      far.push(push)
    }
  }

  expect near.all(push => (push - far[0] - toward * 2).length() < 0.0001)
  expect far.all(push => (near[0] - push - toward * 2).length() < 0.0001)
  expect (Bulk.of(after.stones_in(clump)).velocity - bulk.velocity).length() < 0.0001
}

test "a straggler that's alone on its side takes nearly all of the push" {
  var flight = Flight(head_on)
  flight.stones[0].at.y -= 2000
  flight.put_tug(0, vec2(0, -18))
  before = copy flight.stones
  flight.crack()
  expect (flight.stones[0].velocity.y - before[0].velocity.y + 2 * 179.0 / 180).abs() < 0.0001
  expect (flight.stones[1].velocity.y - before[1].velocity.y - 2.0 / 180).abs() < 0.0001
}

test "a clump's last stone isn't pushed, and once it has landed there's nothing to crack" {
  var flight = Flight(head_on)
  for id in 1..180 { flight.census.settle(id, :on_planet) }
  drop_settled(edit flight.stones, flight.census)
  flight.put_tug(0, vec2(0, -18))
  var cracked = copy flight
  expect cracked.crack() is not none and cracked.stones == flight.stones

  flight.census.settle(0, :on_planet)
  drop_settled(edit flight.stones, flight.census)
  expect_refusal(flight)
}

test "the piece is named after the usual wait, and can be chosen, towed and cracked in its turn" {
  var flight = ready_to_crack()
  flight.crack()
  expect flight.tug.fuel.burned == full_tank / 2 and flight.order is none
  flight.run_for(2)
  expect flight.clump_count() == 1
  flight.run_for(3)
  expect flight.clump_count() == 2 and flight.census.clumps[1].parent == 0

  flight.choose(1)
  flight.send_tug(flight.place_toward(vec2(-1, 0)) else panic("there are stones"))
  flight.run_for(3)
  expect flight.crack()?.clump == 1
  flight.run_for(5)
  expect flight.clump_count() == 3 and flight.census.clumps[2].parent == 1 and flight.chosen == 1
}

test "a second crack starts the wait for the pieces to settle afresh" {
  var flight = ready_to_crack()
  flight.crack()
  flight.run_for(2)
  flight.tug = Tug {}
  flight.put_tug(0, vec2(0, -18))
  expect flight.crack() is not none
  flight.run_for(3)
  expect flight.is_settling()
  flight.step()
  expect not flight.is_settling()
}

test "a crack reaches 30 units, and no farther" {
  var flight = Flight(head_on)
  flight.put_tug(0, vec2(18.01, 24.01))
  expect_refusal(flight)
  flight.put_tug(0, vec2(17.99, 23.99))
  expect flight.crack() is not none
}

test "exactly half a tank is enough for a crack, and the tug has then run dry" {
  var flight = ready_to_crack()
  flight.tug.fuel.burn(full_tank / 2)
  var short = copy flight
  short.tug.fuel.burn(1)
  expect_refusal(short)
  flight.crack()
  expect flight.tug.fuel.tank == 0 and flight.tug.fuel.is_refilling and flight.order is none
}

test "a kept order isn't enough for a crack, even with the clump beside the dock" {
  var flight = Flight(Encounter { ..head_on, from: dock - vec2(20, 10) })
  flight.tug.fuel.burn(full_tank)
  flight.send_tug(dock - vec2(20, 30))
  for _ in 0..90 { flight.step() }
  expect in_tanks(flight.tug.fuel.tank) == 0.75 and flight.order?.clump == 0
  expect (flight.tug.at - flight.tracks[0].bulk.at).length() < 25
  expect_refusal(flight)
}

test "a tug that has let go, is on no clump, or whose pass has just ended, can't crack" {
  var recalled = ready_to_crack(), adrift = ready_to_crack(), late = ready_to_crack()
  recalled.recall_tug()
  expect_refusal(recalled)
  adrift.order_tug(Station { clump: none, bearing: north, gap: 40 })
  expect_refusal(adrift)
  late.steps = 200 * steps_a_second
  late.finish()
  expect late.order is not none
  expect_refusal(late)
}

test "cracks among landing stones keep the heap's momentum, and lose no stone" (
  moves: [(i8, i8, u8); 2],
) {
  set_time_limit(240s)
  var flight = Flight(Encounter { ..head_on, from: vec2(-21, 4) })
  for move in moves {
    flight.send_tug(vec2(F32(move.0), F32(move.1)) / 4)
    for _ in 0..move.2 / 3 { flight.step() }
    if flight.stones.is_empty() { break }
    before = Bulk.of(flight.stones)
    flight.crack()
    after = Bulk.of(flight.stones)
    expect after.at == before.at and (after.velocity - before.velocity).length() < 0.0001
  }

  flight.run_for(1)
  expect flight.stones.size + flight.census.totals().landed + flight.census.totals().escaped == 180
  expect flight.stones.all(stone => stone.at.is_finite())
}
