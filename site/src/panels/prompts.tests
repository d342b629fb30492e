import shading { vec2 }
import ../rules/fuel { full_tank }
import ../space/encounters
import ../verdict { Verdict }
import ../viewport { laptop }
import ../world { World }
import ./lineage

pub const may_let_go = "Nothing is on course now. You can let go."
pub const settling = "The pieces are still settling. Watch their paths."
const all_clears = ["Nothing is on course.", may_let_go]

test "the player is only told to back away a tug that's near some stone" {
  set_time_limit(120s)
  var flight = Flight(encounters.all[each(0..encounters.all.size)])
  height: F32 = each(12.0, 70.0)
  flight.send_tug(flight.tracks[0].bulk.at - vec2(0, height))
  var was_told = false
  while flight.takes_orders() {
    for _ in 0..30 { flight.step() }
    if not prompt_for(flight, false).contains("Back the tug away") { continue }
    expect flight.stones.any(stone => (stone.at - flight.tug.at).length() < 20)
    was_told = true
  }

  expect was_told == (height == 12)
}

test "a narrow miss by way of a tide isn't called safe, since much of it goes on to hit" {
  // The shorter tow leaves less than the margin, and the longer a little more.
  (tow_steps, warning) = each(
    (300, "179 stones are in danger of hitting."),
    (324, "Nothing is on course, but a moon's tide may change that."),
  )
  var flight = Flight(encounters.all[4])
  for _ in 0..240 { flight.step() }
  flight.send_tug(flight.tracks[0].bulk.at + vec2(-1, -16))
  for _ in 0..tow_steps { flight.step() }
  flight.recall_tug()
  prompt = prompt_for(flight, false)
  while not flight.is_over { flight.step() }
  expect flight.census.count(:on_planet) > 40
  expect prompt == warning
}

test "the all-clear is never given while the family tree warns of a hit, a graze or a tide" {
  var flight = Flight(encounters.all[each(0..encounters.all.size)])
  flight.send_tug(flight.tracks[0].bulk.at + each(vec2(0, -19), vec2(0, 19)))
  while not flight.is_over {
    for _ in 0..30 { flight.step() }
    if not all_clears.has(prompt_for(flight, false)) { continue }
    for story in lineage.stories(flight) {
      expect not story.is_threat and not story.news.contains("tide")
    }
  }
}

// A moon's tide reaches to its dashed ring, which is four times as wide as the moon.
fn has_clump_in_tide(flight: Flight) -> Bool {
  flight.tracks.any(
    track => track.clump is not none
      and flight.moons.any(
        moon => (track.bulk.at - moon.at(flight.time())).length() < 4 * moon.radius
      )
  )
}

test "the all-clear waits just until every clump has been out of the tides for three seconds" {
  set_time_limit(240s)
  var flight = Flight(encounters.all[each(0..encounters.all.size)])
  flight.send_tug(flight.tracks[0].bulk.at + each(vec2(2, -23), vec2(-6, -19), vec2(0, 19)))
  var was_in_tide = List<Bool>()
  while not flight.is_over {
    flight.step()
    was_in_tide.push(has_clump_in_tide(flight))
    prompt = prompt_for(flight, false)
    if prompt != settling and not all_clears.has(prompt) { continue }

    // These are this step, and the 180 before it.
    expect (prompt == settling) == was_in_tide[max(was_in_tide.size - 181, 0)..].has(true)
  }
}

test "wherever a clump is cracked, the all-clear waits just three seconds, as after a tide" {
  set_time_limit(240s)
  var flight = Flight(encounters.all[each(0..encounters.all.size)])
  offset = each(vec2(0, -19), vec2(0, 19))
  var was_shaken = List<Bool>(), cracks = 0
  while flight.time() < 35 and not flight.is_over {
    flight.step()

    // The player tows, and tries a crack every five seconds. Those short of fuel are refused.
    if flight.steps % 300 == 1 { flight.send_tug(flight.tracks[0].bulk.at + offset) }
    has_cracked = flight.steps % 300 == 0 and flight.crack() is not none
    cracks += Int(has_cracked)
    was_shaken.push(has_cracked or has_clump_in_tide(flight))
    prompt = prompt_for(flight, false)
    if prompt != settling and not all_clears.has(prompt) { continue }
    expect (prompt == settling) == was_shaken[max(was_shaken.size - 181, 0)..].has(true)
  }

  expect cracks > 0
}

// The stars for a tow from one side, which lets go as soon as the prompt says that it can.
fn stars_when_told(number: Int, height: F32) -> Int {
  encounter = encounters.all[number]
  var world = World(encounter, laptop.aspect)
  world.flight.send_tug(world.flight.tracks[0].bulk.at - vec2(0, height))
  while not world.flight.is_over {
    world.step(laptop)
    if all_clears.has(prompt_for(world.flight, false)) { world.flight.recall_tug() }
  }

  Verdict.of(world.flight.census, world.herd.survivors(), encounter.can_stay_whole).stars
}

test "a player who lets go when told can win each encounter with three stars" {
  heights: List<F32> = [21, -21, 21, -21, 21, 21]
  number = each(0..encounters.all.size)
  expect stars_when_told(number, heights[number]) == 3
}

test "the prompt says refuelling until the tug may leave, and out of fuel only at the very end" {
  var flight = Flight(encounters.all[2])
  var heard = List<Text>()
  while flight.threat() > 0 and flight.time() < 40 {
    // This is as if the pointer were held on the asteroid, on one side and then the other.
    side: F32 = if flight.steps / 60 % 2 == 0 { 1 } else { -1 }
    flight.send_tug(flight.tracks[0].bulk.at + vec2(0, side))
    flight.step()
    prompt = prompt_for(flight, false).cut(',').0
    fuel = flight.tug.fuel
    if flight.threat() == 0 { break }
    expect (prompt == "The tug is out of fuel") == (fuel.tank + fuel.store == 0)
    expect (prompt == "The tug is refuelling") == fuel.is_refilling
    if prompt.starts_with("The tug") and not heard.has(prompt) { heard.push(prompt) }
  }

  expect heard == ["The tug is refuelling", "The tug is out of fuel"]
}

test "the opening prompt never returns once the tug has been sent, even if it burned nothing" {
  var flight = Flight(encounters.all[0])
  expect prompt_for(flight, false) == "Press beside the asteroid to send the tug there."
  flight.send_tug(flight.tracks[0].bulk.at - vec2(0, 19))
  for _ in 0..each(0, 120) { flight.step() }
  flight.recall_tug()
  for _ in 0..300 { flight.step() }
  expect flight.tug.fuel.tank == full_tank
  expect prompt_for(flight, false) == "180 stones are in danger of hitting."
}
