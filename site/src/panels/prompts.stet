// The line that says what to do next.
import ../space/flight { Flight }

pub fn prompt_for(flight: Flight, has_autopilot: Bool) -> Text {
  // There's no all-clear while a clump's path is short of half a unit, nor for three seconds after
  // one was in a moon's tide or was cracked.
  claim if result == "Nothing is on course."
      or result == "Nothing is on course now. You can let go." {
    every track in flight.tracks {
      track.forecast.outlook is not :hits | :grazes
        and not (track.clump is not none and track.forecast.clearance < 0.5)
    }
      and not (flight.last_in_tide is some(step) and flight.steps - step <= 3 * 60)
      and not (flight.last_crack is some(crack) and flight.steps - crack <= 3 * 60)
  }

  // The opening prompt never returns, and the tug is only out of fuel when the store is too.
  claim if result == "Press beside the asteroid to send the tug there." { not flight.was_tug_sent }
  claim if result.starts_with("The tug is out of fuel") {
    flight.tug.fuel.tank == 0 and flight.tug.fuel.store == 0
  }

  can_let_go = flight.order is not none
  meets_tide = flight.tracks.any(track => track.clump is not none and track.forecast.meets_tide)
  if flight.is_over {
    "The pass is over. Start again, or choose another asteroid."
  } else if has_autopilot {
    "The autopilot has the tug. Press the sky to take over."
  } else if not flight.was_tug_sent {
    "Press beside the asteroid to send the tug there."
  } else if flight.tow() is not none and flight.is_tug_tearing() {
    "It's coming apart! Back the tug away."
  } else if flight.threat() == 0 and meets_tide {
    "Nothing is on course, but a moon's tide may change that."
  } else if flight.threat() == 0 and flight.is_settling() {
    "The pieces are still settling. Watch their paths."
  } else if flight.threat() == 0 {
    if can_let_go { "Nothing is on course now. You can let go." } else { "Nothing is on course." }
  } else if flight.tug.fuel.is_refilling {
    "The tug is refuelling, with {flight.threat().with_noun("stone", "stones")} in danger of hitting."
  } else if flight.tug.fuel.is_spent() {
    "The tug is out of fuel, with {flight.threat().with_noun("stone", "stones")} in danger of hitting."
  } else {
    "{flight.threat().with_noun("stone is", "stones are")} in danger of hitting."
  }
}
