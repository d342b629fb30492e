// The title, the choice of encounter, and a line that says what to do next.
import ../game
import ../space/encounters
import ../space/flight { Flight }

fn prompt_for(flight: Flight, has_autopilot: Bool) -> Text {
  is_towing = flight.station is not none
  meets_tide = flight.tracks.any(track => track.clump is not none and track.forecast.meets_tide)
  if flight.is_over {
    "The pass is over. Start again, or choose another asteroid."
  } else if has_autopilot {
    "The autopilot has the tug. Press the sky to take over."
  } else if flight.tug.fuel == 1 and not is_towing {
    "Press beside the asteroid to send the tug there."
  } else if is_towing and flight.is_tug_tearing() {
    "It's coming apart! Back the tug away."
  } else if flight.threat() == 0 and meets_tide {
    "Nothing is on course, but a moon's tide may change that."
  } else if flight.threat() == 0 and flight.is_settling() {
    "The pieces are still settling. Watch their paths."
  } else if flight.threat() == 0 {
    if is_towing { "Nothing is on course now. You can let go." } else { "Nothing is on course." }
  } else if flight.tug.fuel == 0 {
    "The tug is out of fuel, with {flight.threat().with_noun("stone", "stones")} in danger of hitting."
  } else {
    "{flight.threat().with_noun("stone is", "stones are")} in danger of hitting."
  }
}

pub view Heading() {
  <header class="heading">
    <h1>"Nudge the Rubble Pile"</h1>
    <select aria-label="Encounter" value={game.encounter} on.change={game.begin(value)}>
      for number, encounter in encounters.all key number {
        <option value="{number}">
          "{number + 1}. {encounter.title}{" ★".repeat(game.scores.best[number])}"
        </option>
      }
    </select>
    <p class="advice" class.heeded={game.world.flight.tug.fuel < 1}>
      {encounters.all[game.encounter].advice}
    </p>
    <p class="prompt" role="status">{prompt_for(game.world.flight, game.has_autopilot)}</p>
  </header>
}
