// The title, the choice of encounter, its advice and the prompt.
import ../commands
import ../game
import ../space/encounters
import ./prompts { prompt_for }

pub view Heading() {
  <header class="heading">
    <h1>"Nudge the Rubble Pile"</h1>
    <EncounterList/>
    <p class="advice" class.heeded={game.world.flight.was_tug_used()}>
      {encounters.all[game.encounter].advice}
    </p>
    <p class="prompt" role="status">{prompt_for(game.world.flight, game.has_autopilot)}</p>
  </header>
}

type Device = pointer | keyboard

// The list only keeps the keys for someone who's working it with them. It needs the focus to stay
// open, and says nothing if it closes with no change, so the next key may have to be passed on.
view EncounterList() {
  var worked_by: Device? = none

  fn give_up_keys() {
    @worked_by = none
    commands.take_back_keys()
  }

  fn choose(number: Int) {
    game.begin(number)
    if @worked_by != :keyboard { give_up_keys() }
  }

  fn press(event: KeyEvent) {
    if @worked_by == :pointer {
      give_up_keys()
      event.stop_propagation()
      commands.press(KeyEvent { ..event, in_text_field: false })
    } else {
      @worked_by = :keyboard
    }
  }

  <select
    aria-label="Encounter"
    value={game.encounter}
    on.change={choose(value)}
    on.keydown={press(event)}
    on.keyup={if event.key == "Tab" { @worked_by = :keyboard }}
    on.pointerdown={@worked_by = :pointer}
    // This is the only sign that the mouse has picked from a list that the keys opened.
    on.mouseup={if @worked_by == :keyboard { give_up_keys() }}
  >
    for number, encounter in encounters.all key number {
      <option value="{number}">
        "{number + 1}. {encounter.title}{" ★".repeat(game.scores.best[number])}"
      </option>
    }
  </select>
}
