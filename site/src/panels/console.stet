// The buttons, and the help that one of them opens.
import icons { Icon }
import widgets/shortcuts
import widgets/tooltips { Tooltips }
import ../commands
import ../game
import ../rules/watch { seconds_to_split }
import ./gauges { Dials }
import ./modal { Modal }

pub view Controls() {
  <section class="panel console">
    <Dials/>
    <div class="buttons">
      <button
        class="small primary"
        data-tip="Send the tug home"
        data-tip-keys="X"
        disabled={game.world.flight.order is none}
        on.click={game.recall_tug()}
      >
        "Let go"
      </button>
      <button
        class="small"
        data-tip="Cut the tug's clump in two, for half a tank"
        data-tip-keys="B"
        disabled={not game.can_crack}
        on.click={game.crack()}
      >
        "Crack"
      </button>
      <button
        class="small"
        data-tip="Watch it being done"
        data-tip-keys="A"
        aria-pressed={game.has_autopilot}
        on.click={game.toggle_autopilot()}
      >
        "Autopilot"
      </button>
      <IconButton
        label="Pause"
        keys="P"
        aria-pressed={game.pass.is_paused}
        on.click={game.toggle_pause()}
      >
        <Icon name={icons.pause}/>
      </IconButton>
      <IconButton
        label="Fast forward"
        keys="F"
        aria-pressed={game.pass.is_fast}
        on.click={game.toggle_speed()}
      >
        <Icon name={icons.fast_forward}/>
      </IconButton>
      <IconButton label="Start again" keys="R" on.click={game.begin(game.encounter)}>
        <Icon name={icons.rotate_ccw}/>
      </IconButton>
      <IconButton label="Help" keys="?" on.click={game.show_help(true)}>
        <Icon name={icons.info}/>
      </IconButton>
    </div>
  </section>
  if game.shows_help { <Help/> }
  <Tooltips/>
}

view IconButton(label: Str, keys: Str, children: view(), ...button) {
  <button class="small icon ghost" aria-label={label} data-tip={label} data-tip-keys={keys} ...>
    children()
  </button>
}

view Help() {
  <Modal aria-label="How to play" class="help" on.close={game.show_help(false)}>
    <h2>"How to play"</h2>
    <p>
      "Press or drag to place the tug. It keeps pace with the nearest clump, or the one that you choose in the tree, and tows it by gravity. It refuels at its dock, until the store is empty."
    </p>
    <p>
      "A path shows where a clump would go if you let go now. Red hits, orange grazes and green misses. Violet ends on a moon, or stays in orbit."
    </p>
    <p>
      "Stones turn red when the tug or a moon is pulling them off. Parts that stay apart for {seconds_to_split} seconds become clumps of their own."
    </p>
    <shortcuts.Sheet commands={commands.all}/>
    <footer><button class="primary" on.click={game.show_help(false)}>"Close"</button></footer>
  </Modal>
}
