// What the keys do. The help is drawn from the same list.
import browser
import shading { vec2 }
import widgets/shortcuts { Command, Listener }
import ./game
import ./panels/family

pub type Action =
  | up
  | down
  | left
  | right
  | recall
  | crack
  | choose_next
  | unchoose
  | autopilot
  | pause
  | speed
  | restart
  | help

pub const all: List<Command<Action>> = [
  Command { id: :up, label: "Move the tug up", keys: "up" },
  Command { id: :down, label: "Move the tug down", keys: "down" },
  Command { id: :left, label: "Move the tug left", keys: "left" },
  Command { id: :right, label: "Move the tug right", keys: "right" },
  Command { id: :recall, label: "Let go", keys: "x" },
  Command { id: :crack, label: "Crack the tug's clump, for half a tank", keys: "b" },
  Command { id: :choose_next, label: "Choose the next clump in danger", keys: "n" },
  Command { id: :unchoose, label: "Clear the choice, and tow the nearest", keys: "c" },
  Command { id: :autopilot, label: "Autopilot", keys: "a" },
  Command { id: :pause, label: "Pause", keys: "p" },
  Command { id: :speed, label: "Fast forward", keys: "f" },
  Command { id: :restart, label: "Start again", keys: "r" },
  Command { id: :help, label: "Help", keys: "?" },
]

var listener = Listener()

pub fn press(event: KeyEvent) {
  wanted = @listener.press(event, all) else return
  if event.repeat and wanted is not :up | :down | :left | :right { return }
  match wanted {
    :up => game.nudge(vec2(0, -1))
    :down => game.nudge(vec2(0, 1))
    :left => game.nudge(vec2(-1, 0))
    :right => game.nudge(vec2(1, 0))
    :recall => game.recall_tug()
    :crack => game.crack()
    :choose_next => family.choose_next_threat()
    :unchoose => game.choose(none)
    :autopilot => game.toggle_autopilot()
    :pause => game.toggle_pause()
    :speed => game.toggle_speed()
    :restart => game.begin(game.encounter)
    :help => game.show_help(true)
  }
}

// The list and the tree keep the keys while they have the focus. This takes it from whatever has
// it, as a press on the sky does.
pub fn take_back_keys() {
  if document.active_element?.as<HTMLElement>() is some(focused) { focused.blur() }
}
