// The tally at the end of a pass, and what the page does after it.
import test_tabs { BrowserTab, becomes_true, css, wait }
import ./tabs { fly_a_messy_pass, open_small, open_window, press, prompt }

with test_tabs

test "a gentle tow ends in a tally of what missed, and earns three stars" {
  set_time_limit(720s)
  tab = open_small()
  press(tab, 135, 95)
  tab.click("Fast forward")
  expect becomes_true(25s, () => tab.is_visible("Not a scratch"))
  expect tab.is_visible("180 of 180 stones missed the planet, and 12 of 12 dinosaurs lived.")
  expect tab.texts(css(".tally tbody tr > *")) == ["Chicxulub", "180", "0", "0", "0"]

  // Someone who's playing isn't hurried on.
  wait(12s)
  tab.click("Next asteroid")
  expect tab.value("Encounter") == "1"
  expect tab.texts(css("option"))[..2] == ["1. A new star ★ ★ ★", "2. The moon's toll"]
}

fn tally_rows(tab: BrowserTab) -> List<Text> {
  cells = tab.texts(css(".tally tr > *"))
  List.filled_by(cells.size / 5, row => cells[row * 5..row * 5 + 5].join(" | "))
}

test "a messy pass is tallied stone by stone" {
  set_time_limit(720s)
  tab = open_small()
  fly_a_messy_pass(tab)
  wait(29s)
  expect tab.texts(css(".counts dd")) == ["101", "18", "61"]
  expect tally_rows(tab) == [
    "Clump | Escaped | Moon | Planet | In flight",
    "Chicxulub | 0 | 1 | 17 | 101",
    "Amber | 27 | 0 | 0 | 0",
    "Slate | 12 | 0 | 0 | 0",
    "Garnet | 19 | 0 | 0 | 0",
    "Loose | 3 | 0 | 0 | 0",
  ]

  // Those are the 61 that escaped and the one on the moon.
  expect tab.is_visible("62 of 180 stones missed the planet, and 11 of 12 dinosaurs lived.")
  expect tab.texts(css(".tally h2, .tally .stars")) == ["Singed, but still here", "★☆☆"]
  expect tab.attribute(css(".stars"), "aria-label") == "1 of 3 stars"
  expect tab.texts(css("option"))[4] == "5. String of pearls ★"
}

test "left alone, the page tallies the disaster, and the autopilot takes over for no stars" {
  set_time_limit(720s)
  tab = open_small()
  tab.click("Fast forward")
  wait(14s)
  expect tab.is_visible("0 of 180 stones missed the planet, and 0 of 12 dinosaurs lived.")
  expect tab.texts(css(".tally tbody tr > *")) == ["Chicxulub", "0", "0", "180", "0"]
  expect tab.texts(css(".counts dd")) == ["0", "180", "0"]
  expect tab.texts(css(".counts h2 small")) == ["0 of 12 dinosaurs"]
  wait(10s)
  expect tab.is_visible("The autopilot has the tug. Press the sky to take over.")
  tab.click("Fast forward")
  wait(31s)
  expect tab.value("Encounter") == "1" and tab.texts(css("option"))[0] == "1. A new star"
}

test "someone who's only watching can dismiss the tally, and the page then stays as it is" {
  set_time_limit(720s)
  tab = open_window(1280, 720)
  tab.press("f")
  expect becomes_true(
    20s,
    () => tab.is_visible("The autopilot will take the next turn in a moment."),
  )
  tab.press("escape")
  wait(30s)
  expect tab.count(css(".tally")) == 0 and tab.count(css("[aria-pressed=true]")) == 0
  expect prompt(tab) == "The pass is over. Start again, or choose another asteroid."
  tab.press("up")
  expect tab.is_disabled("Let go")
}
