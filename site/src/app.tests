import test_tabs { BrowserTab, TestColor, becomes_true, css, open_blank_tab, wait }
import ./page_tests/tabs {
  fly_a_messy_pass, finish_pass, is_orange, press, prompt, rows, shows, skip,
}

with test_tabs

// In a window of this size, the first picture has 5 pixels to a unit. The asteroid's center is at
// (135, 190), and the planet's is at (695, 260).
fn open_page(width: Int = 875, height: Int = 500, has_touch: Bool = false) -> BrowserTab {
  tab = open_blank_tab()
  tab.add_gpu()
  if has_touch { tab.add_touch_screen() }
  tab.resize(width, height)
  tab.set_frame_rate(10)
  tab.visit("/")
  wait(200ms)
  tab
}

test "a gentle tow ends in a tally of what missed, and earns three stars" {
  set_time_limit(720s)
  tab = open_page()
  tab.set_gpu_drawing(false)
  press(tab, 135, 95)
  tab.click("Fast forward")
  expect becomes_true(25s, () => tab.is_visible("Not a scratch"))
  expect tab.is_visible("180 of 180 stones missed the planet, and 12 of 12 dinosaurs lived.")
  expect tab.texts(css(".tally tbody tr > *")) == ["Chicxulub", "180", "0", "0", "0"]

  // Someone who's playing isn't hurried on.
  wait(12s)
  tab.click("Next asteroid")
  expect tab.value("Encounter") == "1"
  expect tab.texts(css("option"))[..2] == ["1. A new star ★ ★ ★", "2. The moon's toll"]
}

fn tally_rows(tab: BrowserTab) -> List<Text> {
  cells = tab.texts(css(".tally tr > *"))
  List.filled_by(cells.size / 5, row => cells[row * 5..row * 5 + 5].join(" | "))
}

test "a messy pass is tallied stone by stone" {
  set_time_limit(720s)
  tab = open_page()
  fly_a_messy_pass(tab)
  wait(29s)
  expect tab.texts(css(".counts dd")) == ["101", "18", "61"]
  expect tally_rows(tab) == [
    "Clump | Escaped | Moon | Planet | In flight",
    "Chicxulub | 0 | 1 | 17 | 101",
    "Amber | 27 | 0 | 0 | 0",
    "Slate | 12 | 0 | 0 | 0",
    "Garnet | 19 | 0 | 0 | 0",
    "Loose | 3 | 0 | 0 | 0",
  ]

  // Those are the 61 that escaped and the one on the moon.
  expect tab.is_visible("62 of 180 stones missed the planet, and 11 of 12 dinosaurs lived.")
  expect tab.texts(css(".tally h2, .tally .stars")) == ["Singed, but still here", "★☆☆"]
  expect tab.attribute(css(".stars"), "aria-label") == "1 of 3 stars"
  expect tab.texts(css("option"))[4] == "5. String of pearls ★"
}

test "the fifth encounter waives staying whole, and its stars outlast a worse pass" {
  set_time_limit(720s)
  tab = open_page()
  tab.set_gpu_drawing(false)
  tab.type("Encounter", "5. String of pearls")
  tab.press_in("Pause", "up")
  expect finish_pass(tab) == "Not a scratch" and tab.count(css(".tally tbody tr")) > 1
  tab.click("Try again")
  tab.press_in("Pause", "right")
  expect finish_pass(tab) == "Singed, but still here"
  expect tab.texts(css("option"))[4] == "5. String of pearls ★ ★ ★"
}

test "a stone that comes down after the tally takes back the stars of its pass" {
  set_time_limit(720s)
  tab = open_page()
  tab.set_gpu_drawing(false)
  tab.type("Encounter", "5. String of pearls")
  tab.press_in("Pause", "up")
  for _ in 0..9 { tab.press("left") }
  expect finish_pass(tab) == "Not a scratch"
  expect tab.texts(css("option"))[4] == "5. String of pearls ★ ★ ★"
  wait(116s)
  expect tab.texts(css(".tally h2")) == ["Singed, but still here"]
  expect tab.texts(css("option"))[4] == "5. String of pearls ★"
}

test "a miss in pieces has two stars, which aren't kept if the autopilot had a turn" {
  set_time_limit(720s)
  tab = open_page()
  tab.set_gpu_drawing(false)
  press(tab, 135, 145)
  tab.press("f")
  wait(7s)
  tab.press("f")
  tab.press("a")
  wait(1s)
  tab.press("x")
  expect tab.attribute("Autopilot", "aria-pressed") == "false"
  expect finish_pass(tab) == "A miss, in pieces" and tab.texts(css(".stars")) == ["★★☆"]
  expect tab.texts(css("option"))[0] == "1. A new star"
}

test "left alone, the page tallies the disaster, and the autopilot takes over for no stars" {
  set_time_limit(720s)
  tab = open_page()
  tab.set_gpu_drawing(false)
  tab.click("Fast forward")
  wait(14s)
  expect tab.is_visible("0 of 180 stones missed the planet, and 0 of 12 dinosaurs lived.")
  expect tab.texts(css(".tally tbody tr > *")) == ["Chicxulub", "0", "0", "180", "0"]
  expect tab.texts(css(".counts dd")) == ["0", "180", "0"]
  expect tab.texts(css(".counts h2 small")) == ["0 of 12 dinosaurs"]
  wait(10s)
  expect tab.is_visible("The autopilot has the tug. Press the sky to take over.")
  tab.click("Fast forward")
  wait(31s)
  expect tab.value("Encounter") == "1" and tab.texts(css("option"))[0] == "1. A new star"
}

test "a browser with no GPU is told so" {
  tab = open_blank_tab()
  tab.visit("/")
  expect tab.is_visible("This page needs WebGPU.")
}
