// Cracking a clump. The wait for the all-clear that follows is in prompt.tests.
import test_tabs { BrowserTab, TestColor, css, wait }
import ./tabs {
  finish_pass, gauge, hard_pull, open_wide, open_window, press_keys, prompt, rows, shows, skip,
}

with test_tabs

// Only a tug that's resting at its dock fills up.
fn is_home(tab: BrowserTab) -> Bool { gauge(tab, "fuel") == 1 and tab.is_disabled("Let go") }

fn expect_b_does_nothing(tab: BrowserTab) {
  expect tab.is_disabled("Crack")
  before = (tab.screen(), gauge(tab, "fuel"), tab.attribute("Autopilot", "aria-pressed"))
  tab.press("b")
  expect (tab.screen(), gauge(tab, "fuel"), tab.attribute("Autopilot", "aria-pressed")) == before
}

test "B burns half a tank, and sends the halves round the planet for two stars" {
  set_time_limit(720s)
  tab = open_wide("1. A new star", "up")
  wait(3s)
  expect gauge(tab, "fuel") == 0.94
  tab.press("b")
  expect gauge(tab, "fuel") == 0.44 and tab.is_disabled("Let go") and tab.is_disabled("Crack")
  wait(7s)
  expect rows(tab) == ["Chicxulub 90 will miss", "Flint 90 at 5 s will miss, via a tide"]
    and is_home(tab)
  expect tab.texts(css("[aria-level='2'] .story b")) == ["Flint"]
  expect finish_pass(tab) == "A miss, in pieces" and tab.texts(css(".stars")) == ["★★☆"]
  expect tab.is_visible("The tug burned 0.6 of 3 tanks.")
  expect tab.texts(css("option"))[0] == "1. A new star ★ ★"
}

fn is_white(color: TestColor) -> Bool { min(color.r, min(color.g, color.b)) > 235 }

// The asteroid's center is at (225, 270), and the tug is above it.
test "a flash runs along the cut, and dies away" {
  set_time_limit(720s)
  tab = open_wide("1. A new star", "up")
  skip(tab, 3s)
  expect not shows(tab, 170, 270, is_white)
  tab.press("b")
  wait(200ms)
  expect [F64(170), 225, 280].all(x => shows(tab, x, 270, is_white))
  expect not shows(tab, 225, 235, is_white) and not shows(tab, 225, 305, is_white)
  skip(tab, 1400ms)
  expect not List.filled_by(20, k => F64(260 + k)).any(y => shows(tab, 235, y, is_white, reach: 0))
}

fn open_late_start() -> BrowserTab {
  tab = open_wide("2. The moon's toll", "")
  wait(18s)
  tab.press("up")
  wait(2s)
  tab
}

test "after a late start, a tow alone saves nobody" {
  set_time_limit(720s)
  tab = open_late_start()
  expect finish_pass(tab) == "So much for the dinosaurs"
  expect tab.is_visible("0 of 180 stones missed the planet, and 0 of 12 dinosaurs lived.")
}

test "after a late start, a crack earns a star" {
  set_time_limit(720s)
  tab = open_late_start()
  tab.press("b")
  wait(6s)
  expect rows(tab) == ["Chicxulub 92 hits in 10 s", "Flint 88 at 22 s will miss"]
  expect finish_pass(tab) == "Singed, but still here" and tab.texts(css(".stars")) == ["★☆☆"]
  expect tab.is_visible("104 of 180 stones missed the planet, and 10 of 12 dinosaurs lived.")
}

test "a crack needs the tug on its clump and near it, while time is running" {
  set_time_limit(720s)
  tab = open_wide("1. A new star", "")
  expect_b_does_nothing(tab)
  tab.press("up")
  wait(500ms)
  expect_b_does_nothing(tab)
  wait(2500ms)
  expect tab.is_enabled("Crack")
  tab.press("p")
  expect_b_does_nothing(tab)
  tab.press("p")

  // The help stops time too.
  tab.press("?")
  expect tab.is_visible("Crack the tug's clump, for half a tank")
  tab.press("b")
  tab.click("Close")
  expect tab.is_enabled("Crack") and gauge(tab, "fuel") == 0.94
  tab.press("x")
  expect_b_does_nothing(tab)
}

test "B leaves a tow that's short of fuel, and a kept order, as they are" {
  set_time_limit(720s)
  tab = open_wide("1. A new star", hard_pull)
  wait(12s)
  expect gauge(tab, "fuel").is_near(0.15, 0.02)
  expect_b_does_nothing(tab)
  expect tab.is_enabled("Let go")
  wait(4s)
  press_keys(tab, "n down")
  wait(1s)
  expect gauge(tab, "fuel").is_near(0.75, 0.03)
  expect_b_does_nothing(tab)
  expect tab.is_enabled("Let go") and prompt(tab).starts_with("The tug is refuelling")
}

test "the button cracks the chosen clump and no other, and the choice stays with the name" {
  set_time_limit(720s)
  tab = open_wide("1. A new star", hard_pull)
  wait(16s)
  press_keys(tab, "n up")
  wait(4s)
  expect rows(tab)[2].starts_with("Jasper 20 ")
  tab.click("Crack")
  wait(5s)
  expect rows(tab)[0].starts_with("Chicxulub 85 ") and rows(tab)[2].starts_with("Jasper 20 ")
  expect tab.texts(css(".tag.chosen")) == ["Chicxulub"]
  expect is_home(tab) and gauge(tab, "store") == 0.44

  // The button was disabled while it had the focus.
  tab.press("p")
  expect tab.attribute("Pause", "aria-pressed") == "true"
}

test "a crack takes over from the autopilot, unless it's refused, and the pass adds no stars" {
  set_time_limit(720s)
  tab = open_wide("1. A new star", "a")
  wait(500ms)
  expect_b_does_nothing(tab)
  wait(2500ms)
  expect tab.attribute("Autopilot", "aria-pressed") == "true"
  tab.press("b")
  expect tab.attribute("Autopilot", "aria-pressed") == "false"
  wait(7s)
  expect rows(tab).size == 2 and is_home(tab)
  _ = finish_pass(tab)
  expect tab.texts(css(".stars")) != ["☆☆☆"] and tab.texts(css("option"))[0] == "1. A new star"

  // Someone who has taken over isn't hurried on.
  expect not tab.is_visible("The autopilot will take the next turn in a moment.")
}

test "a crack lets go even while the pointer is held down" {
  set_time_limit(720s)
  tab = open_wide("1. A new star", "")
  tab.point_at(css("canvas"), 200, 140)
  tab.pointer_down()
  wait(3s)
  tab.press("b")
  tab.point_at(css("canvas"), 205, 140)
  wait(200ms)
  expect gauge(tab, "fuel") < 0.5 and tab.is_disabled("Let go")
}

test "a tap on Crack works on a phone" {
  set_time_limit(720s)
  tab = open_window(390, 800, has_touch: true)

  // In a tall window, Left is the side that Up is in a wide one.
  press_keys(tab, "r left")
  wait(3s)
  tab.tap("Crack")
  expect gauge(tab, "fuel") == 0.44 and tab.is_disabled("Let go")
  wait(7s)
  expect rows(tab) == ["Chicxulub 90 will miss", "Flint 90 will miss, via a tide"]
}
