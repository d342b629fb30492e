// Which stars a pass is given, and which of them the list of encounters keeps.
import test_tabs { css, wait }
import ./tabs { finish_pass, open_small, open_wide, press, prompt }

with test_tabs

test "the fifth encounter waives staying whole, and its stars outlast a worse pass" {
  set_time_limit(720s)
  tab = open_wide("5. String of pearls", "up")
  expect finish_pass(tab) == "Not a scratch" and tab.count(css(".tally tbody tr")) > 1
  tab.click("Try again")
  tab.press_in("Pause", "right")
  expect finish_pass(tab) == "Singed, but still here"
  expect tab.texts(css("option"))[4] == "5. String of pearls ★ ★ ★"
}

test "a stone that comes down after the tally takes back the stars of its pass" {
  set_time_limit(720s)
  tab = open_wide("5. String of pearls", "up{" left".repeat(9)}")
  expect finish_pass(tab) == "Not a scratch"
  expect tab.texts(css("option"))[4] == "5. String of pearls ★ ★ ★"
  wait(116s)
  expect tab.texts(css(".tally h2")) == ["Singed, but still here"]
  expect tab.texts(css("option"))[4] == "5. String of pearls ★"
}

test "a miss in pieces has two stars, which aren't kept if the autopilot had a turn" {
  set_time_limit(720s)
  tab = open_small()
  press(tab, 135, 145)
  tab.press("f")
  wait(7s)
  tab.press("f")
  tab.press("a")
  wait(1s)
  tab.press("x")
  expect tab.attribute("Autopilot", "aria-pressed") == "false"
  expect finish_pass(tab) == "A miss, in pieces" and tab.texts(css(".stars")) == ["★★☆"]
  expect tab.texts(css("option"))[0] == "1. A new star"
}

test "a pass keeps its stars only if the tug burned something, however little" {
  set_time_limit(720s)
  (tow, tally, option) = each(
    (0s, "64 of 180 stones missed the planet, and 4 of 12 dinosaurs lived.", "5. String of pearls"),
    (
      2s,
      "73 of 180 stones missed the planet, and 6 of 12 dinosaurs lived.",
      "5. String of pearls ★",
    ),
  )
  tab = open_wide("5. String of pearls", "up")
  wait(tow)
  tab.press("x")
  expect prompt(tab) == "180 stones are in danger of hitting."
  _ = finish_pass(tab)
  expect tab.texts(css(".stars")) == ["★☆☆"] and tab.is_visible(tally)
  expect tab.is_visible("The tug burned 0.0 of 3 tanks.") and tab.texts(css("option"))[4] == option
}

test "after the last encounter comes the first, and the last keeps its stars" {
  set_time_limit(720s)
  tab = open_wide("6. Three sisters", "up")
  expect finish_pass(tab) == "A miss, in pieces"
  tab.press("enter")
  expect tab.value("Encounter") == "0"
  expect prompt(tab) == "Press beside the asteroid to send the tug there."
  wait(1s)
  expect tab.texts(css("option"))[5] == "6. Three sisters ★ ★"
}
