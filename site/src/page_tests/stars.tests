// Which stars a pass is given, and which of them the list of encounters keeps.
import test_tabs { css, wait }
import ./tabs { finish_pass, open_small, open_wide, press }

with test_tabs

test "the fifth encounter waives staying whole, and its stars outlast a worse pass" {
  set_time_limit(720s)
  tab = open_wide("5. String of pearls", "up")
  expect finish_pass(tab) == "Not a scratch" and tab.count(css(".tally tbody tr")) > 1
  tab.click("Try again")
  tab.press_in("Pause", "right")
  expect finish_pass(tab) == "Singed, but still here"
  expect tab.texts(css("option"))[4] == "5. String of pearls ★ ★ ★"
}

test "a stone that comes down after the tally takes back the stars of its pass" {
  set_time_limit(720s)
  tab = open_wide("5. String of pearls", "up{" left".repeat(9)}")
  expect finish_pass(tab) == "Not a scratch"
  expect tab.texts(css("option"))[4] == "5. String of pearls ★ ★ ★"
  wait(116s)
  expect tab.texts(css(".tally h2")) == ["Singed, but still here"]
  expect tab.texts(css("option"))[4] == "5. String of pearls ★"
}

test "a miss in pieces has two stars, which aren't kept if the autopilot had a turn" {
  set_time_limit(720s)
  tab = open_small()
  press(tab, 135, 145)
  tab.press("f")
  wait(7s)
  tab.press("f")
  tab.press("a")
  wait(1s)
  tab.press("x")
  expect tab.attribute("Autopilot", "aria-pressed") == "false"
  expect finish_pass(tab) == "A miss, in pieces" and tab.texts(css(".stars")) == ["★★☆"]
  expect tab.texts(css("option"))[0] == "1. A new star"
}
