// Pausing, hurrying and restarting a pass.
import test_tabs { css, wait }
import ./tabs { open_small, open_wide, panels_of, prompt, rows, tear_it_afresh }

with test_tabs

test "time stops for a pause and for the help, and runs four times as fast on request" {
  set_time_limit(720s)
  tab = open_small()
  tab.click("Pause")
  wait(3s)
  tab.press("p")
  tab.click("Help")
  expect tab.is_visible("Move the tug up")
  wait(3s)
  tab.click("Close")
  expect rows(tab) == ["Chicxulub 180 hits in 38 s"]
  tab.click("Fast forward")
  wait(3s)
  expect rows(tab) == ["Chicxulub 180 hits in 26 s"]
  tab.click("Start again")
  expect rows(tab) == ["Chicxulub 180 hits in 39 s"]
}

test "a new pass looks the same, whatever was done in the one before" {
  set_time_limit(720s)
  tab = open_small()
  tear_it_afresh(tab)
  expected = panels_of(tab)
  for keys in ["left", "home enter", "end enter"] {
    for key in keys.words() { tab.press_in(css("[role=tree]"), key) }
    tab.click("Pause")
    tear_it_afresh(tab)
    expect panels_of(tab) == expected
  }
}

test "a new pass is neither paused nor fast, and the autopilot keeps the tug" {
  set_time_limit(720s)
  tab = open_wide("1. A new star", "a f")
  wait(2s)
  tab.press("p")
  expect tab.count(css("[aria-pressed=true]")) == 3
  tab.press("r")
  expect tab.texts(css("[aria-pressed=true]")) == ["Autopilot"]
  expect prompt(tab) == "The autopilot has the tug. Press the sky to take over."
}
