// Pausing, hurrying and restarting a pass.
import test_tabs { css, wait }
import ./tabs { open_small, panels_of, rows, tear_it_afresh }

with test_tabs

test "time stops for a pause and for the help, and runs four times as fast on request" {
  set_time_limit(720s)
  tab = open_small()
  tab.click("Pause")
  wait(3s)
  tab.press("p")
  tab.click("Help")
  expect tab.is_visible("Move the tug up")
  wait(3s)
  tab.click("Close")
  expect rows(tab) == ["Chicxulub 180 hits in 38 s"]
  tab.click("Fast forward")
  wait(3s)
  expect rows(tab) == ["Chicxulub 180 hits in 26 s"]
  tab.click("Start again")
  expect rows(tab) == ["Chicxulub 180 hits in 39 s"]
}

test "a new pass looks the same, whatever was done in the one before" {
  set_time_limit(720s)
  tab = open_small()
  tear_it_afresh(tab)
  expected = panels_of(tab)
  for keys in ["left", "home enter", "end enter"] {
    for key in keys.words() { tab.press_in(css("[role=tree]"), key) }
    tab.click("Pause")
    tear_it_afresh(tab)
    expect panels_of(tab) == expected
  }
}
