// What the family tree and the counts say of the clumps. Choosing a row is in choosing.tests.
import test_tabs { css, wait }
import ./tabs {
  finish_pass, fly_a_messy_pass, gauge, names, open_small, open_wide, press, press_keys, rows, skip,
  tear_it_afresh,
}

with test_tabs

test "the panels count the stones, and list each clump under its parent" {
  set_time_limit(720s)
  tab = open_small(is_drawn: true)
  expect tab.texts(css(".counts dd")) == ["180", "0", "0"]
  expect rows(tab) == ["Chicxulub 180 hits in 38 s"]
  tag = tab.bounding_box(css(".tag"))
  expect (tag.x + tag.width / 2 - 135).abs() < 4 and 220 < tag.y < 235

  press(tab, 135, 145)
  skip(tab, 26s)
  expect rows(tab) == [
    "Chicxulub 117 will miss",
    "Flint at 9 s escaped",
    "Jasper 7 at 17 s will miss",
    "Amber 42 at 21 s will miss",
  ]
  expect tab.texts(css("[aria-level='2'] .story b")) == ["Flint", "Jasper", "Amber"]

  // The clumps and the loose stone make the 167 in flight, and Flint's 13 bring that to 180.
  expect tab.is_visible("and 1 loose stone")
  expect tab.texts(css(".counts dd")) == ["167", "0", "13"]

  // The tug ran dry, and has been home long enough to fill up.
  expect gauge(tab, "fuel") == 1
}

test "the family tree shows a grandchild under its own parent, and when each clump was born" {
  set_time_limit(720s)
  tab = open_small()
  fly_a_messy_pass(tab)
  wait(5s)
  expect names(tab) == ["Chicxulub", "Flint", "Jasper", "Amber", "Slate"]
  expect tab.texts(css("[aria-level='2'] .story b")) == ["Flint", "Amber"]
  expect tab.texts(css("[aria-level='3'] .story b")) == ["Jasper", "Slate"]
  expect tab.texts(css(".story small")) == ["at 12 s", "at 12 s", "at 15 s", "at 16 s"]
}

test "a branch that was closed in one pass doesn't hide the clumps of the next" {
  set_time_limit(720s)
  tab = open_small()
  tear_it_afresh(tab)
  tab.press_in(css("[role=tree]"), "left")
  expect names(tab) == ["Chicxulub"]
  tear_it_afresh(tab)
  expect names(tab).has("Flint")
}

test "a clump that crashed, and whose last stones joined another, is said to have partly landed" {
  set_time_limit(720s)
  tab = open_wide("4. Short notice", "")
  wait(20s)
  press_keys(tab, "left{" right".repeat(6)}")
  _ = finish_pass(tab)
  expect tab.texts(css(".tally tbody tr > *"))[..5] == ["Chicxulub", "0", "50", "117", "0"]
  expect rows(tab)
    == ["Chicxulub partly landed, joined Flint", "Flint at 31 s escaped", "Jasper at 39 s escaped"]
}
