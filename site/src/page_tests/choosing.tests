// Choosing a clump. What that does to the picture is in framing.tests.
import test_tabs { BrowserTab, css, open_tab, wait }
import ./tabs {
  gauge, hard_pull, is_chosen, is_yellow, marked, names, open_wide, press_keys, prompt, shows, skip,
}

with test_tabs

const top_arrow = "[aria-level='1'] > .tree-arrow"

test "N goes round the clumps in danger, through a closed branch, and the choice follows a merge" {
  set_time_limit(720s)
  tab = open_wide("5. String of pearls", "{hard_pull} up up")
  wait(18s)
  tab.press("p")
  for closes_branch in [false, true] {
    tab.press("c")
    if closes_branch { tab.click(css(top_arrow)) }
    expect (names(tab) == ["Chicxulub"]) == closes_branch
    for name in ["Chicxulub", "Amber", "Chicxulub", "Amber"] {
      tab.press("n")
      expect is_chosen(tab, name)
    }
  }

  expect tab.is_disabled("Let go")
  tab.press("p")
  wait(4s)
  expect tab.is_visible("joined Beryl") and is_chosen(tab, "Beryl") and tab.is_disabled("Let go")
  expect tab.is_visible("Tow nearest")
  tab.press("c")
  expect marked(tab).is_empty() and not tab.is_visible("Tow nearest")

  // Amber has gone, so its row clears a choice too.
  tab.click(css(".story b", text: "Beryl"))
  expect is_chosen(tab, "Beryl")
  tab.click(css(".story b", text: "Amber"))
  expect marked(tab).is_empty() and not tab.is_visible("Tow nearest")
}

fn is_row_in_view(tab: BrowserTab) -> Bool {
  if tab.count(css("[aria-selected=true]")) == 0 { return false }
  tree = tab.bounding_box(css("[role=tree]"))
  row = tab.bounding_box(css("[aria-selected=true]"))
  tree.y - 1 <= row.y and row.y + row.height <= tree.y + tree.height + 1
}

test "N scrolls to its row, even one that's already chosen" {
  set_time_limit(720s)
  tab = open_wide("1. A new star", hard_pull)

  // Only two rows fit on a phone.
  tab.resize(390, 800)
  wait(20s)
  tab.press("p")
  for _ in 0..2 {
    tab.scroll_by(css("[role=tree]"), 0, 200)
    wait(200ms)
    expect not is_row_in_view(tab)
    tab.press("n")
    wait(200ms)
    expect is_chosen(tab, "Chicxulub") and is_row_in_view(tab)
  }
}

test "N opens the branch of the only clump in danger, even if it's already chosen" {
  set_time_limit(720s)
  tab = open_wide("5. String of pearls", "up{" left".repeat(12)}")
  wait(30s)
  press_keys(tab, "p n")
  expect is_chosen(tab, "Jasper")
  tab.click(css(top_arrow))
  expect names(tab) == ["Chicxulub"]
  tab.press("n")
  expect is_chosen(tab, "Jasper") and is_row_in_view(tab)
}

test "with nothing in danger, N leaves the choice as it is" {
  set_time_limit(720s)
  tab = open_wide("1. A new star", "up")
  wait(16s)
  tab.press("n")
  expect marked(tab).is_empty()
  tab.click(css(".story"))
  tab.press("n")
  expect is_chosen(tab, "Chicxulub")
}

test "an arrow is kept for the chosen clump while the tug refuels, unless it's let go" {
  set_time_limit(720s)
  lets_go = each(false, true)
  tab = open_wide("1. A new star", hard_pull)
  wait(16s)
  tab.press("n")
  expect is_chosen(tab, "Chicxulub") and tab.is_disabled("Let go")
  tab.press("down")
  wait(1s)
  expect tab.is_enabled("Let go") and prompt(tab).starts_with("The tug is refuelling")
  if lets_go { tab.press("x") }
  skip(tab, 3s)
  expect is_chosen(tab, "Chicxulub") and gauge(tab, "store") == 1
  expect (gauge(tab, "fuel") == 1) == lets_go and tab.is_disabled("Let go") == lets_go

  // The tug is below Chicxulub and right beside Jasper, and the brackets are round Chicxulub.
  expect shows(tab, 338, 513, is_yellow, reach: 12) != lets_go
  expect shows(tab, 226, 228, is_yellow) != lets_go
}

test "C, the button and a new pass each clear the choice, and choosing sends no tug" {
  tab = open_tab("/")
  for way in ["c", "Tow nearest", "r"] {
    expect not tab.is_visible("Tow nearest")
    tab.click(css(".story"))
    expect tab.is_visible("Tow nearest") and tab.count(css(".chosen, [aria-selected=true]")) == 2
    expect tab.is_disabled("Let go")
    if way.size == 1 { tab.press(way) } else { tab.click(way) }
    expect tab.count(css(".chosen, [aria-selected=true]")) == 0
  }
}

test "choosing leaves the autopilot on" {
  tab = open_tab("/")
  tab.press("a")
  tab.click(css(".story"))
  tab.press("c")
  expect tab.attribute("Autopilot", "aria-pressed") == "true"
}
