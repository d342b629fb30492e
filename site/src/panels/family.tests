// Choosing a clump, as the page shows it.
import test_tabs { BoundingBox, BrowserTab, TestColor, css, open_tab, wait }
import ../page_tests/tabs {
  begin_pass, open_window, finish_pass, gauge, hard_pull, is_yellow, open_wide, press_keys, prompt,
  shows, skip,
}

with test_tabs

// The names of the row and the tag that stand out.
fn marked(tab: BrowserTab) -> List<Text> { tab.texts(css(".tag.chosen, [aria-selected=true] b")) }

fn is_chosen(tab: BrowserTab, name: Str) -> Bool { marked(tab) == [name, name] }

const top_arrow = "[aria-level='1'] > .tree-arrow"

test "N goes round the clumps in danger, through a closed branch, and the choice follows a merge" {
  set_time_limit(720s)
  tab = open_wide("5. String of pearls", "{hard_pull} up up")
  wait(18s)
  tab.press("p")
  for closes_branch in [false, true] {
    tab.press("c")
    if closes_branch { tab.click(css(top_arrow)) }
    expect (tab.texts(css(".story b")) == ["Chicxulub"]) == closes_branch
    for name in ["Chicxulub", "Amber", "Chicxulub", "Amber"] {
      tab.press("n")
      expect is_chosen(tab, name)
    }
  }

  expect tab.is_disabled("Let go")
  tab.press("p")
  wait(4s)
  expect tab.is_visible("joined Beryl") and is_chosen(tab, "Beryl") and tab.is_disabled("Let go")
  expect tab.is_visible("Tow nearest")
  tab.press("c")
  expect marked(tab).is_empty() and not tab.is_visible("Tow nearest")

  // Amber has gone, so its row clears a choice too.
  tab.click(css(".story b", text: "Beryl"))
  expect is_chosen(tab, "Beryl")
  tab.click(css(".story b", text: "Amber"))
  expect marked(tab).is_empty() and not tab.is_visible("Tow nearest")
}

fn is_row_in_view(tab: BrowserTab) -> Bool {
  if tab.count(css("[aria-selected=true]")) == 0 { return false }
  tree = tab.bounding_box(css("[role=tree]"))
  row = tab.bounding_box(css("[aria-selected=true]"))
  tree.y - 1 <= row.y and row.y + row.height <= tree.y + tree.height + 1
}

test "N scrolls to its row, even one that's already chosen" {
  set_time_limit(720s)
  tab = open_wide("1. A new star", hard_pull)

  // Only two rows fit on a phone.
  tab.resize(390, 800)
  wait(20s)
  tab.press("p")
  for _ in 0..2 {
    tab.scroll_by(css("[role=tree]"), 0, 200)
    wait(200ms)
    expect not is_row_in_view(tab)
    tab.press("n")
    wait(200ms)
    expect is_chosen(tab, "Chicxulub") and is_row_in_view(tab)
  }
}

test "N opens the branch of the only clump in danger, even if it's already chosen" {
  set_time_limit(720s)
  tab = open_wide("5. String of pearls", "up{" left".repeat(12)}")
  wait(30s)
  for key in ["p", "n"] { tab.press(key) }
  expect is_chosen(tab, "Jasper")
  tab.click(css(top_arrow))
  expect tab.texts(css(".story b")) == ["Chicxulub"]
  tab.press("n")
  expect is_chosen(tab, "Jasper") and is_row_in_view(tab)
}

test "with nothing in danger, N leaves the choice as it is" {
  set_time_limit(720s)
  tab = open_wide("1. A new star", "up")
  wait(16s)
  tab.press("n")
  expect marked(tab).is_empty()
  tab.click(css(".story"))
  tab.press("n")
  expect is_chosen(tab, "Chicxulub")
}

test "an arrow is kept for the chosen clump while the tug refuels, unless it's let go" {
  set_time_limit(720s)
  lets_go = each(false, true)
  tab = open_wide("1. A new star", hard_pull)
  wait(16s)
  tab.press("n")
  expect is_chosen(tab, "Chicxulub") and tab.is_disabled("Let go")
  tab.press("down")
  wait(1s)
  expect tab.is_enabled("Let go") and prompt(tab).starts_with("The tug is refuelling")
  if lets_go { tab.press("x") }
  skip(tab, 3s)
  expect is_chosen(tab, "Chicxulub") and gauge(tab, "store") == 1
  expect (gauge(tab, "fuel") == 1) == lets_go and tab.is_disabled("Let go") == lets_go

  // The tug is below Chicxulub and right beside Jasper, and the brackets are round Chicxulub.
  expect shows(tab, 338, 513, is_yellow, reach: 12) != lets_go
  expect shows(tab, 226, 228, is_yellow) != lets_go
}

// Whether a name tag, and the place above it where its clump is, can be seen.
fn is_in_the_clear(tab: BrowserTab, name: Str) -> Bool {
  tag = tab.bounding_box(css(".tag", text: name))
  is_uncovered(tab, BoundingBox { ..tag, y: tag.y - 30, height: tag.height + 30 })
}

fn is_uncovered(tab: BrowserTab, area: BoundingBox) -> Bool {
  sky = tab.bounding_box(css("canvas"))
  for panel in [".heading", ".counts", ".family", ".family > button", ".console"] {
    if tab.count(css(panel)) > 0 and area.overlaps(tab.bounding_box(css(panel))) { return false }
  }

  0 <= area.x <= sky.width - area.width and 0 <= area.y <= sky.height - area.height
}

test "a chosen clump is kept clear of the panels, until it escapes" {
  set_time_limit(720s)
  (width, height) = each((1280, 720), (390, 800), (844, 390))
  tab = open_wide("1. A new star", hard_pull)
  tab.resize(width, height)
  wait(16s)
  tab.click(css(".story b", text: "Flint"))
  wait(2s)
  for _ in 19..=25 {
    wait(1s)
    expect is_chosen(tab, "Flint") and is_in_the_clear(tab, "Flint")
  }

  wait(2s)
  expect tab.has_text(css("[role=tree]"), "escaped") and tab.count(css(".tag", text: "Flint")) == 0
  expect marked(tab).is_empty() and not tab.is_visible("Tow nearest")
}

test "in a pause, the picture only moves for a chosen clump" {
  set_time_limit(720s)
  tab = open_wide("1. A new star", hard_pull)
  wait(20s)
  tab.press("p")
  hidden = tab.bounding_box(css(".tag", text: "Flint"))
  wait(1s)
  expect tab.bounding_box(css(".tag", text: "Flint")) == hidden
    and not is_in_the_clear(tab, "Flint")
  tab.click(css(".story b", text: "Flint"))
  wait(3s)
  expect is_in_the_clear(tab, "Flint")
}

fn is_lit(color: TestColor) -> Bool { max(color.r, max(color.g, color.b)) > 50 }

test "on a small phone's side, a choice leaves the planet 45 pixels wide, and the asteroid clear" {
  set_time_limit(720s)
  (width, height) = each((640, 280), (667, 310))
  is_paused = each(false, true)
  tab = open_window(width, height, has_touch: true)
  begin_pass(tab, "1. A new star", if is_paused { "p" } else { "" })
  tab.tap(css(".story"))
  skip(tab, 4s)

  // At 1.5 pixels to a unit, the asteroid's center is 13 above its tag.
  tag = tab.bounding_box(css(".tag"))
  (x, y) = (tag.x + tag.width / 2, tag.y - 13)
  expect is_uncovered(tab, BoundingBox { x: x - 10, y: y - 10, width: 20, height: 20 })

  // The planet is 14 units down and 112 across, or 103 after four seconds. Its air ends by 36
  // pixels.
  planet = x + if is_paused { 168.0 } else { 154.0 }
  for across in [-36.0, -22.0, 0.0, 22.0, 36.0] {
    expect shows(tab, planet + across, y + 21, is_lit, reach: 0) == (across.abs() < 36)
  }
}

// The distance between two clumps' tags goes with the picture's scale.
fn spread(tab: BrowserTab) -> F64 {
  tab.bounding_box(css(".tag", text: "Flint")).y
    - tab.bounding_box(css(".tag", text: "Chicxulub")).y
}

test "in a pause, a choice moves a picture that's already small, and doesn't zoom it out" {
  set_time_limit(720s)
  tab = open_window(640, 280, has_touch: true)
  begin_pass(tab, "1. A new star", hard_pull)

  // The planet is then just under 45 pixels wide, and the picture was still drifting out.
  wait(25s)
  tab.press("p")
  before = spread(tab)
  tab.tap(css(".story b", text: "Flint"))
  wait(4s)
  expect is_chosen(tab, "Flint") and spread(tab).is_near(before, 0.1)
  tag = tab.bounding_box(css(".tag", text: "Flint"))
  expect is_uncovered(tab, BoundingBox { ..tag, y: tag.y - 12, height: 12 })
}

// Each row's name, and its forecast or what became of it.
fn endings(tab: BrowserTab) -> List<Text> {
  tab.texts(css(".story :is(b, .news)")).chunks(2).map(cells => cells.join(" "))
}

test "a clump that crashed, and whose last stones joined another, is said to have partly landed" {
  set_time_limit(720s)
  tab = open_wide("4. Short notice", "")
  wait(20s)
  press_keys(tab, "left{" right".repeat(6)}")
  _ = finish_pass(tab)
  expect tab.texts(css(".tally tbody tr > *"))[..5] == ["Chicxulub", "0", "50", "117", "0"]
  expect endings(tab)
    == ["Chicxulub partly landed, joined Flint", "Flint escaped", "Jasper escaped"]
}

test "C, the button and a new pass each clear the choice, and choosing sends no tug" {
  tab = open_tab("/")
  for way in ["c", "Tow nearest", "r"] {
    expect not tab.is_visible("Tow nearest")
    tab.click(css(".story"))
    expect tab.is_visible("Tow nearest") and tab.count(css(".chosen, [aria-selected=true]")) == 2
    expect tab.is_disabled("Let go")
    if way.size == 1 { tab.press(way) } else { tab.click(way) }
    expect tab.count(css(".chosen, [aria-selected=true]")) == 0
  }
}

test "choosing leaves the autopilot on" {
  tab = open_tab("/")
  tab.press("a")
  tab.click(css(".story"))
  tab.press("c")
  expect tab.attribute("Autopilot", "aria-pressed") == "true"
}
