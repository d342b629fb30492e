// Where the picture is in the window, above all while a clump is chosen.
import test_tabs { BoundingBox, BrowserTab, TestColor, css, wait }
import ./tabs { begin_pass, hard_pull, is_chosen, marked, open_wide, open_window, shows, skip }

with test_tabs

// Whether a name tag, and the place above it where its clump is, can be seen.
fn is_in_the_clear(tab: BrowserTab, name: Str) -> Bool {
  tag = tab.bounding_box(css(".tag", text: name))
  is_uncovered(tab, BoundingBox { ..tag, y: tag.y - 30, height: tag.height + 30 })
}

fn is_uncovered(tab: BrowserTab, area: BoundingBox) -> Bool {
  sky = tab.bounding_box(css("canvas"))
  for panel in [".heading", ".counts", ".family", ".family > button", ".console"] {
    if tab.count(css(panel)) > 0 and area.overlaps(tab.bounding_box(css(panel))) { return false }
  }

  0 <= area.x <= sky.width - area.width and 0 <= area.y <= sky.height - area.height
}

test "a chosen clump is kept clear of the panels, until it escapes" {
  set_time_limit(720s)
  (width, height) = each((1280, 720), (390, 800), (844, 390))
  tab = open_wide("1. A new star", hard_pull)
  tab.resize(width, height)
  wait(16s)
  tab.click(css(".story b", text: "Flint"))
  wait(2s)
  for _ in 19..=25 {
    wait(1s)
    expect is_chosen(tab, "Flint") and is_in_the_clear(tab, "Flint")
  }

  wait(2s)
  expect tab.has_text(css("[role=tree]"), "escaped") and tab.count(css(".tag", text: "Flint")) == 0
  expect marked(tab).is_empty() and not tab.is_visible("Tow nearest")
}

test "in a pause, the picture only moves for a chosen clump" {
  set_time_limit(720s)
  tab = open_wide("1. A new star", hard_pull)
  wait(20s)
  tab.press("p")
  hidden = tab.bounding_box(css(".tag", text: "Flint"))
  wait(1s)
  expect tab.bounding_box(css(".tag", text: "Flint")) == hidden
    and not is_in_the_clear(tab, "Flint")
  tab.click(css(".story b", text: "Flint"))
  wait(3s)
  expect is_in_the_clear(tab, "Flint")
}

fn is_lit(color: TestColor) -> Bool { max(color.r, max(color.g, color.b)) > 50 }

test "on a small phone's side, a choice leaves the planet 45 pixels wide, and the asteroid clear" {
  set_time_limit(720s)
  (width, height) = each((640, 280), (667, 310))
  is_paused = each(false, true)
  tab = open_window(width, height, has_touch: true)
  begin_pass(tab, "1. A new star", if is_paused { "p" } else { "" })
  tab.tap(css(".story"))
  skip(tab, 4s)

  // At 1.5 pixels to a unit, the asteroid's center is 13 above its tag.
  tag = tab.bounding_box(css(".tag"))
  (x, y) = (tag.x + tag.width / 2, tag.y - 13)
  expect is_uncovered(tab, BoundingBox { x: x - 10, y: y - 10, width: 20, height: 20 })

  // The planet is 14 units down and 112 across, or 103 after four seconds. Its air ends by 36
  // pixels.
  planet = x + if is_paused { 168.0 } else { 154.0 }
  for across in [-36.0, -22.0, 0.0, 22.0, 36.0] {
    expect shows(tab, planet + across, y + 21, is_lit, reach: 0) == (across.abs() < 36)
  }
}

// The distance between two clumps' tags goes with the picture's scale.
fn spread(tab: BrowserTab) -> F64 {
  tab.bounding_box(css(".tag", text: "Flint")).y
    - tab.bounding_box(css(".tag", text: "Chicxulub")).y
}

test "in a pause, a choice moves a picture that's already small, and doesn't zoom it out" {
  set_time_limit(720s)
  tab = open_window(640, 280, has_touch: true)
  begin_pass(tab, "1. A new star", hard_pull)

  // The planet is then just under 45 pixels wide, and the picture was still drifting out.
  wait(25s)
  tab.press("p")
  before = spread(tab)
  tab.tap(css(".story b", text: "Flint"))
  wait(4s)
  expect is_chosen(tab, "Flint") and spread(tab).is_near(before, 0.1)
  tag = tab.bounding_box(css(".tag", text: "Flint"))
  expect is_uncovered(tab, BoundingBox { ..tag, y: tag.y - 12, height: 12 })
}
