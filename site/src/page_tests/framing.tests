// Where the picture is in the window, above all while a clump is chosen.
import test_tabs { BoundingBox, BrowserTab, TestColor, css, wait }
import ./tabs {
  begin_pass, finish_pass, hard_pull, is_chosen, marked, open_wide, open_window, shows, skip,
}

with test_tabs

fn tag_of(tab: BrowserTab, name: Str) -> BoundingBox { tab.bounding_box(css(".tag", text: name)) }

// Whether a name tag, and the place above it where its clump is, can be seen.
fn is_in_the_clear(tab: BrowserTab, name: Str) -> Bool {
  tag = tag_of(tab, name)
  is_uncovered(tab, BoundingBox { ..tag, y: tag.y - 30, height: tag.height + 30 })
}

fn is_uncovered(tab: BrowserTab, area: BoundingBox) -> Bool {
  sky = tab.bounding_box(css("canvas"))
  for panel in [".heading", ".counts", ".family", ".family > button", ".console"] {
    if tab.count(css(panel)) > 0 and area.overlaps(tab.bounding_box(css(panel))) { return false }
  }

  0 <= area.x <= sky.width - area.width and 0 <= area.y <= sky.height - area.height
}

test "a chosen clump is kept clear of the panels, until it escapes" {
  set_time_limit(720s)
  (width, height) = each((1280, 720), (390, 800), (844, 390))
  tab = open_wide("1. A new star", hard_pull)
  tab.resize(width, height)
  wait(16s)
  tab.click(css(".story b", text: "Flint"))
  wait(2s)
  for _ in 19..=25 {
    wait(1s)
    expect is_chosen(tab, "Flint") and is_in_the_clear(tab, "Flint")
  }

  wait(2s)
  expect tab.has_text(css("[role=tree]"), "escaped") and tab.count(css(".tag", text: "Flint")) == 0
  expect marked(tab).is_empty() and not tab.is_visible("Tow nearest")
}

test "in a pause, the picture only moves for a chosen clump" {
  set_time_limit(720s)
  tab = open_wide("1. A new star", hard_pull)
  wait(20s)
  tab.press("p")
  hidden = tag_of(tab, "Flint")
  wait(1s)
  expect tag_of(tab, "Flint") == hidden and not is_in_the_clear(tab, "Flint")
  tab.click(css(".story b", text: "Flint"))
  wait(3s)
  expect is_in_the_clear(tab, "Flint")
}

fn is_lit(color: TestColor) -> Bool { max(color.r, max(color.g, color.b)) > 50 }

test "on a small phone's side, a choice leaves the planet 45 pixels wide, and the asteroid clear" {
  set_time_limit(720s)
  (width, height) = each((640, 280), (667, 310))
  is_paused = each(false, true)
  tab = open_window(width, height, has_touch: true)
  begin_pass(tab, "1. A new star", if is_paused { "p" } else { "" })
  tab.tap(css(".story"))
  skip(tab, 4s)

  // At 1.5 pixels to a unit, the asteroid's center is 13 above its tag.
  tag = tab.bounding_box(css(".tag"))
  (x, y) = (tag.x + tag.width / 2, tag.y - 13)
  expect is_uncovered(tab, BoundingBox { x: x - 10, y: y - 10, width: 20, height: 20 })

  // The planet is 14 units down and 112 across, or 103 after four seconds. Its air ends by 36
  // pixels.
  planet = x + if is_paused { 168.0 } else { 154.0 }
  for across in [-36.0, -22.0, 0.0, 22.0, 36.0] {
    expect shows(tab, planet + across, y + 21, is_lit, reach: 0) == (across.abs() < 36)
  }
}

// The distance between two clumps' tags goes with the picture's scale.
fn spread(tab: BrowserTab) -> F64 { tag_of(tab, "Flint").y - tag_of(tab, "Chicxulub").y }

test "in a pause, a choice moves a picture that's already small, and doesn't zoom it out" {
  set_time_limit(720s)
  tab = open_window(640, 280, has_touch: true)
  begin_pass(tab, "1. A new star", hard_pull)

  // The planet is then just under 45 pixels wide, and the picture was still drifting out.
  wait(25s)
  tab.press("p")
  before = spread(tab)
  tab.tap(css(".story b", text: "Flint"))
  wait(4s)
  expect is_chosen(tab, "Flint") and spread(tab).is_near(before, 0.1)
  tag = tag_of(tab, "Flint")
  expect is_uncovered(tab, BoundingBox { ..tag, y: tag.y - 12, height: 12 })
}

test "neither the window nor a choice changes how a pass flies" {
  set_time_limit(720s)
  tab = open_wide("1. A new star", hard_pull)
  if each(false, true) {
    wait(8s)
    tab.resize(390, 800)
    wait(8s)
    tab.press("n")
    wait(4s)
    tab.resize(640, 280)
    wait(4s)
    tab.press("c")
    tab.resize(1280, 720)
  }

  _ = finish_pass(tab)
  expect tab.is_visible("113 of 180 stones missed the planet, and 12 of 12 dinosaurs lived.")
}

test "in a pause, the picture stays where it is when the choice is cleared" {
  set_time_limit(720s)
  tab = open_wide("1. A new star", hard_pull)
  wait(20s)
  tab.press("p")
  unchosen = tag_of(tab, "Chicxulub")
  tab.click(css(".story b", text: "Flint"))
  wait(3s)
  tab.press("c")
  cleared = tag_of(tab, "Chicxulub")
  wait(3s)
  expect tag_of(tab, "Chicxulub") == cleared and cleared != unchosen
}

test "a new pass is framed as the last one was, whatever was chosen or resized since" {
  set_time_limit(720s)
  tab = open_wide("1. A new star", "")
  wait(1s)
  first = tag_of(tab, "Chicxulub")
  tab.click(css(".story"))
  tab.resize(640, 280)
  wait(4s)
  tab.resize(1280, 720)
  tab.press("r")
  wait(1s)
  expect tag_of(tab, "Chicxulub") == first
}
