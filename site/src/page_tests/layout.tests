// That nothing in the panels is cut off.
import test_tabs { BoundingBox, BrowserTab, css, wait }
import ./tabs { begin_pass, finish_pass, is_inside, names, open_window, press_keys, rows, shatter }

with test_tabs

fn expect_whole_controls(tab: BrowserTab, width: Int, height: Int) {
  (panel, tree) = (tab.bounding_box(css(".console")), tab.bounding_box(css(".family")))
  window = BoundingBox { x: 0, y: 0, width: F64(width), height: F64(height) }
  expect is_inside(panel, window) and is_inside(tree, window)
  expect 0 <= panel.x and panel.x + panel.width <= window.width
  expect tree.x + tree.width < panel.x or tree.y + tree.height < panel.y
  boxes = tab.bounding_boxes(css(".console :is(button, meter)"))
  expect boxes.size == 7 + 3 and not tab.overflows_horizontally(css(".console button"))
  for i, box in boxes {
    expect is_inside(box, panel) and box.width >= 24
    expect not boxes[..i].any(other => other.overlaps(box))
  }
}

// The buttons run in this order with gaps between, and no label takes a second line.
fn expect_row_of_buttons(tab: BrowserTab, window_height: Int, has_touch: Bool) {
  panel = tab.bounding_box(css(".console"))
  too_tall = if has_touch { 40.0 } else { 30.0 }
  var edge = panel.x
  for label in ["Let go", "Crack", "Autopilot", "Pause", "Fast forward", "Start again", "Help"] {
    box = tab.bounding_box(label)
    expect edge < box.x and box.y + box.height <= F64(window_height) and 24 <= box.height < too_tall
    edge = box.x + box.width
  }

  expect edge < panel.x + panel.width
}

// Of the rows that are drawn, each would fit in the tree, and has all of its words inside it.
fn expect_whole_rows(tab: BrowserTab) {
  tree = tab.bounding_box(css("[role=tree]"))
  drawn = tab.bounding_boxes(css("[role=treeitem]"))
  expect drawn.all(row => is_inside(BoundingBox { ..row, y: tree.y }, tree))
  expect tab.bounding_boxes(css(".story > *")).all(words => drawn.any(row => is_inside(words, row)))
  expect not tab.overflows_horizontally(
    css(".family :is(h2, [role=tree], .tree-text, .story, .news)")
  )
}

test "on a small touch screen, the buttons and gauges are whole, and clear of the tree" {
  set_time_limit(720s)
  (width, height) = each((320, 640), (740, 360))
  tab = open_window(width, height, has_touch: true)
  expect_whole_controls(tab, width, height)
  expect tab.is_visible("hits in 38 s")
  expect_whole_rows(tab)
}

test "on a phone, a long forecast and a long ending can be read to their ends" {
  set_time_limit(720s)
  tab = open_window(390, 800, has_touch: true)
  begin_pass(tab, "5. String of pearls", "left")
  wait(6s)
  expect tab.is_visible("will miss, via a tide")
  expect_whole_rows(tab)

  begin_pass(tab, "4. Short notice", "")
  wait(20s)
  press_keys(tab, "up{" down".repeat(6)}")
  _ = finish_pass(tab)
  expect rows(tab)[0] == "Chicxulub partly landed, joined Flint"
  expect_whole_rows(tab)
}

test "from 320 pixels up, with or without touch, the buttons and gauges are whole" {
  set_time_limit(720s)
  has_touch = each(false, true)
  tab = open_window(320, 640, has_touch)

  // The layout changes after 720, and at 1100.
  for width in [320, 330, 345, 360, 390, 480, 720, 721, 740, 767, 800, 1099, 1100, 1920] {
    for height in [280, 500, 640, 700, 800] {
      tab.resize(width, height)
      expect_whole_controls(tab, width, height)
      expect_row_of_buttons(tab, height, has_touch)
    }
  }
}

// Only the rows near those in view are drawn, so this scrolls down through them all.
fn expect_whole_tree(tab: BrowserTab) {
  tab.scroll_by(css("[role=tree]"), 0, -2000)
  var seen = List<Text>()
  loop {
    wait(200ms)
    expect_whole_rows(tab)
    if names(tab) == seen { break }
    seen = names(tab)
    tab.scroll_by(css("[role=tree]"), 0, 100)
  }
}

// Rows that have wrapped are taller than the rest, and the tree still has to scroll to each.
fn expect_keys_reach_each_row(tab: BrowserTab) {
  for key in "end home{" down".repeat(18)}".words() {
    tab.press_in(css("[role=tree]"), key)
    wait(100ms)
    expect is_inside(
      tab.bounding_box(css(".is-current .story")),
      tab.bounding_box(css("[role=tree]")),
    )
  }
}

fn expect_whole_tally(tab: BrowserTab) {
  for width in [320, 360, 390, 440, 441, 1280] {
    tab.resize(width, 640)
    expect not tab.overflows_horizontally(css(".tally, .tally :is(div, footer, button, td, th)"))
  }
}

test "in any window, every row of a long tree can be read, and so can its tally" {
  set_time_limit(720s)
  tab = open_window(1280, 720, has_touch: each(false, true))
  shatter(tab)
  wait(10s)
  for has_ended in [false, true] {
    if has_ended {
      tab.press("p")
      _ = finish_pass(tab)
      expect_whole_tally(tab)
      tab.press("escape")
    }

    tab.press("p")
    for (width, height) in [(320, 640), (390, 800), (721, 360), (1280, 720)] {
      tab.resize(width, height)
      expect_whole_controls(tab, width, height)
      expect_whole_tree(tab)
    }
  }

  tab.resize(320, 640)
  expect_keys_reach_each_row(tab)
}

test "a window up to 620 high hides the advice once the tug has burned something" {
  set_time_limit(720s)
  tab = open_window(1280, 620)
  begin_pass(tab, "1. A new star", "up x")
  advice =
    "Tow from the side, about one asteroid's width away. A small nudge now is a wide miss later."
  wait(2s)
  expect tab.is_visible(advice)
  tab.press("up")
  wait(2s)
  expect not tab.is_visible(advice)
  for height in [621, 620] {
    tab.resize(1280, height)
    expect tab.is_visible(advice) == (height == 621)
  }

  tab.press("r")
  expect tab.is_visible(advice)
}
