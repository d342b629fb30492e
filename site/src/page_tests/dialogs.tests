// How the tally and the help open.
import test_tabs { BrowserTab, css, wait }
import ./tabs { begin_pass, finish_pass, hard_pull, is_inside, open_window, rows, shatter }

with test_tabs

fn is_in_sight(tab: BrowserTab, target: Str) -> Bool {
  is_inside(tab.bounding_box(target), tab.bounding_box(css("dialog")))
}

fn shows_top(tab: BrowserTab) -> Bool {
  is_in_sight(tab, css("dialog h2")) and is_in_sight(tab, css("dialog p:first-of-type"))
}

fn scroll_to_bottom(tab: BrowserTab) {
  tab.scroll_by(css("dialog"), 0, 2000)
  wait(500ms)
}

test "on a phone's side, the help opens at its instructions each time, and Enter closes it" {
  set_time_limit(720s)
  tab = open_window(844, 390, has_touch: true)
  for _ in 0..2 {
    tab.tap("Help")
    expect tab.texts(css("dialog h2")) == ["How to play"] and shows_top(tab)
    scroll_to_bottom(tab)
    expect is_in_sight(tab, "Close") and not shows_top(tab)
    tab.press("enter")
    expect tab.count(css("dialog")) == 0
  }
}

test "on a phone's side, the tally opens at its verdict, and Enter begins the next asteroid" {
  set_time_limit(720s)
  tab = open_window(844, 390, has_touch: true)
  begin_pass(tab, "1. A new star", hard_pull)
  expect finish_pass(tab) == "Singed, but still here"
  expect tab.has_text(css(".tally p:first-of-type"), "113 of 180 stones missed the planet")
  expect shows_top(tab) and is_in_sight(tab, css(".stars"))
  tab.press("enter")
  expect tab.value("Encounter") == "1"
}

test "a tally of 16 rows opens at its verdict, and scrolls to the rest" {
  set_time_limit(720s)
  tab = open_window(1280, 720)
  shatter(tab)
  _ = finish_pass(tab)
  expect tab.count(css(".tally tbody tr")) == 16
  expect shows_top(tab) and is_in_sight(tab, css(".stars"))
  scroll_to_bottom(tab)
  expect is_in_sight(tab, "Next asteroid") and is_in_sight(tab, css("td, th", text: "Loose"))

  // This clump merged with none of its stones landed.
  expect rows(tab).has("Topaz at 38 s joined Slate")
}

// Scrolling up moves nothing, and the last button can be scrolled to.
fn expect_opened_at_top(tab: BrowserTab, last_button: Str) {
  title = tab.bounding_box(css("dialog h2"))
  expect is_in_sight(tab, css("dialog h2")) and tab.is_focused(last_button)
  tab.scroll_by(css("dialog"), 0, -2000)
  wait(500ms)
  expect tab.bounding_box(css("dialog h2")) == title
  scroll_to_bottom(tab)
  expect is_in_sight(tab, last_button)
}

test "in any window, each dialog opens at its top, however the last one was left" {
  set_time_limit(720s)
  tab = open_window(1280, 720, has_touch: each(false, true))
  for (width, height) in [(320, 240), (375, 667), (640, 280), (1280, 140)] {
    tab.resize(width, height)
    begin_pass(tab, "4. Short notice", "?")
    wait(500ms)
    expect_opened_at_top(tab, "Close")
    tab.press("enter")
    _ = finish_pass(tab)
    wait(500ms)
    expect_opened_at_top(tab, "Next asteroid")
    tab.press("enter")
    expect tab.value("Encounter") == "4"
  }
}
