// Refuelling, as the page shows it.
import test_tabs { BrowserTab, TestColor, becomes_true, css, wait }
import ../panels/prompts { may_let_go }
import ./tabs { finish_pass, gauge, hard_pull, is_yellow, open_wide, press, prompt, shows, skip }

with test_tabs

fn tank_and_store(tab: BrowserTab) -> (F64, F64) { (gauge(tab, "fuel"), gauge(tab, "store")) }

test "a tug that's let go fills up at home, which costs no star" {
  set_time_limit(720s)
  tab = open_wide("1. A new star", "up")
  wait(15s)
  expect becomes_true(1s, () => prompt(tab) == may_let_go)
  tab.press("x")
  wait(1s)
  expect gauge(tab, "store") == 2
  wait(2500ms)
  expect gauge(tab, "fuel") == 1 and 1.45 < gauge(tab, "store") < 1.5
  expect prompt(tab) == "Nothing is on course."
  expect finish_pass(tab) == "Not a scratch"
  expect tab.is_visible("The tug burned 0.5 of 3 tanks.")
  expect tab.texts(css("option"))[0] == "1. A new star ★ ★ ★"
}

test "a tug that ran dry refuels in the pass's own seconds, and a new pass restocks the store" {
  set_time_limit(720s)
  tab = open_wide("1. A new star", hard_pull)
  wait(13700ms)
  expect gauge(tab, "fuel") > 0
  wait(800ms)
  expect prompt(tab) == "The tug is refuelling, with 176 stones in danger of hitting."
  expect tank_and_store(tab) == (0.0, 2.0)
  wait(2s)
  half_way = tank_and_store(tab)
  expect half_way.0.is_near(0.5, 0.05)
  tab.press("p")
  wait(3s)
  expect tank_and_store(tab) == half_way
  tab.press("p")
  wait(1500ms)
  expect tank_and_store(tab) == (1.0, 1.0) and tab.is_disabled("Let go")
  expect prompt(tab) == "152 stones are in danger of hitting."
  tab.press("r")
  expect tank_and_store(tab) == (1.0, 2.0)
}

test "a tug that's sent again before it's home takes nothing from the store" {
  set_time_limit(720s)
  tab = open_wide("1. A new star", "up")
  wait(5s)
  tab.press("x")
  wait(500ms)
  tab.press("up")
  wait(2s)
  before = gauge(tab, "fuel")
  wait(1s)
  expect gauge(tab, "fuel") < before and gauge(tab, "store") == 2
}

test "after three tanks the tug is out of fuel, and a press does nothing" {
  set_time_limit(720s)
  tab = open_wide("3. Spinning top", "")
  var stores = List<F64>()
  for _ in 0..3 {
    // The largest clump's tag comes first, and hangs just below its center.
    tag = tab.bounding_box(css(".tag:first-child"))
    press(tab, tag.x + tag.width / 2, tag.y - 10)
    expect becomes_true(30s, () => tab.is_disabled("Let go"))
    expect gauge(tab, "fuel") == 0
    stores.push(gauge(tab, "store"))
    expect becomes_true(5s, () => gauge(tab, "fuel") == 1 or gauge(tab, "store") == 0)
  }

  expect stores == [2.0, 1.0, 0.0] and tank_and_store(tab) == (0.0, 0.0)
  press(tab, 300, 300)
  expect tab.is_disabled("Let go") and prompt(tab).starts_with("The tug is out of fuel, with")
  _ = finish_pass(tab)
  expect tab.is_visible("The tug burned 3.0 of 3 tanks.")
}

test "the autopilot waits for a full tank too, and its pass adds no stars" {
  set_time_limit(720s)
  tab = open_wide("1. A new star", hard_pull)
  wait(14500ms)
  tab.press("a")
  wait(2800ms)
  expect 0.8 < gauge(tab, "fuel") < 1
  wait(1200ms)
  expect gauge(tab, "fuel") < 1 and gauge(tab, "store") == 1
  _ = finish_pass(tab)
  expect tab.texts(css(".stars")) != ["☆☆☆"] and tab.texts(css("option"))[0] == "1. A new star"
}

fn is_fuel(color: TestColor) -> Bool { color.r < 130 and min(color.g, color.b) > 200 }
fn is_dim_yellow(color: TestColor) -> Bool { 200 > color.r > color.g > color.b + 40 }

test "the dock's store is seen to empty, and brackets mark the tug's clump" {
  set_time_limit(720s)
  tab = open_wide("1. A new star", hard_pull)
  skip(tab, 5s)
  expect shows(tab, 961, 170, is_fuel) and shows(tab, 1044, 170, is_fuel)
  expect shows(tab, 166, 215, is_yellow) and shows(tab, 298, 330, is_yellow)

  // The right tank is now half empty, and the tug has an order for Flint.
  tab.set_gpu_drawing(false)
  wait(11s)
  tab.press("down")
  skip(tab, 500ms)
  expect shows(tab, 898, 118, is_fuel) and shows(tab, 997, 147, is_fuel)
  expect not shows(tab, 997, 118, is_fuel)
  expect shows(tab, 262, 521, is_dim_yellow)
  tab.press("x")
  wait(200ms)
  expect not shows(tab, 262, 521, is_dim_yellow, reach: 10)
}
