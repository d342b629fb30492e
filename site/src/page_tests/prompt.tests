// What the prompt says, and above all when it gives the all-clear.
import test_tabs { BrowserTab, css, wait }
import ../panels/prompts { may_let_go, settling }
import ./tabs {
  begin_pass, finish_pass, is_orange, open_small, open_wide, press, press_keys, prompt, rows, shows,
  skip,
}

with test_tabs

// ## The margin

test "a path stays orange until it has room to spare, and letting go then drops no stone" {
  set_time_limit(720s)
  tab = open_small()
  begin_pass(tab, "6. Three sisters", "up right right")
  skip(tab, 8500ms)
  expect shows(tab, 350, 198, is_orange, reach: 8)
  expect rows(tab) == ["Chicxulub 180 will graze"]
    and prompt(tab) == "180 stones are in danger of hitting."
  tab.set_gpu_drawing(false)
  wait(300ms)
  expect prompt(tab) == may_let_go
  tab.press("x")
  _ = finish_pass(tab)
  expect tab.is_visible("180 of 180 stones missed the planet, and 12 of 12 dinosaurs lived.")
}

test "far from any tide, the all-clear only waits for the margin, and earns three stars" {
  set_time_limit(720s)
  tab = open_wide("1. A new star", "up")
  var tenths = 0
  while prompt(tab) != may_let_go {
    expect prompt(tab) == "180 stones are in danger of hitting."
    wait(100ms)
    tenths += 1
  }

  expect 154 <= tenths <= 156
  tab.press("x")
  expect finish_pass(tab) == "Not a scratch" and tab.texts(css(".stars")) == ["★★★"]
}

// ## Tides

test "a tug that's far away isn't blamed for a moon's tide" {
  set_time_limit(720s)
  tab = open_small()
  tab.type("Encounter", "5. String of pearls")
  press(tab, 700, 350)
  wait(3s)
  expect tab.texts(css(".prompt")) == ["180 stones are in danger of hitting."]
}

test "nobody is told to let go of a heap that a tide is still tearing" {
  set_time_limit(720s)
  tab = open_wide("5. String of pearls", "up up up up up right right")
  wait(11400ms)
  for _ in 0..32 {
    wait(100ms)
    expect not prompt(tab).contains("You can let go")
  }
}

// The last clump leaves the moon's tide at about 12 seconds.
fn open_tow_through_tide() -> BrowserTab {
  open_wide("5. String of pearls", "up up left left left left left left")
}

test "the all-clear comes three seconds after a tide" {
  set_time_limit(720s)
  tab = open_tow_through_tide()
  wait(13s)
  expect prompt(tab) == settling
  wait(2500ms)
  expect prompt(tab) == may_let_go
}

test "fast forward hurries the wait for the pieces to settle" {
  set_time_limit(720s)
  tab = open_tow_through_tide()
  wait(13s)
  tab.press("f")
  expect prompt(tab) == settling
  wait(600ms)
  expect prompt(tab) == may_let_go
}

test "a pause stops the wait for the pieces to settle, and a new pass forgets it" {
  set_time_limit(720s)
  tab = open_tow_through_tide()
  wait(13s)
  tab.press("p")
  wait(10s)
  tab.press("p")
  wait(1s)
  expect prompt(tab) == settling
  tab.press("r")
  expect prompt(tab) == "Press beside the asteroid to send the tug there."
}

// ## Cracks

test "a crack that puts half of a safe heap on course is never called clear" {
  set_time_limit(720s)
  tab = open_wide("6. Three sisters", "up")
  wait(11s)
  tab.press("b")
  var heard: List<Text> = [prompt(tab)]
  for _ in 0..30 {
    wait(100ms)
    heard.push(prompt(tab))
  }

  expect heard[5] == settling and heard[15] == settling
  expect heard[30] == "96 stones are in danger of hitting."
  expect not heard.any(words => words.starts_with("Nothing is on course"))
}

test "a refused crack doesn't hold back the all-clear" {
  set_time_limit(720s)
  tab = open_wide("6. Three sisters", "up")
  wait(11s)
  press_keys(tab, "x b")
  wait(500ms)
  expect prompt(tab) == "Nothing is on course."
}

test "the all-clear comes three of the pass's seconds after a crack, and a warning doesn't wait" {
  set_time_limit(720s)
  tab = open_wide("1. A new star", "up")
  wait(5s)
  tab.press("b")
  wait(1s)
  expect prompt(tab) == "180 stones are in danger of hitting."
  wait(1700ms)
  expect prompt(tab) == settling
  tab.press("p")
  wait(5s)
  expect prompt(tab) == settling
  tab.press("p")
  wait(800ms)
  expect prompt(tab) == "Nothing is on course."
  _ = finish_pass(tab)
  expect tab.is_visible("180 of 180 stones missed the planet, and 12 of 12 dinosaurs lived.")
}
