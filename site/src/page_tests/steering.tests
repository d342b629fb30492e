// Steering the tug by the pointer, the keys and the autopilot.
import test_tabs { css, wait }
import ../panels/prompts { may_let_go }
import ./tabs { gauge, is_orange, open_small, press, press_keys, rows, shows, skip }

with test_tabs

test "the keys steer the tug, and the prompt follows what it's doing" {
  set_time_limit(720s)
  tab = open_small()
  expect tab.is_visible("Press beside the asteroid to send the tug there.")
  tab.press("up")
  skip(tab, 11s)
  expect List.filled_by(12, k => F64(144 + 2 * k)).any(y => shows(tab, 350, y, is_orange, reach: 0))
  expect tab.is_visible("180 stones are in danger of hitting.")
    and rows(tab) == ["Chicxulub 180 will graze"]
  tab.set_gpu_drawing(false)
  wait(6s)
  expect tab.is_visible(may_let_go)
  press_keys(tab, "down ".repeat(6))
  wait(1s)
  expect tab.is_visible("It's coming apart! Back the tug away.")
  tab.click("Let go")
  expect tab.is_visible("Nothing is on course.") and tab.is_disabled("Let go")
}

test "the tug follows a drag, and not a pointer that's only passing" {
  set_time_limit(720s)
  tab = open_small()
  tab.point_at(css("canvas"), 135, 300)
  expect tab.is_disabled("Let go")
  tab.pointer_down()
  wait(3s)
  expect tab.is_visible("180 stones are in danger of hitting.")
  tab.point_at(css("canvas"), 155, 240)
  wait(1s)
  expect tab.is_visible("It's coming apart! Back the tug away.")
}

test "a drag goes on after a second finger brushes the screen" {
  set_time_limit(720s)
  tab = open_small(has_touch: true)
  tab.finger_down(css("canvas"), 135, 300)
  tab.finger_down(css("canvas"), 100, 320, finger: 2)
  tab.finger_up(finger: 2)
  wait(3s)
  tab.finger_move(css("canvas"), 155, 240)
  wait(1s)
  expect tab.is_visible("It's coming apart! Back the tug away.")
}

type OtherFinger = stays_off | taps | rests | slides

test "the tug obeys the first finger, whatever another does" {
  set_time_limit(720s)
  tab = open_small(has_touch: true)
  var dials = List<(F64, F64)>()
  for other in OtherFinger.all {
    tab.press("r")
    tab.finger_down(css("canvas"), 135, 300)
    if other != :stays_off { tab.finger_down(css("canvas"), 500, 250, finger: 2) }
    if other == :taps { tab.finger_up(finger: 2) }
    wait(2s)
    tab.finger_move(css("canvas"), 155, 270)
    if other == :slides { tab.finger_move(css("canvas"), 520, 250, finger: 2) }
    wait(1s)
    dials.push((gauge(tab, "fuel"), gauge(tab, "strain")))
    if other is :rests | :slides { tab.finger_up(finger: 2) }
    tab.finger_up()
  }

  expect dials == List.filled(4, dials[0]) and dials[0].0 != 1
}

test "the key for letting go works while the pointer is held down" {
  set_time_limit(720s)
  tab = open_small()
  tab.point_at(css("canvas"), 135, 95)
  tab.pointer_down()
  wait(1s)
  tab.press("x")
  wait(200ms)
  tab.pointer_up()
  expect tab.is_disabled("Let go")
}

type Steering = pressing | dragging | keys

test "however the tug was being steered, the next order for it stands" {
  set_time_limit(720s)
  tab = open_small()
  for key in ["a", "x"] {
    for steering in Steering.all {
      tab.point_at(css("canvas"), 135, 95)
      if steering == :keys { tab.press("up") } else { tab.pointer_down() }
      wait(200ms)
      tab.press(key)
      if steering == :dragging { tab.point_at(css("canvas"), 140, 90) }
      wait(600ms)
      expect tab.attribute("Autopilot", "aria-pressed") == "{key == "a"}"
      expect tab.is_disabled("Let go") == (key == "x")
      if steering != :keys { tab.pointer_up() }
    }
  }
}

test "the autopilot flies a chosen encounter, until someone takes over" {
  set_time_limit(720s)
  tab = open_small()
  tab.type("Encounter", "3. Spinning top")
  expect tab.has_text(css(".advice"), "spins so fast")
  tab.click("Autopilot")
  wait(30s)
  expect rows(tab) == ["Chicxulub 180 will miss"]
  expect tab.attribute("Autopilot", "aria-pressed") == "true"
  press(tab, 400, 250)
  expect tab.attribute("Autopilot", "aria-pressed") == "false"
}
