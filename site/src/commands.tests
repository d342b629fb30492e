// Who gets the keys. These pages have no GPU, so time stands still and a test is quick.
import test_tabs { BrowserTab, css, open_tab }

with test_tabs

test "the keys work as soon as an encounter has been chosen with the mouse" {
  tab = open_tab("/")
  tab.click("Encounter")
  tab.type("Encounter", "4. Short notice")
  tab.press("down")
  expect tab.is_enabled("Let go") and tab.value("Encounter") == "3"
  tab.press("p")
  expect tab.attribute("Pause", "aria-pressed") == "true"
}

test "X lets go after a click on a row of the tree, and the row stays chosen" {
  tab = open_tab("/")
  tab.press("up")
  tab.click(css(".story"))
  expect tab.is_enabled("Let go")
  tab.press("x")
  expect tab.is_disabled("Let go") and tab.texts(css(".tag.chosen")) == ["Chicxulub"]
}

type Gesture =
  | choose_encounter
  | choose_same_encounter
  | choose_after_opening_by_key
  | dismiss_list
  | tap_list
  | click_row
  | tap_row
  | right_click_row
  | slide_off_row

fn perform(tab: BrowserTab, gesture: Gesture) {
  match gesture {
    :choose_encounter => {
      tab.click("Encounter")
      tab.type("Encounter", "4. Short notice")
    }
    :choose_same_encounter | :dismiss_list => {
      tab.click("Encounter")
      tab.press(if gesture == :dismiss_list { "escape" } else { "enter" })
    }
    :choose_after_opening_by_key => {
      // No step can click in the open list, so this sends what the browser then does.
      tab.press_in("Encounter", "space")
      tab.type("Encounter", "4. Short notice")
      tab.fire_event("Encounter", "mouseup")
    }
    :tap_list => {
      tab.tap("Encounter")
      tab.type("Encounter", "4. Short notice")
    }
    :click_row => tab.click(css(".story"))
    :tap_row => tab.tap(css(".story"))
    :right_click_row => tab.right_click(css(".story"))
    :slide_off_row => {
      tab.hover(css(".story"))
      tab.pointer_down()
      tab.point_at(css("canvas"), 300, 200)
      tab.pointer_up()
    }
  }
}

// The right button takes the focus as the left does, and doesn't send the tug.
fn press_the_sky(tab: BrowserTab) {
  tab.point_at(css("canvas"), 300, 200)
  tab.right_click(css("canvas"))
}

fn shown(tab: BrowserTab) -> (Text, List<Text>) { (tab.screen(), tab.texts(css(".tag.chosen"))) }

test "after any use of the pointer on the list or the tree, each key works as it does on the sky" {
  set_time_limit(720s)
  gesture = Gesture.all[each(0..Gesture.all.size)]
  tab = open_tab("/")
  for number, command in all {
    var endings = List<(Text, List<Text>)>()
    for presses_sky in [false, true] {
      // These give X and R something to undo.
      tab.reload()
      for key in ["a", "p"] { tab.press(key) }

      // The focus starts nowhere, on the list or on the tree.
      for _ in 0..number % 3 { tab.press("tab") }
      perform(tab, gesture)
      if presses_sky { press_the_sky(tab) }
      tab.press(command.keys)
      endings.push(shown(tab))
    }

    expect (command.keys, endings[0]) == (command.keys, endings[1])
  }
}

test "someone who comes by Tab works the list and the tree, whatever the pointer did before" {
  set_time_limit(720s)
  tab = open_tab("/")
  for gesture in Gesture.all {
    tab.reload()
    perform(tab, gesture)
    press_the_sky(tab)
    tab.press("tab")
    expect tab.is_focused("Encounter")
    for key in ["home", "down", "down"] { tab.press(key) }
    expect tab.value("Encounter") == "2"

    // The space bar opens the list.
    for key in ["space", "down", "enter", "down", "p"] { tab.press(key) }
    expect tab.value("Encounter") == "4"
    for key in ["tab", "down", "enter", "up", "a"] { tab.press(key) }
    expect tab.is_focused(css("[role=tree]")) and tab.texts(css(".tag.chosen")) == ["Chicxulub"]
    expect tab.is_disabled("Let go") and tab.count(css("[aria-pressed=true]")) == 0
  }
}

test "C, the button and a new pass each clear the choice, and choosing sends no tug" {
  tab = open_tab("/")
  for way in ["c", "Tow nearest", "r"] {
    expect not tab.is_visible("Tow nearest")
    tab.click(css(".story"))
    expect tab.is_visible("Tow nearest") and tab.count(css(".chosen, [aria-selected=true]")) == 2
    expect tab.is_disabled("Let go")
    if way.size == 1 { tab.press(way) } else { tab.click(way) }
    expect tab.count(css(".chosen, [aria-selected=true]")) == 0
  }
}

test "choosing leaves the autopilot on" {
  tab = open_tab("/")
  tab.press("a")
  tab.click(css(".story"))
  tab.press("c")
  expect tab.attribute("Autopilot", "aria-pressed") == "true"
}
