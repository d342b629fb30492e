// Who gets the keys, and which of them repeat.
import test_tabs { BrowserTab, css, open_tab, wait }
import ../commands
import ./tabs { gauge, names, open_small, panels_of, press_keys, tear_it_afresh }

with test_tabs

// ## The list and the tree

// A page from open_tab has no GPU, so time stands still and a test is quick.
test "the keys work as soon as an encounter has been chosen with the mouse" {
  tab = open_tab("/")
  tab.click("Encounter")
  tab.type("Encounter", "4. Short notice")
  tab.press("down")
  expect tab.is_enabled("Let go") and tab.value("Encounter") == "3"
  tab.press("p")
  expect tab.attribute("Pause", "aria-pressed") == "true"
}

test "X lets go after a click on a row of the tree, and the row stays chosen" {
  tab = open_tab("/")
  tab.press("up")
  tab.click(css(".story"))
  expect tab.is_enabled("Let go")
  tab.press("x")
  expect tab.is_disabled("Let go") and tab.texts(css(".tag.chosen")) == ["Chicxulub"]
}

type Gesture =
  | choose_encounter
  | choose_same_encounter
  | choose_after_opening_by_key
  | dismiss_list
  | tap_list
  | click_row
  | tap_row
  | right_click_row
  | slide_off_row

fn perform(tab: BrowserTab, gesture: Gesture) {
  match gesture {
    :choose_encounter => {
      tab.click("Encounter")
      tab.type("Encounter", "4. Short notice")
    }
    :choose_same_encounter | :dismiss_list => {
      tab.click("Encounter")
      tab.press(if gesture == :dismiss_list { "escape" } else { "enter" })
    }
    :choose_after_opening_by_key => {
      // No step can click in the open list, so this sends what the browser then does.
      tab.press_in("Encounter", "space")
      tab.type("Encounter", "4. Short notice")
      tab.fire_event("Encounter", "mouseup")
    }
    :tap_list => {
      tab.tap("Encounter")
      tab.type("Encounter", "4. Short notice")
    }
    :click_row => tab.click(css(".story"))
    :tap_row => tab.tap(css(".story"))
    :right_click_row => tab.right_click(css(".story"))
    :slide_off_row => {
      tab.hover(css(".story"))
      tab.pointer_down()
      tab.point_at(css("canvas"), 300, 200)
      tab.pointer_up()
    }
  }
}

// The right button takes the focus as the left does, and doesn't send the tug.
fn press_the_sky(tab: BrowserTab) {
  tab.point_at(css("canvas"), 300, 200)
  tab.right_click(css("canvas"))
}

fn shown(tab: BrowserTab) -> (Text, List<Text>) { (tab.screen(), tab.texts(css(".tag.chosen"))) }

test "after any use of the pointer on the list or the tree, each key works as it does on the sky" {
  set_time_limit(720s)
  gesture = Gesture.all[each(0..Gesture.all.size)]
  tab = open_tab("/")
  for number, command in commands.all {
    var endings = List<(Text, List<Text>)>()
    for presses_sky in [false, true] {
      // These give X and R something to undo.
      tab.reload()
      press_keys(tab, "a p")

      // The focus starts nowhere, on the list or on the tree.
      for _ in 0..number % 3 { tab.press("tab") }
      perform(tab, gesture)
      if presses_sky { press_the_sky(tab) }
      tab.press(command.keys)
      endings.push(shown(tab))
    }

    expect (command.keys, endings[0]) == (command.keys, endings[1])
  }
}

test "someone who comes by Tab works the list and the tree, whatever the pointer did before" {
  set_time_limit(720s)
  tab = open_tab("/")
  for gesture in Gesture.all {
    tab.reload()
    perform(tab, gesture)
    press_the_sky(tab)
    tab.press("tab")
    expect tab.is_focused("Encounter")
    press_keys(tab, "home down down")
    expect tab.value("Encounter") == "2"

    // The space bar opens the list.
    press_keys(tab, "space down enter down p")
    expect tab.value("Encounter") == "4"
    press_keys(tab, "tab down enter up a")
    expect tab.is_focused(css("[role=tree]")) and tab.texts(css(".tag.chosen")) == ["Chicxulub"]
    expect tab.is_disabled("Let go") and tab.count(css("[aria-pressed=true]")) == 0
  }
}

test "the arrow keys in the family tree leave the tug alone" {
  tab = open_small()
  tab.press_in(css("[role=tree]"), "down")
  expect tab.is_disabled("Let go")
}

test "the keys work after the pointer closes or opens a branch" {
  set_time_limit(720s)
  tab = open_small()
  tear_it_afresh(tab)
  arrow = css("[aria-level='1'] > .tree-arrow")
  for by_touch in [false, true] {
    for is_open in [false, true] {
      if by_touch { tab.tap(arrow) } else { tab.click(arrow) }
      expect names(tab).has("Flint") == is_open
      tab.press("p")
      expect tab.attribute("Pause", "aria-pressed") == "{not is_open}"
    }
  }
}

test "the keys work when the tally gives the focus back to a list that was only looked at" {
  set_time_limit(720s)
  tab = open_small()
  tab.press("f")
  tab.click("Encounter")
  tab.press("escape")
  wait(14s)
  tab.click("Next asteroid")
  tab.press("down")
  expect tab.is_enabled("Let go") and tab.value("Encounter") == "1"
}

// ## Holding a key

test "holding P a little too long still pauses" {
  tab = open_small()
  tab.key_down("p")
  tab.key_repeat("p")
  tab.key_up("p")
  expect tab.attribute("Pause", "aria-pressed") == "true"
}

test "a held key only repeats if it moves the tug" {
  set_time_limit(720s)
  tab = open_small()
  for command in commands.all {
    has_repeated = after_holding(tab, command.keys, 0) != after_holding(tab, command.keys, 9)
    expect (command.keys, has_repeated) == (command.keys, command.label.starts_with("Move"))
  }
}

// What shows once a key has been held in a new pass, for this many repeats.
fn after_holding(tab: BrowserTab, key: Str, repeats: Int) -> ((List<Text>, List<Text>), F64) {
  press_keys(tab, "escape x r")
  tab.key_down(key)
  wait(2s)
  for _ in 0..repeats { tab.key_repeat(key) }
  tab.key_up(key)
  wait(1s)
  (panels_of(tab), gauge(tab, "strain"))
}
