// Who gets the keys. These pages have no GPU, so time stands still and a test is quick.
import test_tabs { BrowserTab, css, open_tab }

with test_tabs

test "the keys work as soon as an encounter has been chosen with the mouse" {
  tab = open_tab("/")
  tab.click("Encounter")
  tab.type("Encounter", "4. Short notice")
  tab.press("down")
  expect tab.is_enabled("Let go") and tab.value("Encounter") == "3"
  tab.press("p")
  expect tab.attribute("Pause", "aria-pressed") == "true"
}

test "X lets go after a click on a row of the tree, and the row stays chosen" {
  tab = open_tab("/")
  tab.press("up")
  tab.click(css(".story"))
  expect tab.is_enabled("Let go")
  tab.press("x")
  expect tab.is_disabled("Let go") and tab.texts(css(".tag.chosen")) == ["Chicxulub"]
}
