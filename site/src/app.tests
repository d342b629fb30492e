// The rest of the page's tests are in page_tests/, by subject.
import test_tabs { becomes_true, css, open_blank_tab, wait }
import ./page_tests/tabs { open_window, press_keys, prompt, rows }
import ./panels/prompts { may_let_go }

with test_tabs

test "the first pass in README.md goes as it's shown, for a quick reader or a slow one" {
  set_time_limit(720s)
  delay = each(0s, 4s)
  tab = open_window(1280, 720)
  expect tab.value("Encounter") == "0" and rows(tab) == ["Chicxulub 180 hits in 38 s"]
  wait(delay)
  tab.press("up")
  expect prompt(tab) == "180 stones are in danger of hitting."
  wait(14s)
  expect rows(tab) == ["Chicxulub 180 will graze"]
  expect becomes_true(4s, () => prompt(tab) == may_let_go)
  wait(delay)
  press_keys(tab, "x f")
  expect becomes_true(30s, () => tab.is_visible("Not a scratch"))
  expect tab.texts(css(".stars")) == ["★★★"]
  expect tab.is_visible("180 of 180 stones missed the planet, and 12 of 12 dinosaurs lived.")
  tab.press("enter")
  expect tab.value("Encounter") == "1"
}

test "a browser with no GPU is told so" {
  tab = open_blank_tab()
  tab.visit("/")
  expect tab.is_visible("This page needs WebGPU.")
}
