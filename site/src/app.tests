// The rest of the page's tests are in page_tests/, by subject.
import test_tabs { open_blank_tab }

with test_tabs

test "a browser with no GPU is told so" {
  tab = open_blank_tab()
  tab.visit("/")
  expect tab.is_visible("This page needs WebGPU.")
}
