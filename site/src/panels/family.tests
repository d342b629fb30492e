// Choosing a clump, as the page shows it.
import test_tabs { BrowserTab, css, wait }
import ../tabs { hard_pull, is_yellow, open_wide, shows, skip }

with test_tabs

// The names of the row and the tag that stand out.
fn marked(tab: BrowserTab) -> List<Text> { tab.texts(css(".tag.chosen, [aria-selected=true] b")) }

fn is_chosen(tab: BrowserTab, name: Str) -> Bool { marked(tab) == [name, name] }

const top_arrow = "[aria-level='1'] > .tree-arrow"

test "N goes round the clumps in danger, through a closed branch, and the choice follows a merge" {
  set_time_limit(720s)
  tab = open_wide("5. String of pearls", "{hard_pull} up up")
  wait(18s)
  tab.press("p")
  for closes_branch in [false, true] {
    tab.press("c")
    if closes_branch { tab.click(css(top_arrow)) }
    expect (tab.texts(css(".story b")) == ["Chicxulub"]) == closes_branch
    for name in ["Chicxulub", "Amber", "Chicxulub", "Amber"] {
      tab.press("n")
      expect is_chosen(tab, name)
    }
  }

  expect tab.is_disabled("Let go")
  tab.press("p")
  wait(4s)
  expect tab.is_visible("joined Beryl") and is_chosen(tab, "Beryl") and tab.is_disabled("Let go")
  expect tab.is_visible("Tow nearest")
  tab.press("c")
  expect marked(tab).is_empty() and not tab.is_visible("Tow nearest")

  // Amber has gone, so its row clears a choice too.
  tab.click(css(".story b", text: "Beryl"))
  expect is_chosen(tab, "Beryl")
  tab.click(css(".story b", text: "Amber"))
  expect marked(tab).is_empty() and not tab.is_visible("Tow nearest")
}

fn is_row_in_view(tab: BrowserTab) -> Bool {
  if tab.count(css("[aria-selected=true]")) == 0 { return false }
  tree = tab.bounding_box(css("[role=tree]"))
  row = tab.bounding_box(css("[aria-selected=true]"))
  tree.y - 1 <= row.y and row.y + row.height <= tree.y + tree.height + 1
}

test "N scrolls to its row, even one that's already chosen" {
  set_time_limit(720s)
  tab = open_wide("1. A new star", hard_pull)

  // Only two rows fit on a phone.
  tab.resize(390, 800)
  wait(20s)
  tab.press("p")
  for _ in 0..2 {
    tab.scroll_by(css("[role=tree]"), 0, 200)
    wait(200ms)
    expect not is_row_in_view(tab)
    tab.press("n")
    wait(200ms)
    expect is_chosen(tab, "Chicxulub") and is_row_in_view(tab)
  }
}

test "with nothing in danger, N leaves the choice as it is" {
  set_time_limit(720s)
  tab = open_wide("1. A new star", "up")
  wait(16s)
  tab.press("n")
  expect marked(tab).is_empty()
  tab.click(css(".story"))
  tab.press("n")
  expect is_chosen(tab, "Chicxulub")
}
