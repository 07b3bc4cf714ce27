import test_tabs { BrowserTab, css, open_tab }
import ./page_helpers { blocks }

with test_tabs

fn stays(tab: BrowserTab) -> List<Text> {
  blocks(tab).filter(name => not name.starts_with("Travel"))
}

// It's in the calendar or the bar under it, and on no stay or journey.
fn is_focus_at_rest(tab: BrowserTab) -> Bool {
  tab.count(css(".planner :focus")) == 1 and tab.count(css("[id^=block-]:focus")) == 0
}

test "keys that are pressed in Best dates leave the selected stay alone" {
  tab = open_tab("/")
  before = blocks(tab)
  tab.click(css("#block-2"))
  tab.type("Observing days", "4")
  tab.click("Find best dates")
  for key in ["backspace", "delete", "b"] { tab.press(key) }
  expect blocks(tab) == before and tab.is_disabled("Undo")
  expect tab.has_text(css(".headline"), "in 19 of 40 springs")
}

test "Backspace in a stay's bar removes it, and says so" {
  tab = open_tab("/")
  tab.click(css("#block-2"))
  tab.click("Last day later")
  tab.press("backspace")
  expect tab.is_visible("Removed Kyoto, 4–9 Apr.") and is_focus_at_rest(tab)
  expect tab.has_text(css(".headline"), "in 20 of 40 springs")
}

test "the keys that follow a removal don't go to the next stay" {
  tab = open_tab("/")
  (before, others) = (blocks(tab), stays(tab)[1..])
  tab.click(css("#block-0"))
  for key in ["delete", "delete", "right"] { tab.press(key) }
  expect stays(tab) == others and tab.is_visible("Removed Fukuoka, 30 Mar – 2 Apr.")
  tab.click("Undo")
  expect blocks(tab) == before and tab.is_disabled("Undo")
  tab.click(css("#block-8"))
  tab.press("delete")
  expect tab.is_visible("Removed Hakodate, 4–8 May.") and is_focus_at_rest(tab)
}
