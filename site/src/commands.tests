import test_tabs { BrowserTab, css, open_tab }
import ./page_helpers { Removal, blocks, book, find_best_dates, remove_stay }

with test_tabs

fn stays(tab: BrowserTab) -> List<Text> {
  blocks(tab).filter(name => not name.starts_with("Travel"))
}

// It's in the calendar or the bar under it, and on no stay or journey.
fn is_focus_at_rest(tab: BrowserTab) -> Bool {
  tab.count(css(".planner :focus")) == 1 and tab.count(css("[id^=block-]:focus")) == 0
}

test "keys that are pressed in Best dates leave the selected stay alone" {
  tab = open_tab("/")
  before = blocks(tab)
  tab.click(css("#block-2"))
  find_best_dates(tab, budget: "4")
  for key in ["backspace", "delete", "b"] { tab.press(key) }
  expect blocks(tab) == before and tab.is_disabled("Undo")
  expect tab.has_text(css(".headline"), "in 19 of 40 springs")
}

test "Backspace in a stay's bar removes it, and says so" {
  tab = open_tab("/")
  tab.click(css("#block-2"))
  tab.click("Last day later")
  tab.press("backspace")
  expect tab.is_visible("Removed Kyoto, 4–9 Apr.") and is_focus_at_rest(tab)
  expect tab.has_text(css(".headline"), "in 20 of 40 springs")
}

test "Delete removes one stay, and the keys that follow don't go to the next" {
  (at, city, dates) = each((0, "Fukuoka", "30 Mar – 2 Apr"), (2, "Kyoto", "4–8 Apr"))
  tab = open_tab("/")
  (before, others) = (blocks(tab), stays(tab).filter(name => not name.starts_with(city)))
  tab.click(css("#block-{at}"))
  for key in ["delete", "delete", "right"] { tab.press(key) }
  expect stays(tab) == others and tab.is_visible("Removed {city}, {dates}.")
  expect tab.is_visible("Add a stay in {city}")
  tab.click("Undo")
  expect blocks(tab) == before and tab.is_disabled("Undo")
  tab.click(css("#block-8"))
  tab.press("delete")
  expect tab.is_visible("Removed Hakodate, 4–8 May.") and is_focus_at_rest(tab)
}

test "Delete removes the stay that has the focus, and not one that was clicked before" {
  tab = open_tab("/")
  tab.click(css("#block-0"))
  tab.press_in(css("#block-4"), "backspace")
  expect tab.texts(css(".stay")) == ["30/40", "32/40", "25/40", "33/40"]
}

fn booked_count(tab: BrowserTab) -> Int { tab.count(css(".stay.booked")) }

// Tab finds every control, even one that's added later. The bar for the whole trip clears the
// selection, so these walks stop short of it, and reach every other control with a stay selected.
test "wherever the focus is, keys remove or book a stay only if it's on that stay or in its bar" {
  set_time_limit(3m)
  (start, way) = each(
    ("Full bloom lasts", "tab"),
    ("Add the best extra day", "shift+tab"),
    ("Add the best extra day", "tab"),
  )
  tab = open_tab("/")
  before = blocks(tab)
  tab.focus(css("#block-2"))
  tab.focus(start)
  var controls = 0
  while tab.count(css("main :focus:not(#whole-trip)")) == 1 {
    if tab.count(css(".stay :focus, .inspector :focus")) == 1 {
      tab.press("b")
      expect booked_count(tab) == 1 and tab.count(css(".booked .selected")) == 1
      tab.press("b")
    } else {
      for key in ["b", "delete", "backspace"] { tab.press(key) }
    }

    expect tab.count(css(".stay")) == 5 and booked_count(tab) == 0
    tab.press(way)
    controls += 1
  }

  expect controls > 10 and blocks(tab) == before and tab.count(css(".toast")) == 0
}

test "however a stay goes or comes back, no other stay or journey is handed the focus" {
  set_time_limit(3m)
  how = each(Removal.delete, :backspace, :key_in_bar, :button, :redo, :other_tab)
  at = each(0, 4, 8)
  tab = open_tab("/")
  var left = stays(tab)
  gone = left.remove(at / 2)
  remove_stay(tab, at, how: how)
  expect is_focus_at_rest(tab)
  for key in ["delete", "b", "right", "shift+left"] { tab.press(key) }
  expect stays(tab) == left
  if how == :other_tab { return }

  expect tab.is_visible("Removed {gone.cut_text(", catches").0}.")
  tab.press_in(css("#block-1"), "ctrl+z")
  expect stays(tab).size == 5 and is_focus_at_rest(tab)
}

test "a tap on a stay's end leaves the focus on the stay, where Delete reaches it" {
  end = each("at-start", "at-end")
  tab = open_tab("/")
  tab.tap(css(".stay:has(#block-2) .{end}"))
  tab.press("delete")
  expect tab.is_visible("Removed Kyoto, 4–8 Apr.")
}

test "no key moves, stretches, trims or removes a booked stay" {
  set_time_limit(2m)
  key = each("left", "right", "shift+left", "shift+right", "delete", "backspace")
  tab = open_tab("/")
  book(tab, 2)
  before = blocks(tab)
  tab.press_in("Kyoto, 4–8 Apr, booked, catches 32 of 40 springs", key)
  expect blocks(tab) == before
  expect tab.is_visible("Kyoto is booked for 4–8 Apr, and can't be changed until it's unmarked.")
}

test "Ctrl and an arrow move nothing, and Delete and B pass over a stay that Escape has cleared" {
  tab = open_tab("/")
  before = blocks(tab)
  tab.click(css("#block-2"))
  for key in ["ctrl+right", "escape"] { tab.press(key) }
  expect tab.is_focused(css("#block-2")) and tab.count(css(".stay .selected")) == 0
  for key in ["delete", "b"] { tab.press(key) }
  expect blocks(tab) == before and tab.is_disabled("Undo")
}
