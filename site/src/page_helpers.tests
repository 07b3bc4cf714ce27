// The steps and questions that several files of page tests share.
import json
import test_tabs { BrowserTab, becomes_true, css, open_blank_tab, open_tab }
import ./plan { Plan }
import ./trip { Block }

pub fn open_with(plan: Plan) -> BrowserTab {
  tab = open_blank_tab()
  tab.store(:local, "plan", json.encode(plan))
  tab.visit("/")
  tab
}

pub fn saved_blocks(tab: BrowserTab) -> List<Block> {
  saved = json.try_decode<Plan>(tab.stored(:local, "plan") else "") else panic("it was saved")
  saved.trip.blocks
}

// What each stay and journey is called, in the order of the trip.
pub fn blocks(tab: BrowserTab) -> List<Text> {
  List.filled_by(tab.count(css("[id^=block-]")), at => tab.name_of(css("#block-{at}")))
}

// Presses the middle of a target, and moves it by some days without letting go.
pub fn pull(tab: BrowserTab, target: Str, days: F64) {
  box = tab.bounding_box(target)
  day_width = tab.bounding_boxes(css(".date"))[0].width
  calendar = tab.bounding_box(css("#calendar"))
  tab.point_at(target, box.width / 2.0, box.height / 2.0)
  tab.pointer_down()
  x = box.x + box.width / 2.0 + days * day_width
  tab.point_at(css("#calendar"), x - calendar.x, box.y - calendar.y)
}

pub fn drag_by(tab: BrowserTab, target: Str, days: F64) {
  pull(tab, target, days)
  tab.pointer_up()
}

pub fn use_springs(tab: BrowserTab, table: Str) {
  tab.click("Paste springs")
  tab.paste("Table of springs", table)
  tab.click("Use these springs")
}

pub fn book(tab: BrowserTab, at: Size) {
  tab.click(css("#block-{at}"))
  tab.click("Booked")
}

pub type Removal = delete | backspace | key_in_bar | button | redo | other_tab

// Removes the stay at this position, while the focus is on it or in its bar.
pub fn remove_stay(tab: BrowserTab, at: Size, how: Removal = :button) {
  stay = css("#block-{at}")
  if how == :button { tab.click(stay) } else { tab.focus(stay) }
  match how {
    :delete | :backspace => tab.press(how.name)
    :key_in_bar => tab.press_in("Booked", "delete")
    :button => tab.click("Remove stay")
    :redo => {
      for key in ["delete", "ctrl+z"] { tab.press(key) }
      tab.press_in(stay, "ctrl+shift+z")
    }
    :other_tab => open_tab("/").press_in(stay, "delete")
  }
}

// Types a budget, if one is given, and waits for the answer.
pub fn find_best_dates(tab: BrowserTab, budget: Str? = none) {
  if budget is some(days) { tab.type("Observing days", days) }
  tab.click("Find best dates")
  expect becomes_true(10s, () => not tab.is_visible("Searching…"))
}

// Heights in a city's row, in pixels from its top. The second is in the gap between a journey on
// the row's edge and the handles of a stay.
pub const mid_row = 28.0
pub const clear_of_bars = 11.6

pub fn row_of(tab: BrowserTab, city: Str) -> Text {
  lane = tab.texts(css(".cities .name")).find(city) else panic("{city} has no row")
  css(".lane:nth-of-type({lane + 1})")
}

// How far across a row the middle of a date such as "6 Apr" is, going by the calendar's ruler.
pub fn x_of(tab: BrowserTab, date: Str) -> F64 {
  (months, boxes) = (tab.texts(css(".month")), tab.bounding_boxes(css(".date")))
  var month = 0
  for i, number in tab.texts(css(".date")) {
    if i > 0 and number == "1" { month += 1 }
    if date == "{number} {months[month].first_bytes(3)}" {
      return boxes[i].x + boxes[i].width / 2.0 - boxes[0].x
    }
  }

  panic("{date} isn't on the calendar")
}

// It points within the whole field, since a one-day stay's number lies over its row.
pub fn point_at_day(tab: BrowserTab, city: Str, date: Str, y: F64 = mid_row) {
  row_top = tab.bounding_box(row_of(tab, city)).y - tab.bounding_box(css("#field")).y
  tab.point_at(css("#field"), x_of(tab, date), row_top + y)
}

pub fn click_here(tab: BrowserTab) {
  tab.pointer_down()
  tab.pointer_up()
}

pub fn click_day(tab: BrowserTab, city: Str, date: Str, y: F64 = mid_row) {
  point_at_day(tab, city, date, y: y)
  click_here(tab)
}

// Focuses a city's row, which picks its likeliest days, and moves those by the arrow keys.
pub fn pick_days(tab: BrowserTab, city: Str, days_later: Int) {
  tab.focus("Pick days in {city}")
  for _ in 0..days_later.abs() {
    tab.press(if days_later < 0 { "left" } else { "right" })
  }
}
