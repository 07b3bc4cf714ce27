import test_tabs { BrowserTab, css }

// What each stay and journey is called, in the order of the trip.
pub fn blocks(tab: BrowserTab) -> List<Text> {
  List.filled_by(tab.count(css("[id^=block-]")), at => tab.name_of(css("#block-{at}")))
}

// Presses the middle of a target, and moves it by some days without letting go.
pub fn pull(tab: BrowserTab, target: Str, days: F64) {
  box = tab.bounding_box(target)
  day_width = tab.bounding_boxes(css(".date"))[0].width
  calendar = tab.bounding_box(css("#calendar"))
  tab.point_at(target, box.width / 2.0, box.height / 2.0)
  tab.pointer_down()
  x = box.x + box.width / 2.0 + days * day_width
  tab.point_at(css("#calendar"), x - calendar.x, box.y - calendar.y)
}

pub fn drag_by(tab: BrowserTab, target: Str, days: F64) {
  pull(tab, target, days)
  tab.pointer_up()
}

pub fn use_springs(tab: BrowserTab, table: Str) {
  tab.click("Paste springs")
  tab.paste("Table of springs", table)
  tab.click("Use these springs")
}

pub fn book(tab: BrowserTab, at: Size) {
  tab.click(css("#block-{at}"))
  tab.click("Booked")
}
