import test_tabs { BrowserTab, css, open_tab }
import ./page_helpers { blocks, book }

with test_tabs

const akita = ".lane:nth-of-type(3)"

test "a double click near the end of the calendar adds just one stay" {
  tab = open_tab("/")
  day_width = tab.bounding_boxes(css(".date"))[0].width
  tab.point_at(css(akita), 58.5 * day_width, 28.0)
  tab.double_click(css(akita))
  expect blocks(tab)[9..]
    == ["Travel to Akita, 14 May", "Akita, 15–17 May, catches 0 of 40 springs"]
}

// The calendar has 60 days. A stay's bar covers only the middle of its lane's height.
test "anywhere in a lane, a double click does what one click does, in one step to undo" {
  set_time_limit(2m)
  tab = open_tab("/")
  day_width = tab.bounding_boxes(css(".date"))[0].width
  for day in [0.5, 2.5, 30.5, 57.5, 59.5] {
    for height in [12.0, 28.0] {
      tab.point_at(css(akita), day * day_width, height)
      tab.pointer_down()
      tab.pointer_up()
      after_one = blocks(tab)
      tab.click("Undo")
      tab.point_at(css(akita), day * day_width, height)
      tab.double_click(css(akita))
      expect blocks(tab).size == 11 and blocks(tab) == after_one
      tab.click("Undo")
      expect tab.is_disabled("Undo")
    }
  }
}

test "the keyboard can add a second stay in a city" {
  tab = open_tab("/")
  tab.focus("Pick days in Kyoto")
  expect tab.texts(css(".new-stay")) == ["3 Apr: 65% in bloom"]
  for _ in 0..8 { tab.press("right") }
  tab.press("enter")
  expect blocks(tab)[3..5]
    == ["Travel to Kyoto, 9 Apr", "Kyoto, 10–12 Apr, catches 7 of 40 springs"]
  expect tab.is_focused(css("#block-4")) and tab.count(css(".new-stay")) == 0
}

test "in every city, the keyboard shows and adds just what the pointer does, at either end" {
  set_time_limit(2m)
  tab = open_tab("/")
  day_width = tab.bounding_boxes(css(".date"))[0].width
  for lane, city in tab.texts(css(".cities .name")) {
    (day, key) = if lane % 2 == 0 { (0.5, "left") } else { (59.5, "right") }
    tab.point_at(css(".lane:nth-of-type({lane + 1})"), day * day_width, 28.0)
    pointed_at = tab.texts(css(".new-stay"))
    tab.pointer_down()
    tab.pointer_up()
    by_pointer = blocks(tab)
    tab.click("Undo")

    // That's more presses than it takes, so the day also has to stop at the calendar's edge.
    tab.focus("Pick days in {city}")
    for _ in 0..55 { tab.press(key) }
    expect tab.texts(css(".new-stay")) == pointed_at
    tab.press("space")
    expect blocks(tab).size == 11 and blocks(tab) == by_pointer
    tab.click("Undo")
  }
}

test "a stay that's added clear of the trip moves none of it" {
  tab = open_tab("/")
  before = blocks(tab)
  tab.focus("Pick days in Kyoto")
  for _ in 0..15 { tab.press("left") }
  tab.press("enter")
  expect blocks(tab)
    == ["Kyoto, 18–20 Mar, catches 0 of 40 springs", "Travel to Fukuoka, 21 Mar"] + before
  expect blocks(tab)[10] == "Hakodate, 4–8 May, catches 33 of 40 springs"
}

const kyoto = ".lane:nth-of-type(6)"
const kanazawa = ".lane:nth-of-type(5)"

// How far across a lane the middle of this date in April is. The calendar starts on 19 March.
fn april(tab: BrowserTab, date: Int) -> F64 {
  (F64(date) + 12.5) * tab.bounding_boxes(css(".date"))[0].width
}

fn click_at(tab: BrowserTab, lane: Str, x: F64, y: F64) {
  tab.point_at(css(lane), x, y)
  tab.pointer_down()
  tab.pointer_up()
}

type Miss = click_above | double_click_above | tap_at_start | tap_at_end | enter

test "just missing a stay selects it, and adds nothing" {
  set_time_limit(2m)
  miss = each(Miss.click_above, :double_click_above, :tap_at_start, :tap_at_end, :enter)
  is_booked = each(false, true)
  tab = open_tab("/")
  if is_booked { book(tab, 2) }
  tab.press("escape")
  before = blocks(tab)
  bar = tab.bounding_box(css("#block-2"))
  top = bar.y - tab.bounding_box(css(kyoto)).y
  match miss {
    :click_above => click_at(tab, kyoto, april(tab, 6), top - 5.0)
    :double_click_above => {
      tab.point_at(css(kyoto), april(tab, 6), top - 5.0)
      tab.double_click(css(kyoto))
    }
    :tap_at_start | :tap_at_end => {
      date = if miss == :tap_at_start { 4 } else { 8 }
      tab.finger_down(css(kyoto), april(tab, date), top + bar.height + 8.0)
      tab.finger_up()
    }
    :enter => {
      tab.focus("Pick days in Kyoto")
      for _ in 0..3 { tab.press("right") }
      tab.press_in("Pick days in Kyoto, 5–7 Apr", "enter")
    }
  }

  expect blocks(tab) == before and tab.count(css(".toast, .new-stay")) == 0
  expect tab.has_text(css(".selection"), "Kyoto 5 days") and tab.is_focused(css("#block-2"))
  if is_booked { tab.click("Undo") }
  expect tab.is_disabled("Undo")
}

test "a day beside her stay, or the same day in another city, still adds a stay" {
  tab = open_tab("/")
  click_at(tab, kyoto, april(tab, 10), 28.0)
  expect blocks(tab)[4].starts_with("Kyoto, 9–11 Apr")
  tab.click("Undo")
  click_at(tab, kanazawa, april(tab, 6), 28.0)
  expect blocks(tab).any(name => name.starts_with("Kanazawa, 5–7 Apr"))
}
