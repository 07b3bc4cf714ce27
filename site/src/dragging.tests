import test_tabs { css, open_tab }
import ./helpers { stay, travel, trip_of }
import ./page_helpers { blocks, book, drag_by, open_with, pull, saved_blocks }
import ./pasted { read_forecast }
import ./plan { Plan }

with test_tabs

const hirosaki = "Hirosaki, 28 Apr – 1 May, catches 25 of 40 springs"

test "a stay is scored as it's dragged, and the drag is one step to undo" {
  tab = open_tab("/")
  pull(tab, hirosaki, -2.8)
  expect blocks(tab)[6] == "Hirosaki, 25–28 Apr, catches 36 of 40 springs"
  expect tab.texts(css(".date.selected")) == ["25", "26", "27", "28"]
  expect tab.texts(css(".cities li"))[1] == "Hirosaki 90%"
  expect (tab.attribute(css(".route"), "d") else "").contains("V1.5H114M118 1.5")
  expect tab.is_disabled("Undo")
  tab.pointer_up()
  tab.click("Undo")
  expect blocks(tab)[6] == hirosaki and tab.is_disabled("Undo")
  tab.click("Redo")
  tab.reload()
  expect blocks(tab)[6] == "Hirosaki, 25–28 Apr, catches 36 of 40 springs"
}

test "the headline follows a drag, but the advice and the panels wait until it's let go" {
  tab = open_tab("/")
  pull(tab, hirosaki, -3.0)
  expect tab.has_text(css(".headline"), "in 24 of 40 springs")
  expect not tab.is_visible("Add the best extra day")
  expect tab.texts(css(".itinerary li")).has("28 Apr – 1 May Hirosaki 63%")
  expect tab.has_text(css("#free-days"), ": 19 → 27 of 40 springs")
  expect tab.has_text(css(".springs hgroup"), comparison(48, 24))

  tab.pointer_up()
  expect tab.is_visible("Add the best extra day")
  expect tab.texts(css(".itinerary li")).has("25–28 Apr Hirosaki 90%")
  expect tab.has_text(css("#free-days"), ": 24 → 27 of 40 springs")
  expect tab.has_text(css(".springs hgroup"), comparison(60, 35))
  expect tab.texts(css("#extra-day li"))[0] == "Sendai, arrive a day earlier Adds 14 Apr +1 spring"
}

fn comparison(chance: Int, multiplied: Int) -> Text {
  "gives {chance}%, where multiplying the cities' chances would give about {multiplied}%."
}

test "each end of a stay can be dragged" {
  tab = open_tab("/")
  drag_by(tab, css(".stay:has(#block-6) .at-start"), -2.0)
  drag_by(tab, css(".stay:has(#block-6) .at-end"), 2.0)
  expect blocks(tab)[6].starts_with("Hirosaki, 26 Apr – 3 May")
  expect blocks(tab)[7] == "Travel to Hakodate, 4 May"
  expect tab.is_focused(css("#block-6"))
}

test "dragging a travel day trades days between two stays" {
  tab = open_tab("/")
  drag_by(tab, "Travel to Kyoto, 3 Apr", -2.0)
  expect blocks(tab)[0].starts_with("Fukuoka, 30–31 Mar")
    and blocks(tab)[2].starts_with("Kyoto, 2–8 Apr")
}

test "the whole trip can be dragged" {
  tab = open_tab("/")
  drag_by(tab, "Whole trip, 30 Mar – 8 May", -2.0)
  expect tab.texts(css(".stay")) == ["31/40", "33/40", "36/40", "35/40", "35/40"]
  expect tab.texts(css(".whole")) == ["28 Mar – 6 May · 40 days"]
}

test "Escape calls off a drag, and a click alone changes nothing" {
  tab = open_tab("/")
  before = blocks(tab)
  pull(tab, hirosaki, -9.0)
  expect blocks(tab) != before
  tab.press("escape")
  tab.pointer_up()
  tab.click(hirosaki)
  expect blocks(tab) == before and tab.is_disabled("Undo")
}

test "an Undo in the middle of a drag ends it" {
  tab = open_tab("/")
  before = blocks(tab)
  drag_by(tab, hirosaki, -1.0)
  pull(tab, css("#block-0"), -3.0)
  tab.press("ctrl+z")
  tab.pointer_up()
  expect blocks(tab) == before
}

test "a second finger is ignored, and an interrupted touch is put back" {
  tab = open_tab("/")
  before = blocks(tab)
  tab.finger_down(css("#block-6"), 35.0, 10.0)
  tab.finger_down(css("#block-0"), 35.0, 10.0, finger: 2)
  tab.finger_move(css("#field"), 20.0, 300.0, finger: 2)
  expect blocks(tab) == before
  tab.finger_move(css("#field"), 900.0, 90.0)
  expect blocks(tab)[6] != before[6]
  tab.cancel_touch()
  expect blocks(tab) == before
}

test "the arrow keys move a stay, and with Shift they change its length" {
  tab = open_tab("/")
  tab.press_in(hirosaki, "left")
  expect blocks(tab)[6] == "Hirosaki, 27–30 Apr, catches 33 of 40 springs"
  tab.press("shift+left")
  expect blocks(tab)[6].starts_with("Hirosaki, 27–29 Apr")
}

test "a change in another tab shows here, and can't be undone from here" {
  set_time_limit(2m)
  (here, there) = (open_tab("/"), open_tab("/"))
  here.press_in(hirosaki, "left")
  pull(here, css("#block-4"), 2.0)
  there.press_in(css("#block-0"), "left")
  here.pointer_up()
  expect blocks(here) == blocks(there) and here.is_disabled("Undo")
  expect blocks(here)[0].starts_with("Fukuoka, 29 Mar")
    and blocks(here)[6].starts_with("Hirosaki, 27")
}

test "a drag stops at a booked stay, which is named" {
  tab = open_tab("/")
  book(tab, 2)
  drag_by(tab, css("#block-4"), -10.0)
  expect blocks(tab)[2].starts_with("Kyoto, 4–8 Apr, booked")
  expect blocks(tab)[3] == "Travel to Sendai, 9 Apr"
    and blocks(tab)[4].starts_with("Sendai, 10–13 Apr")
  expect tab.has_text(css(".toast"), "Kyoto is booked for 4–8 Apr")
}

test "neither a booked stay nor the whole trip can be dragged" {
  target = each("#block-2", "#whole-trip")
  tab = open_tab("/")
  book(tab, 2)
  before = blocks(tab)
  drag_by(tab, css(target), -3.0)
  expect blocks(tab) == before and tab.has_text(css(".toast"), "Kyoto is booked for 4–8 Apr")
}

test "a journey that's dragged away from a booked stay leaves a free day" {
  tab = open_tab("/")
  book(tab, 2)
  drag_by(tab, "Travel to Kyoto, 3 Apr", -1.0)
  expect tab.texts(css(".itinerary li"))[..4] == [
    "30 Mar – 1 Apr Fukuoka 65%",
    "2 Apr Travel to Kyoto",
    "3 Apr Free",
    "4–8 Apr Kyoto Booked 80%",
  ]
  expect tab.count(css(".toast")) == 0
}

test "an end that's dragged too far pushes the trip up to 30 June, and stops there" {
  forecast = read_forecast("Nemuro,Wakkanai\n6/22-6/22,6/30\n6/26,6/20-6/28\n6/27,6/27", 5)
  start = trip_of([stay(0, 170, 172), travel(173, 174), stay(1, 176, 178)])
  tab = open_with(Plan { forecast, trip: start })
  expect tab.has_text(css(".headline"), "in 0 of 3 springs")
  drag_by(tab, css(".stay:has(#block-0) .at-end"), 7.0)
  expect blocks(tab) == [
    "Nemuro, 20–25 Jun, catches 1 of 3 springs",
    "Travel to Wakkanai, 26–27 Jun",
    "Wakkanai, 28–30 Jun, catches 3 of 3 springs",
  ]

  // Nemuro's other two blooms begin while she's on the train, and there's no room for another day.
  expect tab.has_text(css(".headline"), "in 1 of 3 springs")
  expect tab.is_visible("No single extra day would catch any more.")
  expect tab.is_disabled("1 day later: outside the season")
}

test "a travel day between two stays in one city can be dragged, though it's the best extra day" {
  forecast = read_forecast("Kyoto,Sendai\n4/1,4/10\n4/3,4/20", 1)
  start = trip_of([stay(0, 90, 91), travel(92, 92), stay(0, 93, 96)])
  tab = open_with(Plan { forecast, trip: start })
  expect tab.is_visible("Add the best extra day")
  drag_by(tab, "Travel to Kyoto, 3 Apr", 2.0)
  expect saved_blocks(tab) == [stay(0, 90, 93), travel(94, 94), stay(0, 95, 96)]
}
