import test_tabs { css, open_tab }
import ./helpers { stay, trip_of }
import ./page_helpers {
  blocks, book, clear_of_bars, click_day, click_here, mid_row, open_with, pick_days, point_at_day,
  row_of, saved_blocks, use_springs, x_of,
}
import ./pasted { read_forecast }
import ./plan { Plan }

with test_tabs

test "a double click near the end of the calendar adds just one stay" {
  tab = open_tab("/")
  point_at_day(tab, "Akita", "16 May")
  tab.double_click(css("#field"))
  expect blocks(tab)[9..]
    == ["Travel to Akita, 14 May", "Akita, 15–17 May, catches 0 of 40 springs"]
}

// The calendar runs from 19 March to 17 May.
test "anywhere in a lane, a double click does what one click does, in one step to undo" {
  set_time_limit(2m)
  tab = open_tab("/")
  for date in ["19 Mar", "21 Mar", "18 Apr", "15 May", "17 May"] {
    for y in [clear_of_bars, mid_row] {
      click_day(tab, "Akita", date, y: y)
      after_one = blocks(tab)
      tab.click("Undo")
      point_at_day(tab, "Akita", date, y: y)
      tab.double_click(css("#field"))
      expect blocks(tab).size == 11 and blocks(tab) == after_one
      tab.click("Undo")
      expect tab.is_disabled("Undo")
    }
  }
}

test "the keyboard can add a second stay in a city" {
  tab = open_tab("/")
  tab.focus("Pick days in Kyoto")
  expect tab.texts(css(".new-stay")) == ["3 Apr: 65% in bloom"]
  for _ in 0..8 { tab.press("right") }
  tab.press("enter")
  expect blocks(tab)[3..5]
    == ["Travel to Kyoto, 9 Apr", "Kyoto, 10–12 Apr, catches 7 of 40 springs"]
  expect tab.is_focused(css("#block-4")) and tab.count(css(".new-stay")) == 0
}

test "in every city, the keyboard shows and adds just what the pointer does, at either end" {
  set_time_limit(2m)
  tab = open_tab("/")
  for lane, city in tab.texts(css(".cities .name")) {
    (date, way) = if lane % 2 == 0 { ("19 Mar", -1) } else { ("17 May", 1) }
    point_at_day(tab, city, date)
    pointed_at = tab.texts(css(".new-stay"))
    click_here(tab)
    by_pointer = blocks(tab)
    tab.click("Undo")

    // That's more presses than it takes, so the day also has to stop at the calendar's edge.
    pick_days(tab, city, 55 * way)
    expect tab.texts(css(".new-stay")) == pointed_at
    tab.press("space")
    expect blocks(tab).size == 11 and blocks(tab) == by_pointer
    tab.click("Undo")
  }
}

test "a stay that's added clear of the trip moves none of it" {
  tab = open_tab("/")
  before = blocks(tab)
  pick_days(tab, "Kyoto", -15)
  tab.press("enter")
  expect blocks(tab)
    == ["Kyoto, 18–20 Mar, catches 0 of 40 springs", "Travel to Fukuoka, 21 Mar"] + before
  expect blocks(tab)[10] == "Hakodate, 4–8 May, catches 33 of 40 springs"
}

type Miss = click_above | double_click_above | tap_at_start | tap_at_end | enter

test "just missing a stay selects it, and adds nothing" {
  set_time_limit(2m)
  miss = each(Miss.click_above, :double_click_above, :tap_at_start, :tap_at_end, :enter)
  is_booked = each(false, true)
  tab = open_tab("/")
  if is_booked { book(tab, 2) }
  tab.press("escape")
  before = blocks(tab)
  (row, bar) = (row_of(tab, "Kyoto"), tab.bounding_box(css("#block-2")))
  top = bar.y - tab.bounding_box(row).y
  match miss {
    :click_above | :double_click_above => {
      point_at_day(tab, "Kyoto", "6 Apr", y: top - 5.0)
      expect tab.count(css(".lane.over-stay")) == 1
      if miss == :click_above { click_here(tab) } else { tab.double_click(css("#field")) }
    }
    :tap_at_start | :tap_at_end => {
      date = if miss == :tap_at_start { "4 Apr" } else { "8 Apr" }
      tab.finger_down(row, x_of(tab, date), top + bar.height + 8.0)
      tab.finger_up()
    }
    :enter => {
      pick_days(tab, "Kyoto", 3)
      tab.press_in("Pick days in Kyoto, 5–7 Apr", "enter")
    }
  }

  expect blocks(tab) == before and tab.count(css(".toast, .new-stay")) == 0
  expect tab.has_text(css(".selection"), "Kyoto 5 days") and tab.is_focused(css("#block-2"))
  if is_booked { tab.click("Undo") }
  expect tab.is_disabled("Undo")
}

test "a day beside her stay, or the same day in another city, still adds a stay" {
  tab = open_tab("/")
  click_day(tab, "Kyoto", "10 Apr")
  expect blocks(tab)[4].starts_with("Kyoto, 9–11 Apr")
  tab.click("Undo")
  click_day(tab, "Kanazawa", "6 Apr")
  expect blocks(tab).any(name => name.starts_with("Kanazawa, 5–7 Apr"))
}

test "a click on an empty day adds the stay that was shown there" {
  tab = open_tab("/")
  point_at_day(tab, "Kanazawa", "11 Apr")
  expect tab.texts(css(".new-stay")) == ["11 Apr: 55% in bloom"]
  click_here(tab)
  expect blocks(tab)[3..6] == [
    "Travel to Kanazawa, 9 Apr",
    "Kanazawa, 10–12 Apr, catches 31 of 40 springs",
    "Travel to Sendai, 13 Apr",
  ]
}

test "on 1 January, a click goes by that day, and Enter by the middle of 1–3 January" {
  (day, by_keys) = each((0, false), (1, true))
  plan = Plan { forecast: read_forecast("Naha\n1/1", 1), trip: trip_of([stay(0, day, day)]) }
  tab = open_with(plan)
  if by_keys {
    pick_days(tab, "Naha", -1)
  } else {
    point_at_day(tab, "Naha", "1 Jan", y: clear_of_bars)
  }

  expect tab.count(css(".new-stay")) == 0
  if by_keys { tab.press("enter") } else { click_here(tab) }
  expect tab.is_focused(css("#block-0.selected")) and tab.is_disabled("Undo")
}

test "a stay that would push the trip out of the season is refused" {
  tab = open_tab("/")
  use_springs(tab, "Naha,Nago\n1/1,1/4")
  tab.click("Add a stay in Naha")
  tab.click("Add a stay in Nago")
  expect tab.is_visible("There's no room for that stay between January and June.")
  expect blocks(tab) == ["Naha, 1–3 Jan, catches 1 of 1 spring"]
}

test "a stay with no room moves nothing, however often it's asked for" {
  forecast = read_forecast("Kyoto,Sendai\n6/30,6/30", 1)
  trip = trip_of([stay(0, 180, 180)])
  tab = open_with(Plan { forecast, trip })
  for _ in 0..2 { tab.press_in(css("#picker-1"), "enter") }
  expect tab.is_visible("There's no room for that stay between January and June.")
  expect saved_blocks(tab) == trip.blocks and tab.is_disabled("Undo")
}

test "a new stay that would push a booked one is refused, naming it" {
  tab = open_tab("/")
  book(tab, 2)
  before = blocks(tab)
  point_at_day(tab, "Kanazawa", "10 Apr")
  expect tab.texts(css(".new-stay"))[0].starts_with("10 Apr")
  click_here(tab)
  expect tab.is_visible("There's no room for that stay, since Kyoto is booked for 4–8 Apr.")
  expect blocks(tab) == before
}

test "a new stay that would push two booked ones names both" {
  tab = open_tab("/")
  for at in [0, 2] { book(tab, at) }
  before = blocks(tab)
  click_day(tab, "Kanazawa", "3 Apr")
  expect blocks(tab) == before
  expect tab.is_visible(
    "There's no room for that stay, since Fukuoka is booked for 30 Mar – 2 Apr and Kyoto is booked for 4–8 Apr."
  )
}
