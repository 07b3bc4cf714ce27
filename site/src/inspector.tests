import test_tabs { css, open_tab }
import ./page_helpers { blocks, book, click_here, point_at_day, remove_stay, use_springs }

with test_tabs

test "the buttons change the selected stay, down to a single day" {
  tab = open_tab("/")
  tab.click(css("#block-6"))
  expect tab.texts(css(".selection")) == ["Hirosaki 4 days, catching 25 of 40 springs"]
  tab.click("First day earlier")
  tab.click("Last day earlier")
  expect tab.texts(css("output")) == ["27 Apr", "30 Apr"]
  expect tab.texts(css(".selection")) == ["Hirosaki 4 days, catching 33 of 40 springs"]
  for _ in 0..3 { tab.click("First day later") }
  expect tab.is_disabled("First day later") and tab.is_disabled("Last day earlier")
}

test "a longer journey pushes the next stay, and a journey can't be removed" {
  tab = open_tab("/")
  tab.click("Travel to Kyoto, 3 Apr")
  tab.click("Last day later")
  expect tab.texts(css(".selection")) == ["Travel 2 days, with no observing"]
  expect blocks(tab)[2].starts_with("Kyoto, 5–9 Apr")
  tab.press("delete")
  expect not tab.is_visible("Remove stay") and blocks(tab).size == 9
}

test "Delete removes one stay, even if it's pressed twice" {
  tab = open_tab("/")
  tab.click(css("#block-2"))
  tab.press("delete")
  tab.press("delete")
  expect tab.texts(css(".stay")) == ["30/40", "31/40", "25/40", "33/40"]
  expect tab.is_visible("Add a stay in Kyoto")
}

test "every stay can be removed, and a trip begun again" {
  tab = open_tab("/")
  for _ in 0..5 { remove_stay(tab, 0) }

  expect tab.has_text(css(".inspector"), "She has nowhere to go yet.")
  tab.click("Add a stay in Akita")
  expect blocks(tab) == ["Akita, 21–23 Apr, catches 34 of 40 springs"]
  expect tab.is_focused(css("#block-0"))
}

test "a click on an empty day adds the stay that was shown there" {
  tab = open_tab("/")
  point_at_day(tab, "Kanazawa", "11 Apr")
  expect tab.texts(css(".new-stay")) == ["11 Apr: 55% in bloom"]
  click_here(tab)
  expect blocks(tab)[3..6] == [
    "Travel to Kanazawa, 9 Apr",
    "Kanazawa, 10–12 Apr, catches 31 of 40 springs",
    "Travel to Sendai, 13 Apr",
  ]
}

test "Delete removes the stay that has the focus, and not one that was clicked before" {
  tab = open_tab("/")
  tab.click(css("#block-0"))
  tab.press_in(css("#block-4"), "backspace")
  expect tab.texts(css(".stay")) == ["30/40", "32/40", "25/40", "33/40"]
}

test "a stay that would push the trip out of the season is refused" {
  tab = open_tab("/")
  use_springs(tab, "Naha,Nago\n1/1,1/4")
  tab.click("Add a stay in Naha")
  tab.click("Add a stay in Nago")
  expect tab.is_visible("There's no room for that stay between January and June.")
  expect blocks(tab) == ["Naha, 1–3 Jan, catches 1 of 1 spring"]
}

const kyoto = "Kyoto, 4–8 Apr, booked, catches 32 of 40 springs"
const kyoto_warning = "Kyoto is booked for 4–8 Apr, and can't be changed until it's unmarked."

test "a booking is made by pointer or keyboard, shown, saved and undone" {
  tab = open_tab("/")
  book(tab, 2)
  expect blocks(tab)[2] == kyoto and tab.count(css(".stay .lock")) == 1
  expect tab.texts(css(".itinerary li"))[2] == "4–8 Apr Kyoto Booked 80%"
  tab.click("Copy")
  expect (tab.copied() else "").lines().filter(line => line.contains("booked"))
    == ["4–8 Apr: Kyoto, booked (full bloom in 32 of 40 springs)"]
  tab.click("Undo")
  expect not tab.is_checked("Booked") and tab.is_disabled("Undo")
  tab.press_in(css("#block-2"), "b")
  tab.reload()
  expect blocks(tab)[2] == kyoto
  tab.press_in(css("#block-1"), "b")
  expect tab.count(css(".booking")) == 0 and tab.count(css(".stay .lock")) == 1
  tab.press_in(css("#block-2"), "b")
  expect tab.count(css(".stay .lock")) == 0 and tab.count(css(".itinerary .badge")) == 0
}

test "no key or button moves, stretches, trims or removes a booked stay" {
  set_time_limit(2m)
  key = each("left", "right", "shift+left", "shift+right", "delete", "backspace")
  tab = open_tab("/")
  book(tab, 2)
  before = blocks(tab)
  for label in [
    "First day earlier", "First day later", "Last day earlier", "Last day later", "Remove stay",
  ] {
    expect tab.is_disabled(label)
  }

  tab.press_in(kyoto, key)
  expect blocks(tab) == before and tab.is_visible(kyoto_warning)
}

test "a button that would push a booked stay names it" {
  tab = open_tab("/")
  book(tab, 2)
  before = blocks(tab)
  tab.click(css("#block-0"))
  for _ in 0..3 { tab.click("Last day later") }
  expect blocks(tab) == before and tab.count(css(".toast", showing: kyoto_warning)) == 1
}

test "a new stay that would push a booked one is refused, naming it" {
  tab = open_tab("/")
  book(tab, 2)
  before = blocks(tab)
  point_at_day(tab, "Kanazawa", "10 Apr")
  expect tab.texts(css(".new-stay"))[0].starts_with("10 Apr")
  click_here(tab)
  expect tab.is_visible("There's no room for that stay, since Kyoto is booked for 4–8 Apr.")
  expect blocks(tab) == before
}
