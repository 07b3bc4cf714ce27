import test_tabs { css, open_tab }
import ./page_helpers { blocks, book, remove_stay }

with test_tabs

test "the buttons change the selected stay, down to a single day" {
  tab = open_tab("/")
  tab.click(css("#block-6"))
  expect tab.texts(css(".selection")) == ["Hirosaki 4 days, catching 25 of 40 springs"]
  tab.click("First day earlier")
  tab.click("Last day earlier")
  expect tab.texts(css("output")) == ["27 Apr", "30 Apr"]
  expect tab.texts(css(".selection")) == ["Hirosaki 4 days, catching 33 of 40 springs"]
  for _ in 0..3 { tab.click("First day later") }
  expect tab.is_disabled("First day later") and tab.is_disabled("Last day earlier")
}

test "a longer journey pushes the next stay, and a journey can't be removed" {
  tab = open_tab("/")
  tab.click("Travel to Kyoto, 3 Apr")
  tab.click("Last day later")
  expect tab.texts(css(".selection")) == ["Travel 2 days, with no observing"]
  expect blocks(tab)[2].starts_with("Kyoto, 5–9 Apr")
  tab.press("delete")
  expect not tab.is_visible("Remove stay") and blocks(tab).size == 9
}

test "every stay can be removed, and a trip begun again" {
  tab = open_tab("/")
  for _ in 0..5 { remove_stay(tab, 0) }

  expect tab.has_text(css(".inspector"), "She has nowhere to go yet.")
  tab.click("Add a stay in Akita")
  expect blocks(tab) == ["Akita, 21–23 Apr, catches 34 of 40 springs"]
  expect tab.is_focused(css("#block-0"))
}

const kyoto = "Kyoto, 4–8 Apr, booked, catches 32 of 40 springs"
const kyoto_warning = "Kyoto is booked for 4–8 Apr, and can't be changed until it's unmarked."

test "a booking is made by pointer or keyboard, shown, saved and undone" {
  tab = open_tab("/")
  book(tab, 2)
  expect blocks(tab)[2] == kyoto and tab.count(css(".stay .lock")) == 1
  expect tab.texts(css(".itinerary li"))[2] == "4–8 Apr Kyoto Booked 80%"
  tab.click("Copy")
  expect (tab.copied() else "").lines().filter(line => line.contains("booked"))
    == ["4–8 Apr: Kyoto, booked (full bloom in 32 of 40 springs)"]
  tab.click("Undo")
  expect not tab.is_checked("Booked") and tab.is_disabled("Undo")
  tab.press_in(css("#block-2"), "b")
  tab.reload()
  expect blocks(tab)[2] == kyoto
  tab.press_in(css("#block-1"), "b")
  expect tab.count(css(".booking")) == 0 and tab.count(css(".stay .lock")) == 1
  tab.press_in(css("#block-2"), "b")
  expect tab.count(css(".stay .lock")) == 0 and tab.count(css(".itinerary .badge")) == 0
}

test "no button moves, stretches, trims or removes a booked stay" {
  tab = open_tab("/")
  book(tab, 2)
  for label in [
    "First day earlier", "First day later", "Last day earlier", "Last day later", "Remove stay",
  ] {
    expect tab.is_disabled(label)
  }
}

test "a button that would push a booked stay names it" {
  tab = open_tab("/")
  book(tab, 2)
  before = blocks(tab)
  tab.click(css("#block-0"))
  for _ in 0..3 { tab.click("Last day later") }
  expect blocks(tab) == before and tab.count(css(".toast", showing: kyoto_warning)) == 1
}
