import test_tabs { BrowserTab, css, open_tab }
import ./page_helpers { blocks, book, drag_by, find_best_dates, remove_stay, use_springs }

with test_tabs

test "the itinerary follows the calendar, and can be copied" {
  tab = open_tab("/")
  expect tab.is_visible("22 days observing, 4 traveling and 14 free.")
  tab.click("Add the best extra day")
  expect tab.texts(css(".itinerary li"))[8..] == [
    "23 Apr Travel to Hirosaki",
    "24–26 Apr Free",
    "27 Apr – 1 May Hirosaki 83%",
    "2 May Free",
    "3 May Travel to Hakodate",
    "4–8 May Hakodate 83%",
  ]
  tab.click("Copy")
  expect (tab.copied() else "").ends_with("Full bloom in every city in 24 of 40 springs.\n")
}

const use_them = "Use free days"

const stretched_sample: List<Text> = [
  "Fukuoka, 30 Mar – 2 Apr, catches 30 of 40 springs",
  "Travel to Kyoto, 3 Apr",
  "Kyoto, 4–11 Apr, catches 34 of 40 springs",
  "Travel to Sendai, 12 Apr",
  "Sendai, 13–22 Apr, catches 38 of 40 springs",
  "Travel to Hirosaki, 23 Apr",
  "Hirosaki, 24 Apr – 2 May, catches 38 of 40 springs",
  "Travel to Hakodate, 3 May",
  "Hakodate, 4–8 May, catches 33 of 40 springs",
]

fn offered(tab: BrowserTab) -> List<Text> { tab.texts(css("#free-days p")) }

test "the sample's free days are offered, used and saved" {
  tab = open_tab("/")
  expect offered(tab) == ["Adds 14 days: 19 → 27 of 40 springs"]
  tab.click(use_them)
  if each(false, true) { tab.reload() }
  expect blocks(tab) == stretched_sample
  expect tab.has_text(css(".headline"), "in 27 of 40 springs")
  expect tab.is_visible("36 days observing, 4 traveling and 0 free.")
  expect tab.is_disabled(use_them) and offered(tab) == ["She has no free days left."]
}

test "using free days is one step to undo" {
  tab = open_tab("/")
  tab.click(use_them)
  tab.click("Undo")
  expect tab.is_visible("22 days observing, 4 traveling and 14 free.") and tab.is_disabled("Undo")
  expect tab.has_text(css(".headline"), "in 19 of 40 springs")
  expect offered(tab) == ["Adds 14 days: 19 → 27 of 40 springs"]
  tab.click("Redo")
  expect blocks(tab) == stretched_sample and tab.has_text(css(".headline"), "in 27 of 40 springs")
}

test "the offer follows the plan, and keeps the trip's first and last days" {
  tab = open_tab("/")
  for _ in 0..2 { tab.press_in(css("#block-0"), "left") }
  drag_by(tab, css("#block-8"), 3.0)
  expect offered(tab) == ["Adds 19 days: 9 → 28 of 40 springs"]
  tab.click(use_them)
  expect blocks(tab)[0].starts_with("Fukuoka, 28 Mar – 2 Apr,")
  expect blocks(tab)[1..8] == stretched_sample[1..8]
  expect blocks(tab)[8].starts_with("Hakodate, 4–11 May,")
  expect tab.has_text(css(".headline"), "in 28 of 40 springs")
}

test "free days can be used past the budget, and where they gain no spring" {
  tab = open_tab("/")
  find_best_dates(tab, budget: "22")
  tab.click("Take these dates")
  expect offered(tab) == ["Adds 15 days: 30 → 30 of 40 springs"]
  tab.click(use_them)
  expect [2, 4, 6].map(at => blocks(tab)[at]) == [
    "Kyoto, 3–11 Apr, catches 38 of 40 springs",
    "Sendai, 13–22 Apr, catches 38 of 40 springs",
    "Hirosaki, 24–30 Apr, catches 38 of 40 springs",
  ]
  expect tab.is_visible("37 days observing, 4 traveling and 0 free.")
}

test "using free days withdraws a proposal, and takes none of its dates" {
  tab = open_tab("/")
  find_best_dates(tab)
  expect tab.is_visible("Take these dates")
  tab.click(use_them)
  expect blocks(tab) == stretched_sample and not tab.is_visible("Take these dates")
}

const around_journey = """
  Spring,Kyoto,Sendai
  A,4/11 to 4/11,4/13 to 4/13
  B,4/12 to 4/12,4/15 to 4/15
  C,4/5 to 4/5,4/12 to 4/12
  D,4/13 to 4/13,4/11 to 4/11
  """

test "a bloom on a travel day, or on the far side of one, is still missed" {
  tab = open_tab("/")
  use_springs(tab, around_journey)
  expect offered(tab) == ["Adds 5 days: 0 → 1 of 4 springs"]
  tab.click(use_them)
  expect blocks(tab) == [
    "Kyoto, 4–11 Apr, catches 2 of 4 springs",
    "Travel to Sendai, 12 Apr",
    "Sendai, 13–18 Apr, catches 2 of 4 springs",
  ]
}

test "a journey of two days keeps them both" {
  tab = open_tab("/")
  use_springs(tab, around_journey)
  tab.press_in(css("#block-1"), "shift+right")
  expect offered(tab) == ["Adds 4 days: 0 → 0 of 4 springs"]
  tab.click(use_them)
  expect blocks(tab)[1..]
    == ["Travel to Sendai, 12–13 Apr", "Sendai, 14–18 Apr, catches 1 of 4 springs"]
}

test "there are no free days to use with one stay, or with none" {
  tab = open_tab("/")
  for at in [8, 6, 4, 0] { remove_stay(tab, at) }
  expect tab.is_disabled(use_them) and offered(tab) == ["A trip with one stay has no free days."]
  expect blocks(tab) == ["Kyoto, 4–8 Apr, catches 32 of 40 springs"]
  remove_stay(tab, 0)
  expect tab.is_disabled(use_them) and offered(tab) == ["Add a stay first."]
}

test "a booked stay is named and keeps its dates, until it's unmarked" {
  tab = open_tab("/")
  book(tab, 2)
  left = "3 free days can't be used, since Kyoto is booked for 4–8 Apr."
  expect offered(tab) == ["Adds 11 days: 19 → 26 of 40 springs", left]
  tab.click(use_them)
  expect blocks(tab)[2] == "Kyoto, 4–8 Apr, booked, catches 32 of 40 springs"
  expect blocks(tab)[3..] == stretched_sample[3..]
  expect tab.is_visible("33 days observing, 4 traveling and 3 free.")
  expect tab.is_disabled(use_them) and offered(tab) == [left]
  tab.press_in(css("#block-2"), "b")
  expect offered(tab) == ["Adds 3 days: 26 → 27 of 40 springs"]
}

test "free days can be used and undone from the keyboard, which keeps its place" {
  tab = open_tab("/")
  tab.press_in("Copy", "tab")
  expect tab.is_focused(use_them)
  tab.press(each("enter", "space"))
  expect blocks(tab) == stretched_sample and tab.is_focused(css("#free-days"))
  tab.press("ctrl+z")
  tab.press("tab")
  expect tab.is_focused(use_them) and offered(tab) == ["Adds 14 days: 19 → 27 of 40 springs"]
}

test "the offer fits a phone, and can be tapped" {
  tab = open_tab("/")
  tab.resize(320, 700)
  for at in [2, 4] { tab.press_in(css("#block-{at}"), "b") }
  expect not tab.overflows_horizontally(css("#free-days"))
  expect not tab.overflows_horizontally(css("html"))
  tab.tap(use_them)
  expect offered(tab) == [
    "9 free days can't be used, since Kyoto is booked for 4–8 Apr and Sendai is booked for 15–18 Apr.",
  ]
}

test "the offer follows another tab, and keeps a booking that was made there" {
  (tab, other) = (open_tab("/"), open_tab("/"))
  book(other, 2)
  expect offered(tab)[0] == "Adds 11 days: 19 → 26 of 40 springs"
  tab.click(use_them)
  expect blocks(other) == blocks(tab) and other.is_disabled(use_them)
  expect blocks(other)[2].starts_with("Kyoto, 4–8 Apr, booked")
}
