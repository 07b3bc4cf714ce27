import random
import test_tabs { BrowserTab, css, open_tab, wait }
import ./page_helpers { blocks, book, find_best_dates, use_springs }
import ./season

with test_tabs

const take_it = "Take these dates"

fn finding(tab: BrowserTab) -> Text { tab.texts(css(".finding p")).join("") }
fn figures(tab: BrowserTab) -> List<Text> { tab.texts(css(".proposal dd")) }
fn stays(tab: BrowserTab) -> List<Text> { tab.texts(css(".proposal tbody tr")) }

test "the best dates are shown, taken in one step, and then can't be bettered" {
  tab = open_tab("/")
  before = blocks(tab)
  expect tab.value("Observing days") == "22"
  find_best_dates(tab)
  expect finding(tab) == "Best possible No dates within 22 days do better than these."
  expect figures(tab) == ["19 → 30 of 40 springs (48% → 75%)", "151 → 174", "22 → 22"]
  expect stays(tab) == [
    "Fukuoka 28 Mar – 1 Apr 33 of 40",
    "Kyoto 3–7 Apr 34 of 40",
    "Sendai 14–16 Apr 35 of 40",
    "Hirosaki 26–28 Apr 35 of 40",
    "Hakodate 2–7 May 37 of 40",
  ]
  expect tab.is_visible("She travels on 2 Apr, 12 Apr, 23 Apr and 1 May.")
  expect blocks(tab) == before and tab.is_disabled("Undo")

  tab.click(take_it)
  expect tab.has_text(css(".headline"), "in 30 of 40 springs") and finding(tab) == ""
  expect tab.texts(css(".stay b")) == ["33", "34", "35", "35", "37"]
  find_best_dates(tab)
  expect finding(tab)
    == "Best possible No dates within 22 days do better than the trip as it is, so nothing is proposed."
  expect not tab.is_visible(take_it)
  tab.click("Undo")
  expect blocks(tab) == before and tab.is_disabled("Undo")
}

test "other budgets get their own dates, even ones that score less than the trip" {
  tab = open_tab("/")
  find_best_dates(tab, budget: "14")
  expect figures(tab) == ["19 → 26 of 40 springs (48% → 65%)", "151 → 158", "22 → 14"]
  find_best_dates(tab, budget: "60")
  expect figures(tab) == ["19 → 32 of 40 springs (48% → 80%)", "151 → 187", "22 → 38"]
  find_best_dates(tab, budget: "5")
  expect figures(tab) == ["19 → 16 of 40 springs (48% → 40%)", "151 → 130", "22 → 5"]
  tab.click(take_it)
  expect tab.has_text(css(".headline"), "in 16 of 40 springs")
  expect tab.is_visible("5 days observing, 4 traveling and 28 free.")
}

test "a budget that's too small, too large or not a whole number is refused" {
  set_time_limit(2m)
  tab = open_tab("/")
  for budget in ["4", "0", "-3"] {
    find_best_dates(tab, budget: budget)
    expect finding(tab).starts_with("That's too few. She needs at least 5 days")
  }

  for budget in ["182", "", "7.5", "ten", "99999999999999999999"] {
    find_best_dates(tab, budget: budget)
    expect finding(tab) == "The budget has to be a whole number of days, from 5 to 181."
  }

  find_best_dates(tab, budget: " 181 ")
  expect tab.is_visible(take_it)
}

test "a booked stay keeps its dates, and counts toward the budget" {
  tab = open_tab("/")
  book(tab, 2)
  find_best_dates(tab, budget: "8")
  expect finding(tab).starts_with("That's too few. She needs at least 9 days")
  find_best_dates(tab, budget: "22")
  expect stays(tab)[1] == "Kyoto 4–8 Apr, booked 32 of 40"
  expect tab.is_visible("She travels on 3 Apr, 12 Apr, 23 Apr and 2 May.")
  tab.click(take_it)
  expect tab.has_text(css(".headline"), "in 27 of 40 springs")
  expect blocks(tab)[2].starts_with("Kyoto, 4–8 Apr, booked")
}

test "with every stay booked, the trip is the best possible, and its days are the least budget" {
  tab = open_tab("/")
  for at in 0..=8 by 2 { book(tab, at) }
  find_best_dates(tab)
  expect finding(tab)
    == "Best possible No dates within 22 days do better than the trip as it is, so nothing is proposed."
  expect not tab.is_visible(take_it)
  find_best_dates(tab, budget: "21")
  expect finding(tab).starts_with("That's too few. She needs at least 22 days")
}

type Change = move | booking | bloom_length | table | other_tab | budget | dismissal

fn make(tab: BrowserTab, change: Change) {
  match change {
    :move => tab.press_in(css("#block-4"), "left")
    :booking => tab.press_in(css("#block-4"), "b")
    :bloom_length => tab.type("Full bloom lasts", "3")
    :table => use_springs(tab, "Kyoto\n4/1")
    :other_tab => open_tab("/").press_in(css("#block-4"), "left")
    :budget => tab.type("Observing days", "13")
    :dismissal => tab.click("Dismiss")
  }
}

test "any change withdraws a proposal, and Undo doesn't bring it back" {
  set_time_limit(2m)
  change = each(Change.move, :booking, :bloom_length, :table, :other_tab, :budget, :dismissal)
  tab = open_tab("/")
  find_best_dates(tab, budget: "14")
  expect tab.is_visible(take_it)
  make(tab, change)
  expect not tab.is_visible(take_it) and finding(tab) == ""
  tab.press_in(css("#block-0"), "ctrl+z")
  expect not tab.is_visible(take_it)
}

test "a change during the search calls it off" {
  tab = open_tab("/")
  tab.click("Find best dates")
  expect tab.is_visible("Searching…")
  make(tab, :booking)
  wait(10s)
  expect finding(tab) == ""
  find_best_dates(tab)
  expect stays(tab)[2] == "Sendai 15–18 Apr, booked 31 of 40"
}

test "the budget follows the trip until one is typed, and needs a stay" {
  tab = open_tab("/")
  tab.click("Add the best extra day")
  expect tab.value("Observing days") == "23"
  tab.type("Observing days", "9")
  use_springs(tab, "Nara\n4/1")
  expect tab.value("Observing days") == "9" and tab.is_disabled("Find best dates")
  expect finding(tab) == "There are no stays to find dates for."
}

test "a proposal fits a phone" {
  tab = open_tab("/")
  tab.resize(360, 800)
  book(tab, 0)
  find_best_dates(tab)
  panel = tab.bounding_box(css("#best-dates"))
  for cell in tab.bounding_boxes(css(".proposal td")) {
    expect cell.x + cell.width < panel.x + panel.width
  }

  expect not tab.overflows_horizontally(css("html"))
}

test "a longer journey can cost the only spring" {
  tab = open_tab("/")
  use_springs(tab, "Spring,Kyoto,Sendai\nA,4/1 to 4/1,4/3 to 4/3")
  find_best_dates(tab, budget: "9")
  expect stays(tab) == ["Kyoto 1 Apr 1 of 1", "Sendai 3 Apr 1 of 1"]
  expect figures(tab) == ["0 → 1 of 1 spring (0% → 100%)", "0 → 2", "9 → 2"]
  tab.press_in(css("#block-1"), "shift+right")
  find_best_dates(tab)
  expect finding(tab).starts_with("Best possible")
  expect figures(tab) == ["0 → 0 of 1 spring (0% → 0%)", "0 → 1", "9 → 2"]
}

test "a search of the largest table is cut short, says so, and scores what it said" {
  set_time_limit(5m)
  var rng = random.new(1), table = "Spring," + List.filled_by(60, city => "City {city}").join(",")
  for spring in 0..500 {
    table.add("\nRun {spring},")
    table.add(List.filled_by(60, city => season.label(20 + 2 * city + rng.below(16))).join(","))
  }

  tab = open_tab("/")
  use_springs(tab, table)
  for stop in 0..8 { tab.click("Add a stay in City {stop * 8}") }
  find_best_dates(tab, budget: "64")
  expect finding(tab)
    == "Best found The search was cut short, so other dates within 64 days may do better than these."
  promised = tab.texts(css(".proposal dd b"))[0]
  tab.click(take_it)
  expect tab.has_text(css(".headline"), "in {promised}.") and not promised.starts_with("0 ")
  find_best_dates(tab)
  expect finding(tab).starts_with("Best found The search was cut short")
}
