import test_tabs { css, open_tab }

test "the itinerary follows the calendar, and can be copied" with test_tabs {
  tab = open_tab("/")
  expect tab.is_visible("22 days observing, 4 traveling and 14 free.")
  tab.click("Add the best extra day")
  expect tab.texts(css(".itinerary li"))[8..] == [
    "23 Apr Travel to Hirosaki",
    "24–26 Apr Free",
    "27 Apr – 1 May Hirosaki 83%",
    "2 May Free",
    "3 May Travel to Hakodate",
    "4–8 May Hakodate 83%",
  ]
  tab.click("Copy")
  expect (tab.copied() else "").ends_with("Full bloom in every city in 24 of 40 springs.\n")
}
