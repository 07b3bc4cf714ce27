import test_tabs { css, open_tab }
import ./page_helpers { use_springs }

with test_tabs

test "each spring is listed with what she misses, and can be shown on the calendar" {
  tab = open_tab("/")
  expect tab.has_text(
    css(".springs hgroup"),
    "gives 48%, where multiplying the cities' chances would give about 24%.",
  )
  expect tab.texts(css(".springs tbody tr"))[..3] == [
    "Spring 20 5 days early 1 of 5 Fukuoka, Sendai, Hirosaki, Hakodate",
    "Spring 19 4 days early 1 of 5 Fukuoka, Kyoto, Sendai, Hirosaki",
    "Spring 34 4 days early 2 of 5 Fukuoka, Hirosaki, Hakodate",
  ]

  expect tab.count(css(".springs tbody tr:nth-child(3) .seen")) == 2
  tab.click(css(".springs th button", showing: "Cities seen"))
  expect tab.texts(css(".springs tbody .link"))[..2] == ["Spring 37", "Spring 5"]
  tab.click(css(".springs .link", text: "Spring 5"))
  expect tab.has_text(css(".caption p"), "Spring 5, 8 days late.")
}

// She's in Kyoto on 4–8 April, and in Sendai on 15–18 April.
test "multiplying isn't said to differ when only one city is in doubt" {
  (caught, missed) = each((23, 17), (299, 1))
  tab = open_tab("/")
  use_springs(tab, "Kyoto,Sendai" + "\n4/4,4/15".repeat(caught) + "\n4/4,5/15".repeat(missed))
  expect tab.texts(css(".springs hgroup p"))
    == ["An early year is early everywhere, so the trip is tried in one whole spring at a time."]
}
