import test_tabs { css, open_tab }
import ./page_helpers { use_springs }

with test_tabs

test "each spring is listed with what she misses, and can be shown on the calendar" {
  tab = open_tab("/")
  expect tab.has_text(
    css(".springs hgroup"),
    "gives 48%, where multiplying the cities' chances would give about 24%.",
  )
  expect tab.texts(css(".springs tbody tr"))[..3] == [
    "Spring 20 5 days early 1 of 5 Fukuoka, Sendai, Hirosaki, Hakodate",
    "Spring 19 4 days early 1 of 5 Fukuoka, Kyoto, Sendai, Hirosaki",
    "Spring 34 4 days early 2 of 5 Fukuoka, Hirosaki, Hakodate",
  ]

  expect tab.count(css(".springs tbody tr:nth-child(3) .seen")) == 2
  tab.click(css(".springs th button", showing: "Cities seen"))
  expect tab.texts(css(".springs tbody .link"))[..2] == ["Spring 37", "Spring 5"]
  tab.click(css(".springs .link", text: "Spring 5"))
  expect tab.has_text(css(".caption p"), "Spring 5, 8 days late.")
}

// She's in Kyoto on 4–8 April, and in Sendai on 15–18 April.
test "multiplying isn't said to differ when only one city is in doubt" {
  (caught, missed) = each((23, 17), (299, 1))
  tab = open_tab("/")
  use_springs(tab, "Kyoto,Sendai" + "\n4/4,4/15".repeat(caught) + "\n4/4,5/15".repeat(missed))
  expect tab.texts(css(".springs hgroup p"))
    == ["An early year is early everywhere, so the trip is tried in one whole spring at a time."]
}

test "all that she misses shows, with 12 cities or on a phone" {
  set_time_limit(2m)
  width = each(320, 390, 700, 1200)
  more = List.filled_by(7, i => "Higashi-Hiroshima {i}")
  tab = open_tab("/")
  use_springs(
    tab,
    "Fukuoka,Kyoto,Sendai,Hirosaki,Hakodate,{more.join(",")}\n6/1"
      + ",6/1".repeat(11)
      + "\n2/1,2/1,2/1,2/1,2/1,"
      + List.filled_by(7, i => "2/{4 * i + 1}").join(","),
  )
  for city in more { tab.click("Add a stay in {city}") }
  tab.resize(width, 900)
  (panel, summary) = (tab.bounding_box(css(".springs")), tab.bounding_box(css(".summary")))
  expect tab.texts(css(".misses"))[1].split(',').list().size == 12
  expect not tab.overflows_horizontally(css("tr:last-child .misses"))
  for cell in tab.bounding_boxes(css(".misses")) {
    expect cell.width > 150.0 and cell.x + cell.width < panel.x + panel.width
  }

  // The caption has room for them all already, so the page doesn't move.
  tab.click("Show Spring 1")
  (caption, text) = (tab.bounding_box(css(".caption")), tab.bounding_box(css(".caption p")))
  expect 32.0 < text.height <= caption.height
  expect tab.bounding_box(css(".summary")).height == summary.height
  names = tab.bounding_box(css(".cities"))
  for word in tab.bounding_boxes(css(".cities .missed")) {
    expect word.x + word.width < names.x + names.width
  }
}
