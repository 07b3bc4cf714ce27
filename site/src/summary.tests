import test_tabs { css, open_tab }
import ./page_helpers { pull }

with test_tabs

test "the whole trip counts complete springs, and each has a full blossom" {
  tab = open_tab("/")

  // Multiplying the five stays' chances would give 24%.
  expect tab.texts(css(".headline"))
    == ["48% Full bloom in all 5 cities in 19 of 40 springs. On average she sees 3.8 cities."]
  expect tab.count(css(".blossoms .flower")) == 40 and tab.count(css(".blossoms .complete")) == 19
  expect tab.count(css(".blossoms .seen")) == 30 + 32 + 31 + 25 + 33
}

test "the score follows a drag before it's let go" {
  tab = open_tab("/")
  pull(tab, css("#whole-trip"), 2.0)
  expect tab.texts(css(".odds")) == ["30%"] and tab.count(css(".blossoms .complete")) == 12
}

test "a spring is laid over the calendar, with what she sees and misses in it" {
  tab = open_tab("/")
  tab.click("Show Spring 20")
  expect tab.texts(css(".caption p"))
    == ["Spring 20, 5 days early. She misses Fukuoka, Sendai, Hirosaki and Hakodate."]
  expect tab.texts(css(".cities .on-route"))
    == ["Hakodate missed", "Hirosaki missed", "Sendai missed", "Kyoto seen", "Fukuoka missed"]
  expect tab.texts(css(".stay:not(.missed)")) == ["32/40"]

  // Its bloom in Fukuoka, the lowest lane, is from 25 to 29 March.
  dates = tab.bounding_boxes(css(".date"))
  bloom = tab.bounding_boxes(css(".lane .bloom"))[6]
  expect (bloom.x - dates[6].x).abs() < 1.0 and (bloom.x + bloom.width - dates[11].x).abs() < 1.0

  tab.click("Earlier spring")
  expect tab.has_text(css(".caption p"), "Spring 5, 8 days late.")
  tab.click("Show all springs")
  expect tab.count(css(".lane .bloom")) == 0 and tab.count(css(".missed")) == 0
}

test "pointing at a blossom shows its spring only for the moment" {
  tab = open_tab("/")
  tab.press("]")
  tab.hover("Show Spring 29")
  expect tab.texts(css(".caption p")) == ["Spring 29, on time. She catches every city."]
  tab.hover(css("h1"))
  expect tab.has_text(css(".caption p"), "Spring 20,")
  tab.press("escape")
  expect tab.has_text(css(".caption p"), "Each blossom is a spring")
}

test "the first step back shows the latest spring, and the next step on wraps round" {
  tab = open_tab("/")
  tab.press("[")
  expect tab.texts(css(".caption p"))
    == ["Spring 5, 8 days late. She misses Fukuoka, Kyoto, Sendai, Hirosaki and Hakodate."]
  tab.click("Later spring")
  expect tab.texts(css(".caption p"))[0].starts_with("Spring 20, 5 days early.")
}
