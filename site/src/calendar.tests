import test_tabs { css, open_tab }

with test_tabs

// The sample's figures here and in the other page tests were worked out apart from this program.
test "the first visit shows the sample trip, with a score on each stay" {
  tab = open_tab("/")
  expect tab.texts(css(".stay")) == ["30/40", "32/40", "31/40", "25/40", "33/40"]
  expect tab.is_visible("Fukuoka, 30 Mar – 2 Apr, catches 30 of 40 springs")
  expect tab.is_visible("Travel to Kyoto, 3 Apr")
  expect tab.texts(css(".cities li")) == [
    "Hakodate 83%", "Hirosaki 63%", "Akita", "Sendai 78%", "Kanazawa", "Kyoto 80%", "Fukuoka 75%",
  ]
  expect tab.texts(css(".month")) == ["March", "April", "May"]
}

test "a stay is drawn under its dates and beside its city" {
  tab = open_tab("/")
  kyoto = tab.bounding_box(css("#block-2"))
  label = tab.bounding_box(css(".cities li", showing: "Kyoto"))
  dates = tab.bounding_boxes(css(".date"))

  // The calendar starts on 19 March, so 4 April is its seventeenth day.
  expect tab.texts(css(".date"))[16] == "4"
  expect (kyoto.x - dates[16].x).abs() < 1.0 and (kyoto.x + kyoto.width - dates[21].x).abs() < 1.0
  expect label.y < kyoto.y and kyoto.y + kyoto.height < label.y + label.height
}

test "a city's cloud runs from its earliest day in bloom to its latest" {
  tab = open_tab("/")
  (clouds, dates) = (tab.bounding_boxes(css(".cloud")), tab.bounding_boxes(css(".date")))

  // Hakodate's is from 25 April to 14 May, and Fukuoka's from 22 March to 10 April.
  for (lane, first, last) in [(0, 37, 56), (6, 3, 22)] {
    cloud = clouds[lane]
    expect (cloud.x - dates[first].x).abs() < 2.0
    expect (cloud.x + cloud.width - dates[last + 1].x).abs() < 2.0
  }
}

test "a journey is drawn under its date, on the edge of the lane that it leads to" {
  tab = open_tab("/")
  journey = tab.bounding_box("Travel to Sendai, 12 Apr")
  sendai = tab.bounding_box(css(".cities li", showing: "Sendai"))
  expect (journey.x - tab.bounding_boxes(css(".date"))[24].x).abs() < 1.0
  expect (journey.y + journey.height / 2.0 - sendai.y - sendai.height).abs() < 1.0
}
