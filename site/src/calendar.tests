import test_tabs { css, open_tab }

with test_tabs

// The sample's figures here and in the other page tests were worked out apart from this program.
test "the first visit shows the sample trip, with a score on each stay" {
  tab = open_tab("/")
  expect tab.texts(css(".stay")) == ["30/40", "32/40", "31/40", "25/40", "33/40"]
  expect tab.is_visible("Fukuoka, 30 Mar – 2 Apr, catches 30 of 40 springs")
  expect tab.is_visible("Travel to Kyoto, 3 Apr")
  expect tab.texts(css(".cities li")) == [
    "Hakodate 83%", "Hirosaki 63%", "Akita", "Sendai 78%", "Kanazawa", "Kyoto 80%", "Fukuoka 75%",
  ]
  expect tab.texts(css(".month")) == ["March", "April", "May"]
}

test "a stay is drawn under its dates and beside its city" {
  tab = open_tab("/")
  kyoto = tab.bounding_box(css("#block-2"))
  label = tab.bounding_box(css(".cities li", showing: "Kyoto"))
  dates = tab.bounding_boxes(css(".date"))

  // The calendar starts on 19 March, so 4 April is its seventeenth day.
  expect tab.texts(css(".date"))[16] == "4"
  expect (kyoto.x - dates[16].x).abs() < 1.0 and (kyoto.x + kyoto.width - dates[21].x).abs() < 1.0
  expect label.y < kyoto.y and kyoto.y + kyoto.height < label.y + label.height
}
