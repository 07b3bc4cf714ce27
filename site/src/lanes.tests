import test_tabs { css, open_tab }
import ./page_helpers { blocks }

with test_tabs

const akita = ".lane:nth-of-type(3)"

test "a double click near the end of the calendar adds just one stay" {
  tab = open_tab("/")
  day_width = tab.bounding_boxes(css(".date"))[0].width
  tab.point_at(css(akita), 58.5 * day_width, 28.0)
  tab.double_click(css(akita))
  expect blocks(tab)[9..]
    == ["Travel to Akita, 14 May", "Akita, 15–17 May, catches 0 of 40 springs"]
}
