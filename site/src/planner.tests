import test_tabs { css }
import ./helpers { stay, trip_of }
import ./page_helpers { blocks, open_with }
import ./pasted { read_forecast }

with test_tabs

test "the last 100 changes can be undone, and no more" {
  set_time_limit(2m)
  tab = open_with(Plan { forecast: read_forecast("Naha\n1/2", 5), trip: trip_of([stay(0, 0, 0)]) })
  for _ in 0..101 { tab.press_in(css("#block-0"), "right") }
  for _ in 0..100 { tab.press("ctrl+z") }
  expect blocks(tab) == ["Naha, 2 Jan, catches 1 of 1 spring"] and tab.is_disabled("Undo")
}
