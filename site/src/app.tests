import test_tabs { css, open_blank_tab, open_tab, role }
import ./page_helpers { blocks, drag_by, use_springs }
import ./season

with test_tabs

const readme_table = """
  Spring, Kyoto, Sendai
  Warm, 3/30, 4/8
  Usual, 4/4, 4/13
  Cold, 4/9, 4/19
  """

test "the first trip in README.md goes as it says" {
  tab = open_tab("/")
  use_springs(tab, readme_table)
  expect blocks(tab) == [
    "Kyoto, 4–8 Apr, catches 1 of 3 springs",
    "Travel to Sendai, 12 Apr",
    "Sendai, 15–18 Apr, catches 1 of 3 springs",
  ]

  drag_by(tab, css(".stay:has(#block-0) .at-end"), 1.0)
  expect blocks(tab)[0].starts_with("Kyoto, 4–9 Apr") and tab.texts(css(".stay")) == ["2/3", "1/3"]
  expect tab.texts(css(".headline"))[0]
    .starts_with("33% Full bloom in both cities in 1 of 3 springs.")

  expect tab.texts(css("#extra-day li"))[0] == "Sendai, leave a day later Adds 19 Apr +1 spring"
  tab.click(css("#extra-day li:first-child button"))
  expect blocks(tab)[2].starts_with("Sendai, 15–19 Apr")
  expect tab.texts(css(".headline"))[0]
    .starts_with("67% Full bloom in both cities in 2 of 3 springs.")
}

test "on a phone, the page fits, and a city's name scrolls the calendar to its stay" {
  tab = open_blank_tab()
  tab.resize(390, 800)
  tab.visit("/")
  expect not tab.overflows_horizontally(css("html"))
  expect tab.bounding_box(css("#block-0")).x < 200.0
  tab.click("Go to the stay in Hakodate")
  stay = tab.bounding_box(css("#block-8"))
  expect 120.0 < stay.x and stay.x + stay.width < 390.0
}

test "a saved plan that can't be read is reported" {
  tab = open_blank_tab()
  tab.store(:local, "plan", `{"trip": "north"}`)
  tab.visit("/")
  expect tab.has_text(role(:alert), "can't be read") and blocks(tab).size == 9
}

test "the page keeps working when the browser can't save" {
  tab = open_tab("/")
  tab.set_storage_full(true)
  tab.click("Add the best extra day")
  expect tab.texts(css(".odds")) == ["60%"]
}

test "random use never breaks the page" {
  set_time_limit(2m)
  tab = open_tab("/")
  tab.run_random_steps(80)
}

// The front moves a day north for each city, and the springs run up to ten days late.
fn largest_table() -> Text {
  var table = "Spring," + List.filled_by(60, city => "City {city}").join(",")
  for spring in 0..500 {
    table.add("\nRun {spring},")
    table.add(List.filled_by(60, city => season.label(70 + city + spring % 10)).join(","))
  }

  table
}

test "the largest table can be planned with, and saved" {
  set_time_limit(3m)
  tab = open_tab("/")
  use_springs(tab, largest_table())
  for stop in 0..12 { tab.click("Add a stay in City {stop * 5}") }

  // Three days meet a five-day bloom in seven of the ten timings, and the same seven everywhere.
  expect tab.texts(css(".stay")) == List.filled(12, "350")
  drag_by(tab, css("#whole-trip"), -1.0)
  tab.reload()
  expect tab.has_text(css(".headline"), "in 300 of 500 springs")
  expect tab.count(css(".dot")) == 500 and tab.count(css(".dot.complete")) == 300
}
