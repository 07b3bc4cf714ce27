import test_tabs { css, open_tab, wait }
import ./helpers { stay, travel, trip_of }
import ./page_helpers { blocks, book, drag_by, open_with, use_springs }
import ./pasted { read_forecast }
import ./plan { Plan }

with test_tabs

test "the best extra days are listed, and taking one gains what it said" {
  tab = open_tab("/")
  expect tab.texts(css("#extra-day li")) == [
    "Hirosaki, arrive a day earlier Adds 27 Apr +5 springs",
    "Kyoto, leave a day later Adds 9 Apr +1 spring",
    "Fukuoka, leave a day later Adds 3 Apr, and moves 1 other stay Kyoto falls from 32 to 29 of 40 springs Moves the journey of 3 Apr a day later +1 spring",
  ]
  tab.click(css("#extra-day li:first-child button"))
  expect tab.has_text(css(".headline"), "in 24 of 40 springs")
  expect blocks(tab)[6] == "Hirosaki, 27 Apr – 1 May, catches 33 of 40 springs"
}

test "the best extra day is marked on the calendar, next to its stay" {
  tab = open_tab("/")
  (mark, stay) = (tab.bounding_box("Add the best extra day"), tab.bounding_box(css("#block-6")))
  expect (mark.x + mark.width - stay.x).abs() < 1.0 and (mark.y - stay.y).abs() < 1.0
  expect tab.attribute("Add the best extra day", "data-tip") == "The best extra day: +5 springs"
  tab.click("Add the best extra day")
  expect tab.texts(css(".odds")) == ["60%"]
}

test "the chart has the chance for each shift, and the best is offered until it's taken" {
  tab = open_tab("/")
  chances = [18, 40, 53, 58, 65, 65, 63, 48, 40, 30, 15, 13, 3, 3, 3]
  springs = [7, 16, 21, 23, 26, 26, 25, 19, 16, 12, 6, 5, 1, 1, 1]
  for i, chance in chances {
    bar = ".shifts button:nth-child({i + 1})"
    expect tab.name_of(css(bar)).ends_with(": {chance}%")
    (drawn, track) = (tab.bounding_box(css("{bar} i")), tab.bounding_box(css("{bar} .track")))
    expect drawn.width > 5.0 and (drawn.height / track.height - F64(springs[i]) / 26.0).abs() < 0.01
  }

  // Three days earlier completes as many springs, but she sees fewer cities in the others.
  expect tab.texts(css("#shift .extra")) == ["Go 2 days earlier +7 springs"]
  expect tab.texts(css(".shifts .best")) == ["−2"] and tab.texts(css(".shifts .now")) == ["0"]
  tab.click(css("#shift .extra"))
  expect tab.has_text(css(".headline"), "in 26 of 40 springs")
  expect tab.is_visible("No earlier or later start does better.")
  tab.click("4 days later: 30%")
  expect tab.is_visible("Whole trip, 1 Apr – 10 May")
}

test "when no spring can be completed, the advice is for seeing more" {
  tab = open_tab("/")
  use_springs(tab, "Kyoto,Sendai\n4/9,5/20\n4/4,5/20")
  expect tab.texts(css("#extra-day li")) == ["Kyoto, leave a day later Adds 9 Apr +1 sighting"]
  expect tab.texts(css("#shift .extra")) == ["Go 1 day later +1 sighting"]
}

test "the calendar stays under the pointer when a suggestion's cost comes or goes" {
  tab = open_tab("/")
  height = tab.bounding_box(css(".cards")).height
  expect tab.count(css(".cost")) == 1
  tab.press_in(css("#block-2"), "shift+right")
  expect tab.count(css(".cost")) == 0 and tab.bounding_box(css(".cards")).height == height
  tab.click("Use free days")
  expect tab.count(css(".moved")) == 1 and tab.bounding_box(css(".cards")).height == height
}

// She's in Kyoto on 4–8 April. Going later catches first one of these springs and then both.
test "at 8%, the tallest bar fills the chart, and has its chance above it" {
  tab = open_tab("/")
  use_springs(tab, "Kyoto\n4/9\n4/11" + "\n6/1".repeat(23))
  wait(1s)
  (bars, full) = (tab.bounding_boxes(css(".track i")), tab.bounding_boxes(css(".track"))[0].height)
  expect bars[7].height == 0.0 and (bars[8].height - full / 2.0).abs() < 1.0
  expect (bars[10].height - full).abs() < 1.0 and tab.texts(css(".peak")) == ["8%"]
  peak = tab.bounding_box(css(".peak"))
  expect (peak.x + peak.width / 2.0 - bars[10].x - bars[10].width / 2.0).abs() < 1.0

  use_springs(tab, "Kyoto\n6/1")
  expect tab.texts(css(".peak")) == ["0%"]
}

test "with a booking, no extra day would change it, and there's no shift" {
  tab = open_tab("/")
  book(tab, 2)
  expect tab.texts(css("#extra-day li")) == [
    "Hirosaki, arrive a day earlier Adds 27 Apr +5 springs",
    "Sendai, arrive a day earlier Adds 14 Apr +5 sightings",
    "Fukuoka, arrive a day earlier Adds 29 Mar +4 sightings",
  ]
  expect tab.count(css("#shift button")) == 0
  expect tab.texts(css("#shift p"))
    == ["The whole trip can't be shifted while Kyoto is booked for 4–8 Apr."]
}

test "an extra day names the journey that it moves, and so does the yellow +" {
  (is_longer, dates) = each((false, "27 Apr"), (true, "26–27 Apr"))
  tab = open_tab("/")
  drag_by(tab, "Travel to Hirosaki, 23 Apr", 4.0)
  if is_longer { tab.click("First day earlier") }
  moves = "Moves the journey of {dates} a day earlier"
  expect tab.texts(css("#extra-day li"))[0]
    == "Hirosaki, arrive a day earlier Adds 27 Apr {moves} +5 springs"
  expect tab.attribute("Add the best extra day", "data-tip")
    == "The best extra day: +5 springs. {moves}"
  tab.click("Add the best extra day")
  expect blocks(tab)[5] == "Travel to Hirosaki, {if is_longer { "25–26" } else { "26" }} Apr"
}

test "an extra day names several journeys in the trip's order, or none" {
  tab = open_tab("/")
  tab.click("Use free days")
  listed = tab.texts(css("#extra-day li"))
  expect listed.any(
    it => it.starts_with(
      "Hakodate, arrive a day earlier Adds 3 May, and moves 4 other stays Sendai falls from 38 to 37 of 40 springs Moves the journeys of 3 Apr, 12 Apr, 23 Apr and 3 May a day earlier +"
    )
  )
  expect listed.any(it => it.starts_with("Fukuoka, arrive a day earlier Adds 29 Mar +"))
}

test "an extra day names the stay that it costs, with the score that it then shows" {
  forecast = read_forecast("Spring,Kyoto,Sendai\nA,4/4,4/5\nB,3/20,4/1", 5)
  trip = trip_of([stay(0, 90, 92), travel(93, 93), stay(1, 94, 96)])
  tab = open_with(Plan { forecast, trip })
  expect tab.texts(css("#extra-day li")) == [
    "Kyoto, leave a day later Adds 4 Apr, and moves 1 other stay Sendai falls from 2 to 1 of 2 springs Moves the journey of 4 Apr a day later +1 spring",
  ]
  tab.hover("Add the best extra day")
  wait(1s)
  expect tab.is_visible(
    "The best extra day: +1 spring. Sendai falls from 2 to 1 of 2 springs. Moves the journey of 4 Apr a day later"
  )
  tab.click(css("#extra-day button"))
  expect blocks(tab)[2] == "Sendai, 6–8 Apr, catches 1 of 2 springs"
}

test "an extra day names its costs in the trip's order, and not the table's" {
  forecast =
    read_forecast("Akita,Sendai,Nara,Kyoto\n4/7,4/5,4/3,4/2\n4/3,4/1,4/3,3/1\n4/3,4/9,4/3,3/1", 5)
  trip = trip_of([
    stay(3, 90, 90), travel(91, 91), stay(2, 92, 92), travel(93, 93), stay(1, 94, 94),
    travel(95, 95), stay(0, 96, 96),
  ])
  tab = open_with(Plan { forecast, trip })
  falls: List<Text> = [
    "Sendai falls from 2 to 1 of 3 springs",
    "Akita falls from 3 to 1 of 3 springs",
  ]
  expect tab.texts(css("#extra-day li:first-child .cost")) == falls
  expect tab.attribute("Add the best extra day", "data-tip")
    == "The best extra day: +1 spring. {falls[0]}. {falls[1]}. Moves the journeys of 2 Apr, 4 Apr and 6 Apr a day later"
  tab.click("Add the best extra day")
  expect tab.texts(css(".stay b")) == ["1", "3", "1", "1"]
}

test "with two bookings, the shift's card names the first on the route, and counts them" {
  tab = open_tab("/")
  for at in [4, 2] { book(tab, at) }
  expect tab.texts(css("#shift p")) == [
    "The whole trip can't be shifted while Kyoto is booked for 4–8 Apr. In all, 2 stays are booked.",
  ]
}

test "with every stay booked, there's no extra day" {
  tab = open_tab("/")
  for at in 0..=8 by 2 { book(tab, at) }
  expect tab.texts(css("#extra-day p"))
    == ["No single extra day would catch any more without changing a booked stay."]
}
