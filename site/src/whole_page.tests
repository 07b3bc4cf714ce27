// The whole page, opened on generated plans and compared with the model.
import test_tabs { BoundingBox, BrowserTab, css }
import ./advice
import ./changes
import ./forecast { Forecast }
import ./helpers { Picks, Scene, SomeCity, trip_of }
import ./model
import ./new_stays
import ./page_helpers {
  blocks, clear_of_bars, click_here, open_with, pick_days, point_at_day, saved_blocks,
}
import ./plan { Plan }
import ./score
import ./season { Span }
import ./trip { Block }

with test_tabs

// Reads back the dates and the scores that are on the page.
fn expect_shown(tab: BrowserTab, trip: [Block], forecast: Forecast) {
  total = forecast.rows.size
  of_total = "of {total.with_noun("spring", "springs")}"
  var labels = List<Text>(), chances = Set<Text>()
  for at, block in trip {
    if block.activity is :stay(city) {
      (name, caught) = (forecast.cities[city], model.score_of([block], forecast).complete)
      mark = if block.is_booked { ", booked" } else { "" }
      labels.push("{name}, {block.days.label()}{mark}, catches {caught} {of_total}")
      chances.add("{name} {score.percent(model.springs_seen(trip, forecast, city), total)}%")
    } else if trip[at + 1].activity is :stay(next) {
      labels.push("Travel to {forecast.cities[next]}, {block.days.label()}")
    }
  }

  expect blocks(tab) == labels
  expect Set.of(tab.texts(css(".cities .on-route"))) == chances

  expected = model.score_of(trip, forecast)
  expect tab.texts(css(".odds")) == ["{score.percent(expected.complete, total)}%"]
  expect tab.count(css(".blossoms .complete")) == expected.complete
  expect tab.count(css(".blossoms .seen")) == expected.sightings

  (longer, added) = model.with_free_days_used(trip)
  after = model.score_of(longer, forecast).complete
  offer = "Adds {added.with_noun("day", "days")}: {expected.complete} → {after} {of_total}"
  expect tab.is_disabled("Use free days") == (added == 0)
  expect tab.texts(css("#free-days p")).has(offer) == (added > 0)
}

// No stay, journey or mark lies over the middle of another, which is where it's pressed.
fn expect_uncovered(tab: BrowserTab) {
  boxes = tab.bounding_boxes(css(".stay button, .journey button, .mark"))
  for box in boxes {
    (x, y) = (box.x + box.width / 2.0, box.y + box.height / 2.0)
    expect boxes.count(other => other.overlaps(BoundingBox { x, y, width: 1.0, height: 1.0 })) == 1
  }
}

// The gain that a suggestion has to name, if taking it turns one trip into the other.
fn gain(before: [Block], after: [Block], forecast: Forecast) -> Text {
  (was, now) = (model.score_of(before, forecast), model.score_of(after, forecast))
  if now.complete != was.complete {
    return "+{(now.complete - was.complete).with_noun("spring", "springs")}"
  }

  "+{(now.sightings - was.sightings).with_noun("sighting", "sightings")}"
}

// What an extra day has to say of the stays, if taking it turns one trip into the other.
fn costs(before: [Block], after: [Block], forecast: Forecast) -> List<Text> {
  total = forecast.rows.size.with_noun("spring", "springs")
  var phrases = List<Text>()
  for at, block in before {
    :stay(city) = block.activity else continue
    was = model.springs_seen([block], forecast, city)
    now = model.springs_seen([after[at]], forecast, city)
    if now < was {
      phrases.push("{forecast.cities[city]} falls from {was} to {now} of {total}")
    }
  }

  phrases
}

// What it has to say of the journeys. That's one sentence, or none if they all keep their dates.
fn journeys_moved(before: [Block], after: [Block]) -> List<Text> {
  var dates = List<Text>(), ways = Set<Text>()
  for at, block in before {
    if block.activity != :travel or after[at] == block { continue }
    dates.push(block.days.label())
    way = if after[at].days.first < block.days.first { Way.earlier } else { Way.later }
    expect after[at].days == block.days.shifted(way.days())
    ways.add(way.name)
  }

  last = dates.pop() else return []
  named = if dates.is_empty() {
    "journey of {last}"
  } else {
    "journeys of {dates.join(", ")} and {last}"
  }

  var sentences = List<Text>()
  for way in ways { sentences.push("Moves the {named} a day {way}") }
  sentences
}

type Way = earlier | later

type Step =
  | arrow(u8, Way)
  | shift_arrow(u8, Way)
  | first_day_button(u8, Way)
  | whole_trip(Way)
  | take_advice(is_shift: Bool)
  | add_stay(SomeCity)
  | book(u8)
  | use_free_days
  | undo

type Steps = List<Step> where it.size <= 6

fn Way.days(self) -> Int {
  if self == :earlier { -1 } else { 1 }
}

fn Way.key(self) -> Str {
  if self == :earlier { "left" } else { "right" }
}

// Takes a step on the page, and returns the trip that it should leave.
fn take_step(tab: BrowserTab, step: Step, trip: [Block], forecast: Forecast) -> List<Block> {
  match step {
    :arrow(pick, way) => {
      at = Int(pick) % trip.size
      tab.press_in(css("#block-{at}"), way.key())
      model.dragged(trip, :middle(at), way.days())
    }
    :shift_arrow(pick, way) => {
      at = Int(pick) % trip.size
      tab.press_in(css("#block-{at}"), "shift+{way.key()}")
      model.dragged(trip, :end(at), way.days())
    }
    :first_day_button(pick, way) => {
      (at, button) = (Int(pick) % trip.size, "First day {way.name}")
      tab.focus(css("#block-{at}"))
      nudged = model.nudge(trip, :start(at), way.days())

      // It stays on if it has another stay's booking to name.
      is_blocked = not trip[at].is_booked
        and not model.bookings_nudged(trip, :start(at), way.days()).is_empty()
      expect tab.is_disabled(button) == (nudged is none and not is_blocked)
      if not tab.is_disabled(button) { tab.click(button) }
      nudged else trip
    }
    :whole_trip(way) => {
      tab.press_in(css("#whole-trip"), way.key())
      model.dragged(trip, :whole, way.days())
    }
    :take_advice(is_shift) => {
      button = if is_shift { "#shift .extra" } else { "#extra-day li:first-child button" }
      promised = tab.texts(css("{button} .gain")).first() else return trip
      named = tab.texts(css("{button} .cost"))
      tab.click(css(button))
      after = saved_blocks(tab)
      if not is_shift { expect costs(trip, after, forecast) == named }
      expect gain(trip, after, forecast) == promised
      after
    }
    // What add_stay does is proved. This is to see that the page does that and no more.
    :add_stay(city) => {
      tab.press_in(css("#picker-{city}"), "enter")
      days = new_stays.best_days(forecast.springs(), city, 3)
      if model.stay_on(trip, city, days.first + 1) is not none { return trip }
      :added(longer, _) = changes.add_stay(trip_of(trip), city, days) else return trip
      longer.blocks
    }
    :book(pick) => {
      at = Int(pick) % trip.size
      tab.press_in(css("#block-{at}"), "b")
      var marked: List<Block> = trip
      if trip[at].activity != :travel { marked[at].is_booked = not trip[at].is_booked }
      marked
    }
    :use_free_days => {
      if not tab.is_disabled("Use free days") { tab.click("Use free days") }
      model.with_free_days_used(trip).0
    }
    :undo => {
      tab.press("ctrl+z")
      trip
    }
  }
}

test "the page agrees with the model after every key, button and suggestion" (
  scene: Scene,
  steps: Steps,
) {
  set_time_limit(3m)
  forecast = scene.forecast()
  tab = open_with(Plan { forecast, trip: scene.trip() })
  var trip = scene.trip().blocks, earlier_trips = List<List<Block>>()
  expect_shown(tab, trip, forecast)
  if trip.is_empty() { return }
  expect_uncovered(tab)

  for step in steps {
    after = take_step(tab, step, trip, forecast)
    expect step is :book(_) or trip.all(block => not block.is_booked or after.has(block))
    if after != trip { earlier_trips.push(trip) }
    trip = if step == :undo { earlier_trips.pop() else trip } else { after }
    expect_shown(tab, trip, forecast)
    expect_uncovered(tab)
  }

  expect saved_blocks(tab) == trip
}

test "each extra day, and the yellow +, names just the journeys that move when it's taken" (
  scene: Scene,
) {
  set_time_limit(3m)
  (trip, forecast) = (scene.trip().blocks, scene.forecast())
  if advice.extra_days(scene.trip(), scene.springs()).is_empty() { return }
  tab = open_with(Plan { forecast, trip: scene.trip() })
  tip = tab.attribute("Add the best extra day", "data-tip") else ""
  for rank in 1..=tab.count(css("#extra-day li")) {
    button = "#extra-day li:nth-child({rank}) button"
    named = tab.texts(css("{button} small")).filter(line => line.contains("journey"))
    tab.press_in(css(button), "enter")
    after = saved_blocks(tab)
    expect after != trip and named == journeys_moved(trip, after)
    if rank == 1 {
      best = "The best extra day: {gain(trip, after, forecast)}"
      expect tip == ([best] + costs(trip, after, forecast) + named).join(". ")
    }

    tab.press("ctrl+z")
  }
}

type Edge = day_before | first_day | last_day | day_after

test "a day in a city's row selects her stay if she's there, and otherwise adds one" (
  scene: Scene,
  picks: Picks?,
  near: u8,
  edge: Edge,
  other_city: SomeCity?,
  by_keys: Bool,
) {
  set_time_limit(3m)
  trip = if picks is some(booked) { scene.booked_trip(booked) } else { scene.trip() }
  if trip.blocks.is_empty() { return }
  stay = trip.stays()[Int(near) % trip.stay_count()]
  city = other_city else stay.city
  day = match edge {
    :day_before => max(stay.days.first - 1, 0)
    :first_day => stay.days.first
    :last_day => stay.days.last
    :day_after => min(stay.days.last + 1, 180)
  }

  tab = open_with(Plan { forecast: scene.forecast(), trip })
  name = scene.forecast().cities[city]
  if by_keys {
    pick_days(tab, name, day - (new_stays.best_days(scene.springs(), city, 3).first + 1))
  } else {
    point_at_day(tab, name, season.label(day), y: clear_of_bars)
  }

  is_outlined = tab.count(css(".new-stay")) == 1
  if by_keys { tab.press("enter") } else { click_here(tab) }

  // At either end of the season, the three days aren't centered on the one that's pointed at.
  middle = day.clamp(1, 179)
  if model.stay_on(trip.blocks, city, if by_keys { middle } else { day }) is some(at) {
    expect saved_blocks(tab) == trip.blocks and tab.is_disabled("Undo")
    expect tab.is_focused(css("#block-{at}.selected"))
    expect not is_outlined and tab.count(css(".toast")) == 0
  } else {
    added = changes.add_stay(trip, city, Span { first: middle - 1, last: middle + 1 })
    expected = if added is :added(longer, _) { longer } else { trip }
    expect is_outlined and saved_blocks(tab) == expected.blocks
  }
}
