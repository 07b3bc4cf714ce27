import ./helpers { Picks, Scene, booked, stay, travel, trip_of }

fn three_stays() -> Trip {
  trip_of([stay(0, 10, 12), travel(14, 15), booked(1, 18, 21), travel(22, 22), stay(2, 30, 31)])
}

fn spans(ends: [(Int, Int)]) -> List<Span> { ends.map(((first, last)) => Span { first, last }) }

expect observing_days(three_stays()) == 9 and least_budget(three_stays()) == 6

test "a journey stays where it is, unless a new stay takes its days" {
  expect with_dates(three_stays(), spans([(0, 0), (18, 21), (23, 40)]))?.blocks
    == [stay(0, 0, 0), travel(14, 15), booked(1, 18, 21), travel(22, 22), stay(2, 23, 40)]
  expect with_dates(three_stays(), spans([(12, 14), (18, 21), (30, 30)]))?.blocks[1]
    == travel(15, 16)
  free = changes.set_booked(three_stays(), 2, false)
  expect with_dates(free, spans([(0, 0), (9, 9), (13, 13)]))?.blocks
    == [stay(0, 0, 0), travel(7, 8), stay(1, 9, 9), travel(12, 12), stay(2, 13, 13)]
}

test "dates are refused if they squeeze a journey or change a booking" {
  expect with_dates(three_stays(), spans([(12, 16), (18, 21), (30, 30)])) is none
  expect with_dates(three_stays(), spans([(10, 12), (18, 20), (30, 30)])) is none
}

test "the shortest trip takes just the least budget" (scene: Scene, picks: Picks) {
  trip = scene.booked_trip(picks)
  expect observing_days(shortest(trip)) == least_budget(trip)
  expect shortest(trip).booked_stays() == trip.booked_stays()
}
