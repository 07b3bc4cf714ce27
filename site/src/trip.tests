import ./helpers { Picks, Scene, booked, stay, travel, trip_of }

test "a trip may have free days, and may go back to a city" {
  trip =
    trip_of([stay(2, 10, 12), travel(13, 13), stay(0, 16, 16), travel(18, 19), stay(2, 20, 24)])
  expect trip.cities() == [2, 0]
  expect trip.days() == Span { first: 10, last: 24 }
}

expect Trip.empty().days() is none

test "a trip gives its stays and its journeys, in order" {
  trip = trip_of([stay(2, 10, 12), travel(13, 14), booked(0, 16, 16)])
  expect trip.stays() == [
    Stay { city: 2, days: Span { first: 10, last: 12 }, is_booked: false },
    Stay { city: 0, days: Span { first: 16, last: 16 }, is_booked: true },
  ]
  expect trip.stay_at(2) == trip.stays()[1]
  expect trip.journeys() == [Span { first: 13, last: 14 }]
}

test "its stays and journeys make the same trip again" (scene: Scene, picks: Picks) {
  trip = scene.booked_trip(picks)
  expect interleave(trip.stays(), trip.journeys()) == trip.blocks
}

test "she can't travel on a day of a stay" {
  expect Trip.of([stay(0, 10, 12), travel(12, 12), stay(1, 14, 15)]) is none
  expect Trip.of([stay(0, 10, 12), travel(13, 14), stay(1, 14, 15)]) is none
}

test "she can't change cities without a journey, or end on the road" {
  expect Trip.of([stay(0, 10, 12), stay(1, 14, 15), stay(2, 17, 18)]) is none
  expect Trip.of([stay(0, 10, 12), travel(13, 13)]) is none
}

test "a trip stays inside the season" {
  expect Trip.of([stay(0, 0, 180)]) is not none
  expect Trip.of([stay(0, -1, 3)]) is none and Trip.of([stay(0, 178, 181)]) is none
}
