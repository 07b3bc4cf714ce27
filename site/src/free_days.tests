import ./forecast { Forecast }
import ./helpers { Picks, Scene, as_blocks, booked, stay, travel, trip_of }
import ./model

test "free days go to the stay on their side of a journey, even between stays in one city" {
  trip = trip_of([stay(0, 2, 3), travel(6, 7), stay(1, 9, 9), travel(13, 13), stay(1, 16, 17)])
  expect stretch_stays(trip).blocks
    == [stay(0, 2, 5), travel(6, 7), stay(1, 8, 12), travel(13, 13), stay(1, 14, 17)]
  expect offer(trip, [])?.added_days == 8
}

test "two stays can be stretched over the whole season" {
  trip = trip_of([stay(0, 0, 0), travel(90, 90), stay(1, 180, 180)])
  expect stretch_stays(trip).blocks == [stay(0, 0, 89), travel(90, 90), stay(1, 91, 180)]
}

test "a booked stay isn't stretched, and is named only if it has free days beside it" {
  trip = trip_of([booked(0, 2, 5), travel(6, 7), stay(1, 9, 9), travel(13, 13), booked(2, 16, 17)])
  expect stretch_stays(trip).blocks
    == [booked(0, 2, 5), travel(6, 7), stay(1, 8, 12), travel(13, 13), booked(2, 16, 17)]
  expect as_blocks(bookings_with_free_days(trip)) == [booked(2, 16, 17)]
}

test "nothing is offered for one stay, or for none" {
  expect offer(trip_of([stay(0, 93, 97)]), []) is none
  expect offer(Trip.empty(), []) is none
}

fn expect_as_modeled(trip: Trip, forecast: Forecast) {
  (blocks, added_days) = model.with_free_days_used(trip.blocks)
  expected = Offer {
    trip: trip_of(blocks),
    added_days,
    before: model.score_of(trip.blocks, forecast).complete,
    after: model.score_of(blocks, forecast).complete,
  }

  expect offer(trip, forecast.springs()) == if added_days == 0 { none } else { some(expected) }
}

test "the offer agrees with the model, with bookings and without" (scene: Scene, picks: Picks) {
  expect_as_modeled(scene.trip(), scene.forecast())
  expect_as_modeled(scene.booked_trip(picks), scene.forecast())
}
