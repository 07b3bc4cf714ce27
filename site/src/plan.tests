import ./helpers { as_blocks, booked, stay, travel, trip_of }
import ./pasted { read_forecast }

fn three_cities() -> Plan {
  Plan {
    forecast: read_forecast("Kyoto,Sendai,Akita\n4/1,4/10,4/20", 5),
    trip: trip_of([
      stay(0, 90, 92), travel(93, 93), stay(1, 99, 101), travel(105, 106), stay(2, 109, 111),
    ]),
  }
}

test "stays follow their cities into a new forecast, and the others are dropped" {
  forecast = read_forecast("AKITA,Nara,kyoto\n4/21,4/2,4/2", 5)
  expect three_cities().cities_missing_from(forecast) == ["Sendai"]
  expect three_cities().with_forecast(forecast).trip.blocks
    == [stay(2, 90, 92), travel(105, 106), stay(0, 109, 111)]
}

expect three_cities().with_forecast(read_forecast("Nara\n4/2", 5)).trip.blocks.is_empty()

test "a plan reads back, unless it's been changed to break a rule" {
  saved = json.encode(three_cities())
  expect json.try_decode<Plan>(saved) == three_cities()
  expect json.try_decode<Plan>(saved.replace(`"last":92`, `"last":93`)) is none
  expect json.try_decode<Plan>(saved.replace(`"stay":2`, `"stay":3`)) is none
}

test "a booking follows its city into a new forecast, and is named if that lacks it" {
  plan = Plan { ..three_cities(), trip: changes.set_booked(three_cities().trip, 2, true) }
  expect as_blocks(plan.bookings_missing_from(read_forecast("Kyoto,Akita\n4/2,4/21", 5)))
    == [booked(1, 99, 101)]
  expect plan.with_forecast(read_forecast("SENDAI\n4/2", 5)).trip.blocks == [booked(0, 99, 101)]
  expect json.try_decode<Plan>(json.encode(plan)) == plan
}

test "a plan that was saved before there were bookings opens with none" {
  saved = `{"forecast":{"cities":["Kyoto"],"rows":[{"name":"A","blooms":[{"first":90}]}],"bloom_days":5},"trip":[{"activity":{"stay":0},"days":{"first":90,"last":92}}]}`
  expect json.try_decode<Plan>(saved)?.trip == trip_of([stay(0, 90, 92)])
}
