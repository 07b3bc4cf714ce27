import ./helpers { Scene, spring_from, stay, travel, trip_of }

test "the itinerary is written out with its scores" {
  trip = trip_of([stay(1, 89, 91), travel(92, 93), stay(0, 95, 95)])
  springs = [spring_from([95, 89]), spring_from([99, 91])]
  expect plain_text(trip, ["Sendai", "Kyoto"], springs).lines() == [
    "31 Mar – 2 Apr: Kyoto (full bloom in 2 of 2 springs)",
    "3–4 Apr: Travel to Sendai",
    "5 Apr: Free",
    "6 Apr: Sendai (full bloom in 1 of 2 springs)",
    "Full bloom in every city in 1 of 2 springs.",
  ]
  expect totals(lines(trip, ["Sendai", "Kyoto"], springs))
    == "4 days observing, 2 traveling and 1 free."
}

test "every day of the trip is on just one line" (scene: Scene) {
  trip = scene.trip()
  written = lines(trip, ["A", "B", "C"], [])
  expect written.sum(line => line.days.length()) == (trip.days()?.length() else 0)
  for i in 1..written.size { expect written[i].days.first == written[i - 1].days.last + 1 }
}
