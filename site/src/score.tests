import ./helpers { Firsts, Stops, spring_from, springs_from, stay, travel, trip_of, trip_through }

test "a stay catches a bloom that it shares one day with, at either end" {
  springs = [7, 8, 12, 13].map(first => spring_from([first]))
  expect springs.map(spring => catches(stay(0, 10, 12), spring)) == [false, true, true, false]
}

test "two stays that each catch half the springs may catch none together" {
  springs = [spring_from([10, 20]), spring_from([15, 25])]
  early_then_late = trip_of([stay(0, 10, 11), travel(12, 12), stay(1, 25, 26)])
  early_twice = trip_of([stay(0, 10, 11), travel(12, 12), stay(1, 20, 21)])
  expect trip_score(early_then_late, springs) == Score { complete: 0, sightings: 2 }
  expect trip_score(early_twice, springs) == Score { complete: 1, sightings: 2 }
}

test "a bloom that falls on travel days or free days is missed" {
  trip = trip_of([stay(0, 10, 11), travel(12, 14), stay(1, 18, 20)])
  springs = [spring_from([12, 12]), spring_from([15, 15])]
  expect trip_score(trip, springs) == Score { complete: 0, sightings: 0 }
}

test "a city that's visited twice is counted once, and either stay can catch it" {
  trip = trip_of([stay(0, 10, 10), travel(11, 11), stay(0, 12, 12)])
  springs = [8, 10, 12, 13].map(first => spring_from([first]))
  expect trip_score(trip, springs) == Score { complete: 3, sightings: 3 }
}

expect trip_score(Trip.empty(), [spring_from([10])]) == Score { complete: 0, sightings: 0 }

expect [0, 1, 187, 188, 499, 500].map(count => percent(count, 500)) == [0, 1, 37, 38, 99, 100]

test "the score agrees with living through each spring day by day" (stops: Stops, firsts: Firsts) {
  trip = trip_through(stops)
  route = Set.of(stops.map(stop => stop.city))
  var complete = 0, sightings = 0
  for (a, b, c) in firsts {
    var seen = Set<Int>()
    for day in 0..=30 {
      today =
        trip.blocks.first_where(block => block.days.first <= day <= block.days.last) else continue
      if today.activity is :stay(city) and 0 <= day - [a, b, c][city] < 3 { seen.add(city) }
    }

    sightings += seen.size
    if seen.size == route.size and seen.size > 0 { complete += 1 }
  }

  expect trip_score(trip, springs_from(firsts)) == Score { complete, sightings }
}
