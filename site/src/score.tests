import ./helpers { Scene, spring_from, stay, travel, trip_of }
import ./model

test "a stay catches a bloom that it shares one day with, at either end" {
  springs = [7, 8, 12, 13].map(first => spring_from([first]))
  expect springs.map(spring => catches(stay(0, 10, 12), spring)) == [false, true, true, false]
}

test "two stays that each catch half the springs may catch none together" {
  springs = [spring_from([10, 20]), spring_from([15, 25])]
  early_then_late = trip_of([stay(0, 10, 11), travel(12, 12), stay(1, 25, 26)])
  early_twice = trip_of([stay(0, 10, 11), travel(12, 12), stay(1, 20, 21)])
  expect trip_score(early_then_late, springs) == Score { complete: 0, sightings: 2 }
  expect trip_score(early_twice, springs) == Score { complete: 1, sightings: 2 }
}

test "a bloom that falls on travel days or free days is missed" {
  trip = trip_of([stay(0, 10, 11), travel(12, 14), stay(1, 18, 20)])
  springs = [spring_from([12, 12]), spring_from([15, 15])]
  expect trip_score(trip, springs) == Score { complete: 0, sightings: 0 }
}

test "a city that's visited twice is counted once, and either stay can catch it" {
  trip = trip_of([stay(0, 10, 10), travel(11, 11), stay(0, 12, 12)])
  springs = [8, 10, 12, 13].map(first => spring_from([first]))
  expect trip_score(trip, springs) == Score { complete: 3, sightings: 3 }
}

expect trip_score(Trip.empty(), [spring_from([10])]) == Score { complete: 0, sightings: 0 }

expect [0, 1, 187, 188, 499, 500].map(count => percent(count, 500)) == [0, 1, 37, 38, 99, 100]

test "every score agrees with living through each spring day by day" (scene: Scene) {
  (trip, forecast, springs) = (scene.trip(), scene.forecast(), scene.springs())
  expect trip_score(trip, springs) == model.score_of(trip.blocks, forecast)
  for city in 0..forecast.cities.size {
    expect city_score(trip, city, springs) == model.springs_seen(trip.blocks, forecast, city)
  }

  for block in trip.blocks {
    expect stay_score(block, springs) == model.score_of([block], forecast).complete
  }
}

test "a stay on 30 June catches a bloom that runs on into July" {
  springs = [177, 178, 180].map(first => spring_from([first]))
  expect springs.map(spring => catches(stay(0, 180, 180), spring)) == [false, true, true]
}

test "sightings break a tie, and nothing else" {
  (few, many) = (Score { complete: 2, sightings: 5 }, Score { complete: 2, sightings: 6 })
  expect many.beats(few) and not few.beats(many) and not few.beats(few)
  expect Score { complete: 3, sightings: 3 }.beats(many)
}

type SpringCount = Int where 1 <= it <= 500
type Misses = List<u16> where 1 <= it.size <= 4

// She has a day in each city, and misses it in that many of the springs.
fn multiplied(total: Int, misses: [Int]) -> Int {
  var blocks = List<Block>()
  for city in 0..misses.size {
    if city > 0 { blocks.push(travel(2 * city - 1, 2 * city - 1)) }
    blocks.push(stay(city, 2 * city, 2 * city))
  }

  springs = List.filled_by(total, spring => {
    spring_from(List.filled_by(misses.size, city => if spring < misses[city] {
      99
    } else {
      2 * city
    }))
  })

  percent_if_unrelated(trip_of(blocks), springs)
}

test "the multiplied chance is rounded as every other chance is" (
  total: SpringCount,
  drawn: Misses,
) {
  misses = drawn.map(count => Int(count) % (total + 1))
  (rough, all_ways) = (multiplied(total, misses), total.pow(misses.size))
  var caught_ways = 1
  for count in misses { caught_ways *= total - count }
  expect (rough * all_ways - 100 * caught_ways).abs() < all_ways
  expect (rough == 0) == (caught_ways == 0) and (rough == 100) == (caught_ways == all_ways)

  // A city that's certain changes nothing.
  expect multiplied(total, [0, misses[0], 0]) == percent(total - misses[0], total)
}

test "a multiplied chance that's halfway between two percents goes the same way as any other" {
  (total, missed) = (200, each(0..=200))
  expect multiplied(total, [0, missed]) == percent(total - missed, total)
}
