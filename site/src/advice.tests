import ./helpers { Scene, spring_from, stay, travel, trip_of }

fn two_stays() -> Trip { trip_of([stay(0, 10, 11), travel(12, 12), stay(1, 13, 14)]) }

test "an extra day that completes a spring beats one that only adds sightings" {
  springs = [spring_from([7, 30]), spring_from([7, 30]), spring_from([10, 15])]
  expect extra_days(two_stays(), springs) == [
    Suggestion { grip: :end(0), days: 1, score: Score { complete: 1, sightings: 2 } },
    Suggestion { grip: :end(2), days: 1, score: Score { complete: 1, sightings: 2 } },
    Suggestion { grip: :start(0), days: -1, score: Score { complete: 0, sightings: 3 } },
    Suggestion { grip: :start(2), days: -1, score: Score { complete: 0, sightings: 3 } },
  ]
}

test "an extra day isn't suggested if it pushes another stay off its bloom" {
  springs = [spring_from([12, 13]), spring_from([10, 11])]
  expect extra_days(two_stays(), springs).is_empty()
}

test "the best shift may be far away, and is the shortest of its equals" {
  expect best_shift(two_stays(), [spring_from([70, 73])])?.days == 59
  expect best_shift(two_stays(), [spring_from([2, 5])])?.days == -6
}

expect best_shift(two_stays(), [spring_from([10, 13])]) is none
expect best_shift(Trip.empty(), [spring_from([10])]) is none
expect extra_days(Trip.empty(), [spring_from([10])]).is_empty()

test "each extra day that's suggested adds just one day in a city" (scene: Scene) {
  trip = scene.trip()
  for extra in extra_days(trip, scene.springs()) {
    longer = changes.drag(trip, extra.grip, extra.days)
    for at, block in trip.blocks {
      added = longer.blocks[at].days.length() - block.days.length()
      expect added == Int(extra.grip.position() == at)
      expect added == 0 or block.activity != :travel
    }
  }
}

test "a new stay goes where it catches the most springs" {
  springs = [10, 20, 23, 40].map(first => spring_from([0, first]))
  expect best_days(springs, 1, 2) == Span { first: 22, last: 23 }
}
