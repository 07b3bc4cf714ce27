import ./helpers { Picks, Scene, spring_from, stay, travel, trip_of }
import ./model
import ./trip { Block }

fn two_stays() -> Trip { trip_of([stay(0, 10, 11), travel(12, 12), stay(1, 13, 14)]) }

fn summary(extra: ExtraDay) -> (Size, Way, Int, Int) {
  (extra.at, extra.way, extra.score.complete, extra.score.sightings)
}

test "an extra day that completes a spring beats one that only adds sightings" {
  springs = [spring_from([7, 30]), spring_from([7, 30]), spring_from([10, 15])]
  expect extra_days(two_stays(), springs).map(summary) == [
    (0, :leave_later, 1, 2), (2, :leave_later, 1, 2), (0, :arrive_earlier, 0, 3),
    (2, :arrive_earlier, 0, 3),
  ]
}

test "an extra day isn't suggested if it pushes another stay off its bloom" {
  springs = [spring_from([12, 13]), spring_from([10, 11])]
  expect extra_days(two_stays(), springs).is_empty()
}

test "the best shift may be far away, and is the shortest of its equals" {
  expect best_shift(two_stays(), [spring_from([70, 73])])?.days == 59
  expect best_shift(two_stays(), [spring_from([2, 5])])?.days == -6
}

expect best_shift(two_stays(), [spring_from([10, 13])]) is none
expect best_shift(Trip.empty(), [spring_from([10])]) is none
expect extra_days(Trip.empty(), [spring_from([10])]).is_empty()

test "each extra day that's suggested adds just one day in a city" (scene: Scene) {
  trip = scene.trip()
  for extra in extra_days(trip, scene.springs()) {
    longer = extra.taken(trip)
    for at, block in trip.blocks {
      added = longer.blocks[at].days.length() - block.days.length()
      expect added == Int(extra.at == at)
      expect added == 0 or block.activity != :travel
    }
  }
}

test "of two shifts that are as good and as short, the earlier is offered" {
  springs = [spring_from([6]), spring_from([12])]
  expect best_shift(trip_of([stay(0, 10, 10)]), springs)?.days == -2
}

test "an extra day may push the trip up to 30 June, but not past it" {
  springs = [spring_from([177, 179])]
  with_room = trip_of([stay(0, 175, 176), travel(177, 177), stay(1, 178, 179)])
  expect extra_days(with_room, springs).map(summary) == [(0, :leave_later, 1, 2)]
  without = trip_of([stay(0, 175, 176), travel(177, 177), stay(1, 178, 180)])
  expect extra_days(without, springs).is_empty()
}

fn rank(score: Score) -> (Int, Int) { (score.complete, score.sightings) }

test "the extra days agree with trying each in the model" (scene: Scene, picks: Picks) {
  (trip, forecast) = (each(scene.trip(), scene.booked_trip(picks)), scene.forecast())
  var expected = List<ExtraDay>()
  for at, block in trip.blocks {
    :stay(city) = block.activity else continue
    for (way, grip, days, day) in [
      (Way.arrive_earlier, Grip.start(at), -1, block.days.first - 1),
      (Way.leave_later, Grip.end(at), 1, block.days.last + 1),
    ] {
      score = model.score_of(model.nudge(trip.blocks, grip, days) else continue, forecast)
      if rank(score) <= rank(model.score_of(trip.blocks, forecast)) { continue }
      place = expected.count(other => rank(other.score) >= rank(score))
      expected.insert(place, ExtraDay { at, city, way, day, score })
    }
  }

  expect extra_days(trip, scene.springs()) == expected
}

test "the best shift agrees with walking the model out each way" (scene: Scene) {
  (trip, forecast) = (scene.trip(), scene.forecast())
  var expected: Shift? = none, to_beat = rank(model.score_of(trip.blocks, forecast))
  var walked: List<List<Block>?> = [trip.blocks, trip.blocks]
  for distance in 1..=season.last_day {
    for side, by in [-1, 1] {
      walked[side] = model.nudge(walked[side] else continue, :whole, by)
      score = model.score_of(walked[side] else continue, forecast)
      if rank(score) > to_beat {
        (expected, to_beat) = (Shift { days: by * distance, score }, rank(score))
      }
    }
  }

  expect best_shift(trip, scene.springs()) == expected
}

test "no shift is offered while a stay is booked" (scene: Scene, picks: Picks) {
  expect best_shift(scene.booked_trip(picks), scene.springs()) is none
}
