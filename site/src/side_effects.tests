import ./advice { Way, consider_extra_day }
import ./helpers { spring_from, stay, travel, trip_of }

fn extra_day(trip: Trip, at: Size, way: Way) -> ExtraDay {
  consider_extra_day(trip, [], at, way) else panic("there's room for that day")
}

test "an extra day names its date, and counts the stays that it pushes but not the journeys" {
  trip = trip_of([
    stay(0, 10, 11), travel(12, 12), stay(1, 13, 14), travel(15, 15), stay(2, 16, 16),
    travel(17, 17), stay(0, 19, 20),
  ])
  extras = [
    extra_day(trip, 0, :leave_later), extra_day(trip, 4, :leave_later),
    extra_day(trip, 4, :arrive_earlier), extra_day(trip, 6, :arrive_earlier),
  ]
  expect extras.map(extra => extra.day) == [12, 17, 15, 18]
  expect extras.map(extra => side_effects_of(trip, [], extra).stays_pushed) == [2, 0, 2, 0]
}

test "an extra day's losses are each stay's own, and leave out those that gain or keep their score" {
  trip = trip_of([
    stay(0, 10, 10), travel(11, 11), stay(1, 12, 12), travel(13, 13), stay(2, 14, 14),
    travel(15, 15), stay(1, 16, 16), travel(17, 17), stay(0, 18, 18),
  ])
  springs = [[11, 10, 15], [11, 10, 30], [30, 12, 30], [30, 14, 30]].map(it => spring_from(it))
  extra = extra_day(trip, 0, :leave_later)
  expect side_effects_of(trip, springs, extra).losses
    == [Loss { at: 2, city: 1, before: 3, after: 1 }, Loss { at: 6, city: 1, before: 1, after: 0 }]
}
