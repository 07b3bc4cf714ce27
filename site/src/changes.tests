import ./helpers { FewDays, Picks, Scene, SomeCity, SomeDay, booked, stay, travel, trip_of }
import ./model
import ./sample { sample_plan }

// She leaves the first city at once, and has two free days before the second.
fn two_stays() -> Trip { trip_of([stay(0, 10, 12), travel(13, 13), stay(1, 16, 18)]) }

test "a stay pushes what's in its way, once the free days are used up" {
  expect drag(two_stays(), :middle(0), 2).blocks
    == [stay(0, 12, 14), travel(15, 15), stay(1, 16, 18)]
  expect drag(two_stays(), :middle(0), 3).blocks
    == [stay(0, 13, 15), travel(16, 16), stay(1, 17, 19)]
  expect drag(two_stays(), :middle(2), -3).blocks
    == [stay(0, 9, 11), travel(12, 12), stay(1, 13, 15)]
}

test "an end lengthens a stay, or shortens it as far as one day" {
  expect drag(two_stays(), :start(2), -2).blocks
    == [stay(0, 10, 12), travel(13, 13), stay(1, 14, 18)]
  expect drag(two_stays(), :end(0), 1).blocks == [stay(0, 10, 13), travel(14, 14), stay(1, 16, 18)]
  expect drag(two_stays(), :end(0), -9).blocks == [stay(0, 10, 10), travel(13, 13), stay(1, 16, 18)]
  expect drag(two_stays(), :start(2), 9).blocks
    == [stay(0, 10, 12), travel(13, 13), stay(1, 18, 18)]
}

test "a journey takes days from one stay and gives them to the other" {
  tight = trip_of([stay(0, 10, 12), travel(13, 14), stay(1, 15, 18)])
  expect drag(tight, :middle(1), 1).blocks == [stay(0, 10, 13), travel(14, 15), stay(1, 16, 18)]
  expect drag(tight, :middle(1), -9).blocks == [stay(0, 10, 10), travel(11, 12), stay(1, 13, 18)]
}

test "a journey leaves alone a stay that it doesn't touch" {
  expect drag(two_stays(), :middle(1), -1).blocks
    == [stay(0, 10, 11), travel(12, 12), stay(1, 16, 18)]
  expect drag(two_stays(), :middle(1), 3).blocks
    == [stay(0, 10, 15), travel(16, 16), stay(1, 17, 18)]
  late = trip_of([stay(0, 10, 12), travel(15, 15), stay(1, 16, 18)])
  expect drag(late, :middle(1), -1).blocks == [stay(0, 10, 12), travel(14, 14), stay(1, 15, 18)]
  expect drag(late, :middle(1), -3).blocks == [stay(0, 10, 11), travel(12, 12), stay(1, 13, 18)]
}

test "a drag stops at the ends of the season" {
  expect drag(two_stays(), :whole, -99).days() == Span { first: 0, last: 8 }
  expect drag(two_stays(), :middle(0), 999).days() == Span { first: 174, last: 180 }
}

test "a drag of any length is safe, even on a block that's gone" {
  expect drag(two_stays(), :whole, Int.min_value()).days() == Span { first: 0, last: 8 }
  expect drag(two_stays(), :end(2), Int.max_value()).days() == Span { first: 10, last: 180 }
  expect drag(trip_of([stay(0, 0, 0)]), :middle(0), 181).blocks == [stay(0, 180, 180)]
  expect drag(two_stays(), :middle(3), 1) == two_stays()
  expect drag(Trip.empty(), :whole, 999) == Trip.empty()
}

test "every drag agrees with moving a day at a time" (scene: Scene, distance: SomeDay) {
  trip = scene.trip()
  var grips: List<Grip> = [:whole]
  for at in 0..trip.blocks.size { grips.extend([:start(at), :middle(at), :end(at)]) }
  for grip in grips {
    for days in [-distance, distance] {
      expect drag(trip, grip, days).blocks == model.dragged(trip.blocks, grip, days)
    }
  }
}

test "a new stay takes its place in the route by its dates" {
  expect add_stay(Trip.empty(), 2, Span { first: 5, last: 6 })
    == :added(trip_of([stay(2, 5, 6)]), 0)
  expect add_stay(two_stays(), 2, Span { first: 8, last: 9 }) == :added(
    trip_of([stay(2, 8, 9), travel(10, 10), stay(0, 11, 13), travel(14, 14), stay(1, 16, 18)]),
    0,
  )
  expect add_stay(two_stays(), 2, Span { first: 14, last: 15 }) == :added(
    trip_of([stay(0, 10, 12), travel(13, 13), stay(2, 14, 15), travel(16, 16), stay(1, 17, 19)]),
    2,
  )
  expect add_stay(two_stays(), 2, Span { first: 30, last: 31 })
    == :added(trip_of(two_stays().blocks + [travel(29, 29), stay(2, 30, 31)]), 4)
}

expect add_stay(trip_of([stay(0, 0, 3)]), 1, Span { first: 2, last: 4 }) == :leaves_season
expect add_stay(two_stays(), 1, Span { first: 179, last: 181 }) == :leaves_season

test "removing a stay leaves the others where they were" (scene: Scene) {
  trip = scene.trip()
  for i in 0..scene.stops.size {
    var stays = trip.blocks.filter(block => block.activity != :travel)
    _ = stays.remove(i)
    expect remove_stay(trip, 2 * i).blocks.filter(block => block.activity != :travel) == stays
  }
}

test "adding a stay shortens nothing, and is refused only for lack of room" (
  scene: Scene,
  city: SomeCity,
  first: SomeDay,
  nights: FewDays,
) {
  (trip, days) = (scene.trip(), scene.span(first, first + nights))
  earlier_stays = trip.blocks.count(
    block => block.activity != :travel
      and block.days.first + block.days.last < days.first + days.last
  )

  // The new journey leads to the new stay, unless that's the first.
  var lengths = trip.blocks.map(block => block.days.length())
  if not lengths.is_empty() { lengths.insert(max(2 * earlier_stays - 1, 0), 1) }
  (before, after) = (lengths[..2 * earlier_stays].sum(), lengths[2 * earlier_stays..].sum())
  added = add_stay(trip, city, days)
  expect (added == :leaves_season) == (days.first < before or days.last + after > season.last_day)

  if added == :leaves_season { return }
  :added(longer, at) = added else panic("nothing is booked")
  expect at == 2 * earlier_stays and longer.blocks[at] == Block { activity: :stay(city), days }
  expect remove_stay(longer, at).blocks.map(block => (block.activity, block.days.length()))
    == trip.blocks.map(block => (block.activity, block.days.length()))
}

test "with bookings, every drag agrees with the model, and names the stay that stops it" (
  scene: Scene,
  picks: Picks,
  distance: SomeDay,
) {
  trip = scene.booked_trip(picks)
  var grips: List<Grip> = [:whole]
  for at in 0..trip.blocks.size { grips.extend([:start(at), :middle(at), :end(at)]) }
  for grip in grips {
    for by in [-1, 1] {
      expect drag(trip, grip, by * distance).blocks
        == model.dragged(trip.blocks, grip, by * distance)
      stopped = model.dragged(trip.blocks, grip, by * distance)
      in_way = model.bookings_nudged(stopped, grip, by)
      named = booking_that_stops(trip, grip, by * (distance + 1))
      expect if named is some(stay) { in_way.has(stay.block()) } else { in_way.is_empty() }
    }
  }
}

test "a journey leaves a booked stay behind, and stops when it comes back to it" {
  tight = trip_of([booked(0, 10, 12), travel(13, 13), stay(1, 14, 18)])
  away = drag(tight, :middle(1), 2)
  expect away.blocks == [booked(0, 10, 12), travel(15, 15), stay(1, 16, 18)]
  expect drag(away, :middle(1), -9) == tight
  expect booking_that_stops(away, :middle(1), -9)?.block() == booked(0, 10, 12)
  expect booking_that_stops(away, :middle(1), 9) is none
}

test "a new stay in Kanazawa is refused if its travel day would be in the booked stay in Kyoto" {
  trip = set_booked(sample_plan.trip, 2, true)
  expect add_stay(trip, 2, Span { first: 98, last: 100 }) == :pushes_bookings([trip.stay_at(2)])
  expect add_stay(trip, 2, Span { first: 99, last: 100 })
    == :added(trip_of(trip.blocks[..3] + [travel(98, 98), stay(2, 99, 100)] + trip.blocks[3..]), 4)
}

test "a booking that's pushed off the season is still what's in a new stay's way" {
  trip = trip_of([booked(0, 0, 3)])
  expect add_stay(trip, 1, Span { first: 2, last: 4 }) == :pushes_bookings(trip.stays())
}

test "bookings refuse a new stay just when it would move them, and change it in no other way" (
  scene: Scene,
  picks: Picks,
  city: SomeCity,
  first: SomeDay,
  nights: FewDays,
) {
  (trip, days) = (scene.booked_trip(picks), scene.span(first, first + nights))
  :added(unbooked, at) = add_stay(scene.trip(), city, days) else return
  var expected = unbooked.blocks, pushed = List<Stay>()
  for i, block in trip.blocks {
    // The blocks from the new travel day on have moved up, past it and the new stay.
    edit now = expected[if i < at - 1 { i } else { i + 2 }]
    now.is_booked = block.is_booked
    if block.is_booked and now != block { pushed.push(trip.stay_at(i)) }
  }

  expect add_stay(trip, city, days)
    == if pushed.is_empty() { :added(trip_of(expected), at) } else { :pushes_bookings(pushed) }
}
