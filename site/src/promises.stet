// The brief's three rules, and what its advice and proposals have to do, each stated for every trip
// and every set of springs. Nothing here runs.
import ./advice { best_shift, extra_days, is_extra_day }
import ./changes { Grip }
import ./forecast { Forecast, Row, Spring }
import ./free_days { stretch_stays }
import ./proposals { is_choice, observing_days, rate }
import ./search { Search }
import ./season { Day, Span }
import ./score { catches, city_score, completes, sees, stay_score, trip_score }
import ./side_effects { side_effects_of }
import ./trip { Block, City, Trip }
import ./moves

spec fn is_travel_day(trip: Trip, day: Int) -> Bool {
  any block in trip.blocks { block.activity == :travel and block.days.has(day) }
}

// If she's on the road for the whole of a city's bloom, she misses it.
pub proof fn travel_days_never_count(trip: Trip, city: City, spring: Spring) {
  require every day: Int {
    if spring.is_in_bloom(city, day) { is_travel_day(trip, day) }
  }

  claim every block in trip.blocks {
    if block.activity == :stay(city) { not catches(block, spring) }
  }

  claim not sees(trip, city, spring)
}

// These two speak only of the table's own dates and the days of her stays, and not of the scoring.
spec fn is_there_in_bloom(trip: Trip, city: City, row: Row, forecast: Forecast) -> Bool {
  any block in trip.blocks {
    block.activity == :stay(city) and any day in block.days.first..=block.days.last {
      row.is_in_bloom(city, day, forecast.bloom_days)
    }
  }
}

spec fn sees_whole_row(trip: Trip, row: Row, forecast: Forecast) -> Bool {
  not trip.blocks.is_empty() and every block in trip.blocks {
    if block.activity is :stay(city) { is_there_in_bloom(trip, city, row, forecast) }
  }
}

// The trip's score is the number of rows in the table whose own dates she meets in every city.
pub proof fn scores_count_rows_of_the_table(trip: Trip, forecast: Forecast, city: City) {
  claim forecast.springs().size == forecast.rows.size
  claim trip_score(trip, forecast.springs()).complete
    == forecast.rows.count(row => sees_whole_row(trip, row, forecast))
  claim city_score(trip, city, forecast.springs())
    == forecast.rows.count(row => is_there_in_bloom(trip, city, row, forecast))

  // Each row agrees with its own spring, and sorting the springs changes no count.
  spec unsorted = forecast.rows.map(row => row.spring(forecast.bloom_days))
  prove every i, row in forecast.rows {
    every each_city: City {
      sees(trip, each_city, unsorted[i]) == is_there_in_bloom(trip, each_city, row, forecast)
    }
  }

  prove unsorted.count(spring => completes(trip, spring))
    == forecast.rows.count(row => sees_whole_row(trip, row, forecast))
  prove unsorted.count(spring => sees(trip, city, spring))
    == forecast.rows.count(row => is_there_in_bloom(trip, city, row, forecast))
}

// Catches from different springs are never put together. So if each spring has some city that she
// misses, the trip scores nothing, however well each stay scores by itself.
pub proof fn springs_are_never_mixed(trip: Trip, springs: [Spring]) {
  require every spring in springs {
    any city in trip.cities() { not sees(trip, city, spring) }
  }

  claim trip_score(trip, springs).complete == 0
}

pub proof fn a_trip_is_no_safer_than_its_cities(trip: Trip, city: City, springs: [Spring]) {
  require trip.cities().has(city)
  claim trip_score(trip, springs).complete <= city_score(trip, city, springs)
}

spec fn is_lengthened(before: Block, after: Block) -> Bool {
  after.activity == before.activity
    and after.days.first <= before.days.first
    and before.days.last <= after.days.last
}

pub proof fn a_longer_stay_never_scores_less(before: Block, after: Block, springs: [Spring]) {
  require is_lengthened(before, after)
  claim stay_score(after, springs) >= stay_score(before, springs)
}

pub proof fn longer_stays_never_lower_the_trip(before: Trip, after: Trip, springs: [Spring]) {
  require after.blocks.size == before.blocks.size
  require every i, block in before.blocks { is_lengthened(block, after.blocks[i]) }
  claim trip_score(after, springs).complete >= trip_score(before, springs).complete
  claim trip_score(after, springs).sightings >= trip_score(before, springs).sightings
  claim every city: City {
    city_score(after, city, springs) >= city_score(before, city, springs)
  }

  prove every spring in springs {
    if completes(before, spring) { completes(after, spring) }
  }

  // The route is the same, so the sightings are added up over the same cities.
  prove every city: City { before.cities().has(city) == after.cities().has(city) }
  prove is_permutation(before.cities(), after.cities())

  sum_le(
    after.cities(),
    city => springs.count(spring => sees(before, city, spring)),
    city => springs.count(spring => sees(after, city, spring)),
  )
}

// The same holds for what the page does when an end of a stay is pulled outward, even if that
// pushes other stays along, or stops short at the edge of the season.
pub proof fn pulling_an_end_never_lowers_its_score(
  trip: Trip,
  at: Size,
  days: Day,
  springs: [Spring],
) {
  require at < trip.blocks.size
  claim stay_score(changes.drag(trip, :end(at), days).blocks[at], springs)
    >= stay_score(trip.blocks[at], springs)
  claim stay_score(changes.drag(trip, :start(at), -days).blocks[at], springs)
    >= stay_score(trip.blocks[at], springs)
}

// And if it isn't booked and the days that it takes are free, the stay does get them, nothing else
// moves, and the whole trip scores no less.
pub proof fn a_stay_grows_into_free_days(trip: Trip, at: Size, days: Day, springs: [Spring]) {
  require at < trip.blocks.size and not trip.blocks[at].is_booked

  spec block = trip.blocks[at]
  spec (first, last) = (block.days.first, block.days.last)
  spec (later, earlier) =
    (changes.drag(trip, :end(at), days), changes.drag(trip, :start(at), -days))
  claim if last + days < (trip.blocks.get(at + 1)?.days.first else (season.last_day + 1)) {
    only_changes(trip, later, at, first, last + days)
      and not trip_score(trip, springs).beats(trip_score(later, springs))
  }

  claim if first - days > (if at == 0 { -1 } else { trip.blocks[at - 1].days.last }) {
    only_changes(trip, earlier, at, first - days, last)
      and not trip_score(trip, springs).beats(trip_score(earlier, springs))
  }

  moves.free_days_have_room(trip.blocks, at, first, last + days)
  moves.free_days_push_nothing(trip.blocks, later.blocks, at, first, last + days)
  moves.free_days_have_room(trip.blocks, at, first - days, last)
  moves.free_days_push_nothing(trip.blocks, earlier.blocks, at, first - days, last)
  if only_changes(trip, later, at, first, last + days) {
    longer_stays_never_lower_the_trip(trip, later, springs)
  }

  if only_changes(trip, earlier, at, first - days, last) {
    longer_stays_never_lower_the_trip(trip, earlier, springs)
  }
}

spec fn only_changes(before: Trip, after: Trip, at: Size, first: Int, last: Int) -> Bool {
  after.blocks.size == before.blocks.size and every i, block in after.blocks {
    if i == at {
      block.activity == before.blocks[i].activity
        and block.days.first == first
        and block.days.last == last
    } else {
      block == before.blocks[i]
    }
  }
}

// If the season has room for an extra day, and dragging it out would help, then one is suggested.
// Taking the first suggestion does at least as well.
pub proof fn no_extra_day_beats_the_first(trip: Trip, springs: [Spring], grip: Grip, days: Int) {
  require is_extra_day(trip, grip, days) and moves.can_move(trip, grip, days)

  spec by_hand = trip_score(changes.drag(trip, grip, days), springs)
  claim if extra_days(trip, springs).first() is some(best) {
    not by_hand.beats(trip_score(changes.drag(trip, best.grip(), best.way.days), springs))
  } else {
    not by_hand.beats(trip_score(trip, springs))
  }
}

// However far the whole trip is dragged, it does no better than by taking the shift that's offered,
// or by staying put if none is.
pub proof fn no_drag_beats_the_best_shift(trip: Trip, springs: [Spring], days: Int) {
  spec advised = changes.drag(trip, :whole, best_shift(trip, springs)?.days else 0)
  claim not trip_score(changes.drag(trip, :whole, days), springs)
    .beats(trip_score(advised, springs))

  // Wherever the drag stops, that's one of the shifts that were considered.
  spec by_hand = changes.drag(trip, :whole, days)
  prove every gone: Int {
    if changes.move(trip, :whole, gone) == by_hand {
      advice.consider_shift(trip, springs, gone)?.score == trip_score(by_hand, springs)
    }
  }
}

// Taking an extra day never costs a complete spring, or a day anywhere else, whatever it pushes.
pub proof fn an_extra_day_does_no_harm(trip: Trip, springs: [Spring], rank: Size) {
  require rank < extra_days(trip, springs).size

  spec extra = extra_days(trip, springs)[rank]
  spec after = changes.drag(trip, extra.grip(), extra.way.days)
  claim trip_score(after, springs).complete >= trip_score(trip, springs).complete
  claim after.blocks.size == trip.blocks.size and every i, block in trip.blocks {
    after.blocks[i].activity == block.activity
      and moves.length(after.blocks[i]) == moves.length(block) + Int(extra.at == i)
  }
}

// It has no hidden cost: a stay that it doesn't name catches as many springs as before. And it
// never names the stay that gets the day, or one that's left where it was.
pub proof fn an_extra_day_hides_no_cost(trip: Trip, springs: [Spring], rank: Size) {
  require rank < extra_days(trip, springs).size

  spec extra = extra_days(trip, springs)[rank]
  spec after = changes.drag(trip, extra.grip(), extra.way.days)
  claim every at, block in trip.blocks {
    if side_effects_of(trip, springs, extra).losses.any(loss => loss.at == at) {
      extra.at != at and after.blocks[at] != block
    } else {
      stay_score(after.blocks[at], springs) >= stay_score(block, springs)
    }
  }
}

// No train changes without a word: a journey that it names goes by just a day, earlier if she
// arrives earlier and later if she leaves later, and every other keeps its dates.
pub proof fn an_extra_day_hides_no_change_of_train(trip: Trip, springs: [Spring], rank: Size) {
  require rank < extra_days(trip, springs).size

  spec extra = extra_days(trip, springs)[rank]
  spec after = changes.drag(trip, extra.grip(), extra.way.days)
  spec named = side_effects_of(trip, springs, extra).journeys_moved
  claim extra.way.days == -1 or extra.way.days == 1
  claim every at, block in trip.blocks {
    if block.activity == :travel {
      moved_by = if named.has(at) { extra.way.days } else { 0 }
      after.blocks[at].days.first == block.days.first + moved_by
        and after.blocks[at].days.last == block.days.last + moved_by
    }
  }

  spec days = after.blocks[extra.at].days
  prove every at in 0..trip.blocks.size {
    at == extra.at
      or 0 <= (after.blocks[at].days.first - trip.blocks[at].days.first) * extra.way.days <= 1
  } by {
    moves.pushes_pass_on(trip.blocks, after.blocks, extra.at, days.first, days.last, at)
  }
}

// Take any other trip that has the new stay on its days, and the old blocks in the same order and
// at their old lengths. Adding the stay moves no block further than that trip does. So a block that
// could have been left where it was is left there.
pub proof fn a_new_stay_moves_nothing_further_than_it_has_to(
  trip: Trip,
  city: City,
  days: Span,
  other: Trip,
) {
  claim if changes.add_stay(trip, city, days) is :added(longer, at)
      and is_redating(longer.blocks, other.blocks, at) {
    every i, block in trip.blocks {
      place = moves.position_after_adding(i, at)
      (longer.blocks[place].days.first - block.days.first).abs()
        <= (other.blocks[place].days.first - block.days.first).abs()
    }
  }

  if changes.add_stay(trip, city, days) is :added(longer, at)
      and is_redating(longer.blocks, other.blocks, at) {
    prove every i in 0..trip.blocks.size {
      is_no_further(trip.blocks, longer.blocks, other.blocks, at, i)
    } by {
      push_is_needed(trip, longer, other, at, i)
    }
  }
}

// They have the same stays and journeys, and the same dates for the one at `at`.
spec fn is_redating(blocks: [Block], other: [Block], at: Size) -> Bool {
  other.size == blocks.size
    and other.get(at) == blocks.get(at)
    and every i, block in blocks { moves.is_alike(block, other[i]) }
}

spec fn is_no_further(was: [Block], now: [Block], other: [Block], at: Size, i: Size) -> Bool {
  require i < was.size and now.size == was.size + 2 and other.size == now.size

  if moves.precedes_new_stay(i, at) {
    min(was[i].days.first, other[i].days.first) <= now[i].days.first <= was[i].days.first
  } else {
    was[i].days.first <= now[i + 2].days.first <= max(was[i].days.first, other[i + 2].days.first)
  }
}

proof fn push_is_needed(trip: Trip, longer: Trip, other: Trip, at: Size, i: Size) {
  require i < trip.blocks.size and moves.is_added(trip.blocks, longer.blocks, at)
  require is_redating(longer.blocks, other.blocks, at)
  claim is_no_further(trip.blocks, longer.blocks, other.blocks, at, i)
  decreases if i < at - 1 { at - i } else { i }

  if i < at - 2 { push_is_needed(trip, longer, other, at, i + 1) }
  if i > 0 and i > at - 1 { push_is_needed(trip, longer, other, at, i - 1) }
}

// However early the search is stopped, taking its proposal overspends nothing, changes no booking
// and scores just what it said. If the trip fitted the budget, it loses no complete spring.
pub proof fn a_proposal_does_no_harm(search: Search) {
  spec trip = search.leader.trip
  spec springs = search.leader.springs
  spec answer = search.answer()
  claim if answer.proposal is some(taken) {
    observing_days(taken) <= search.leader.budget
      and every block in trip.blocks { not block.is_booked or taken.blocks.has(block) }
      and rate(taken, springs) == answer.rating
  }

  claim if answer.proposal is some(taken) and observing_days(trip) <= search.leader.budget {
    rate(taken, springs).beats(rate(trip, springs))
      and trip_score(taken, springs).complete >= trip_score(trip, springs).complete
  }

  // Nothing is proposed only if the trip itself will do.
  claim answer.proposal is not none or observing_days(trip) <= search.leader.budget
}

// Whatever dates she picks by hand within the budget, the page won't score them any higher.
pub proof fn no_dates_beat_the_best_possible(search: Search, by_hand: Trip) {
  require search.answer().is_best_possible
  require is_choice(search.leader.trip, search.leader.budget, by_hand)

  spec springs = search.leader.springs
  spec best = search.answer().proposal else search.leader.trip
  claim not rate(by_hand, springs).beats(rate(best, springs))
}

// Using free days never lowers the score of a stay, a city or the trip.
pub proof fn using_free_days_lowers_no_score(trip: Trip, springs: [Spring]) {
  spec after = stretch_stays(trip)
  claim every at, block in trip.blocks {
    stay_score(after.blocks[at], springs) >= stay_score(block, springs)
  }

  claim every city: City {
    city_score(after, city, springs) >= city_score(trip, city, springs)
  }

  claim trip_score(after, springs).complete >= trip_score(trip, springs).complete
  claim trip_score(after, springs).sightings >= trip_score(trip, springs).sightings

  longer_stays_never_lower_the_trip(trip, after, springs)
}

// Her tickets and her hotels still hold, and she's never asked to observe from a train.
pub proof fn using_free_days_keeps_her_trains_and_bookings(trip: Trip, day: Int) {
  spec after = stretch_stays(trip)
  claim is_travel_day(after, day) == is_travel_day(trip, day)
  claim every block in after.blocks {
    if block.activity != :travel and block.days.has(day) { not is_travel_day(trip, day) }
  }

  claim every block in trip.blocks { not block.is_booked or after.blocks.has(block) }
}
