// The search reasons about a Question and dates. These lemmas show that it overlooks no real trip
// by doing so. Nothing here runs.
import ./forecast { Spring }
import ./proposals { days_observed, is_choice }
import ./question {
  Question, complete, completes, days_in, is_allowed, is_first_seen, sightings_from,
}
import ./score { sees }
import ./season { Span }
import ./trip { City, Trip }

pub spec fn are_dates_of(trip: Trip, dates: [Span]) -> Bool {
  dates.size == (trip.blocks.size + 1) / 2
    and every i, days in dates { trip.blocks[2 * i].days == days }
}

// Each trip that may be proposed has dates that are allowed, and that score at least as well.
pub proof fn dates_do_as_well(
  question: Question,
  trip: Trip,
  springs: [Spring],
  other: Trip,
  dates: [Span],
) {
  require question.is_about(trip, springs)
    and is_choice(trip, question.budget, other)
    and are_dates_of(other, dates)
  claim is_allowed(question, dates)
  claim days_in(dates) == other.blocks.sum(block => days_observed(block))
  claim springs.count(spring => score.completes(other, spring)) <= complete(question, dates)
  claim other.cities().sum(city => springs.count(spring => sees(other, city, spring)))
    <= sightings_from(question, dates, 0)

  same_days(other, dates, 0)
  prove every at, spring in springs {
    if score.completes(other, spring) { completes(question, dates, at) }
  } by {
    completed_spring_counts(question, other, springs, dates, at)
  }

  sightings_add_up(question, other, springs, dates, other.cities(), 0)
  prove every city in other.cities() {
    springs.count(spring => is_seen_before(other, city, spring, 0)) == 0
  }
}

proof fn same_days(trip: Trip, dates: [Span], i: Size) {
  require are_dates_of(trip, dates) and i <= dates.size
  claim days_in(dates[i..])
    == trip.blocks[min(2 * i, trip.blocks.size)..].sum(block => days_observed(block))
  decreases dates.size - i

  if i < dates.size { same_days(trip, dates, i + 1) }
}

proof fn completed_spring_counts(
  question: Question,
  trip: Trip,
  springs: [Spring],
  dates: [Span],
  at: Size,
) {
  require question.is_about(trip, springs) and are_dates_of(trip, dates)
  require at < springs.size and score.completes(trip, springs[at])
  claim completes(question, dates, at)

  prove every k, block in trip.blocks {
    block.activity == :travel or (k == 2 * (k / 2) and dates[k / 2] == block.days)
  }
}

// Whether one of the stays before this position catches the city in this spring.
spec fn is_seen_before(trip: Trip, city: City, spring: Spring, i: Int) -> Bool {
  any earlier in 0..i {
    trip.blocks.get(2 * earlier) is some(stay)
      and stay.activity == :stay(city)
      and spring.blooms.get(city) is some(bloom)
      and bloom.overlaps(stay.days)
  }
}

spec fn sightings_before(trip: Trip, city: City, springs: [Spring], i: Int) -> Int {
  springs.count(spring => is_seen_before(trip, city, spring, i))
}

proof fn sightings_add_up(
  question: Question,
  trip: Trip,
  springs: [Spring],
  dates: [Span],
  cities: [City],
  i: Size,
) {
  require question.is_about(trip, springs) and are_dates_of(trip, dates) and i <= dates.size
  require every later in 0..cities.size {
    every earlier in 0..later { cities[earlier] != cities[later] }
  }

  claim cities.sum(city => springs.count(spring => sees(trip, city, spring)))
    <= cities.sum(city => sightings_before(trip, city, springs, i))
      + sightings_from(question, dates, i)
  decreases dates.size - i

  if i == dates.size {
    prove every city in cities {
      springs.count(spring => sees(trip, city, spring)) <= sightings_before(trip, city, springs, i)
    }
  } else {
    sightings_add_up(question, trip, springs, dates, cities, i + 1)
    one_stay_adds(question, trip, springs, dates, cities, i)
  }
}

proof fn one_stay_adds(
  question: Question,
  trip: Trip,
  springs: [Spring],
  dates: [Span],
  cities: [City],
  i: Size,
) {
  require question.is_about(trip, springs) and are_dates_of(trip, dates) and i < dates.size
  require every later in 0..cities.size {
    every earlier in 0..later { cities[earlier] != cities[later] }
  }

  spec stop = question.route[i]
  spec news = stop.blooms.count(bloom => is_first_seen(stop, dates, i, bloom))
  claim cities.sum(city => sightings_before(trip, city, springs, i + 1))
    <= cities.sum(city => sightings_before(trip, city, springs, i))
      + if any city in cities { trip.blocks[2 * i].activity == :stay(city) } { news } else { 0 }

  if cities.last() is some(city) {
    one_stay_adds(question, trip, springs, dates, cities[..cities.size - 1], i)
    one_city_gains(question, trip, springs, dates, city, i, springs.size)
  }
}

proof fn one_city_gains(
  question: Question,
  trip: Trip,
  springs: [Spring],
  dates: [Span],
  city: City,
  i: Size,
  done: Size,
) {
  require question.is_about(trip, springs) and are_dates_of(trip, dates) and i < dates.size
  require done <= springs.size

  spec stop = question.route[i]
  spec news = stop.blooms[..done].count(bloom => is_first_seen(stop, dates, i, bloom))
  claim sightings_before(trip, city, springs[..done], i + 1)
    <= sightings_before(trip, city, springs[..done], i)
      + if trip.blocks[2 * i].activity == :stay(city) { news } else { 0 }

  if done > 0 {
    one_city_gains(question, trip, springs, dates, city, i, done - 1)
  }
}
