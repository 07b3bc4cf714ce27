// What Best dates may propose, and which of two proposals is better.
import ./changes
import ./forecast { Spring }
import ./moves
import ./score { Score, trip_score }
import ./season { Span }
import ./trip { Block, Stay, Trip, interleave }

pub const max_budget = season.last_day + 1

// A number of observing days.
pub type Budget = Int where 0 <= it <= max_budget

pub fn observing_days(trip: Trip) -> Int {
  claim result == trip.blocks.sum(block => days_observed(block))

  trip.blocks.sum(block => if block.activity == :travel { 0 } else { block.days.length() })
}

pub spec fn days_observed(block: Block) -> Int {
  if block.activity == :travel { 0 } else { moves.length(block) }
}

// The same stays in the same order, within the budget. Each journey has its length, and each booked
// stay its dates.
pub spec fn is_choice(trip: Trip, budget: Int, other: Trip) -> Bool {
  is_rearranged(trip, other) and other.blocks.sum(block => days_observed(block)) <= budget
}

pub spec fn is_rearranged(trip: Trip, other: Trip) -> Bool {
  other.blocks.size == trip.blocks.size and every i, was in trip.blocks {
    now = other.blocks[i]
    now.activity == was.activity
      and now.is_booked == was.is_booked
      and (was.activity != :travel or moves.length(now) == moves.length(was))
      and (not was.is_booked or now == was)
  }
}

// No journey could lie between its new stays and be nearer to its old dates.
pub spec fn moves_journeys_least(trip: Trip, other: Trip) -> Bool {
  (was, now) = (trip.blocks, other.blocks)
  now.size == was.size and every i in 1..was.size - 1 {
    was[i].activity != :travel
      or every first in now[i - 1].days.last + 1..=now[i + 1].days.first - moves.length(was[i]) {
        (now[i].days.first - was[i].days.first).abs() <= (first - was[i].days.first).abs()
      }
  }
}

// The smallest budget that will do: a day for each stay, and all the days of one that's booked.
pub fn least_budget(trip: Trip) -> Int {
  claim every other: Trip { not is_choice(trip, result - 1, other) }

  trip.blocks.sum(block => least_days(block))
}

fn least_days(block: Block) -> Int {
  if block.is_booked { block.days.length() } else if block.activity == :travel { 0 } else { 1 }
}

// The trip with each stay that isn't booked cut down to its first day.
pub fn shortest(trip: Trip) -> Trip {
  claim is_choice(trip, least_budget(trip), result) and moves_journeys_least(trip, result)

  blocks = trip.blocks.map(block => {
    if block.is_booked or block.activity == :travel { return block }
    Block { ..block, days: Span { first: block.days.first, last: block.days.first } }
  })

  Trip.of(blocks) else panic("no stay has any new days")
}

// Gives the stays these dates, if they leave room for the journeys and keep the bookings.
pub fn with_dates(trip: Trip, dates: [Span]) -> Trip? {
  require dates.size == trip.stay_count()
  claim if result is some(other) {
    is_rearranged(trip, other) and moves_journeys_least(trip, other)
  }

  (stays, journeys) = (trip.stays(), trip.journeys())
  new_stays = List.filled_by(stays.size, i => Stay { ..stays[i], days: dates[i] })
  new_journeys =
    List.filled_by(journeys.size, i => fit_between(journeys[i], dates[i], dates[i + 1]))
  changes.redated(trip, interleave(new_stays, new_journeys))
}

// Moves a journey as little as it takes to lie between two stays.
fn fit_between(journey: Span, before: Span, after: Span) -> Span {
  latest = after.first - journey.length()
  first = max(min(journey.first, latest), before.last + 1)
  journey.shifted(first - journey.first)
}

pub data Rating { score: Score, days: Int }

pub spec fn is_rating(rating: Rating, trip: Trip, springs: [Spring]) -> Bool {
  rating.score.complete == springs.count(spring => score.completes(trip, spring))
    and rating.score.sightings
      == trip.cities().sum(city => springs.count(spring => score.sees(trip, city, spring)))
    and rating.days == trip.blocks.sum(block => days_observed(block))
}

pub fn rate(trip: Trip, springs: [Spring]) -> Rating {
  claim is_rating(result, trip, springs)

  Rating { score: trip_score(trip, springs), days: observing_days(trip) }
}

// The most complete springs win, then the most sightings, and then the fewest observing days.
pub fn Rating.beats(self, other: Rating) -> Bool {
  claim result
    == ((@score.complete, @score.sightings, other.days)
      > (other.score.complete, other.score.sightings, @days))

  @score.beats(other.score) or (@score == other.score and @days < other.days)
}

// The best trip that has been tried so far for a budget.
pub type Leader {
  pub readonly trip: Trip,
  pub readonly springs: List<Spring>,
  pub readonly budget: Budget,
  pub readonly best: Trip,
  pub readonly rating: Rating,
}
  claim is_choice(@trip, @budget, @best) and moves_journeys_least(@trip, @best)
  claim is_rating(@rating, @best, @springs)
  // A trip that fits the budget only gives way to a better one.
  claim if @best != @trip and is_choice(@trip, @budget, @trip) {
    every own: Rating {
      if is_rating(own, @trip, @springs) { @rating.beats(own) }
    }
  }

pub fn Leader.new(trip: Trip, springs: [Spring], budget: Budget) -> Leader {
  require least_budget(trip) <= budget
  claim result.trip == trip and result.springs == springs and result.budget == budget

  best = if observing_days(trip) <= budget { trip } else { shortest(trip) }
  Leader { trip, springs, budget, best, rating: rate(best, springs) }
}

// It answers the same question as an earlier one, and no worse.
pub spec fn Leader.follows(self, earlier: Leader) -> Bool {
  @trip == earlier.trip
    and @springs == earlier.springs
    and @budget == earlier.budget
    and not earlier.rating.beats(@rating)
}

// Keeps these dates if they're within the budget, and the best so far.
pub fn Leader.challenge(edit self, dates: [Span]) {
  claim @follows(old self)

  other = with_dates(@trip, dates) else panic("the search only tries dates that make a trip")
  rating = rate(other, @springs)
  if rating.days <= @budget and rating.beats(@rating) { (@best, @rating) = (other, rating) }
}
