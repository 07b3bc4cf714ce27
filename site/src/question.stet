// What the search for the best dates is asked, with just the parts of a trip that it needs. Stays
// and springs are known by their positions, and dates are a span for each stay.
import ./forecast { Spring }
import ./proposals { Budget }
import ./season { Span }
import ./trip { Stay, Trip }

// A stay on the route. It has its city's bloom in each spring, the days of travel after it, and the
// positions of the other stays in its city.
pub data Stop { blooms: List<Span>, journey: Size, twins: List<Size> }

pub data Question { route: List<Stop>, spring_count: Size, budget: Budget }
  where route.all(stop => stop.blooms.size == spring_count),
    route.all(stop => stop.twins.all(twin => twin < route.size))

pub fn Question.new(trip: Trip, springs: [Spring], budget: Budget) -> Question {
  claim result.budget == budget and result.is_about(trip, springs)

  (stays, journeys) = (trip.stays(), trip.journeys())
  route = List.filled_by(stays.size, i => Stop {
    blooms: springs.map(spring => spring.blooms[stays[i].city]),
    journey: Size(journeys.get(i)?.length() else 0),
    twins: twins_of(stays, i),
  })

  Question { route, spring_count: springs.size, budget }
}

fn twins_of(stays: [Stay], i: Size) -> List<Size> {
  require i < stays.size
  claim every other: Size {
    result.has(other) == (other != i and stays.get(other)?.city == stays[i].city)
  }

  var twins = List<Size>()
  for other, stay in stays {
    if other != i and stay.city == stays[i].city { twins.push(other) }
  }

  twins
}

pub fn dates_of(trip: Trip) -> List<Span> {
  claim never panics

  trip.stays().map(stay => stay.days)
}

// The rest says what the search's claims mean by dates and their score. Nothing below runs.

pub spec fn length(days: Span) -> Int { days.last - days.first + 1 }

pub spec fn days_in(dates: [Span]) -> Int { dates.sum(days => length(days)) }

pub spec fn Question.is_about(self, trip: Trip, springs: [Spring]) -> Bool {
  @spring_count == springs.size
    and @route.size == (trip.blocks.size + 1) / 2
    and every i, stop in @route { stop.is_about(trip, springs, i) }
}

pub spec fn Stop.is_about(self, trip: Trip, springs: [Spring], i: Int) -> Bool {
  trip.blocks.get(2 * i)?.activity is some(:stay(city))
    and @blooms.size == springs.size
    and every at, spring in springs { spring.blooms.get(city) == @blooms[at] }
    and @journey
      == (if trip.blocks.get(2 * i + 1) is some(journey) { length(journey.days) } else { 0 })
    and every other: Size {
      @twins.has(other) == (other != i and trip.blocks.get(2 * other)?.activity == :stay(city))
    }
}

// The stays are in order, with room for their journeys, and within the season and the budget.
pub spec fn is_allowed(question: Question, dates: [Span]) -> Bool {
  dates.size == question.route.size
    and days_in(dates) <= question.budget
    and every i, days in dates {
      0 <= days.first
        and days.last <= season.last_day
        and days.last + question.route[i].journey
          < (dates.get(i + 1)?.first else (season.last_day + 1))
    }
}

pub spec fn caught(blooms: [Span], days: Span) -> Int {
  blooms.count(bloom => bloom.overlaps(days))
}

pub spec fn meets(bloom: Span, dates: [Span], i: Int) -> Bool {
  dates.get(i) is some(days) and bloom.overlaps(days)
}

pub spec fn completes(question: Question, dates: [Span], spring: Int) -> Bool {
  every i, stop in question.route {
    stop.blooms.get(spring) is some(bloom)
      and (meets(bloom, dates, i) or any twin in stop.twins { meets(bloom, dates, twin) })
  }
}

pub spec fn complete(question: Question, dates: [Span]) -> Int {
  range_list(0, question.spring_count).count(spring => completes(question, dates, spring))
}

// A sighting counts for the first stay that makes it.
pub spec fn is_first_seen(stop: Stop, dates: [Span], i: Int, bloom: Span) -> Bool {
  meets(bloom, dates, i) and every twin in stop.twins { twin >= i or not meets(bloom, dates, twin) }
}

// Those made by the stays from this position on.
pub spec fn sightings_from(question: Question, dates: [Span], i: Size) -> Int {
  decreases question.route.size - i

  stop = question.route.get(i) else return 0
  stop.blooms.count(bloom => is_first_seen(stop, dates, i, bloom))
    + sightings_from(question, dates, i + 1)
}
