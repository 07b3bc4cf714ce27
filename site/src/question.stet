// What the search for the best dates is asked, with just the parts of a trip that it needs. Stays
// and springs are known by their positions, and dates are a span for each stay.
import ./forecast { Spring }
import ./proposals { Budget }
import ./season { Span }
import ./trip { Trip }

// A stay on the route. It has its city's bloom in each spring, the days of travel after it, and the
// positions of the other stays in its city.
pub data Stop { blooms: List<Span>, journey: Size, twins: List<Size> }

pub data Question { route: List<Stop>, spring_count: Size, budget: Budget }
  where route.all(stop => stop.blooms.size == spring_count),
    route.all(stop => stop.twins.all(twin => twin < route.size))

pub fn Question.new(trip: Trip, springs: [Spring], budget: Budget) -> Question {
  route = List.filled_by(trip.stay_count(), i => stop_at(trip, springs, i))
  Question { route, spring_count: springs.size, budget }
}

fn stop_at(trip: Trip, springs: [Spring], i: Size) -> Stop {
  city = trip.blocks[2 * i].city() else panic("every other block is a stay")
  var twins = List<Size>()
  for other in 0..trip.stay_count() {
    if other != i and trip.blocks[2 * other].activity == :stay(city) { twins.push(other) }
  }

  Stop {
    blooms: springs.map(spring => spring.blooms[city]),
    journey: Size(trip.blocks.get(2 * i + 1)?.days.length() else 0),
    twins,
  }
}

pub fn dates_of(trip: Trip) -> List<Span> {
  List.filled_by(trip.stay_count(), i => trip.blocks[2 * i].days)
}
