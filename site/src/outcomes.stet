// How the trip turns out in each spring, one spring at a time.
import ./forecast { Spring }
import ./score { completes, sees, sees_all }
import ./trip { Trip }

// `seen` has an answer for each city on the route, in the route's order.
pub data Outcome { seen: List<Bool>, is_complete: Bool }

pub fn outcome(trip: Trip, spring: Spring) -> Outcome {
  claim result.is_complete == completes(trip, spring)
  claim result.seen.size == trip.cities().size
  claim every i, city in trip.cities() { result.seen[i] == sees(trip, city, spring) }

  // A blossom is drawn as complete just when it has petals, and all of them are filled.
  claim result.is_complete == (not result.seen.is_empty() and not result.seen.has(false))

  cities = trip.cities()
  Outcome {
    seen: cities.map(city => sees(trip, city, spring)),
    is_complete: sees_all(trip, cities, spring),
  }
}

// The names of the cities that she misses, given the names of all those on the route.
pub fn Outcome.missed(self, route: [Text]) -> List<Text> {
  require route.size == @seen.size
  claim result.size == @seen.count(is_seen => not is_seen)
  claim every i, name in route { @seen[i] or result.has(name) }
  claim every name in result {
    any i in 0..route.size { route[i] == name and not @seen[i] }
  }

  var names = List<Text>()
  for i, is_seen in @seen {
    if not is_seen { names.push(route[i]) }
  }

  names
}
