// How many springs a stay catches, and how many the whole trip does.
import ./forecast { Spring }
import ./trip { Block, City, Trip }

// A stay catches a spring if she's there on at least one day of full bloom.
pub fn catches(block: Block, spring: Spring) -> Bool {
  claim result
    == (block.activity is :stay(city)
      and any day in block.days.first..=block.days.last { spring.is_in_bloom(city, day) })

  city = block.city() else return false
  bloom = spring.blooms.get(city) else return false
  prove if bloom.overlaps(block.days) {
    spring.is_in_bloom(city, max(bloom.first, block.days.first))
  }

  bloom.overlaps(block.days)
}

pub fn stay_score(block: Block, springs: [Spring]) -> Int {
  claim result == springs.filter(spring => catches(block, spring)).size

  springs.count(spring => catches(block, spring))
}

// If she stays in a city twice, either stay will do.
pub fn sees(trip: Trip, city: City, spring: Spring) -> Bool {
  claim result == any block in trip.blocks {
    block.activity == :stay(city)
      and any day in block.days.first..=block.days.last { spring.is_in_bloom(city, day) }
  }

  trip.blocks.any(block => block.activity == :stay(city) and catches(block, spring))
}

// Whether she sees every city on the route in this one spring. An empty trip completes none.
pub spec fn completes(trip: Trip, spring: Spring) -> Bool {
  not trip.blocks.is_empty() and every block in trip.blocks {
    if block.activity is :stay(city) { sees(trip, city, spring) }
  }
}

// `complete` counts the springs in which she sees every city on the route. `sightings` adds up the
// cities that she sees over all the springs, so it also rewards a near miss.
pub data Score { complete: Int, sightings: Int }

pub fn Score.beats(self, other: Score) -> Bool {
  // No number of sightings makes up for a complete spring.
  claim if @complete != other.complete { result == (@complete > other.complete) }

  // Sightings break a tie, and a score doesn't beat its equal.
  claim if @complete == other.complete { result == (@sightings > other.sightings) }

  @complete > other.complete or (@complete == other.complete and @sightings > other.sightings)
}

pub fn trip_score(trip: Trip, springs: [Spring]) -> Score {
  claim result.complete == springs.count(spring => completes(trip, spring))
  claim result.sightings
    == trip.cities().sum(city => springs.count(spring => sees(trip, city, spring)))

  cities = trip.cities()
  Score {
    complete: springs.count(spring => sees_all(trip, cities, spring)),
    sightings: cities.sum(city => city_score(trip, city, springs)),
  }
}

// The caller passes the trip's cities, so that they're found just once for all the springs.
pub fn sees_all(trip: Trip, cities: [City], spring: Spring) -> Bool {
  claim if cities == trip.cities() { result == completes(trip, spring) }

  not cities.is_empty() and cities.all(city => sees(trip, city, spring))
}

pub fn city_score(trip: Trip, city: City, springs: [Spring]) -> Int {
  // A spring counts once, however many of her stays in the city catch it.
  claim result == springs.count(spring => any block in trip.blocks {
    block.activity == :stay(city) and catches(block, spring)
  })

  springs.count(spring => sees(trip, city, spring))
}

// The trip's chance if each city had its own weather. It's shown only to explain why that's wrong.
pub fn percent_if_unrelated(trip: Trip, springs: [Spring]) -> Int {
  // Multiplying before dividing keeps this exact whenever it's a whole number of springs.
  total = F64(springs.size)
  var caught = total
  for city in trip.cities() {
    caught = caught * F64(city_score(trip, city, springs)) / total
  }

  // It's rounded as `percent` rounds, since the page compares the two.
  nearest = (100.0 * caught / total).round().to_int() else panic("a forecast has a spring")
  if 0.0 < caught < total { nearest.clamp(1, 99) } else { nearest }
}

// Rounds to the nearest whole percent, except that only a certainty reads as 0 or 100.
pub fn percent(count: Int, total: Int) -> Int {
  require 0 <= count <= total and total > 0
  claim (result == 0) == (count == 0) and (result == 100) == (count == total)
  claim (result * total - 100 * count).abs() < total

  nearest = (200 * count + total) / (2 * total)
  if 0 < count < total { nearest.clamp(1, 99) } else { nearest }
}
