// The set of possible springs that the team has pasted in.
import ./season { Day, Span }
import ./trip { City }

// These limits keep the page quick, and the plan small enough for a browser to save.
pub const max_springs = 500
pub const max_cities = 60

pub const max_bloom_days = 14

pub type BloomDays = Int where 1 <= it <= max_bloom_days

// Full bloom in one city in one spring. A forecast often gives only the day that it begins.
pub data Bloom { first: Day, last: Day? = none } where first <= (last else first)

pub data Row { name: Text, blooms: List<Bloom> }

// `bloom_days` is how long full bloom lasts wherever a row doesn't say when it ends.
pub data Forecast { cities: List<Text>, rows: List<Row>, bloom_days: BloomDays }
  where not cities.is_empty() and not rows.is_empty(),
    rows.all(row => row.blooms.size == cities.size)

// One whole spring, with the days of full bloom in each city.
pub data Spring { name: Text, blooms: List<Span> }

pub fn Spring.is_in_bloom(self, city: City, day: Int) -> Bool {
  @blooms.get(city) is some(bloom) and bloom.has(day)
}

fn Bloom.days(self, usual_length: BloomDays) -> Span {
  claim result.first == @first
  claim if @last is some(last) { result.last == last } else { result.length() == usual_length }

  Span { first: @first, last: @last else (@first + usual_length - 1) }
}

// The springs, from the earliest to the latest.
pub fn Forecast.springs(self) -> List<Spring> {
  @rows
    .sorted_by(row => row.blooms.sum(bloom => Int(bloom.first)))
    .map(row => Spring { name: row.name, blooms: row.blooms.map(bloom => bloom.days(@bloom_days)) })
}

// The cities in the order that the blossom front reaches them, on average.
pub fn Forecast.cities_along_front(self) -> List<City> {
  List
    .filled_by(@cities.size, city => City(city))
    .sorted_by(city => @rows.sum(row => Int(row.blooms[city].first)))
}

// From the first day of full bloom anywhere, in any spring, to the last one within the season.
pub fn bloom_season(springs: [Spring]) -> Span {
  blooms = springs.flat_map(spring => spring.blooms)
  first = blooms.map(bloom => bloom.first).min() else panic("a forecast has a spring and a city")
  last = blooms.map(bloom => bloom.last).max() else panic("a forecast has a spring and a city")
  Span { first, last: min(last, season.last_day) }
}

pub fn count_in_bloom(springs: [Spring], city: City, day: Int) -> Int {
  springs.count(spring => spring.is_in_bloom(city, day))
}

// For each spring, how many days later than the average it blooms, over all of its cities.
pub fn days_late(springs: [Spring]) -> List<Int> {
  totals = springs.map(spring => spring.blooms.sum(bloom => bloom.first))
  average = F64(totals.sum()) / F64(springs.size)
  cities = F64(springs.first()?.blooms.size else return [])
  totals.map(
    total => ((F64(total) - average) / cities).round().to_int() else panic("it's a few days")
  )
}
