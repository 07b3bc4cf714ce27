// The set of possible springs that the team has pasted in.
import ./season { Day, Span }
import ./trip { City }

// These limits keep the page quick, and the plan small enough for a browser to save.
pub const max_springs = 500
pub const max_cities = 60

pub const max_bloom_days = 14

pub type BloomDays = Int where 1 <= it <= max_bloom_days

// Full bloom in one city in one spring. A forecast often gives only the day that it begins.
pub data Bloom { first: Day, last: Day? = none } where first <= (last else first)

pub data Row { name: Text, blooms: List<Bloom> }

// `bloom_days` is how long full bloom lasts wherever a row doesn't say when it ends.
pub data Forecast { cities: List<Text>, rows: List<Row>, bloom_days: BloomDays }
  where not cities.is_empty() and not rows.is_empty(),
    rows.all(row => row.blooms.size == cities.size)

// One whole spring, with the days of full bloom in each city.
pub data Spring { name: Text, blooms: List<Span> }

pub fn Spring.is_in_bloom(self, city: City, day: Int) -> Bool {
  @blooms.get(city) is some(bloom) and bloom.has(day)
}

// Adds up the first days of full bloom, so it only compares springs that have the same cities.
fn Spring.lateness(self) -> Int { @blooms.sum(bloom => bloom.first) }

fn Bloom.days(self, usual_length: BloomDays) -> Span {
  claim result.first == @first
  claim if @last is some(last) { result.last == last } else { result.length() == usual_length }

  Span { first: @first, last: @last else (@first + usual_length - 1) }
}

// Whether this row of the table puts a city in full bloom on this day.
pub spec fn Row.is_in_bloom(self, city: City, day: Int, usual_length: BloomDays) -> Bool {
  @blooms.get(city) is some(bloom)
    and bloom.first <= day
    and if bloom.last is some(last) { day <= last } else { day - bloom.first < usual_length }
}

pub fn Row.spring(self, usual_length: BloomDays) -> Spring {
  claim result.name == @name and result.blooms.size == @blooms.size
  claim every city: City {
    every day: Int {
      result.is_in_bloom(city, day) == @is_in_bloom(city, day, usual_length)
    }
  }

  Spring { name: @name, blooms: @blooms.map(bloom => bloom.days(usual_length)) }
}

// The springs, from the earliest to the latest.
pub fn Forecast.springs(self) -> List<Spring> {
  // Each row becomes just one spring, so none is lost, repeated or mixed with another.
  claim is_permutation(result, @rows.map(row => row.spring(@bloom_days)))
  claim every i in 1..result.size { result[i - 1].lateness() <= result[i].lateness() }

  @rows.map(row => row.spring(@bloom_days)).sorted_by(spring => spring.lateness())
}

// The cities in the order that the blossom front reaches them, on average.
pub fn Forecast.cities_along_front(self) -> List<City> {
  // Each city gets just one lane on the calendar.
  claim result.size == @cities.size and every city in 0..@cities.size { result.has(City(city)) }

  List
    .filled_by(@cities.size, city => City(city))
    .sorted_by(city => @rows.sum(row => Int(row.blooms[city].first)))
}

// From the first day of full bloom anywhere, in any spring, to the last one within the season.
pub fn bloom_season(springs: [Spring]) -> Span {
  blooms = springs.flat_map(spring => spring.blooms)
  first = blooms.map(bloom => bloom.first).min() else panic("a forecast has a spring and a city")
  last = blooms.map(bloom => bloom.last).max() else panic("a forecast has a spring and a city")
  Span { first, last: min(last, season.last_day) }
}

pub fn count_in_bloom(springs: [Spring], city: City, day: Int) -> Int {
  springs.count(spring => spring.is_in_bloom(city, day))
}

// For each spring, how many days later than the average it blooms, over all of its cities.
pub fn days_late(springs: [Spring]) -> List<Int> {
  totals = springs.map(spring => spring.lateness())
  average = F64(totals.sum()) / F64(springs.size)
  cities = F64(springs.first()?.blooms.size else return [])
  totals.map(
    total => ((F64(total) - average) / cities).round().to_int() else panic("it's a few days")
  )
}
