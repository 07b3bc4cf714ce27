// A slow, plain version of the rules, for tests to compare with. It goes a day at a time, works
// from the table's own rows, and calls none of the code that it checks.
import ./forecast { Forecast, Row }
import ./score { Score }
import ./trip { Block, City }

fn is_in_bloom(forecast: Forecast, row: Row, city: City, day: Int) -> Bool {
  bloom = row.blooms[city]
  match bloom.last {
    some(last) => bloom.first <= day <= last
    none => 0 <= day - bloom.first < forecast.bloom_days
  }
}

// The cities that she sees in full bloom, living through one spring.
pub fn cities_seen(blocks: [Block], forecast: Forecast, row: Row) -> Set<City> {
  var seen = Set<City>()
  for block in blocks {
    :stay(city) = block.activity else continue
    for day in block.days.first..=block.days.last {
      if is_in_bloom(forecast, row, city, day) { seen.add(city) }
    }
  }

  seen
}

pub fn springs_seen(blocks: [Block], forecast: Forecast, city: City) -> Int {
  forecast.rows.count(row => cities_seen(blocks, forecast, row).has(city))
}

pub fn score_of(blocks: [Block], forecast: Forecast) -> Score {
  var route = Set<City>(), complete = 0, sightings = 0
  for block in blocks {
    if block.activity is :stay(city) { route.add(city) }
  }

  for row in forecast.rows {
    seen = cities_seen(blocks, forecast, row)
    sightings += seen.size
    if seen.size == route.size and seen.size > 0 { complete += 1 }
  }

  Score { complete, sightings }
}
