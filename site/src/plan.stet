// All that the page saves: a forecast, and a trip through its cities.
import json { Json }
import unicode
import ./changes
import ./forecast { Forecast }
import ./trip { Block, City, Trip }

pub data Plan { forecast: Forecast, trip: Trip }
  where trip.blocks.all(block => (block.city() else 0) < forecast.cities.size)

pub Plan is Json

// Keeps the stays in the cities that the new forecast has too, which are matched by name.
pub fn Plan.with_forecast(self, take forecast: Forecast) -> Plan {
  var kept = @trip
  for at, block in reverse @trip.blocks {
    if block.city() is some(city) and find_city(forecast, @forecast.cities[city]) is none {
      kept = changes.remove_stay(kept, at)
    }
  }

  blocks = kept.blocks.map(block => {
    city = block.city() else return block
    renumbered = find_city(forecast, @forecast.cities[city]) else panic("its stay was kept")
    Block { ..block, activity: :stay(renumbered) }
  })

  Plan { forecast, trip: Trip.of(blocks) else panic("no dates have changed") }
}

// The names of the cities on the route that a new forecast leaves out.
pub fn Plan.cities_missing_from(self, forecast: Forecast) -> List<Text> {
  @trip.cities()
    .map(city => @forecast.cities[city])
    .filter(name => find_city(forecast, name) is none)
}

fn find_city(forecast: Forecast, name: Str) -> City? {
  forecast.cities.find_where(other => unicode.name_key(other) == unicode.name_key(name))
}
