// All that the page saves: a forecast, and a trip through its cities.
import json { Json }
import unicode
import ./changes
import ./forecast { Forecast }
import ./trip { Block, City, Stay, Trip }

pub data Plan { forecast: Forecast, trip: Trip }
  where trip.blocks.all(block => (block.city() else 0) < forecast.cities.size)

pub Plan is Json

// Keeps the stays in the cities that the new forecast has too, which are matched by name.
pub fn Plan.with_forecast(self, take forecast: Forecast) -> Plan {
  require @bookings_missing_from(forecast).is_empty()
  claim result.forecast == old forecast

  // Each booked stay is still booked, on its dates and in the city of that name.
  claim every block in @trip.blocks {
    if block.is_booked {
      @carried(block, old forecast) is some(stay) and result.trip.blocks.has(stay)
    }
  }

  // No stay is lost while its city is still there, and none changes its dates or its city.
  claim every block in @trip.blocks {
    if @carried(block, old forecast) is some(stay) { result.trip.blocks.has(stay) }
  }

  claim every stay in result.trip.blocks {
    stay.activity == :travel or any block in @trip.blocks { @carried(block, old forecast) == stay }
  }

  var kept = @trip
  for at, block in reverse @trip.blocks {
    invariant every i in 0..at {
      @trip.blocks[i].activity == :travel or kept.blocks.get(i) == @trip.blocks[i]
    }

    invariant every was in @trip.blocks { @carried(was, forecast) is none or kept.blocks.has(was) }
    invariant every was in kept.blocks { @trip.blocks.has(was) }

    if block.city() is some(city) and find_city(forecast, @forecast.cities[city]) is none {
      kept = changes.remove_stay(kept, at)
    }
  }

  blocks = kept.blocks.map(block => {
    city = block.city() else return block
    renumbered = find_city(forecast, @forecast.cities[city]) else panic("its stay was kept")
    Block { ..block, activity: :stay(renumbered) }
  })

  Plan { forecast, trip: Trip.of(blocks) else panic("no dates have changed") }
}

// What a stay becomes in a new forecast. It's none for a journey, or if the city is gone.
spec fn Plan.carried(self, block: Block, forecast: Forecast) -> Block? {
  name = try @forecast.cities.get(try block.city())
  Block { ..block, activity: :stay(try find_city(forecast, name)) }
}

// The names of the cities on the route that a new forecast leaves out.
pub fn Plan.cities_missing_from(self, forecast: Forecast) -> List<Text> {
  // So no stay is dropped without a warning.
  claim every block in @trip.blocks {
    if block.city() is some(city) {
      result.has(@forecast.cities[city]) == (@carried(block, forecast) is none)
    }
  }

  @trip.cities()
    .map(city => @forecast.cities[city])
    .filter(name => find_city(forecast, name) is none)
}

// The booked stays whose cities a new forecast leaves out. It can't be used while there are any.
pub fn Plan.bookings_missing_from(self, forecast: Forecast) -> List<Stay> {
  claim every block in @trip.blocks {
    result.any(stay => stay.block() == block)
      == (block.is_booked and @carried(block, forecast) is none)
  }

  claim every stay in result { @trip.blocks.has(stay.block()) }

  @trip.booked_stays().filter(stay => find_city(forecast, @forecast.cities[stay.city]) is none)
}

fn find_city(forecast: Forecast, name: Str) -> City? {
  claim (result is none)
    == every other in forecast.cities { unicode.name_key(other) != unicode.name_key(name) }
  claim if result is some(city) {
    city < forecast.cities.size
      and unicode.name_key(forecast.cities[city]) == unicode.name_key(name)
  }

  forecast.cities.find_where(other => unicode.name_key(other) == unicode.name_key(name))
}
