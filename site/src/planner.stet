// The plan that's on the page, which is saved in the browser.
import storage
import ./sample { sample_plan }
import ./score
import ./trip { City }

live store = storage.slot("plan", sample_plan)

pub live plan = @store.value
pub live forecast = @plan.forecast
pub live trip = @plan.trip
pub live springs = @forecast.springs()
pub live is_sample = @forecast.rows == sample_plan.forecast.rows

pub fn city_name(city: City) -> Text { @forecast.cities[city] }

// A number of springs as a percentage of them all.
pub fn chance(count: Int) -> Int { score.percent(count, @springs.size) }
