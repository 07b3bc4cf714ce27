// The plan that's on the page, which is saved in the browser, and its history.
import storage
import extra/undo
import widgets/toasts
import ./changes { Grip }
import ./forecast { BloomDays, Forecast }
import ./plan { Plan }
import ./sample { sample_plan }
import ./score
import ./season { Span }
import ./trip { City, Stay, Trip }
import ./words

const warning_time = 5s

live store = storage.slot("plan", sample_plan, on.outside_change: forget_history())

var history = undo.History<Plan>.new(max_steps: 100)

// The position of the stay or the journey that's selected.
pub var selected: Size? = none

tested claim if @selected is some(at) { at < @trip.blocks.size }

pub live plan = @store.value
pub live forecast = @plan.forecast
pub live trip = @plan.trip
pub live springs = @forecast.springs()
pub live days_late = forecast.days_late(@springs)
pub live is_sample = @forecast.rows == sample_plan.forecast.rows
pub live is_unreadable = @store.is_unreadable
pub live can_undo = @history.can_undo()
pub live can_redo = @history.can_redo()

pub fn city_name(city: City) -> Text { @forecast.cities[city] }

// A number of springs as a percentage of them all.
pub fn chance(count: Int) -> Int { score.percent(count, @springs.size) }

pub fn select(at: Size?) { @selected = at }

// Selects a block and gives it the focus, which also scrolls it into view.
pub fn go_to(at: Size) {
  @selected = at
  Window.focus("block-{at}")
}

// Such as "Kyoto is booked for 4–8 Apr", for one stay or several.
pub fn bookings_text(stays: [Stay]) -> Text {
  words.listed(stays.map(stay => "{city_name(stay.city)} is booked for {stay.days.label()}"))
}

pub fn move(grip: Grip, days: Int) {
  if changes.booking_that_stops(@trip, grip, days) is some(stay) { warn_of_booking(stay) }
  set_trip(changes.drag(@trip, grip, days))
}

fn warn_of_booking(stay: Stay) {
  warn_once("{bookings_text([stay])}, and can't be changed until it's unmarked.")
}

// A key that's held down would otherwise fill the page with the same warning.
action warn_once(text: Text) {
  skip if running for text

  toasts.show(text, kind: :warning, duration: warning_time)
  await sleep(warning_time)
}

pub fn add_stay(city: City, days: Span) {
  match changes.add_stay(@trip, city, days) {
    :added(longer, at) => {
      set_trip(longer)
      go_to(at)
    }
    :pushes_bookings(stays) =>
      toasts.show("There's no room for that stay, since {bookings_text(stays)}.", kind: :warning)
    :leaves_season =>
      toasts.show("There's no room for that stay between January and June.", kind: :warning)
  }
}

pub fn remove_stay(at: Size) {
  stay = @trip.stay_at(at)
  if stay.is_booked { return warn_of_booking(stay) }
  set_trip(changes.remove_stay(@trip, at))
  toasts.show("Removed {city_name(stay.city)}, {stay.days.label()}.")
}

pub fn toggle_booked(at: Size) {
  set_trip(changes.set_booked(@trip, at, not @trip.blocks[at].is_booked))
}

pub fn set_bloom_days(bloom_days: BloomDays) {
  set_plan(Plan { ..@plan, forecast: Forecast { ..@forecast, bloom_days } })
}

pub fn set_trip(trip: Trip) { set_plan(Plan { ..@plan, trip }) }

// Each change is one step to undo.
pub fn set_plan(plan: Plan) {
  if plan == @plan { return }
  @history.record(@plan)
  save(plan)
}

pub fn undo() {
  var restored = copy @plan
  if @history.undo(edit restored) { save(restored) }
}

pub fn redo() {
  var restored = copy @plan
  if @history.redo(edit restored) { save(restored) }
}

fn save(plan: Plan) {
  // Once a stay comes or goes, the selected position may belong to another.
  if plan.trip.blocks.size != @trip.blocks.size { @selected = none }
  @store.set(plan)
}

// After another tab has changed the plan, an Undo here would erase that tab's work.
fn forget_history() {
  @history.clear()
  @selected = none
}
