// The drag that's under way. Nothing is saved until it's let go, so it can always be called off.
import page
import ./changes { Grip }
import ./chart
import ./planner

// `grabbed_at` is where the pointer went down, in days, and `days` is how far it has come.
data Drag { grip: Grip, pointer: Int, grabbed_at: F64, days: Int = 0 }

var held: Drag? = none

// If the trip changes some other way, as by Undo, what was held may not be there any more.
task end_stale_drag {
  restart on planner.trip

  cancel()
}

pub live is_dragging = @held is not none

// The trip as it would be if the drag ended now.
pub live trip = if @held is some(held) {
  changes.drag(planner.trip, held.grip, held.days)
} else {
  planner.trip
}

// These follow the saved trip, so that the calendar doesn't change its scale under the pointer.
pub live shown_days = chart.days_to_show(planner.springs, planner.trip)

// Where the pointer is on the calendar, in days and parts of a day.
pub fn day_under(event: PointerEvent) -> F64 {
  field = page.rect("#field") else panic("the calendar is always drawn")
  F64(@shown_days.first) + (event.client_x - field.x) / field.width * F64(@shown_days.length())
}

pub fn grab(grip: Grip, event: PointerEvent) {
  is_second_finger = @held is some(held) and held.pointer != event.id
  if event.button != 0 or is_second_finger { return }
  @held = Drag { grip, pointer: event.id, grabbed_at: day_under(event) }
  planner.select(grip.position())
}

pub fn follow(event: PointerEvent) {
  if edit @held is some(held) and held.pointer == event.id {
    day = day_under(event).clamp(F64(@shown_days.first), F64(@shown_days.last + 1))
    held.days = (day - held.grabbed_at).round().to_int() else return
  }
}

pub fn let_go(event: PointerEvent) {
  drag = @held else return
  if drag.pointer != event.id { return }
  @held = none
  planner.move(drag.grip, drag.days)

  // The arrow keys carry on from the drag, even if it was by a handle, which takes no focus.
  if drag.grip.position() is some(at) { planner.go_to(at) }
}

pub fn cancel() { @held = none }
