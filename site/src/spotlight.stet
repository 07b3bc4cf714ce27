// The one spring that's laid over the calendar, if any. Springs are known by their positions.
import ./planner

pub var pinned: Size? = none
var pointed_at: Size? = none

pub live position = if @pointed_at is none { @pinned } else { @pointed_at }
pub live spring = if @position is some(at) { planner.springs.get(at) } else { none }

task forget_old_springs {
  restart on planner.forecast.rows

  clear()
}

pub fn point_at(at: Size?) { @pointed_at = at }

pub fn pin(at: Size) { @pinned = at }

pub fn toggle(at: Size) {
  if @pinned == at { clear() } else { pin(at) }
}

pub fn clear() { (@pinned, @pointed_at) = (none, none) }

// Pins the next later spring, or the next earlier one, and wraps round at the ends.
pub fn step(by: Int) {
  from = @pinned else (if by > 0 { -1 } else { 0 })
  clear()
  pin((from + by).floor_mod(planner.springs.size))
}
