// The ways to change a trip. A change of dates works out some new blocks, which have to pass two
// checks: `bookings_changed` finds no booked stay that differs, and `Trip.of` makes a trip of them.
import ./moves {
  can_move, can_place, is_added, is_alike, is_farthest, is_moved, is_placed, is_pushed_earlier,
  is_pushed_later, keeps_bookings, position_after_adding,
}
import ./season { Span }
import ./trip { Block, City, Stay, Trip, is_possible }

// What's taken hold of: the whole trip, or the block at some position, or one of that block's ends.
pub type Grip = whole | middle(Size) | start(Size) | end(Size)

pub fn Grip.position(self) -> Size? {
  match self {
    :whole => none
    :middle(at) | :start(at) | :end(at) => at
  }
}

// Moves the grip by `days`, or as near to that as the trip, its bookings and the season allow.
pub fn drag(trip: Trip, grip: Grip, days: Int) -> Trip {
  claim never panics
  claim keeps_bookings(trip.blocks, result.blocks)
  claim if move(trip, grip, days) is some(moved) { result == moved }
  claim if can_move(trip, grip, days) { is_moved(trip, result, grip, days) }

  // If it stops short, it still goes as far as it can, and never the other way.
  claim any gone: Int {
    is_farthest(trip, grip, days, gone)
      and if gone == 0 { result == trip } else { move(trip, grip, gone) == result }
  }

  direction = if days < 0 { -1 } else { 1 }
  for distance in reverse 1..=days.clamp(-season.last_day, season.last_day).abs() {
    invariant every tried in min(days, 0)..=max(days, 0) {
      tried.abs() <= distance or not can_move(trip, grip, tried)
    }

    if move(trip, grip, direction * distance) is some(moved) { return moved }
  }

  // The loop doesn't try a move of no days.
  proof moves.no_move_changes_nothing(trip, move(trip, grip, 0) else trip, grip)
  trip
}

// Moves the grip by exactly `days`, if that can be done.
pub fn move(trip: Trip, grip: Grip, days: Int) -> Trip? {
  claim never panics
  claim (result is not none) == can_move(trip, grip, days)
  claim if result is some(moved) { is_moved(trip, moved, grip, days) }
  claim if result is some(moved) { keeps_bookings(trip.blocks, moved.blocks) }

  if not (-season.last_day <= days <= season.last_day) { return none }
  at = grip.position() else return shift(trip, days)
  block = try trip.blocks.get(at)
  Span { first, last } = block.days
  match grip {
    :start(_) => place(trip, at, try span(first + days, last))
    :end(_) => place(trip, at, try span(first, last + days))
    _ if block.activity == :travel => move_journey(trip, at, days)
    else => place(trip, at, block.days.shifted(days))
  }
}

// The booked stay that stops a drag short, if that's what stops it.
pub fn booking_that_stops(trip: Trip, grip: Grip, days: Int) -> Stay? {
  claim if result is some(stay) {
    stay.is_booked and trip.blocks.has(stay.block()) and not can_move(trip, grip, days)
  }

  if move(trip, grip, days) is not none { return none }
  at = grip.position() else return trip.booked_stays().first()
  held = try trip.blocks.get(at)
  if held.is_booked { return held.stay() }
  if (grip is :start(_) and days > 0) or (grip is :end(_) and days < 0) { return none }

  // A journey pushes nothing, so it only meets the stays at its ends.
  reach = if grip is :middle(_) and held.activity == :travel { 1 } else { trip.blocks.size }
  nearest = if days < 0 {
    trip.blocks[max(at - reach, 0)..at].last_where(block => block.is_booked)
  } else {
    trip.blocks[at + 1..min(at + 1 + reach, trip.blocks.size)].first_where(block => block.is_booked)
  }

  nearest?.stay()
}

// The booked stays in `was` that aren't just the same, and at the same positions, in `now`.
fn bookings_changed(was: [Block], now: [Block]) -> List<Stay> {
  claim result.is_empty() == keeps_bookings(was, now)
  claim every stay in result { stay.is_booked and was.has(stay.block()) }

  var changed = List<Stay>()
  for i, block in was {
    if block.is_booked and now.get(i) != block and block.stay() is some(stay) { changed.push(stay) }
  }

  changed
}

// The trip with these blocks for its own, if they pass both checks.
pub fn redated(trip: Trip, take blocks: List<Block>) -> Trip? {
  if bookings_changed(trip.blocks, blocks).is_empty() { Trip.of(blocks) } else { none }
}

fn span(first: Int, last: Int) -> Span? {
  if first <= last { Span { first, last } } else { none }
}

pub fn shift(trip: Trip, days: Int) -> Trip? {
  claim (result is none) == any block in trip.blocks {
    block.days.first + days < 0
      or block.days.last + days > season.last_day
      or (block.is_booked and days != 0)
  }

  claim if result is some(moved) {
    moved.blocks.size == trip.blocks.size and every i, block in trip.blocks {
      moved.blocks[i] == Block { ..block, days: block.days.shifted(days) }
    }
  }

  redated(trip, trip.blocks.map(block => Block { ..block, days: block.days.shifted(days) }))
}

// Gives one block new days, and pushes the others out of its way.
fn place(trip: Trip, at: Size, days: Span) -> Trip? {
  require at < trip.blocks.size
  proved require is_near_season(days)
  claim never panics
  claim (result is not none) == can_place(trip.blocks, at, days.first, days.last)
  claim if result is some(placed) {
    is_placed(trip.blocks, placed.blocks, at, days.first, days.last)
  }

  var blocks = trip.blocks
  blocks[at].days = days
  proof moves.trips_are_short(trip.blocks)
  make_room(edit blocks, at)
  proof moves.placing_needs_room(trip.blocks, blocks, at, days.first, days.last)
  proof moves.pushing_spares(trip.blocks, blocks, at, days.first, days.last)
  redated(trip, blocks)
}

// Pushes the blocks on each side of `anchor` outward, each just far enough to clear the one before.
fn make_room(edit blocks: List<Block>, anchor: Size) {
  require anchor < blocks.size
  proved require blocks.size <= 2 * season.last_day
  proved require every block in blocks { is_near_season(block.days) }
  claim never panics
  claim blocks.size == old blocks.size and blocks[anchor] == old blocks[anchor]
  claim is_placed(
    old blocks,
    blocks,
    anchor,
    old blocks[anchor].days.first,
    old blocks[anchor].days.last,
  )
  claim if is_possible(old blocks) { blocks == old blocks }

  for i in anchor + 1..blocks.size {
    invariant every k, block in old blocks {
      if anchor < k < i {
        is_pushed_later(block, blocks[k], blocks[k - 1])
      } else {
        blocks[k] == block
      }
    }

    invariant blocks[i - 1].days.last <= i * 4 * season.last_day

    overlap = blocks[i - 1].days.last + 1 - blocks[i].days.first
    if overlap > 0 { blocks[i].days = blocks[i].days.shifted(overlap) }
  }

  spec halfway = blocks
  for i in reverse 0..anchor {
    invariant every k, block in halfway {
      if i <= k < anchor {
        is_pushed_earlier(block, blocks[k], blocks[k + 1])
      } else {
        blocks[k] == block
      }
    }

    invariant blocks[i].days.first >= (i - anchor - 1) * 4 * season.last_day

    overlap = blocks[i].days.last + 1 - blocks[i + 1].days.first
    if overlap > 0 { blocks[i].days = blocks[i].days.shifted(-overlap) }
  }
}

// As far out as a move can ask for. These limits are what keep the pushing from overflowing.
spec fn is_near_season(days: Span) -> Bool {
  -season.last_day <= days.first and days.last <= 2 * season.last_day
}

// A journey trades days between the stays at its ends. One that it touches follows it, and one that
// it runs into is shortened, down to a single day. A booked stay does neither.
fn move_journey(trip: Trip, at: Size, days: Int) -> Trip? {
  require at < trip.blocks.size and trip.blocks[at].activity == :travel
  claim (result is not none) == can_move(trip, :middle(at), days)
  claim if result is some(after) { is_moved(trip, after, :middle(at), days) }

  (before, journey, after) =
    (trip.blocks[at - 1].days, trip.blocks[at].days, trip.blocks[at + 1].days)
  moved = journey.shifted(days)
  leaves_at_once = before.last + 1 == journey.first or moved.first <= before.last
  starts_at_once = journey.last + 1 == after.first or after.first <= moved.last

  var blocks = trip.blocks
  blocks[at].days = moved
  if leaves_at_once and not trip.blocks[at - 1].is_booked {
    blocks[at - 1].days = try span(before.first, moved.first - 1)
  }

  if starts_at_once and not trip.blocks[at + 1].is_booked {
    blocks[at + 1].days = try span(moved.last + 1, after.last)
  }

  redated(trip, blocks)
}

// The longer trip and the new stay's position there, or else why there's no room for it.
pub type Addition = added(Trip, Size) | pushes_bookings(List<Stay>) | leaves_season

// Adds a stay, with a day's travel to it, and pushes the rest of the trip out of their way.
pub fn add_stay(trip: Trip, city: City, days: Span) -> Addition {
  claim never panics
  claim if result is :added(longer, at) {
    longer.blocks.get(at) == Block { activity: :stay(city), days }
      and longer.blocks.size == (if trip.blocks.is_empty() { 1 } else { trip.blocks.size + 2 })
  }

  // The rest of the trip may be pushed along, but none of it is lost, reordered or shortened.
  claim if result is :added(longer, at) {
    every i, block in trip.blocks {
      longer.blocks.get(position_after_adding(i, at)) is some(now) and is_alike(block, now)
    }
  }

  // And none of it goes further than it has to.
  claim if result is :added(longer, at) { is_added(trip.blocks, longer.blocks, at) }

  claim if result is :added(longer, _) {
    every block in trip.blocks {
      if block.is_booked { longer.blocks.has(block) }
    }
  }

  claim if result is :pushes_bookings(pushed) {
    not pushed.is_empty()
      and every stay in pushed { stay.is_booked and trip.blocks.has(stay.block()) }
  }

  if days.first < 0 or days.last > season.last_day { return :leaves_season }
  proof moves.trips_are_short(trip.blocks)
  (overlapping, position) = with_stay(trip, city, days)
  var blocks = overlapping
  make_room(edit blocks, position)

  // These are the two checks of `redated`, made one at a time to tell which of them fails.
  pushed = bookings_changed(overlapping, blocks)
  if not pushed.is_empty() { return :pushes_bookings(pushed) }
  longer = Trip.of(blocks) else return :leaves_season
  :added(longer, position)
}

// The trip's blocks with a new stay and its travel day among them, and the stay's position. Nothing
// has been pushed yet, so they may overlap.
fn with_stay(trip: Trip, city: City, days: Span) -> (List<Block>, Size) {
  require 0 <= days.first and days.last <= season.last_day

  previous =
    trip.blocks.find_last_where(block => block.activity != :travel and is_before(block.days, days))

  var blocks = trip.blocks, position = 0
  if previous is some(at) {
    position = at + 2
    blocks.insert(at + 1, travel_day(days.first - 1))
  } else if not blocks.is_empty() {
    blocks.insert(0, travel_day(days.last + 1))
  }

  blocks.insert(position, Block { activity: :stay(city), days })
  (blocks, position)
}

// Compares the middles, since the two may overlap.
fn is_before(a: Span, b: Span) -> Bool { a.first + a.last < b.first + b.last }

fn travel_day(day: Int) -> Block {
  Block { activity: :travel, days: Span { first: day, last: day } }
}

// Removes a stay and the journey to it, or the journey from it if it's the first. Nothing moves.
pub fn remove_stay(take trip: Trip, at: Size) -> Trip {
  require at < trip.blocks.size and trip.blocks[at].activity != :travel
  require not trip.blocks[at].is_booked
  claim never panics
  claim every block in (old trip).blocks {
    if block.is_booked { result.blocks.has(block) }
  }

  claim result.blocks
    == if at == 0 {
      (old trip).blocks[min(2, (old trip).blocks.size)..]
    } else {
      (old trip).blocks[..at - 1] + (old trip).blocks[at + 1..]
    }

  var blocks = trip.blocks
  if at == 0 {
    blocks.remove_range(0, min(2, blocks.size))
  } else {
    blocks.remove_range(at - 1, at + 1)
  }

  Trip.of(blocks) else panic("what's left of a trip is a trip")
}

// Marks a stay as booked, or unmarks it.
pub fn set_booked(trip: Trip, at: Size, is_booked: Bool) -> Trip {
  require at < trip.blocks.size and trip.blocks[at].activity != :travel
  claim never panics
  claim result.blocks.size == trip.blocks.size and every i, block in trip.blocks {
    result.blocks[i] == if i == at { Block { ..block, is_booked } } else { block }
  }

  var blocks = trip.blocks
  blocks[at].is_booked = is_booked
  Trip.of(blocks) else panic("no dates have changed")
}
