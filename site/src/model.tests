// A slow, plain version of the rules, for tests to compare with. It goes a day at a time, works
// from the table's own rows, and calls none of the code that it checks.
import ./changes { Grip }
import ./forecast { Forecast, Row }
import ./score { Score }
import ./season { Span }
import ./trip { Block, City }

fn is_in_bloom(forecast: Forecast, row: Row, city: City, day: Int) -> Bool {
  bloom = row.blooms[city]
  match bloom.last {
    some(last) => bloom.first <= day <= last
    none => 0 <= day - bloom.first < forecast.bloom_days
  }
}

// The cities that she sees in full bloom, living through one spring.
pub fn cities_seen(blocks: [Block], forecast: Forecast, row: Row) -> Set<City> {
  var seen = Set<City>()
  for block in blocks {
    :stay(city) = block.activity else continue
    for day in block.days.first..=block.days.last {
      if is_in_bloom(forecast, row, city, day) { seen.add(city) }
    }
  }

  seen
}

pub fn springs_seen(blocks: [Block], forecast: Forecast, city: City) -> Int {
  forecast.rows.count(row => cities_seen(blocks, forecast, row).has(city))
}

pub fn score_of(blocks: [Block], forecast: Forecast) -> Score {
  var route = Set<City>(), complete = 0, sightings = 0
  for block in blocks {
    if block.activity is :stay(city) { route.add(city) }
  }

  for row in forecast.rows {
    seen = cities_seen(blocks, forecast, row)
    sightings += seen.size
    if seen.size == route.size and seen.size > 0 { complete += 1 }
  }

  Score { complete, sightings }
}

// The position of the stay that has her in this city on this day, if she's there.
pub fn stay_on(blocks: [Block], city: City, day: Int) -> Size? {
  for at, block in blocks {
    for there in block.days.first..=block.days.last {
      if there == day and block.activity == :stay(city) { return at }
    }
  }

  none
}

// Moves a grip by one day, later if `by` is 1 and earlier if it's -1, if that can be done.
pub fn nudge(blocks: [Block], grip: Grip, by: Int) -> List<Block>? {
  if not bookings_nudged(blocks, grip, by).is_empty() { return none }
  (firsts, lasts) = nudged_dates(blocks, grip, by)
  var nudged = List<Block>()
  for i, block in blocks {
    if not (0 <= firsts[i] <= lasts[i] <= 180) { return none }
    nudged.push(Block { ..block, days: Span { first: firsts[i], last: lasts[i] } })
  }

  nudged
}

// The booked stays that such a move would change.
pub fn bookings_nudged(blocks: [Block], grip: Grip, by: Int) -> List<Block> {
  (firsts, lasts) = nudged_dates(blocks, grip, by)
  var changed = List<Block>()
  for i, block in blocks {
    if block.is_booked and (firsts[i], lasts[i]) != (block.days.first, block.days.last) {
      changed.push(block)
    }
  }

  changed
}

fn nudged_dates(blocks: [Block], grip: Grip, by: Int) -> (List<Int>, List<Int>) {
  var firsts = blocks.map(block => block.days.first), lasts = blocks.map(block => block.days.last)
  if grip is :middle(at) and blocks[at].activity == :travel {
    // A booked stay doesn't follow a journey that's leaving it.
    if lasts[at - 1] + 1 == firsts[at] and not (blocks[at - 1].is_booked and by > 0) {
      lasts[at - 1] += by
    }

    if lasts[at] + 1 == firsts[at + 1] and not (blocks[at + 1].is_booked and by < 0) {
      firsts[at + 1] += by
    }
  }

  for i in 0..blocks.size {
    if grip == :whole or grip == :middle(i) or grip == :start(i) { firsts[i] += by }
    if grip == :whole or grip == :middle(i) or grip == :end(i) { lasts[i] += by }
  }

  // Wherever two share a day, the one in front gives way, until none do.
  for _ in blocks {
    for i in 1..blocks.size {
      if lasts[i - 1] < firsts[i] { continue }
      in_front = if by > 0 { i } else { i - 1 }
      firsts[in_front] += by
      lasts[in_front] += by
    }
  }

  (firsts, lasts)
}

// Nudges a grip a day at a time, until it has gone `days` or is stuck.
pub fn dragged(blocks: [Block], grip: Grip, days: Int) -> List<Block> {
  var now: List<Block> = blocks
  for _ in 0..days.abs() {
    now = nudge(now, grip, if days < 0 { -1 } else { 1 }) else break
  }

  now
}

// She observes on each free day wherever her journeys so far have taken her, unless that stay is
// booked. This returns the new trip, and how many days it added.
pub fn with_free_days_used(blocks: [Block]) -> (List<Block>, Int) {
  var now: List<Block> = blocks, added = 0
  if blocks.is_empty() { return (now, added) }
  for day in blocks[0].days.first..=blocks[blocks.size - 1].days.last {
    if blocks.any(block => block.days.first <= day <= block.days.last) { continue }
    journeys = blocks.count(block => block.activity == :travel and block.days.last < day)
    edit stay = now[2 * journeys]
    if stay.is_booked { continue }
    stay.days = Span { first: min(stay.days.first, day), last: max(stay.days.last, day) }
    added += 1
  }

  (now, added)
}

// The greater of two ranks is the better trip.
pub fn rank_of(blocks: [Block], forecast: Forecast) -> (Int, Int, Int) {
  score = score_of(blocks, forecast)
  days = blocks.filter(block => block.activity != :travel).sum(block => block.days.length())
  (score.complete, score.sightings, -days)
}

// Tries all the dates for these stays that lie `within` some days and keep to the budget.
pub fn best_rank(
  blocks: [Block],
  forecast: Forecast,
  budget: Int,
  within: Span,
) -> (Int, Int, Int) {
  best_rank_after([], blocks, forecast, budget, within.first, within.last)
    else panic("the budget is enough")
}

fn best_rank_after(
  done: [Block],
  rest: [Block],
  forecast: Forecast,
  budget: Int,
  from: Int,
  to: Int,
) -> (Int, Int, Int)? {
  next = rest.first() else return rank_of(done, forecast)
  if next.activity == :travel {
    return best_rank_after(done, rest[1..], forecast, budget, from + next.days.length(), to)
  }

  var ranks = List<(Int, Int, Int)>()
  for first in from..=to {
    for last in first..=min(to, first + budget - 1) {
      moved = Block { ..next, days: Span { first, last } }
      if next.is_booked and moved != next { continue }
      left = budget - moved.days.length()
      ranks.push(
        best_rank_after(done + [moved], rest[1..], forecast, left, last + 1, to) else continue
      )
    }
  }

  ranks.max()
}
