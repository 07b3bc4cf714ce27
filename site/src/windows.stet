// The search for the best dates gives each stay a window of dates that it might have. This narrows
// the windows, without losing any dates that would complete enough springs.
import ./question { Question, Stop }
import ./season { Span }
import ./tally { Tally }

// Where a stay may begin and end, and the fewest days that it may have.
pub data Window {
  earliest_first: Int,
  latest_first: Int,
  earliest_last: Int,
  latest_last: Int,
  least: Int,
}

pub const whole_season = Window {
  earliest_first: 0,
  latest_first: season.last_day,
  earliest_last: 0,
  latest_last: season.last_day,
  least: 1,
}

pub fn Window.just(days: Span) -> Window {
  Window {
    earliest_first: days.first,
    latest_first: days.first,
    earliest_last: days.last,
    latest_last: days.last,
    least: days.length(),
  }
}

fn Window.is_empty(self) -> Bool {
  @earliest_first > @latest_first or @earliest_last > @latest_last
}

pub fn Window.may_catch(self, bloom: Span) -> Bool {
  @earliest_first <= bloom.last and bloom.first <= @latest_last
}

// How many days earlier than it might begin, or later than it might end, a stay has to reach to
// catch a bloom.
pub fn Window.reach_back(self, bloom: Span) -> Int { max(@latest_first - bloom.last, 0) }
pub fn Window.reach_on(self, bloom: Span) -> Int { max(bloom.first - @earliest_last, 0) }

// What's left of the budget when each stay has its fewest days.
pub fn spare_days(question: Question, windows: [Window]) -> Int {
  question.budget - windows.sum(window => window.least)
}

// It's none if no dates in these windows could complete `target` springs.
pub fn narrowed(question: Question, windows: [Window], target: Int) -> List<Window>? {
  ordered = leaving_room(question.route, windows)
  spare = spare_days(question, ordered)
  if spare < 0 or ordered.any(window => window.is_empty()) { return none }

  hopeful = hopeful_springs(question, ordered)
  if hopeful.size < target { return none }
  var narrow = List<Window>()
  for i, stop in question.route {
    // A stay may miss only as many of the hopeful springs as the target leaves over.
    needed = blooms_needed(stop, ordered, hopeful)
    narrow.push(try ordered[i].catching(needed, hopeful.size - target, ordered[i].least + spare))
  }

  if spare_days(question, narrow) < 0 { none } else { narrow }
}

// Each stay has to leave room for the journeys and the stays on both sides of it.
fn leaving_room(route: [Stop], windows: [Window]) -> List<Window> {
  var ordered: List<Window> = windows, next_free = 0
  for i, stop in route {
    edit window = ordered[i]
    window.earliest_first = max(window.earliest_first, next_free)
    window.earliest_last = max(window.earliest_last, window.earliest_first + window.least - 1)
    next_free = window.earliest_last + stop.journey + 1
  }

  var next_taken = season.last_day + 1
  for i, stop in reverse route {
    edit window = ordered[i]
    window.latest_last = min(window.latest_last, next_taken - stop.journey - 1)
    window.latest_first = min(window.latest_first, window.latest_last - window.least + 1)
    window.least = max(window.least, window.earliest_last - window.latest_first + 1)
    next_taken = window.latest_first
  }

  ordered
}

// The positions of the springs that dates in these windows might complete.
pub fn hopeful_springs(question: Question, windows: [Window]) -> List<Size> {
  var hopeful = List<Size>()
  for spring in 0..question.spring_count {
    if may_complete(question.route, windows, spring) { hopeful.push(spring) }
  }

  hopeful
}

fn may_complete(route: [Stop], windows: [Window], spring: Size) -> Bool {
  for i, stop in route {
    bloom = stop.blooms[spring]
    if not windows[i].may_catch(bloom) and not twin_may_catch(stop, windows, bloom) { return false }
  }

  true
}

pub fn twin_may_catch(stop: Stop, windows: [Window], bloom: Span) -> Bool {
  stop.twins.any(twin => windows[twin].may_catch(bloom))
}

// The blooms of the hopeful springs that only this stay could catch.
fn blooms_needed(stop: Stop, windows: [Window], hopeful: [Size]) -> List<Span> {
  hopeful
    .map(spring => stop.blooms[spring])
    .filter(bloom => not twin_may_catch(stop, windows, bloom))
}

// The smallest window round the dates in this one that miss no more than `slack` of these blooms,
// and take no more than `most` days.
fn Window.catching(self, blooms: [Span], slack: Int, most: Int) -> Window? {
  tally = Tally(blooms, self)
  var found = Window {
    earliest_first: @latest_first + 1,
    latest_first: @earliest_first - 1,
    earliest_last: @latest_last,
    latest_last: @earliest_last,
    least: most,
  }

  for first in @earliest_first..@latest_first + 1 {
    // A later last day never misses more, so the ones that will do are a run.
    latest = min(@latest_last, first + most - 1)
    var last = max(@earliest_last, first + @least - 1)
    while last <= latest and tally.total - tally.caught(first, last) > slack { last += 1 }
    if last > latest { continue }

    found.earliest_first = min(found.earliest_first, first)
    found.latest_first = first
    found.earliest_last = min(found.earliest_last, last)
    found.latest_last = max(found.latest_last, latest)
    found.least = min(found.least, last - first + 1)
  }

  if found.is_empty() { none } else { found }
}
