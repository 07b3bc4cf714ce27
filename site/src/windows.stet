// The search for the best dates gives each stay a window of dates that it might have. This narrows
// the windows, without losing any dates that would complete enough springs.
import ./question { Question, Stop, caught, complete, completes, is_allowed, length }
import ./season { Span }
import ./tally { Tally }

// Where a stay may begin and end, and the fewest days that it may have.
pub data Window {
  earliest_first: Int,
  latest_first: Int,
  earliest_last: Int,
  latest_last: Int,
  least: Int,
}

pub const whole_season = Window {
  earliest_first: 0,
  latest_first: season.last_day,
  earliest_last: 0,
  latest_last: season.last_day,
  least: 1,
}

pub fn Window.just(days: Span) -> Window {
  Window {
    earliest_first: days.first,
    latest_first: days.first,
    earliest_last: days.last,
    latest_last: days.last,
    least: days.length(),
  }
}

pub spec fn Window.has(self, days: Span) -> Bool {
  @earliest_first <= days.first <= @latest_first
    and @earliest_last <= days.last <= @latest_last
    and @least <= length(days)
}

pub spec fn are_within(windows: [Window], dates: [Span]) -> Bool {
  dates.size == windows.size and every i, window in windows { window.has(dates[i]) }
}

fn Window.is_empty(self) -> Bool {
  @earliest_first > @latest_first or @earliest_last > @latest_last
}

pub fn Window.may_catch(self, bloom: Span) -> Bool {
  @earliest_first <= bloom.last and bloom.first <= @latest_last
}

// How many days earlier than it might begin, or later than it might end, a stay has to reach to
// catch a bloom.
pub fn Window.reach_back(self, bloom: Span) -> Int { max(@latest_first - bloom.last, 0) }
pub fn Window.reach_on(self, bloom: Span) -> Int { max(bloom.first - @earliest_last, 0) }

// What's left of the budget when each stay has its fewest days.
pub fn spare_days(question: Question, windows: [Window]) -> Int {
  claim result == question.budget - least_days(windows)

  question.budget - windows.sum(window => window.least)
}

pub spec fn least_days(windows: [Window]) -> Int { windows.sum(window => window.least) }

// It's none if no dates in these windows could complete `target` springs.
pub fn narrowed(question: Question, windows: [Window], target: Int) -> List<Window>? {
  claim every dates: List<Span> {
    if is_allowed(question, dates)
        and are_within(windows, dates)
        and complete(question, dates) >= target {
      result is some(narrow) and are_within(narrow, dates)
    }
  }

  ordered = leaving_room(question, windows)
  if ordered.any(window => window.is_empty()) { return none }
  narrow = try catching_enough(question, ordered, target)

  if spare_days(question, narrow) < 0 { none } else { narrow }
}

// A stay may miss only as many of the hopeful springs as the target leaves over.
fn catching_enough(question: Question, windows: [Window], target: Int) -> List<Window>? {
  claim every dates: List<Span> {
    if is_allowed(question, dates)
        and are_within(windows, dates)
        and complete(question, dates) >= target {
      result is some(narrow) and are_within(narrow, dates)
    }
  }

  (spare, hopeful) = (spare_days(question, windows), hopeful_springs(question, windows))
  var narrow = List<Window>()
  for i in 0..question.route.size {
    invariant narrow.size == i
    invariant every dates: List<Span> {
      if is_allowed(question, dates)
          and are_within(windows, dates)
          and complete(question, dates) >= target {
        every k in 0..i { narrow[k].has(dates[k]) }
      }
    }

    needed = blooms_needed(question, windows, hopeful, i)
    prove every dates: List<Span> {
      if is_allowed(question, dates) and are_within(windows, dates) {
        length(dates[i]) <= windows[i].least + spare
      }
    }

    narrow.push(try windows[i].catching(needed, hopeful.size - target, windows[i].least + spare))
  }

  narrow
}

// Each stay has to leave room for the journeys and the stays on both sides of it.
fn leaving_room(question: Question, windows: [Window]) -> List<Window> {
  claim every dates: List<Span> {
    if is_allowed(question, dates) and are_within(windows, dates) { are_within(result, dates) }
  }

  var ordered: List<Window> = windows, next_free = 0
  for i, stop in question.route {
    invariant every dates: List<Span> {
      if is_allowed(question, dates) and are_within(windows, dates) {
        are_within(ordered, dates) and (i == dates.size or next_free <= dates[i].first)
      }
    }

    edit window = ordered[i]
    window.earliest_first = max(window.earliest_first, next_free)
    window.earliest_last = max(window.earliest_last, window.earliest_first + window.least - 1)
    next_free = window.earliest_last + stop.journey + 1
  }

  var next_taken = season.last_day + 1
  for i, stop in reverse question.route {
    invariant every dates: List<Span> {
      if is_allowed(question, dates) and are_within(windows, dates) {
        are_within(ordered, dates)
          and (dates.get(i)?.first else (season.last_day + 1)) <= next_taken
      }
    }

    edit window = ordered[i]
    window.latest_last = min(window.latest_last, next_taken - stop.journey - 1)
    window.latest_first = min(window.latest_first, window.latest_last - window.least + 1)
    window.least = max(window.least, window.earliest_last - window.latest_first + 1)
    next_taken = window.latest_first
  }

  ordered
}

// The positions of the springs that dates in these windows might complete.
pub fn hopeful_springs(question: Question, windows: [Window]) -> List<Size> {
  claim is_hopeful(question, windows, result)

  var hopeful = List<Size>()
  for spring in 0..question.spring_count {
    invariant every dates: List<Span> {
      if are_within(windows, dates) {
        hopeful.count(it => completes(question, dates, it))
          == range_list(0, spring).count(it => completes(question, dates, it))
      }
    }

    if may_complete(question, windows, spring) { hopeful.push(spring) }
  }

  hopeful
}

// These springs include all that any dates in the windows complete.
pub spec fn is_hopeful(question: Question, windows: [Window], springs: [Size]) -> Bool {
  every dates: List<Span> {
    if are_within(windows, dates) {
      springs.count(it => completes(question, dates, it)) == complete(question, dates)
    }
  }
}

fn may_complete(question: Question, windows: [Window], spring: Size) -> Bool {
  claim every dates: List<Span> {
    if are_within(windows, dates) and completes(question, dates, spring) { result }
  }

  for i, stop in question.route {
    bloom = stop.blooms[spring]
    if not windows[i].may_catch(bloom) and not twin_may_catch(stop, windows, bloom) { return false }
  }

  true
}

pub fn twin_may_catch(stop: Stop, windows: [Window], bloom: Span) -> Bool {
  claim every dates: List<Span> {
    if are_within(windows, dates) and not result {
      every twin in stop.twins { not question.meets(bloom, dates, twin) }
    }
  }

  stop.twins.any(twin => windows[twin].may_catch(bloom))
}

// The blooms of the hopeful springs that only this stay could catch.
fn blooms_needed(question: Question, windows: [Window], hopeful: [Size], i: Size) -> List<Span> {
  // Each that it misses is a spring that isn't complete.
  claim every dates: List<Span> {
    if are_within(windows, dates) and i < dates.size {
      result.size - caught(result, dates[i])
        <= hopeful.size - hopeful.count(it => completes(question, dates, it))
    }
  }

  stop = question.route[i]
  var needed = List<Span>()
  for done, spring in hopeful {
    invariant every dates: List<Span> {
      if are_within(windows, dates) and i < dates.size {
        needed.size - caught(needed, dates[i])
          <= done - hopeful[..done].count(it => completes(question, dates, it))
      }
    }

    bloom = stop.blooms[spring]
    if not twin_may_catch(stop, windows, bloom) { needed.push(bloom) }
  }

  needed
}

// The smallest window round the dates in this one that miss no more than `slack` of these blooms,
// and take no more than `most` days.
fn Window.catching(self, blooms: [Span], slack: Int, most: Int) -> Window? {
  claim every days: Span {
    if @will_do(days, blooms, slack, most) { result is some(narrow) and narrow.has(days) }
  }

  tally = Tally(blooms, self)

  var found = Window {
    earliest_first: @latest_first + 1,
    latest_first: @earliest_first - 1,
    earliest_last: @latest_last,
    latest_last: @earliest_last,
    least: most,
  }

  for first in @earliest_first..@latest_first + 1 {
    invariant every days: Span {
      if @will_do(days, blooms, slack, most) and days.first < first { found.has(days) }
    }

    // A later last day never misses more, so the ones that will do are a run.
    latest = min(@latest_last, first + most - 1)
    var last = max(@earliest_last, first + @least - 1)
    while last <= latest and tally.total - tally.caught(first, last) > slack {
      invariant every days: Span {
        if @will_do(days, blooms, slack, most) and days.first == first { last <= days.last }
      }

      last += 1
    }

    if last > latest { continue }

    found.earliest_first = min(found.earliest_first, first)
    found.latest_first = first
    found.earliest_last = min(found.earliest_last, last)
    found.latest_last = max(found.latest_last, latest)
    found.least = min(found.least, last - first + 1)
  }

  if found.is_empty() { none } else { found }
}

spec fn Window.will_do(self, days: Span, blooms: [Span], slack: Int, most: Int) -> Bool {
  @has(days) and length(days) <= most and blooms.size - caught(blooms, days) <= slack
}
