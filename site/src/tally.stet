// How many of some blooms a stay would miss, for all the dates in its window at once.
import ./question { caught }
import ./season { Span }
import ./windows { Window }

// A stay misses the blooms that are over before its first day, and those that open after its last.
pub type Tally { window: Window, over: List<Int>, open: List<Int>, pub readonly total: Int }

pub fn Tally.new(blooms: [Span], window: Window) -> Tally {
  claim result.is_of(blooms, window)

  (firsts, lasts) = (blooms.map(bloom => bloom.first), blooms.map(bloom => bloom.last))
  Tally {
    window,
    over: counts_before(lasts, window.earliest_first, window.latest_first),
    open: counts_before(firsts, window.earliest_last + 1, window.latest_last + 1),
    total: blooms.size,
  }
}

pub fn Tally.over_before(self, first: Int) -> Int { @over[first - @window.earliest_first] }

pub fn Tally.open_by(self, last: Int) -> Int { @open[last - @window.earliest_last] }

pub fn Tally.caught(self, first: Int, last: Int) -> Int { @open_by(last) - @over_before(first) }

pub spec fn Tally.is_of(self, blooms: [Span], window: Window) -> Bool {
  @window == window
    and @total == blooms.size
    and every first in window.earliest_first..=window.latest_first {
      @over.get(first - window.earliest_first) == some(count_over(blooms, first))
    }
    and every last in window.earliest_last..=window.latest_last {
      @open.get(last - window.earliest_last) == some(count_open(blooms, last))
    }
}

pub spec fn count_over(blooms: [Span], first: Int) -> Int {
  blooms.count(bloom => bloom.last < first)
}

pub spec fn count_open(blooms: [Span], last: Int) -> Int {
  blooms.count(bloom => bloom.first < last + 1)
}

pub proof fn ends_add_up(blooms: [Span], days: Span) {
  claim caught(blooms, days) == count_open(blooms, days.last) - count_over(blooms, days.first)

  if not blooms.is_empty() { ends_add_up(blooms[1..], days) }
}

// For each day from `from` to `to`, how many of these days come before it.
fn counts_before(days: [Int], from: Int, to: Int) -> List<Int> {
  claim result.size == max(to - from + 1, 0)
  claim every at, count in result { count == days.count(day => day < from + at) }

  var counts = List.filled(max(to - from + 1, 0), 0)
  for day in days {
    at = max(day + 1 - from, 0)
    if at < counts.size { counts[at] += 1 }
  }

  for at in 1..counts.size {
    invariant every k, count in counts {
      count == if k < at { days.count(day => day < from + k) } else { first_counted(days, from, k) }
    }

    proof counts_grow(days, from, at)
    counts[at] += counts[at - 1]
  }

  counts
}

spec fn first_counted(days: [Int], from: Int, at: Int) -> Int {
  days.count(day => max(day + 1 - from, 0) == at)
}

proof fn counts_grow(days: [Int], from: Int, at: Size) {
  claim days.count(day => day < from + at)
    == first_counted(days, from, at)
      + if at == 0 { 0 } else { days.count(day => day < from + at - 1) }

  if not days.is_empty() { counts_grow(days[1..], from, at) }
}
