// How many of some blooms a stay would miss, for all the dates in its window at once.
import ./season { Span }
import ./windows { Window }

// A stay misses the blooms that are over before its first day, and those that open after its last.
pub type Tally { window: Window, over: List<Int>, open: List<Int>, pub readonly total: Int }

pub fn Tally.new(blooms: [Span], window: Window) -> Tally {
  (firsts, lasts) = (blooms.map(bloom => bloom.first), blooms.map(bloom => bloom.last))
  Tally {
    window,
    over: counts_before(lasts, window.earliest_first, window.latest_first),
    open: counts_before(firsts, window.earliest_last + 1, window.latest_last + 1),
    total: blooms.size,
  }
}

pub fn Tally.over_before(self, first: Int) -> Int { @over[first - @window.earliest_first] }

pub fn Tally.open_by(self, last: Int) -> Int { @open[last - @window.earliest_last] }

pub fn Tally.caught(self, first: Int, last: Int) -> Int { @open_by(last) - @over_before(first) }

// For each day from `from` to `to`, how many of these days come before it.
fn counts_before(days: [Int], from: Int, to: Int) -> List<Int> {
  var counts = List.filled(max(to - from + 1, 0), 0)
  for day in days {
    at = max(day + 1 - from, 0)
    if at < counts.size { counts[at] += 1 }
  }

  for at in 1..counts.size { counts[at] += counts[at - 1] }
  counts
}
