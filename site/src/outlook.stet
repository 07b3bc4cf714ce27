// Given some blooms for each stay, this finds the most that dates in some windows could catch, and
// the fewest days that would take. These add up stay by stay, so a table for each stay is enough.
import ./proposals { max_budget }
import ./question { Question }
import ./season { Span }
import ./tally { Tally }
import ./windows { Window, spare_days }

// A merit counts blooms that are caught and days that are left over. A bloom outweighs any budget.
const per_bloom = max_budget + 1

// So low that it stays below zero, whatever the other stays add to it.
const hopeless = -100_000_000

pub fn merit(caught: Int, days_left: Int) -> Int { per_bloom * caught + days_left }

// For each day from `first_day` on, and each number of spare days, the best merit from there on.
data Table { first_day: Int, rows: List<List<Int>> }

fn Table.at(self, day: Int, spare: Int) -> Int {
  row = max(day - @first_day, 0)
  if row < @rows.size and spare >= 0 { @rows[row][spare] } else { hopeless }
}

pub type Outlook { tallies: List<Tally>, tables: List<Table>, pub readonly merit: Int }

// The merit is below zero if there are no dates in the windows at all.
pub fn Outlook.new(question: Question, windows: [Window], blooms: [List<Span>]) -> Outlook {
  spare = spare_days(question, windows)
  tallies = List.filled_by(windows.size, i => Tally(blooms[i], windows[i]))
  trip_over = Table {
    first_day: season.last_day + 1,
    rows: [List.filled_by(spare + 1, left => left)],
  }

  var tables = List.filled(windows.size + 1, trip_over)
  for i in reverse 0..windows.size {
    leaving = leaving_table(windows[i], tallies[i], question.route[i].journey, tables[i + 1], spare)
    tables[i] = arriving_table(windows[i], tallies[i], leaving, spare)
  }

  merit = tables[0].at(0, spare)
  Outlook { tallies, tables, merit }
}

// She's in the city on the row's day, and either leaves then or spends a spare day on the next.
fn leaving_table(window: Window, tally: Tally, journey: Int, onward: Table, spare: Int) -> Table {
  var table = Table {
    first_day: window.earliest_last,
    rows: List.filled(window.latest_last + 1 - window.earliest_last, []),
  }

  for last in reverse window.earliest_last..window.latest_last + 1 {
    opened = per_bloom * tally.open_by(last)
    table.rows[last - window.earliest_last] = List.filled_by(
      spare + 1,
      left => max(opened + onward.at(last + journey + 1, left), table.at(last + 1, left - 1)),
    )
  }

  table
}

// She could be in the city by the row's day, and either begins her stay then or waits.
fn arriving_table(window: Window, tally: Tally, leaving: Table, spare: Int) -> Table {
  var table = Table {
    first_day: window.earliest_first,
    rows: List.filled(window.latest_first + 1 - window.earliest_first, []),
  }

  for first in reverse window.earliest_first..window.latest_first + 1 {
    over = per_bloom * tally.over_before(first)
    paid_until = first + window.least - 1
    last = max(paid_until, window.earliest_last)
    table.rows[first - window.earliest_first] = List.filled_by(
      spare + 1,
      left => max(leaving.at(last, left - (last - paid_until)) - over, table.at(first + 1, left)),
    )
  }

  table
}

// Dates that have the outlook's merit. Where there's a choice, a stay keeps near its `usual` dates.
pub fn Outlook.dates(self, question: Question, windows: [Window], usual: [Span]) -> List<Span> {
  require @merit >= 0

  var dates = List<Span>(), next_free = 0, spare = spare_days(question, windows)
  for i, window in windows {
    (tally, journey) = (@tallies[i], question.route[i].journey)
    wanted = @tables[i].at(next_free, spare)
    var chosen: Span? = none, distance = 2 * max_budget
    for first in max(window.earliest_first, next_free)..=window.latest_first {
      if @tables[i].at(first, spare) < wanted { break }
      paid_until = first + window.least - 1
      for last in max(window.earliest_last, paid_until)..=min(
        window.latest_last,
        paid_until + spare,
      ) {
        onward = @tables[i + 1].at(last + journey + 1, spare - (last - paid_until))
        moved = (first - usual[i].first).abs() + (last - usual[i].last).abs()
        if per_bloom * tally.caught(first, last) + onward == wanted and moved < distance {
          (chosen, distance) = (Span { first, last }, moved)
        }
      }
    }

    days = chosen else panic("some dates gave the table its merit")
    next_free = days.last + journey + 1
    spare -= days.length() - window.least
    dates.push(days)
  }

  dates
}
