// Given some blooms for each stay, this finds the most that dates in some windows could catch, and
// the fewest days that would take. These add up stay by stay, so a table for each stay is enough.
import ./proposals { max_budget }
import ./question { Question, caught, days_in, is_allowed, length }
import ./season { Span }
import ./tally { Tally, count_open, count_over, ends_add_up }
import ./windows { Window, are_within, least_days, spare_days }

// A merit counts blooms that are caught and days that are left over. A bloom outweighs any budget.
pub const per_bloom = max_budget + 1

// So low that it stays below zero, whatever the other stays add to it.
const hopeless = -100_000_000

pub fn merit(blooms: Int, days_left: Int) -> Int { per_bloom * blooms + days_left }

// For each day from `first_day` on, and each number of spare days, the best merit from there on.
data Table { first_day: Int, rows: List<List<Int>> }

fn Table.at(self, day: Int, spare: Int) -> Int {
  claim result == @value(day, spare)

  row = max(day - @first_day, 0)
  if row < @rows.size and spare >= 0 { @rows[row][spare] } else { hopeless }
}

spec fn Table.value(self, day: Int, spare: Int) -> Int {
  @rows.get(max(day - @first_day, 0))?.get(spare) else hopeless
}

// How many of their blooms the stays from this position on catch.
pub spec fn caught_from(blooms: [List<Span>], dates: [Span], i: Size) -> Int {
  claim result >= 0
  decreases dates.size - i

  if i >= blooms.size or i >= dates.size { return 0 }
  caught(blooms[i], dates[i]) + caught_from(blooms, dates, i + 1)
}

pub type Outlook { tallies: List<Tally>, tables: List<Table>, pub readonly merit: Int }

// The merit is below zero if there are no dates in the windows at all.
pub fn Outlook.new(question: Question, windows: [Window], blooms: [List<Span>]) -> Outlook {
  claim every dates: List<Span> {
    if is_allowed(question, dates) and are_within(windows, dates) {
      result.merit >= per_bloom * caught_from(blooms, dates, 0) + question.budget - days_in(dates)
    }
  }

  spare = spare_days(question, windows)
  tallies = List.filled_by(windows.size, i => Tally(blooms[i], windows[i]))
  trip_over = Table {
    first_day: season.last_day + 1,
    rows: [List.filled_by(spare + 1, left => left)],
  }

  var tables = List.filled(windows.size + 1, trip_over)
  for i in reverse 0..windows.size {
    invariant tables.size == windows.size + 1 and tables[windows.size] == trip_over
    invariant every k in i..windows.size {
      tables[k].allows_for(windows[k], blooms[k], question.route[k].journey, tables[k + 1], spare)
    }

    tables[i] =
      table_for(windows[i], blooms[i], tallies[i], question.route[i].journey, tables[i + 1], spare)
  }

  prove every dates: List<Span> {
    if is_allowed(question, dates) and are_within(windows, dates) {
      tables[0].value(0, spare)
        >= per_bloom * caught_from(blooms, dates, 0) + question.budget - days_in(dates)
    }
  } by {
    tables_add_up(question, windows, blooms, tables, spare, dates, 0, 0, spare)
  }

  merit = tables[0].at(0, spare)
  Outlook { tallies, tables, merit }
}

// The table is at least what any dates in the window catch, plus what the next table then offers.
spec fn Table.allows_for(
  self,
  window: Window,
  blooms: [Span],
  journey: Int,
  onward: Table,
  spare: Int,
) -> Bool {
  every days: Span {
    if window.has(days) {
      every day in 0..=days.first {
        every left in length(days) - window.least..=spare {
          @value(day, left)
            >= per_bloom * caught(blooms, days)
              + onward.value(days.last + journey + 1, left - length(days) + window.least)
        }
      }
    }
  }
}

proof fn tables_add_up(
  question: Question,
  windows: [Window],
  blooms: [List<Span>],
  tables: [Table],
  spare: Int,
  dates: [Span],
  i: Size,
  day: Int,
  left: Int,
) {
  require is_allowed(question, dates) and are_within(windows, dates)
  require i <= windows.size and windows.size <= blooms.size and tables.size == windows.size + 1
  require every k in 0..windows.size {
    tables[k].allows_for(windows[k], blooms[k], question.route[k].journey, tables[k + 1], spare)
  }

  require tables[windows.size].first_day == season.last_day + 1
  require every days in 0..=spare { tables[windows.size].value(0, days) == days }
  require 0 <= day <= (dates.get(i)?.first else (season.last_day + 1))
  require days_in(dates[i..]) - least_days(windows[i..]) <= left <= spare
  claim tables[i].value(day, left)
    >= per_bloom * caught_from(blooms, dates, i)
      + left
      - days_in(dates[i..])
      + least_days(windows[i..])
  decreases windows.size - i

  if i < windows.size {
    tables_add_up(
      question,
      windows,
      blooms,
      tables,
      spare,
      dates,
      i + 1,
      dates[i].last + question.route[i].journey + 1,
      left - length(dates[i]) + windows[i].least,
    )
  }
}

fn table_for(
  window: Window,
  blooms: [Span],
  tally: Tally,
  journey: Int,
  onward: Table,
  spare: Int,
) -> Table {
  proved require tally.is_of(blooms, window)
  claim result.allows_for(window, blooms, journey, onward, spare)

  prove every days: Span {
    caught(blooms, days) == count_open(blooms, days.last) - count_over(blooms, days.first)
  } by {
    ends_add_up(blooms, days)
  }

  // She's in the city on the row's day, and either leaves then or spends a spare day on the next.
  var leaving = Table.blank(window.earliest_last, window.latest_last)
  for last in reverse window.earliest_last..window.latest_last + 1 {
    invariant leaving.first_day == window.earliest_last
      and leaving.rows.size == max(window.latest_last + 1 - window.earliest_last, 0)
    invariant every day in last..=window.latest_last {
      every end in day..=window.latest_last {
        every left in end - day..=spare {
          leaving.value(day, left)
            >= per_bloom * count_open(blooms, end)
              + onward.value(end + journey + 1, left - end + day)
        }
      }
    }

    open = per_bloom * tally.open_by(last)
    leaving.rows[last - window.earliest_last] = List.filled_by(
      spare + 1,
      left => max(open + onward.at(last + journey + 1, left), leaving.at(last + 1, left - 1)),
    )
  }

  // She could be in the city by the row's day, and either begins her stay then or waits.
  var arriving = Table.blank(window.earliest_first, window.latest_first)
  for first in reverse window.earliest_first..window.latest_first + 1 {
    invariant arriving.first_day == window.earliest_first
      and arriving.rows.size == max(window.latest_first + 1 - window.earliest_first, 0)
    invariant every day in first..=window.latest_first {
      every start in day..=window.latest_first {
        every left in 0..=spare {
          owed = max(window.earliest_last - (start + window.least - 1), 0)
          arriving.value(day, left)
            >= leaving.value(start + window.least - 1 + owed, left - owed)
              - per_bloom * count_over(blooms, start)
        }
      }
    }

    over = per_bloom * tally.over_before(first)
    paid_until = first + window.least - 1
    unpaid = max(window.earliest_last - paid_until, 0)
    arriving.rows[first - window.earliest_first] = List.filled_by(
      spare + 1,
      left => max(
        leaving.at(paid_until + unpaid, left - unpaid) - over,
        arriving.at(first + 1, left),
      ),
    )
  }

  arriving
}

fn Table.blank(first_day: Int, last_day: Int) -> Table {
  Table { first_day, rows: List.filled(max(last_day + 1 - first_day, 0), []) }
}

// Dates that have the outlook's merit. Where there's a choice, a stay keeps near its `usual` dates.
pub fn Outlook.dates(self, question: Question, windows: [Window], usual: [Span]) -> List<Span> {
  require @merit >= 0

  var dates = List<Span>(), next_free = 0, spare = spare_days(question, windows)
  for i, window in windows {
    (tally, journey) = (@tallies[i], question.route[i].journey)
    wanted = @tables[i].at(next_free, spare)
    var chosen: Span? = none, distance = 2 * max_budget
    for first in max(window.earliest_first, next_free)..=window.latest_first {
      if @tables[i].at(first, spare) < wanted { break }
      paid_until = first + window.least - 1
      for last in max(window.earliest_last, paid_until)..=min(
        window.latest_last,
        paid_until + spare,
      ) {
        onward = @tables[i + 1].at(last + journey + 1, spare - (last - paid_until))
        moved = (first - usual[i].first).abs() + (last - usual[i].last).abs()
        if per_bloom * tally.caught(first, last) + onward == wanted and moved < distance {
          (chosen, distance) = (Span { first, last }, moved)
        }
      }
    }

    days = chosen else panic("some dates gave the table its merit")
    next_free = days.last + journey + 1
    spare -= days.length() - window.least
    dates.push(days)
  }

  dates
}
