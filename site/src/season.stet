// The days of the blossom season. The calendar has no year, so that springs from different years
// can lie on top of each other.

// Days count from 1 January, and the season ends on 30 June.
pub const last_day = 180

pub type Day = Int where 0 <= it <= last_day

pub table Month | title: Str | first_day: Day | length: Int {
  january       | "January"  | 0              | 31
  february      | "February" | 31             | 28
  march         | "March"    | 59             | 31
  april         | "April"    | 90             | 30
  may           | "May"      | 120            | 31
  june          | "June"     | 151            | 30
}

// A run of days that includes both of its ends. It may reach outside the season.
pub data Span { first: Int, last: Int } where first <= last

pub fn Span.length(self) -> Int { @last - @first + 1 }

pub fn Span.has(self, day: Int) -> Bool { @first <= day <= @last }

pub fn Span.overlaps(self, other: Span) -> Bool { @first <= other.last and other.first <= @last }

pub fn Span.shifted(self, days: Int) -> Span { Span { first: @first + days, last: @last + days } }

// Months count from 1. The calendar has no leap day, so 29 February is taken as the 28th.
pub fn day_of(month_number: Int, date: Int) -> Day? {
  if not (1 <= month_number <= Month.all.size) { return none }
  month = Month.all[month_number - 1]
  if month == :february and date == 29 { return day_of_leap_day }
  if not (1 <= date <= month.length) { return none }
  Day.of(month.first_day + date - 1)
}

const day_of_leap_day = 58

pub fn month_of(day: Int) -> Month {
  Month.all.last_where(month => month.first_day <= day) else panic("the day is before the season")
}

// The day's number within its month.
pub fn date_of(day: Int) -> Int { day - month_of(day).first_day + 1 }

pub fn label(day: Int) -> Text { "{date_of(day)} {month_of(day).title.first_bytes(3)}" }

pub fn Span.label(self) -> Text {
  if @first == @last { return label(@first) }
  if month_of(@first) == month_of(@last) { return "{date_of(@first)}–{label(@last)}" }
  "{label(@first)} – {label(@last)}"
}
