import time
import zone

test "every day is named as it is in a year with no leap day" {
  new_year = time.Date.of(2027, 1, 1) else panic("that's a date")
  for day in 0..=last_day {
    date = new_year.plus_days(day) else panic("that's a date")
    expect day_of(date.month, date.day) == day
    expect label(day) == zone.format("%-d %b", date.start_of_day())
  }
}

expect label(last_day) == "30 Jun"
expect day_of(2, 29) == day_of(2, 28)
expect [day_of(4, 31), day_of(4, 0), day_of(0, 1), day_of(7, 1)].all(day => day is none)

expect Span { first: 90, last: 90 }.label() == "1 Apr"
expect Span { first: 90, last: 93 }.label() == "1–4 Apr"
expect Span { first: 88, last: 91 }.label() == "30 Mar – 2 Apr"
