test "the usual ways to write 28 March all mean the same day" {
  cell = each(
    "3/28",
    "03-28",
    "28 Mar",
    "28-Mar",
    "MARCH 28",
    "Mar. 28, 2027",
    "2027-03-28",
    "2024/3/28",
    "3/28/2027",
    "3月28日",
    "２０２７年３月２８日",
  )
  expect read_bloom(cell) == Bloom { first: 86 }
}

test "two dates are the first and the last day of full bloom" {
  cell =
    each("3/28-4/2", "3/28..4/2", "28 Mar to 2 Apr", "2027-03-28 – 2027-04-02", "3月28日〜4月2日")
  expect read_bloom(cell) == Bloom { first: 86, last: 91 }
}

test "a range within a month may give the month just once" {
  cell = each(
    "4–8 Apr",
    "4/4-8",
    "4月4日〜8日",
    "4月4〜8日",
    "4-8 Apr.",
    "4–8 Apr 2027",
    "2027年4月4日〜8日",
  )
  expect read_bloom(cell) == Bloom { first: 93, last: 97 }
}

expect read_bloom("4/8-4") fails :backward
expect read_bloom("28–2 Apr") fails :backward
expect read_bloom("4/28-31") fails :not_a_date
expect read_bloom("4–8 Jul") fails :out_of_season
expect read_bloom("4-8") == Bloom { first: 97 }
expect read_bloom("2027-03-28/2027-04-02") == Bloom { first: 86, last: 91 }
expect read_bloom("4/5") == Bloom { first: 94 }
expect read_bloom(" ") fails :blank
expect read_bloom("4/2 to 3/28") fails :backward
expect read_bloom("7/4") fails :out_of_season
expect read_bloom("4 Dec") fails :out_of_season

test "what might be misread is refused" {
  cell = each(
    "87",
    "28/3",
    "4/31",
    "4-1-5",
    "27-Mar-28",
    "4/5?",
    "soon",
    "ma 3",
    "-",
    "4/99999999999999999999",
  )
  expect read_bloom(cell) fails :not_a_date
}

test "a bloom reads back as it was written" (bloom: Bloom) {
  expect read_bloom(write_bloom(bloom)) == bloom
}

test "a cell that doesn't give the first day of a bloom isn't read as one" {
  cell = each("〜4/5", "to 4/5", "3月〜4月", "4日〜8日", "4 to 8", "1-5 Apr 27", "3/28 4/10")
  expect read_bloom(cell) fails :not_a_date
}

// A way to write one date.
type Style = slashed | dotted | dashed | iso | with_year | day_first | month_first | japanese

fn written(day: Day, style: Style) -> Text {
  (month, date) = (Int(season.month_of(day)) + 1, season.date_of(day))
  name = season.month_of(day).title
  match style {
    :slashed => "{month}/{date}"
    :dotted => "{month}.{date}"
    :dashed => "{date}-{name.first_bytes(3)}"
    :iso => "2027-{month.zero_pad(2)}-{date.zero_pad(2)}"
    :with_year => "{month}/{date}/2027"
    :day_first => "{date} {name}"
    :month_first => "{name.first_bytes(3)}. {date}, 2027"
    :japanese => "{month}月{date}日"
  }
}

// A way to say "up to".
table Link | text: Str {
  hyphen   | "-"
  en_dash  | " – "
  tilde    | "~"
  wave     | "〜"
  word     | " to "
  dots     | ".."
}

test "a bloom is read as it's meant, however its dates are written and linked" (
  a: Day,
  b: Day,
  styles: (Style, Style),
  link: Link,
) {
  (first, last) = (min(a, b), max(a, b))
  (from, to) = (written(first, styles.0), written(last, styles.1))
  expect read_bloom(from) == Bloom { first }
  expect read_bloom(from + link.text) == Bloom { first }
  expect read_bloom(from + link.text + to) == Bloom { first, last }
}

test "a range within a month is read as it's meant, or refused if it runs backward" (
  a: Day,
  b: Day,
  link: Link,
) {
  month = season.month_of(a)
  last = Day(month.first_day + b % month.length)
  (number, from, to) = (Int(month) + 1, season.date_of(a), season.date_of(last))
  cells: List<Text> = [
    "{from}{link.text}{to} {month.title}",
    "{number}/{from}{link.text}{to}",
    "{number}月{from}日{link.text}{to}日",
  ]

  for cell in cells {
    if last < a {
      expect read_bloom(cell) fails :backward
    } else {
      expect read_bloom(cell) == Bloom { first: a, last }
    }
  }
}

test "a cell that has a bloom's numbers, but says something else, is refused" (
  a: Day,
  b: Day,
  style: Style,
  link: Link,
) {
  (first, last) = (min(a, b), max(a, b))
  (from, to) = (written(first, style), written(last, style))
  (month, last_month) = (Int(season.month_of(first)) + 1, Int(season.month_of(last)) + 1)
  (date, last_date) = (season.date_of(first), season.date_of(last))
  name = season.month_of(first).title
  cells: List<Text> = [
    // Only its end.
    "{link.text}{to}",
    // Only its months, or only its days.
    "{month}月{link.text}{last_month}月",
    "{month}{link.text}{last_month}月",
    "{date}日{link.text}{last_date}日",
    "{date}{link.text}{last_date}日",
    "{date}〜{last_date}",
    // One month for both ends, and a year that could pass for a day.
    "{date}{link.text}{last_date} {name} 27",
    "{name} {date}{link.text}{last_date}, 27",
    // Two dates with nothing to say that one leads to the other.
    "{from} {to}",
    "{from}, {to}",
  ]

  for cell in cells { expect read_bloom(cell) fails _ }
}
