import sim
import time
import zone
import ./helpers { Scene }

fn two_springs(first_name: Str, second_name: Str) -> Forecast {
  Forecast {
    cities: ["Kyoto", "Sendai"],
    rows: [
      Row { name: first_name, blooms: [Bloom { first: 86 }, Bloom { first: 99, last: 101 }] },
      Row { name: second_name, blooms: [Bloom { first: 93 }, Bloom { first: 104 }] },
    ],
    bloom_days: 5,
  }
}

fn problems(text: Str) -> List<Text> {
  _ = read_forecast(text, 5) catch unreadable { return unreadable.problems }
  []
}

test "a table is read however it's separated, padded or turned" {
  text = each(
    "Spring,Kyoto,Sendai\nwarm,3/28,4/10-4/12\n2012,4/4,4/15",
    "\u{feff}Year; Kyoto; Sendai\r\n\r\nwarm; 3/28; 4/10-4/12\r\n2012; 4/4; 4/15\r\n",
    "\t\t\t\n\tKyoto\tSendai\t\nwarm\t3/28\t4/10-4/12\t\n2012\t4/4\t4/15\t\n",
    ",Spring,Kyoto,Sendai\n,warm,3/28,4/10-4/12\n,2012,4/4,4/15",
    "City,warm,2012\nKyoto,3/28,4/4\nSendai,4/10-4/12,4/15",
  )
  expect read_forecast(text, 5) == two_springs("warm", "2012")
}

test "springs needn't have names" {
  expect read_forecast("Kyoto,Sendai\n3/28,4/10-4/12\n4/4,4/15", 5)
    == two_springs("Spring 1", "Spring 2")
}

test "a forecast reads back as it was written, even with names that look like dates" {
  forecast = two_springs("3/1", "cold, \"very\"")
  expect read_forecast(write_forecast(forecast), 5) == forecast
}

test "each bad cell is named by its spring and its city" {
  expect problems("Spring,Kyoto,Sendai\nA,3/28\nB,soon,4/12-4/10\nC,10/4,4/15") == [
    "A, Sendai: the date is missing.",
    "B, Kyoto: “soon” isn't a date such as 3/28 or 28 Mar.",
    "B, Sendai: “4/12-4/10” ends before it begins.",
    "C, Kyoto: “10/4” isn't between January and June. The month comes first.",
  ]
}

expect problems("Kyoto,Sendai\n3/82,4/10\n4/4,4/15")
  == ["Spring 1, Kyoto: “3/82” isn't a date such as 3/28 or 28 Mar."]

expect problems("") == ["Put the cities in the first row, and a spring in each row below."]

expect problems("Spring\n3/28 x") == ["No cities were found."]

expect problems("Kyoto Sendai\n3/28 x")
  == ["Spring 1, Kyoto Sendai: “3/28 x” isn't a date such as 3/28 or 28 Mar."]

expect problems("A,3/28\nB,3/29") == ["The first row has to name the cities, but “3/28” is a date."]
expect problems("Spring,Kyoto,KYOTO\nA,3/28,3/29") == ["KYOTO is listed twice."]

expect problems("Spring,Kyoto\nA,3/28,3/29")
  == ["A column has no city at its top. Does a row have too many cells?"]

expect problems("Spring,Kyoto\nA,\"3/28")
  == ["Line 2 can't be split into cells. Check its quotation marks."]

expect problems("Kyoto" + "\n3/28".repeat(500)).is_empty()

expect problems("Kyoto" + "\n3/28".repeat(501))
  == ["There are 501 springs, and the page takes from 1 to 500."]

type Cell = blank | spring | kyoto | date | range | quote

// The jumble follows a start that's sometimes a whole table, so that some of them can be read.
test "any jumble of cells is either read or explained" (rows: List<List<Cell>>) {
  start = each("", "City,", "Spring,Nara\nwarm,4/1\n")
  words: List<Text> = ["", "Spring", "Kyoto", "3/28", "3/28-4/2", "\""]
  text = start + rows.map(row => row.map(cell => words[Int(cell)]).join(",")).join("\n")
  forecast = read_forecast(text, 5) catch unreadable {
    expect not unreadable.problems.is_empty()
    return
  }

  expect read_forecast(write_forecast(forecast), 5) == forecast
}

expect read_forecast("City,3/1\nKyoto,3/28", 5).cities == ["Kyoto"]

test "a first city is never taken for the springs' names because its dates are all bad" {
  cell = each("28/3", "3/30-28", "12/28", "4/2-3/28", "31 Apr", "4/1/27", "")
  found = problems("Kyoto,Sendai\n{cell},4/10\n{cell},4/15")
  expect found.size == 2 and found[0].starts_with("Spring 1, Kyoto: ")
}

test "names that only resemble dates are still names" {
  name = each("2012", "7", "2012-13", "2026/2027", "May", "Run 3-1")
  forecast = read_forecast("Year,Kyoto\n{name},3/28", 5)
  expect forecast.cities == ["Kyoto"] and forecast.rows[0].name == name
}

const names_headings: List<Text> = ["", "Spring", "Year", "Member", "Run", "Scenario", "年", "年度"]
const cities_headings: List<Text> = ["City", "Station", "都市", "地点", "地点名"]
const other_headings: List<Text> = ["Naha", "Model", "Springs", "Run 1", "New City", "年代", "2012"]

type Case = as_listed | upper | lower

fn Case.of(self, heading: Str) -> Text {
  match self {
    :as_listed => heading
    :upper => heading.upper_ascii()
    :lower => heading.lower_ascii()
  }
}

const dates: List<Text> = ["3/28", "1.1", "1-2", "28 Mar", "3月28日"]

const not_dates: List<Text> = [
  "", "-", "TBD", "未定", "Warm", "2012", "0.5", "28/3", "12/28", "28th Mar", "3/28(土)",
]

type FirstCell = Int where 0 <= it < 16
type FirstCells = List<FirstCell> where 1 <= it.size <= 4

fn first_column(drawn: FirstCells) -> List<Text> { drawn.map(at => (dates + not_dates)[at]) }

fn table_with(heading: Str, column: [Text]) -> Text {
  "{heading},Kyoto" + column.map(cell => "\n{cell},4/1").join("")
}

test "under a heading for names, the first column is names, whatever it holds" (
  drawn: FirstCells,
  case: Case,
) {
  column = first_column(drawn)
  names =
    List.filled_by(column.size, i => if column[i] == "" { "Spring {i + 1}" } else { column[i] })
  for heading in names_headings {
    forecast = read_forecast(table_with(case.of(heading), column), 5)
    expect forecast.cities == ["Kyoto"] and forecast.rows.map(row => row.name) == names
  }
}

test "under a heading for cities, a table is read as if it were turned, whatever it holds" (
  drawn: FirstCells,
  case: Case,
) {
  column = first_column(drawn)
  turned = "Spring,{column.join(",")}\nKyoto" + ",4/1".repeat(column.size)
  for heading in cities_headings {
    text = table_with(case.of(heading), column)
    expect problems(text) == problems(turned)
    if problems(text).is_empty() { expect read_forecast(text, 5).cities == column }
  }
}

test "under any other heading, the first column is a city, and needs a date in every row" (
  drawn: FirstCells,
  case: Case,
) {
  column = first_column(drawn)
  for heading in other_headings {
    city = case.of(heading)
    found = problems(table_with(city, column))
    for i, cell in column {
      expect found.count(it => it.starts_with("Spring {i + 1}, {city}: "))
        == Int(not dates.has(cell))
    }

    if column.all(cell => dates.has(cell)) {
      expect read_forecast(table_with(city, column), 5).cities == [city, "Kyoto"]
    }
  }
}

fn hints(text: Str) -> List<Text> {
  _ = read_forecast(text, 5) catch unreadable { return unreadable.hints }
  []
}

fn has_hint(text: Str) -> Bool { hints(text).any(hint => hint.contains("is read as a city")) }

expect hints("Kyoto Sendai\n3/28 4/8").map(hint => Text(hint.cut('.').0))
  == ["The first row has only one cell", "“Kyoto Sendai” is read as a city"]

test "there's a hint just when a first city lacks a date, whatever else is wrong" (
  drawn: FirstCells,
) {
  column = first_column(drawn)
  for more in ["", "\n3/28,TBD", "\n3/28,4/1,4/2", "\n3/28,4/1".repeat(500)] {
    expect has_hint(table_with("Naha", column) + more) == column.any(cell => not_dates.has(cell))
    expect not has_hint(table_with("Year", column) + more)
    expect not has_hint(table_with("City", column) + more)
  }
}

// The cities are in rows, and the springs' names along the top look like dates.
expect has_hint("Place,1.1,1.2\nKyoto,3/26,3/30")

type Layout = cities_across | cities_down | without_names
type Separator = comma | semicolon | tab
type Style = slashed | day_first | iso | japanese

// The standard library writes the dates here, so that they don't depend on season.stet.
fn date_text(day: Int, style: Style) -> Text {
  date = time.Date.of(2027, 1, 1)?.plus_days(day) else panic("that's a date")
  match style {
    :slashed => "{date.month}/{date.day}"
    :day_first => zone.format("%-d %B", date.start_of_day())
    :iso => "{date}"
    :japanese => "{date.month}月{date.day}日"
  }
}

fn cell_text(bloom: Bloom, style: Style) -> Text {
  last = bloom.last else return date_text(bloom.first, style)
  "{date_text(bloom.first, style)} - {date_text(last, style)}"
}

fn table_text(cities: [Text], rows: [List<Text>], layout: Layout, separator: Separator) -> Text {
  var lines: Grid = [if layout == :without_names { cities } else { ["Spring"] + cities }]
  for i, row in rows {
    lines.push(if layout == :without_names { row } else { ["Spring {i + 1}"] + row })
  }

  if layout == :cities_down {
    lines[0][0] = "City"
    lines = List.filled_by(cities.size + 1, column => lines.map(line => line[column]))
  }

  between = match separator {
    :comma => ","
    :semicolon => ";"
    :tab => "\t"
  }

  lines.map(line => line.join(between)).join("\n")
}

test "every date lands in its own spring and city, and one bad cell refuses the table" (
  scene: Scene,
  layout: Layout,
  separator: Separator,
  style: Style,
) {
  Forecast { cities, rows, bloom_days } = scene.forecast()
  cells = rows.map(row => row.blooms.map(bloom => cell_text(bloom, style)))
  read = read_forecast(table_text(cities, cells, layout, separator), bloom_days)
  expect read.cities == cities and read.bloom_days == bloom_days
  expect read.rows.map(row => row.blooms) == rows.map(row => row.blooms)
  expect read.rows.map(row => row.name) == List.filled_by(rows.size, i => "Spring {i + 1}")

  (spring, city) = (Sim.below(rows.size), Sim.below(cities.size))
  for bad in ["", "31/4", "7/1"] {
    var damaged = copy cells
    damaged[spring][city] = bad
    found = problems(table_text(cities, damaged, layout, separator))
    expect found.size == 1 and found[0].starts_with("Spring {spring + 1}, {cities[city]}: ")
  }
}

test "a forecast reads back even if its names hold what separates other tables" {
  mark = each(";", "\t", "|", ",", "\"", "\n")
  forecast = Forecast {
    cities: ["Kyoto{mark}Gion"],
    rows: [Row { name: "warm{mark}wet", blooms: [Bloom { first: 90 }] }],
    bloom_days: 5,
  }

  expect read_forecast(write_forecast(forecast), 5) == forecast
}

fn one_spring_in(count: Int) -> Text {
  List.filled_by(count, city => "Town {city}").join(",")
    + "\n"
    + List.filled(count, "4/1").join(",")
}

expect problems(one_spring_in(60)).is_empty()
expect problems(one_spring_in(61)) == ["There are 61 cities, and the page takes up to 60."]

fn ditto_on(line: Int) -> List<Text> {
  ["Line {line} has a cell that's only a quotation mark. Write the cell out."]
}

fn names(text: Str) -> List<Text> { read_forecast(text, 5).rows.map(row => row.name) }

expect names("Spring,Kyoto\nA,3/20\nB,4/20\nMean,4/5") == ["A", "B", "Mean"]

test "a ditto mark gets the table refused, naming its line" {
  text = each(
    "Spring\tKyoto\nWarm\t3/30\n\"\t3/20\n\"\t4/2\nCold\t4/8",
    "Spring,Kyoto\nWarm,3/30\n\",3/20\n\",4/2\nCold,4/8",
    "Kyoto\n3/30\n\"\n\"\n4/8",
  )
  expect problems(text) == ditto_on(3)
}

// These marks hide the tabs, and the table could pass for one of a single column.
expect problems("Spring\tKyoto\t\"\n\"\t4/1\t\"") == ditto_on(1)

// These make the semicolon the likeliest separator once the marks are left out.
expect problems("Spring,\"a;b;c\"\n\"d;e\",4/1\n\",4/2\n\";f\",4/3") == ditto_on(3)

expect problems("\u{feff}\"\tKyoto\nA\t4/1") == ditto_on(1)
expect problems("Spring,Kyoto\r\r\n\r\r\n\u{3000}\"\u{3000},4/1") == ditto_on(3)

// A name whose quotation mark is left open runs on to the next one, as README.md says.
expect names("Spring,Kyoto\n\"Warm,3/30\n\",4/8") == ["Warm,3/30"]

test "a quotation mark inside a name is an ordinary character" {
  between = each("\t", ",")
  text = "Spring,Kyoto,Sendai\nThe \"warm\" one,3/30,4/8\nCold,4/8,4/18".replace(",", between)
  expect problems(text).is_empty()
  expect names(text) == [`The "warm" one`, "Cold"]
}

expect names("Spring,Kyoto\n\"Warm, \"\"very\"\"\",3/30\nCold,4/8") == [`Warm, "very"`, "Cold"]
expect names("Spring,Kyoto\n\"Warm\nand wet\",3/30\nCold,4/8") == ["Warm\nand wet", "Cold"]

table Name              | written: Str        | read: Str {
  plain                 | "Warm"              | "Warm"
  with_pair             | `The "warm" one`    | `The "warm" one`
  with_inches           | `5" of rain`        | `5" of rain`
  ending_in_mark        | `Snow of 5"`        | `Snow of 5"`
  with_two_together     | `a""b`              | `a""b`
  quoted                | `"Warm, ""very"""`  | `Warm, "very"`
  quoted_mark           | `""""`              | `"`
  quoted_comma_first    | `", and wet"`       | ", and wet"
  quoted_semicolon_last | `"Warm;"`           | "Warm;"
  quoted_lines          | "\"Warm\nand wet\"" | "Warm\nand wet"
  closed_on_next_line   | "\"Warm\n\""        | "Warm"
}

type Names = List<Name> where 1 <= it.size <= 5
type Dittos = List<(u8, u8)> where it.size <= 3
type LineEnd = unix | windows | old_mac

test "whatever its quotation marks, a table keeps every spring, or names its first ditto mark" (
  drawn: Names,
  dittos: Dittos,
  separator: Separator,
  line_end: LineEnd,
  is_padded: Bool,
) {
  var grid: Grid = [["Spring", "Kyoto", `Sendai 38°16'05" N`]]
  for i, name in drawn { grid.push([name.written, "4/{i + 1}", "5/{i + 1}"]) }
  for (row, column) in dittos { grid[Int(row) % grid.size][Int(column) % 3] = `"` }

  between = [",", ";", "\t"][Int(separator)]
  lines = grid.map(row => row.join(if is_padded { " {between} " } else { between }))
  text = lines.map(line => line + ["\n", "\r\n", "\r"][Int(line_end)]).join("")
  if grid.find_where(row => row.has(`"`)) is some(row) {
    before = grid[..row].flat_map(cells => cells) + grid[row][..grid[row].find(`"`) else 0]
    expect problems(text) == ditto_on(1 + row + before.count(cell => cell.has('\n')))
    return
  }

  expect problems(text).is_empty()
  forecast = read_forecast(text, 5)
  expect forecast.cities == grid[0][1..] and forecast.rows.size == drawn.size
  for i, name in drawn {
    blooms: List<Bloom> = [Bloom { first: 90 + i }, Bloom { first: 120 + i }]
    expect forecast.rows[i] == Row { name: name.read, blooms }
  }

  expect read_forecast(write_forecast(forecast), 5) == forecast
}
