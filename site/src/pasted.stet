// Reads a pasted table of springs, and writes one that can be pasted back.
import csv
import unicode
import ./dittos
import ./forecast { Bloom, BloomDays, Forecast, Row, max_cities, max_springs }
import ./written_dates { DateProblem, read_bloom, write_bloom }

// Sentences for the person who pasted the table: every problem that was found, and any hints at
// what may lie behind them.
pub data Unreadable { problems: List<Text>, hints: List<Text> = [] }

type Grid = List<List<Text>>

type FirstColumn = spring_names | city_names | one_city

// What a column holds can't tell names from a city: 1.1 may be a name, and TBD may stand for a
// date.
fn first_column_under(top_left: Str) -> FirstColumn {
  match top_left.lower_ascii() {
    "" | "spring" | "year" | "member" | "run" | "scenario" | "年" | "年度" => :spring_names
    "city" | "station" | "都市" | "地点" | "地点名" => :city_names
    else => :one_city
  }
}

// A table is taken whole or not at all. Leaving out a spring that has a gap would skew the chances.
pub fn read_forecast(text: Str, bloom_days: BloomDays) -> Forecast {
  grid = without_blanks(split_into_cells(text))
  read_springs(upright(grid), bloom_days) catch unreadable {
    fail Unreadable { ..unreadable, hints: hints_for(grid) }
  }
}

// The same table with the cities along its top, and the springs' names down its side.
fn upright(grid: Grid) -> Grid {
  if grid.size < 2 {
    fail problem("Put the cities in the first row, and a spring in each row below.")
  }

  match first_column_under(grid[0][0]) {
    :spring_names => grid
    :city_names => flipped(grid)
    :one_city => grid.map(row => [""] + row)
  }
}

fn read_springs(grid: Grid, bloom_days: BloomDays) -> Forecast {
  cities = grid[0][1..].map(name => name)
  check_cities(cities)
  if not (1 <= grid.size - 1 <= max_springs) {
    fail problem("There are {grid.size - 1} springs, and the page takes from 1 to {max_springs}.")
  }

  var rows = List<Row>(), problems = List<Text>()
  for i, cells in grid[1..] {
    name = if cells[0].is_empty() { "Spring {i + 1}" } else { cells[0] }
    rows.push(Row { name, blooms: read_blooms(name, cities, cells[1..], edit problems) })
  }

  if not problems.is_empty() { fail Unreadable { problems } }
  Forecast { cities, rows, bloom_days }
}

pub fn write_forecast(forecast: Forecast) -> Text {
  var text = write_row(["Spring"] + forecast.cities)
  for row in forecast.rows {
    text.add(write_row([row.name] + row.blooms.map(write_bloom)))
  }

  text
}

// The reader guesses the separator, so a cell is quoted if it holds any that could be guessed.
// csv.Writer would leave a semicolon, a tab or a bar bare.
const needs_quotes = ascii_set(",;\t|\"\r\n")

fn write_row(cells: [Text]) -> Text { cells.map(cell => write_cell(cell)).join(",") + "\n" }

fn write_cell(cell: Str) -> Text {
  if cell.bytes.find_in(needs_quotes) is none { return cell }
  `"` + cell.replace(`"`, `""`) + `"`
}

fn problem(sentence: Str) -> Unreadable { Unreadable { problems: [sentence] } }

// The cells are trimmed, and the rows may differ in length.
fn split_into_cells(text: Str) -> Grid {
  separator = csv.guess_separator(text)
  if dittos.first_line(text, separator) is some(line) {
    fail problem("Line {line} has a cell that's only a quotation mark. Write the cell out.")
  }

  // Strict CSV would refuse a mark inside a name, and spaces around one that's quoted.
  leniency = csv.Leniency { quotes: :allow_bare, trim_around_quotes: true }
  rows = csv.rows(csv.repair(text, separator, leniency), separator) catch error {
    fail problem("Line {error.line} can't be split into cells. Check its quotation marks.")
  }

  rows.map(row => row.map(cell => Text(unicode.trim(cell))))
}

// Leaves out the empty rows and columns that a spreadsheet adds, and fills out any short row.
fn without_blanks(grid: Grid) -> Grid {
  rows = grid.filter(cells => has_text(cells))
  width = rows.map(cells => cells.size).max() else 0
  var columns = List<Int>()
  for column in 0..width {
    if rows.any(cells => (cells.get(column) else "") != "") { columns.push(column) }
  }

  rows.map(cells => columns.map(column => Text(cells.get(column) else "")))
}

fn has_text(cells: [Text]) -> Bool { cells.any(cell => not cell.is_empty()) }

// Turns a rectangle's rows into columns.
fn flipped(grid: Grid) -> Grid {
  List.filled_by(grid[0].size, column => grid.map(row => row[column]))
}

fn hints_for(grid: Grid) -> List<Text> {
  top = grid.first() else return []
  var hints = List<Text>()
  if not has_text(top[1..]) {
    hints.push("The first row has only one cell. Separate the columns with commas or tabs.")
  }

  if first_column_under(top[0]) == :one_city and not grid[1..].all(row => is_bloom(row[0])) {
    hints.push(
      "“{top[0]}” is read as a city. Put Spring at the top left if that column holds the springs' names, or City if the cities are in rows."
    )
  }

  hints
}

fn is_bloom(cell: Str) -> Bool {
  _ = read_bloom(cell) catch _ { return false }
  true
}

fn check_cities(cities: [Text]) {
  if cities.is_empty() { fail problem("No cities were found.") }

  if cities.size > max_cities {
    fail problem("There are {cities.size} cities, and the page takes up to {max_cities}.")
  }

  var seen = Set<Text>()
  for city in cities {
    if city.is_empty() {
      fail problem("A column has no city at its top. Does a row have too many cells?")
    }

    if is_bloom(city) {
      fail problem("The first row has to name the cities, but “{city}” is a date.")
    }

    if not seen.add(unicode.name_key(city)) { fail problem("{city} is listed twice.") }
  }
}

fn read_blooms(
  spring: Str,
  cities: [Text],
  cells: [Text],
  edit problems: List<Text>,
) -> List<Bloom> {
  var blooms = List<Bloom>()
  for i, cell in cells {
    bloom = read_bloom(cell) catch why {
      problems.push("{spring}, {cities[i]}: {explain(why, cell)}")
      continue
    }

    blooms.push(bloom)
  }

  blooms
}

fn explain(why: DateProblem, cell: Str) -> Text {
  match why {
    :blank => "the date is missing."
    :not_a_date => "“{cell}” isn't a date such as 3/28 or 28 Mar."
    :out_of_season => "“{cell}” isn't between January and June. The month comes first."
    :backward => "“{cell}” ends before it begins."
  }
}
