// Reads a pasted table of springs, and writes one that can be pasted back.
import csv
import unicode
import ./forecast { Bloom, BloomDays, Forecast, Row, max_cities, max_springs }
import ./written_dates { DateProblem, looks_like_date, read_bloom, write_bloom }

// Every problem that was found, each as a sentence for the person who pasted the table.
pub data Unreadable { problems: List<Text> }

// `guessed_names` is the heading of the first column, if it was only a guess that it isn't a city.
pub data Table { forecast: Forecast, guessed_names: Text? }

type Grid = List<List<Text>>

pub fn read_forecast(text: Str, bloom_days: BloomDays) -> Forecast {
  read_table(text, bloom_days).forecast
}

// A table is taken whole or not at all. Leaving out a spring that has a gap would skew the chances.
pub fn read_table(text: Str, bloom_days: BloomDays) -> Table {
  var grid = read_grid(text)
  if grid.size < 2 {
    fail problem("Put the cities in the first row, and a spring in each row below.")
  }

  var guessed_names: Text? = none
  match grid[0][0].lower_ascii() {
    "" | "spring" => {}
    "city" | "都市" | "地点" => grid = flipped(grid)
    _ if seems_to_have_names(grid) => guessed_names = grid[0][0]
    else => for edit row in grid { row.insert(0, "") }
  }

  cities = grid[0][1..].map(name => name)
  check_cities(cities)
  if not (1 <= grid.size - 1 <= max_springs) {
    fail problem("There are {grid.size - 1} springs, and the page takes from 1 to {max_springs}.")
  }

  var rows = List<Row>(), problems = List<Text>()
  for i, cells in grid[1..] {
    name = if cells[0].is_empty() { "Spring {i + 1}" } else { cells[0] }
    rows.push(Row { name, blooms: read_blooms(name, cities, cells[1..], edit problems) })
  }

  if not problems.is_empty() { fail Unreadable { problems } }
  Table { forecast: Forecast { cities, rows, bloom_days }, guessed_names }
}

pub fn write_forecast(forecast: Forecast) -> Text {
  var text = write_row(["Spring"] + forecast.cities)
  for row in forecast.rows {
    text.add(write_row([row.name] + row.blooms.map(write_bloom)))
  }

  text
}

// The reader guesses the separator, so a cell is quoted if it holds any that could be guessed.
// csv.Writer would leave a semicolon, a tab or a bar bare.
const needs_quotes = ascii_set(",;\t|\"\r\n")

fn write_row(cells: [Text]) -> Text { cells.map(cell => write_cell(cell)).join(",") + "\n" }

fn write_cell(cell: Str) -> Text {
  if cell.bytes.find_in(needs_quotes) is none { return cell }
  `"` + cell.replace(`"`, `""`) + `"`
}

fn problem(sentence: Str) -> Unreadable { Unreadable { problems: [sentence] } }

// Returns a rectangle of trimmed cells, without the empty rows and columns that a spreadsheet adds.
fn read_grid(text: Str) -> Grid {
  separator = csv.guess_separator(text)
  repaired = csv.repair(text, separator, csv.Leniency { trim_around_quotes: true })
  rows = csv.rows(repaired, separator) catch error {
    fail problem("Line {error.line} can't be split into cells. Check its quotation marks.")
  }

  filled = rows.map(row => row.map(cell => Text(unicode.trim(cell)))).filter(has_text)
  flipped(flipped(filled).filter(has_text))
}

fn has_text(cells: List<Text>) -> Bool { cells.any(cell => not cell.is_empty()) }

// Turns rows into columns. A short row is filled out with empty cells.
fn flipped(grid: Grid) -> Grid {
  width = grid.map(row => row.size).max() else 0
  List.filled_by(width, column => grid.map(row => Text(row.get(column) else "")))
}

// The first column names the springs, unless it's blank or has something like a date in it. A city
// that has only words, such as TBD, can't be told from names.
fn seems_to_have_names(grid: Grid) -> Bool {
  cells = grid[1..].map(row => row[0])
  has_text(cells) and not cells.any(cell => looks_like_date(cell))
}

fn is_bloom(cell: Str) -> Bool {
  _ = read_bloom(cell) catch _ { return false }
  true
}

fn check_cities(cities: [Text]) {
  if cities.is_empty() {
    fail problem("No cities were found. Separate the columns with commas or tabs.")
  }

  if cities.size > max_cities {
    fail problem("There are {cities.size} cities, and the page takes up to {max_cities}.")
  }

  var seen = Set<Text>()
  for city in cities {
    if city.is_empty() {
      fail problem("A column has no city at its top. Does a row have too many cells?")
    }

    if is_bloom(city) {
      fail problem("The first row has to name the cities, but “{city}” is a date.")
    }

    if not seen.add(unicode.name_key(city)) { fail problem("{city} is listed twice.") }
  }
}

fn read_blooms(
  spring: Str,
  cities: [Text],
  cells: [Text],
  edit problems: List<Text>,
) -> List<Bloom> {
  var blooms = List<Bloom>()
  for i, cell in cells {
    bloom = read_bloom(cell) catch why {
      problems.push("{spring}, {cities[i]}: {explain(why, cell)}")
      continue
    }

    blooms.push(bloom)
  }

  blooms
}

fn explain(why: DateProblem, cell: Str) -> Text {
  match why {
    :blank => "the date is missing."
    :not_a_date => "“{cell}” isn't a date such as 3/28 or 28 Mar."
    :out_of_season => "“{cell}” isn't between January and June. The month comes first."
    :backward => "“{cell}” ends before it begins."
  }
}
