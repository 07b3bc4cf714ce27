// Reads a bloom as a forecaster might write it: 3/28, 28 Mar, 2027-03-28, 3月28日, or two of those.
import ./forecast { Bloom }
import ./season { Day, Month }

pub type DateProblem = blank | not_a_date | out_of_season | backward

// A number of four digits is a year. It's ignored, so that past springs can stand for this one.
type Piece = number(Int) | month(Int) | year

pub fn read_bloom(cell: Str) -> Bloom {
  if cell.is_blank() { fail DateProblem.blank }
  pieces = split_pieces(cell) else fail DateProblem.not_a_date
  if read_date(pieces) is some(date) { return Bloom { first: in_season(date) } }

  for cut in 0..pieces.size {
    if read_date(pieces[..cut]) is some(from) and read_date(pieces[cut..]) is some(to) {
      (first, last) = (in_season(from), in_season(to))
      if last < first { fail DateProblem.backward }
      return Bloom { first, last }
    }
  }

  fail DateProblem.not_a_date
}

// Whether a cell seems to have a month and a day in it, even if they can't be read.
pub fn looks_like_date(cell: Str) -> Bool {
  split_pieces(cell) is some(pieces) and pieces.count(piece => piece != :year) >= 2
}

pub fn write_bloom(bloom: Bloom) -> Text {
  if bloom.last is some(last) { return "{season.label(bloom.first)} to {season.label(last)}" }
  season.label(bloom.first)
}

// Returns the month and the date. Between two numbers the month comes first, as it does in Japan.
fn read_date(pieces: [Piece]) -> (Int, Int)? {
  without_year = match pieces {
    [:year, _, _] => pieces[1..]
    [_, _, :year] => pieces[..2]
    else => pieces
  }

  match without_year {
    [:number(month), :number(date)] => (month, date)
    [:month(month), :number(date)] => (month, date)
    [:number(date), :month(month)] => (month, date)
    else => none
  }
}

fn in_season(month_and_date: (Int, Int)) -> Day {
  (month, date) = month_and_date
  if Month.all.size < month <= 12 { fail DateProblem.out_of_season }
  season.day_of(month, date) else fail DateProblem.not_a_date
}

// Returns none if anything in the cell can't be part of a date.
fn split_pieces(cell: Str) -> List<Piece>? {
  var spaced = ""
  for char in cell.chars {
    if separators.has(char) { spaced.push(' ') } else { spaced.push_char(narrow(char)) }
  }

  var pieces = List<Piece>()
  for word in spaced.lower_ascii().words() {
    if word != "to" { pieces.push(try read_piece(word)) }
  }

  pieces
}

const separators: List<Char> = [
  '-', '/', '.', ',', '~', '–', '—', '〜', '～', '\u{ff0f}', '年', '月', '日', '\u{a0}', '\u{3000}',
]

// A Japanese keyboard often types full-width digits.
fn narrow(char: Char) -> Char {
  digit = full_width_digits.find(char) else return char
  Char(u8(48 + digit))
}

const full_width_digits: List<Char> = ['０', '１', '２', '３', '４', '５', '６', '７', '８', '９']

fn read_piece(word: Str) -> Piece? {
  if word.parse_digits(10) is some(number) {
    return match word.size {
      1 | 2 => :number(number)
      4 => :year
      else => none
    }
  }

  if word.size < 3 { return none }
  :month(1 + try month_names.find_where(name => name.starts_with(word)))
}

const month_names: List<Text> = [
  "january", "february", "march", "april", "may", "june", "july", "august", "september", "october",
  "november", "december",
]
