// Reads a bloom as a forecaster might write it: 3/28, 28 Mar, 2027-03-28, 3月28日, or two of those.
// Two in one month may share it, as in 4–8 Apr.
import ./forecast { Bloom }
import ./season { Day, Month }

pub type DateProblem = blank | not_a_date | out_of_season | backward

// The marks are kept, since they decide what the numbers mean: 4/8 is a date, and 4〜8 isn't.
type Piece =
  | number(Int)
  | month(Int)
  | year   // Any four digits. It's ignored, so that past springs can stand for this one.
  | slash  // It joins the parts of a date.
  | until  // It joins the ends of a bloom.
  | dash   // It may do either.
  | month_sign
  | day_sign

pub fn read_bloom(cell: Str) -> Bloom {
  if cell.is_blank() { fail DateProblem.blank }
  pieces = split_pieces(cell) else fail DateProblem.not_a_date
  if read_date(pieces) is some(date) { return Bloom { first: in_season(date) } }

  for cut in 0..pieces.size {
    // ISO 8601 links two whole dates by a slash.
    is_link = pieces[cut..] is [:until | :dash, ..]
      or (pieces[0] == :year and pieces[cut..] is [:slash, :year, ..])
    if not is_link { continue }

    if read_date(pieces[..cut]) is some(from) and read_date(pieces[cut + 1..]) is some(to) {
      return bloom_between(from, to)
    }
  }

  (month, first, last) = read_days_of_month(pieces) else fail DateProblem.not_a_date
  bloom_between((month, first), (month, last))
}

fn bloom_between(from: (Int, Int), to: (Int, Int)) -> Bloom {
  (first, last) = (in_season(from), in_season(to))
  if last < first { fail DateProblem.backward }
  Bloom { first, last }
}

// Returns the month and two dates in it. Other shapes, such as 27-Mar-28 and 4-8-12, may be one
// date with a short year.
fn read_days_of_month(pieces: [Piece]) -> (Int, Int, Int)? {
  match without_year(pieces) {
    [:number(from), :dash | :until, :number(to), :month(month)]
      | [:number(from), :dash | :until, :number(to), :month(month), :slash]
      | [:number(month), :slash, :number(from), :dash | :until, :number(to)] => (month, from, to)
    [:number(month), :month_sign, :number(from), :day_sign, :dash | :until, :number(to), :day_sign]
      | [:number(month), :month_sign, :number(from), :dash | :until, :number(to), :day_sign] =>
        (month, from, to)
    else => none
  }
}

pub fn write_bloom(bloom: Bloom) -> Text {
  if bloom.last is some(last) { return "{season.label(bloom.first)} to {season.label(last)}" }
  season.label(bloom.first)
}

// Returns the month and the date. Between two numbers the month comes first, as it does in Japan.
fn read_date(pieces: [Piece]) -> (Int, Int)? {
  // A mark after a date changes nothing, as in “28 Mar.” and “3/28〜”. One before it would.
  last = try pieces.find_last_where(piece => piece is not :slash | :until | :dash)
  match without_year(pieces[..last + 1]) {
    [:number(month), :slash | :dash | :month_sign, :number(date)] => (month, date)
    [:number(month), :month_sign, :number(date), :day_sign] => (month, date)
    [:month(month), :number(date)] | [:month(month), :slash | :dash, :number(date)] => (month, date)
    [:number(date), :month(month)] | [:number(date), :slash | :dash, :month(month)] => (month, date)
    else => none
  }
}

fn without_year(pieces: [Piece]) -> [Piece] {
  match pieces {
    [:year, :slash | :dash, ..] => pieces[2..]
    [:year, ..] => pieces[1..]
    [.., :slash | :dash, :year] => pieces[..pieces.size - 2]
    [.., :year] => pieces[..pieces.size - 1]
    else => pieces
  }
}

fn in_season(month_and_date: (Int, Int)) -> Day {
  (month, date) = month_and_date
  if Month.all.size < month <= 12 { fail DateProblem.out_of_season }
  season.day_of(month, date) else fail DateProblem.not_a_date
}

// Returns none if anything in the cell can't be part of a date.
fn split_pieces(cell: Str) -> List<Piece>? {
  var spaced = ""
  for char in cell.replace("...", "~").replace("..", "~").chars {
    match char {
      ',' | '\u{a0}' | '\u{3000}' => spaced.push(' ')
      '/' | '\u{ff0f}' | '.' | '年' => spaced.add(" / ")
      '-' | '–' | '—' => spaced.add(" - ")
      '~' | '〜' | '～' => spaced.add(" to ")
      '月' | '日' => spaced.add(" {char} ")
      else => spaced.push_char(narrow(char))
    }
  }

  var pieces = List<Piece>()
  for word in spaced.lower_ascii().words() { pieces.push(try read_piece(word)) }
  pieces
}

// A Japanese keyboard often types full-width digits.
fn narrow(char: Char) -> Char {
  digit = full_width_digits.find(char) else return char
  Char(u8(48 + digit))
}

const full_width_digits: List<Char> = ['０', '１', '２', '３', '４', '５', '６', '７', '８', '９']

fn read_piece(word: Str) -> Piece? {
  if word.parse_digits(10) is some(number) {
    return match word.size {
      1 | 2 => :number(number)
      4 => :year
      else => none
    }
  }

  match word {
    "/" => :slash
    "to" => :until
    "-" => :dash
    "月" => :month_sign
    "日" => :day_sign
    _ if word.size < 3 => none
    else => :month(1 + try month_names.find_where(name => name.starts_with(word)))
  }
}

const month_names: List<Text> = [
  "january", "february", "march", "april", "may", "june", "july", "august", "september", "october",
  "november", "december",
]
