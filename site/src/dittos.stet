// Finds a cell that's only a quotation mark, which people write for "the same as above". To csv
// that's the start of a quoted cell, which swallows every row down to the next mark with no error.
// So the text has to be looked over first.
//
// A mark that stands alone between separators is a ditto mark, with two exceptions:
// - It closes a quoted cell that's open, as after a name that ends in a separator or a line break.
// - It opens a name that begins with the separator, such as `", and wet"`. Then the next mark is on
//   the same line, at the end of some text.
import csv
import unicode

const quote = `"`

// The line of the first ditto mark, if there is one. Lines count from 1, and include those within a
// quoted cell.
pub fn first_line(text: Str, separator: csv.Separator) -> Int? {
  if not text.contains(quote) { return none }

  // A ditto mark near the top can hide the real separator from whoever guessed this one. So the one
  // that the text would have without any marks is tried first.
  lines = lines_of(text)
  for tried in [csv.guess_separator(text.replace(quote, "")), separator] {
    if first_line_with(tried, lines) is some(line) { return line }
  }

  none
}

fn first_line_with(separator: csv.Separator, lines: [Text]) -> Int? {
  var is_in_quoted_cell = false
  for i, line in lines {
    marks = unpaired_marks(line, separator)
    for at, mark in marks {
      closes_a_cell = is_in_quoted_cell
      opens_a_name = marks.get(at + 1) is some(next) and next.is_last and not next.is_alone
      if mark.is_alone and not closes_a_cell and not opens_a_name { return i + 1 }

      // A mark in the middle of a cell is an ordinary character, and opens nothing.
      is_in_quoted_cell = mark.is_first and not closes_a_cell
    }
  }

  none
}

// Where a mark stands in its piece of a line, which runs from one separator to the next.
data Mark { is_first: Bool, is_last: Bool, is_alone: Bool }

// Two marks in one piece quote just that piece, or are only text. So it's only a piece with an odd
// number of them that can open or close a longer cell.
fn unpaired_marks(line: Str, separator: csv.Separator) -> List<Mark> {
  var marks = List<Mark>()
  if not line.contains(quote) { return marks }
  for piece in line.split(separator) {
    if piece.bytes.count(byte => byte == '"') % 2 == 0 { continue }
    marks.push(Mark {
      is_first: piece.trim().starts_with(quote),
      is_last: piece.trim().ends_with(quote),
      is_alone: unicode.trim(piece) == quote,
    })
  }

  marks
}

// These are the line ends that csv takes, and it skips a byte-order mark too.
fn lines_of(text: Str) -> List<Text> {
  body = text.strip_prefix("\u{feff}") else text
  unix = body.replace("\r\r\n", "\n").replace("\r\n", "\n").replace("\r", "\n")
  unix.lines().map(line => Text(line))
}
