// Finds a cell that's only a quotation mark, which people write for "the same as above". As CSV it
// would open a quoted cell, and swallow every row down to the next one.
import csv
import unicode

const mark = `"`

// Lines count from 1, and include those within a quoted cell.
pub fn first_line(text: Str, separator: csv.Separator) -> Int? {
  var is_in_quotes = false
  for i, line in lines_of(text) {
    if not line.contains(mark) { continue }
    pieces = line.split(separator).list()
    for at, piece in pieces {
      if not is_in_quotes and is_lone_mark(piece) and not closes_a_name(pieces[at + 1..]) {
        return i + 1
      }

      if has_odd_marks(piece) {
        is_in_quotes = not is_in_quotes and piece.trim().starts_with(mark)
      }
    }
  }

  none
}

// A quoted name may begin with the separator, as `", and wet"` does, if it ends on the same line.
fn closes_a_name(rest_of_line: [Str]) -> Bool {
  end = rest_of_line.first_where(piece => has_odd_marks(piece)) else return false
  end.trim().ends_with(mark) and not is_lone_mark(end)
}

fn is_lone_mark(piece: Str) -> Bool { unicode.trim(piece) == mark }

// Within quotes, a mark that's doubled is only text.
fn has_odd_marks(piece: Str) -> Bool { piece.bytes.count(byte => byte == '"') % 2 == 1 }

// These are the line ends that csv takes, and it skips a byte-order mark too.
fn lines_of(text: Str) -> List<Text> {
  body = text.strip_prefix("\u{feff}") else text
  unix = body.replace("\r\r\n", "\n").replace("\r\n", "\n").replace("\r", "\n")
  unix.lines().map(line => Text(line))
}
