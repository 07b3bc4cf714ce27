// Where in the season a new stay would do best.
import ./forecast { Spring }
import ./score { stay_score }
import ./season { Span }
import ./trip { Block, City }

// The earliest stay of this length that catches the most springs in a city.
pub fn best_days(springs: [Spring], city: City, length: Int) -> Span {
  require 1 <= length <= season.last_day
  claim result.length() == length and 0 <= result.first and result.last <= season.last_day
  claim every other: Span {
    if 0 <= other.first and other.last <= season.last_day and other.length() == length {
      stay_score(Block { activity: :stay(city), days: other }, springs)
        <= stay_score(Block { activity: :stay(city), days: result }, springs)
    }
  }

  starts = season.last_day + 2 - length
  choices = List.filled_by(starts, first => Span { first, last: first + length - 1 })
  prove every other: Span {
    if 0 <= other.first and other.last <= season.last_day and other.length() == length {
      choices[other.first] == other
    }
  }

  best = choices.min_by(days => -stay_score(Block { activity: :stay(city), days }, springs))
  best else panic("a stay of this length fits the season")
}
