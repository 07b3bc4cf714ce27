// The trip written out, with a line for each stay, each journey and each run of free days.
import ./forecast { Spring }
import ./moves
import ./score
import ./season { Span }
import ./trip { Trip }
import ./words

pub type Kind = stay | travel | free

// `caught` is how many springs a stay catches.
pub data Line { kind: Kind, days: Span, title: Text, caught: Int? = none, is_booked: Bool = false }

pub fn lines(trip: Trip, cities: [Text], springs: [Spring]) -> List<Line> {
  // The days that are given as observing are those of her stays, and never those of a journey.
  claim days_listed(result, :stay)
    == moves.days_taken(trip.blocks.filter(block => block.activity != :travel))
  claim days_listed(result, :travel)
    == moves.days_taken(trip.blocks.filter(block => block.activity == :travel))
  claim every line in result { (line.caught is not none) == (line.kind == :stay) }

  var written = List<Line>()
  for at, block in trip.blocks {
    if written.last()?.days.last is some(done) and done + 1 < block.days.first {
      written.push(Line {
        kind: :free,
        days: Span { first: done + 1, last: block.days.first - 1 },
        title: "Free",
      })
    }

    written.push(match block.activity {
      :stay(city) => Line {
        kind: :stay,
        days: block.days,
        title: cities[city],
        caught: score.stay_score(block, springs),
        is_booked: block.is_booked,
      }
      :travel => {
        next = trip.stay_at(at + 1).city
        Line { kind: :travel, days: block.days, title: "Travel to {cities[next]}" }
      }
    })
  }

  written
}

spec fn days_listed(lines: [Line], kind: Kind) -> Int {
  lines.sum(line => if line.kind == kind { line.days.last - line.days.first + 1 } else { 0 })
}

pub fn totals(lines: [Line]) -> Text {
  observing = count_days(lines, :stay).with_noun("day", "days")
  "{observing} observing, {count_days(lines, :travel)} traveling and {count_days(lines, :free)} free."
}

pub fn count_days(lines: [Line], kind: Kind) -> Int {
  claim result == days_listed(lines, kind)

  lines.filter(line => line.kind == kind).sum(line => line.days.length())
}

pub fn plain_text(trip: Trip, cities: [Text], springs: [Spring]) -> Text {
  var text = ""
  for line in lines(trip, cities, springs) {
    text.add("{line.days.label()}: {line.title}")
    if line.is_booked { text.add(", booked") }
    if line.caught is some(caught) {
      text.add(" (full bloom in {words.out_of(caught, springs.size)})")
    }

    text.add("\n")
  }

  complete = score.trip_score(trip, springs).complete
  text + "Full bloom in every city in {words.out_of(complete, springs.size)}.\n"
}
