import ./forecast { Bloom, BloomDays, Forecast, Row, Spring }
import ./season { Span }
import ./trip { Block, City, Stay, Trip }

pub fn stay(city: City, first: Int, last: Int) -> Block {
  Block { activity: :stay(city), days: Span { first, last } }
}

pub fn booked(city: City, first: Int, last: Int) -> Block {
  Block { ..stay(city, first, last), is_booked: true }
}

pub fn travel(first: Int, last: Int) -> Block {
  Block { activity: :travel, days: Span { first, last } }
}

pub fn as_blocks(stays: [Stay]) -> List<Block> { stays.map(stay => stay.block()) }

pub fn trip_of(blocks: [Block]) -> Trip { Trip.of(blocks) else panic("that trip is impossible") }

// A spring in which each city is in full bloom for three days, starting on these.
pub fn spring_from(firsts: [Int]) -> Spring {
  Spring { name: "", blooms: firsts.map(first => Span { first, last: first + 2 }) }
}

// Generated tests draw trips and springs from a few weeks and three cities, so that they often
// meet. Those weeks are at the start of the season, in its middle or at its end.
pub type Weeks = from_new_year | in_april | until_end_of_june

pub type FewDays = Int where 0 <= it <= 3
pub type SomeCity = Int where 0 <= it <= 2
pub type SomeDay = Int where 0 <= it <= 24

pub data Stop { city: SomeCity, wait: FewDays, journey: FewDays, rest: FewDays, nights: FewDays }
pub type Stops = List<Stop> where it.size <= 5

// A bloom with no length of its own lasts the usual time, which may take it past the end of June.
pub data SomeBloom { day: SomeDay, length: BloomDays? }
pub type Years = List<(SomeBloom, SomeBloom, SomeBloom)> where 1 <= it.size <= 8

pub data Scene { weeks: Weeks, stops: Stops, years: Years, usual_length: BloomDays }

// At the end of June days count backward, so that the small ones, which are drawn most, meet it.
pub fn Scene.day(self, drawn: Int) -> Int {
  match @weeks {
    :from_new_year => drawn
    :in_april => 90 + drawn
    :until_end_of_june => season.last_day - drawn
  }
}

pub fn Scene.span(self, from: Int, to: Int) -> Span {
  Span { first: min(@day(from), @day(to)), last: max(@day(from), @day(to)) }
}

pub fn Scene.trip(self) -> Trip {
  var blocks = List<Block>(), day = 0
  for stop in @stops {
    if not blocks.is_empty() {
      day += stop.wait
      blocks.push(Block { activity: :travel, days: @span(day, day + stop.journey) })
      day += stop.journey + 1
    }

    day += stop.rest
    blocks.push(Block { activity: :stay(stop.city), days: @span(day, day + stop.nights) })
    day += stop.nights + 1
  }

  trip_of(blocks.sorted_by(block => block.days.first))
}

// Which stays to book, counting round the trip.
pub type Picks = List<u8> where 1 <= it.size <= 2

pub fn Scene.booked_trip(self, picks: Picks) -> Trip {
  var blocks = @trip().blocks
  if not blocks.is_empty() {
    for pick in picks { blocks[2 * (Int(pick) % @stops.size)].is_booked = true }
  }

  trip_of(blocks)
}

pub fn Scene.forecast(self) -> Forecast {
  var rows = List<Row>()
  for i, (a, b, c) in @years {
    rows.push(Row { name: "Year {i}", blooms: [@bloom(a), @bloom(b), @bloom(c)] })
  }

  Forecast { cities: ["Kyoto", "Sendai", "Akita"], rows, bloom_days: @usual_length }
}

pub fn Scene.springs(self) -> List<Spring> { @forecast().springs() }

fn Scene.bloom(self, drawn: SomeBloom) -> Bloom {
  length = drawn.length else return Bloom { first: @day(drawn.day) }
  Span { first, last } = @span(drawn.day, drawn.day + length - 1)
  Bloom { first, last }
}
