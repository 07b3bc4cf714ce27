import ./forecast { Spring }
import ./season { Span }
import ./trip { Block, City, Trip }

pub fn stay(city: City, first: Int, last: Int) -> Block {
  Block { activity: :stay(city), days: Span { first, last } }
}

pub fn travel(first: Int, last: Int) -> Block {
  Block { activity: :travel, days: Span { first, last } }
}

pub fn trip_of(blocks: [Block]) -> Trip { Trip.of(blocks) else panic("that trip is impossible") }

// A spring in which each city is in full bloom for three days, starting on these.
pub fn spring_from(firsts: [Int]) -> Spring {
  Spring { name: "", blooms: firsts.map(first => Span { first, last: first + 2 }) }
}

// Generated tests draw trips and springs from a few weeks and three cities, so that they often
// meet.
pub type FewDays = Int where 0 <= it <= 3
pub type SomeCity = Int where 0 <= it <= 2
pub type SomeDay = Int where 0 <= it <= 24

pub data Stop { city: SomeCity, wait: FewDays, journey: FewDays, rest: FewDays, nights: FewDays }
pub type Stops = List<Stop> where it.size <= 5
pub type Firsts = List<(SomeDay, SomeDay, SomeDay)> where it.size <= 8

pub fn trip_through(stops: [Stop]) -> Trip {
  var blocks = List<Block>(), day = 0
  for stop in stops {
    if not blocks.is_empty() {
      blocks.push(travel(day + stop.wait, day + stop.wait + stop.journey))
      day += stop.wait + stop.journey + 1
    }

    blocks.push(stay(stop.city, day + stop.rest, day + stop.rest + stop.nights))
    day += stop.rest + stop.nights + 1
  }

  trip_of(blocks)
}

pub fn springs_from(firsts: Firsts) -> List<Spring> {
  firsts.map(((a, b, c)) => spring_from([a, b, c]))
}
