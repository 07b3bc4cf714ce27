import ./season { Span }
import ./trip { Block, City, Trip }

pub fn stay(city: City, first: Int, last: Int) -> Block {
  Block { activity: :stay(city), days: Span { first, last } }
}

pub fn travel(first: Int, last: Int) -> Block {
  Block { activity: :travel, days: Span { first, last } }
}

pub fn trip_of(blocks: [Block]) -> Trip { Trip.of(blocks) else panic("that trip is impossible") }
