// The observer's trip: her stays, and the journeys between them.
import ./season { Span }

// A city is known by its position in the forecast's list of cities.
pub type City = Size

pub type Activity = stay(City) | travel

pub data Block { activity: Activity, days: Span, is_booked: Bool = false }
  where not (is_booked and activity == :travel)

pub fn Block.city(self) -> City? {
  match @activity {
    :stay(city) => city
    :travel => none
  }
}

// A block that's known not to be a journey, and so has a city.
pub data Stay { city: City, days: Span, is_booked: Bool }

pub fn Block.stay(self) -> Stay? {
  Stay { city: try @city(), days: @days, is_booked: @is_booked }
}

pub fn Stay.block(self) -> Block {
  Block { activity: :stay(@city), days: @days, is_booked: @is_booked }
}

// Any day that no block covers is free. She doesn't observe on a free day.
pub type Trip { pub readonly blocks: List<Block> }
  claim is_possible(@blocks)

pub spec fn is_possible(blocks: [Block]) -> Bool {
  // She does one thing at a time, so no travel day is also a day of a stay.
  is_in_order = every later in 0..blocks.size {
    every earlier in 0..later { blocks[earlier].days.last < blocks[later].days.first }
  }

  // There's one journey between each two stays, and none at either end.
  alternates = every i, block in blocks { (block.activity == :travel) == (i % 2 == 1) }
  ends_with_stay = blocks.is_empty() or blocks.size % 2 == 1
  is_in_season = every block in blocks {
    0 <= block.days.first and block.days.last <= season.last_day
  }

  is_in_order and alternates and ends_with_stay and is_in_season
}

pub fn Trip.empty() -> Trip { Trip { blocks: [] } }

// Every trip with a stay in it is made here, whether it was dragged, suggested or loaded.
pub fn Trip.of(take blocks: List<Block>) -> Trip? {
  claim (result is not none) == is_possible(blocks)
  claim if result is some(trip) { trip.blocks == blocks }

  if blocks.size % 2 == 0 and not blocks.is_empty() { return none }
  var next_free_day = 0
  for i, block in blocks {
    if (block.activity == :travel) != (i % 2 == 1) { return none }
    if block.days.first < next_free_day or block.days.last > season.last_day { return none }
    next_free_day = block.days.last + 1
  }

  Trip { blocks }
}

// From the first day of the first stay to the last day of the last.
pub fn Trip.days(self) -> Span? {
  Span { first: (try @blocks.first()).days.first, last: (try @blocks.last()).days.last }
}

pub fn Trip.stay_count(self) -> Size { (@blocks.size + 1) / 2 }

pub fn Trip.stay_at(self, at: Size) -> Stay {
  require at < @blocks.size and @blocks[at].activity != :travel
  claim result.block() == @blocks[at]

  @blocks[at].stay() else panic("a block that isn't a journey is a stay")
}

// Her stays, in order.
pub fn Trip.stays(self) -> List<Stay> {
  claim result.size == @stay_count()
  claim every i, stay in result { stay.block() == @blocks[2 * i] }

  List.filled_by(@stay_count(), i => @stay_at(2 * i))
}

// The days of each journey. Journey i leads from stay i to the next.
pub fn Trip.journeys(self) -> List<Span> {
  claim result.size == @blocks.size / 2
  claim every i, days in result { days == @blocks[2 * i + 1].days }

  List.filled_by(@blocks.size / 2, i => @blocks[2 * i + 1].days)
}

// Puts stays and journeys back together as blocks.
pub fn interleave(stays: [Stay], journeys: [Span]) -> List<Block> {
  require journeys.size == max(stays.size - 1, 0)

  List.filled_by(stays.size + journeys.size, at => {
    if at % 2 == 0 { return stays[at / 2].block() }
    Block { activity: :travel, days: journeys[at / 2] }
  })
}

pub fn Trip.booked_stays(self) -> List<Stay> { @stays().filter(stay => stay.is_booked) }

// The position of the stay that has her in this city on this day, if she's there.
pub fn Trip.stay_on(self, city: City, day: Int) -> Size? {
  claim if result is some(at) { at < @blocks.size }
  claim every at, block in @blocks {
    (result == at) == (block.activity == :stay(city) and block.days.first <= day <= block.days.last)
  }

  @blocks.find_where(block => block.city() == city and block.days.has(day))
}

// The cities on the route, in the order that she first reaches them.
pub fn Trip.cities(self) -> List<City> {
  claim every city: City {
    result.has(city) == @blocks.any(block => block.activity == :stay(city))
  }

  claim every later in 0..result.size {
    every earlier in 0..later { result[earlier] != result[later] }
  }

  var cities = List<City>()
  for block in @blocks {
    if block.activity is :stay(city) and not cities.has(city) { cities.push(city) }
  }

  cities
}

pub Trip is StandIn {
  fn stand_in(self) -> List<Block> { @blocks }

  fn from_stand_in(take blocks: List<Block>) -> Trip? { Trip.of(blocks) }
}
