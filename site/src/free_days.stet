// Stretching her stays over her free days, and what that would gain.
import ./forecast { Spring }
import ./proposals { observing_days }
import ./score { trip_score }
import ./season { Span }
import ./trip { Block, Stay, Trip }

// `before` and `after` are how many springs the whole trip catches.
pub data Offer { trip: Trip, added_days: Int, before: Int, after: Int }

// It's none if there are no days to add.
pub fn offer(trip: Trip, springs: [Spring]) -> Offer? {
  claim (result is none) == (stretch_stays(trip) == trip)
  claim if result is some(offered) {
    offered.trip == stretch_stays(trip)
      and offered.added_days > 0
      and observing_days(offered.trip) == observing_days(trip) + offered.added_days
      and offered.before == trip_score(trip, springs).complete
      and offered.after == trip_score(offered.trip, springs).complete
  }

  longer = stretch_stays(trip)
  if longer == trip { return none }
  Offer {
    added_days: observing_days(longer) - observing_days(trip),
    before: trip_score(trip, springs).complete,
    after: trip_score(longer, springs).complete,
    trip: longer,
  }
}

// Stretches each stay that isn't booked out to the journeys on either side of it.
pub fn stretch_stays(trip: Trip) -> Trip {
  claim never panics
  claim result.days() == trip.days()
  claim result.blocks.size == trip.blocks.size and every i, was in trip.blocks {
    now = result.blocks[i]
    if was.is_booked or was.activity == :travel {
      now == was
    } else {
      now == Block { ..was, days: now.days }
        and (i == 0 or trip.blocks[i - 1].days.last + 1 == now.days.first)
        and (i == trip.blocks.size - 1 or now.days.last + 1 == trip.blocks[i + 1].days.first)
    }
  }

  blocks = List.filled_by(trip.blocks.size, at => {
    block = trip.blocks[at]
    if block.is_booked or block.activity == :travel { return block }
    Block { ..block, days: room_for(trip, at) }
  })

  Trip.of(blocks) else panic("the stays took only free days")
}

// The booked stays that have free days beside them, which are left free.
pub fn bookings_with_free_days(trip: Trip) -> List<Stay> {
  var found = List<Stay>()
  for at, block in trip.blocks {
    if block.is_booked and room_for(trip, at) != block.days { found.push(trip.stay_at(at)) }
  }

  found
}

// A stay's own days, and the free days on either side. There are none beyond the trip's ends.
fn room_for(trip: Trip, at: Size) -> Span {
  require at < trip.blocks.size

  blocks = trip.blocks
  Span {
    first: if at == 0 { blocks[at].days.first } else { blocks[at - 1].days.last + 1 },
    last: if at == blocks.size - 1 { blocks[at].days.last } else { blocks[at + 1].days.first - 1 },
  }
}
