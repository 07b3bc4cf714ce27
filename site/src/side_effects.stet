// What taking an extra day would do to the rest of the trip.
import ./advice { ExtraDay }
import ./changes
import ./forecast { Spring }
import ./score { stay_score }
import ./trip { City, Trip }

// The stay at this position catches `before` springs, and would catch only `after`.
pub data Loss { at: Size, city: City, before: Int, after: Int }

// Both lists are in the trip's order.
pub data SideEffects {
  stays_pushed: Int,           // How many other stays would move.
  losses: List<Loss>,          // The stays that would catch fewer springs.
  journeys_moved: List<Size>,  // The positions of the journeys that would move.
}

pub fn side_effects_of(trip: Trip, springs: [Spring], extra: ExtraDay) -> SideEffects {
  spec taken = changes.drag(trip, extra.grip(), extra.way.days).blocks

  // If the page mentions no other stay, then none moves.
  claim (result.stays_pushed == 0) == every at, block in trip.blocks {
    block.activity == :travel or extra.at == at or taken.get(at) == block
  }

  claim every at, block in trip.blocks {
    result.losses.any(loss => loss.at == at)
      == (stay_score(taken[at], springs) < stay_score(block, springs))
  }

  claim every loss in result.losses {
    trip.blocks.get(loss.at)?.activity == :stay(loss.city)
      and loss.before == stay_score(trip.blocks[loss.at], springs)
      and loss.after == stay_score(taken[loss.at], springs)
  }

  claim every i in 1..result.losses.size { result.losses[i - 1].at < result.losses[i].at }

  claim every at, block in trip.blocks {
    result.journeys_moved.has(at) == (block.activity == :travel and taken[at].days != block.days)
  }

  claim every at in result.journeys_moved { at < trip.blocks.size }
  claim every i in 1..result.journeys_moved.size {
    result.journeys_moved[i - 1] < result.journeys_moved[i]
  }

  longer = extra.taken(trip)
  var stays_pushed = 0, losses = List<Loss>(), journeys_moved = List<Size>()
  for at, was in trip.blocks {
    invariant every loss in losses {
      loss.at < at
        and trip.blocks[loss.at].activity == :stay(loss.city)
        and loss.before == stay_score(trip.blocks[loss.at], springs)
        and loss.after == stay_score(taken[loss.at], springs)
        and loss.after < loss.before
    }

    invariant every moved in journeys_moved {
      moved < at
        and trip.blocks[moved].activity == :travel
        and taken[moved].days != trip.blocks[moved].days
    }

    now = longer.blocks[at]
    if now == was { continue }
    match was.activity {
      :travel => journeys_moved.push(at)
      :stay(city) => {
        if at != extra.at { stays_pushed += 1 }
        (before, after) = (stay_score(was, springs), stay_score(now, springs))
        if after < before { losses.push(Loss { at, city, before, after }) }
      }
    }
  }

  SideEffects { stays_pushed, losses, journeys_moved }
}
