// The pieces of the trip, as they're drawn on the calendar.
import icons { Icon }
import ./chart
import ./planner
import ./score
import ./trip { City, Trip }
import ./words

pub view Stay(trip: Trip, at: Size, lanes: [City]) {
  block = trip.blocks.get(at) else return
  city = block.city() else return
  caught = score.stay_score(block, planner.springs)
  total = planner.springs.size

  <div
    class="stay placed"
    style.--first={block.days.first}
    style.--length={block.days.length()}
    style.--lane={chart.lane_of(trip, at, lanes)}
  >
    <button
      class="plain"
      id="block-{at}"
      aria-label="{planner.city_name(city)}, {block.days.label()}, catches {words.out_of(caught, total)}"
    >
      // A short stay has room for its count, but not for the total.
      <span>
        <b>"{caught}"</b> if block.days.length() > 2 { <small>"/{total}"</small> }
      </span>
    </button>
  </div>
}

// A journey sits on the edge of the lane that it leads to.
pub view Journey(trip: Trip, at: Size, lanes: [City]) {
  block = trip.blocks.get(at) else return
  (from, to) = chart.journey_lanes(trip, at, lanes)

  <button
    class="journey placed plain"
    id="block-{at}"
    aria-label="Travel to {planner.city_name(lanes[to])}, {block.days.label()}"
    style.--first={block.days.first}
    style.--length={block.days.length()}
    style.--lane={F64(to) + F64((from - to).clamp(-1, 1)) / 2.0}
  >
    <Icon name={icons.train_front}/>
  </button>
}
