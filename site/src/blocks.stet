// The pieces of the trip, as they're drawn on the calendar and dragged across it.
import icons { Icon }
import ./changes { Grip }
import ./chart
import ./commands
import ./dragging
import ./planner
import ./score
import ./spotlight
import ./trip { City, Trip }
import ./words

pub view Stay(trip: Trip, at: Size, lanes: [City]) {
  block = trip.blocks.get(at) else return
  city = block.city() else return
  caught = score.stay_score(block, planner.springs)
  total = planner.springs.size
  dates = if block.is_booked { "{block.days.label()}, booked" } else { block.days.label() }

  <div
    class="stay placed"
    class.booked={block.is_booked}
    class.one-day={block.days.length() == 1}
    class.missed={spotlight.spring is some(spring) and not score.catches(block, spring)}
    style.--first={block.days.first}
    style.--length={block.days.length()}
    style.--lane={chart.lane_of(trip, at, lanes)}
  >
    <Draggable
      grip={:middle(at)}
      id="block-{at}"
      aria-label="{planner.city_name(city)}, {dates}, catches {words.out_of(caught, total)}"
      on.keydown={commands.press_on_block(at, event)}
    >
      // A short stay has room for its count, but not for the total.
      <span>
        <b>"{caught}"</b> if block.days.length() > max(2, "{total}".size) {
          <small>"/{total}"</small>
        }
      </span>
    </Draggable>
    if block.is_booked {
      <span class="lock"><Icon name={icons.lock}/></span>
    } else {
      // A tap ends in a mousedown, which would take the focus off the stay that it has selected.
      <span
        class="handle at-start"
        on.pointerdown={dragging.grab(:start(at), event)}
        on.pointermove={}
        on.mousedown.prevent={}
      ></span>
      <span
        class="handle at-end"
        on.pointerdown={dragging.grab(:end(at), event)}
        on.pointermove={}
        on.mousedown.prevent={}
      ></span>
    }
  </div>
}

// A journey sits on the edge of the lane that it leads to.
pub view Journey(trip: Trip, at: Size, lanes: [City]) {
  block = trip.blocks.get(at) else return
  (from, to) = chart.journey_lanes(trip, at, lanes)

  // One within a city keeps off the lane's middle too, where the best extra day may be marked.
  offset = if from == to { 1.0 / 3.0 } else { F64((from - to).clamp(-1, 1)) / 2.0 }

  <div
    class="journey placed"
    style.--first={block.days.first}
    style.--length={block.days.length()}
    style.--lane={F64(to) + offset}
  >
    <Draggable
      grip={:middle(at)}
      id="block-{at}"
      aria-label="Travel to {planner.city_name(lanes[to])}, {block.days.label()}"
    >
      <Icon name={icons.train_front}/>
    </Draggable>
  </div>
}

pub view WholeTrip(trip: Trip) {
  days = trip.days() else return

  <div class="whole placed" style.--first={days.first} style.--length={days.length()}>
    <Draggable grip={:whole} id="whole-trip" aria-label="Whole trip, {days.label()}">
      <Icon name={icons.move_horizontal}/>
      <span>"{days.label()} · {words.day_count(days)}"</span>
    </Draggable>
  </div>
}

// The arrow keys move it by a day. With Shift, they move only its last day.
view Draggable(grip: Grip, children: view(), ...button) {
  fn press(event: KeyEvent) {
    if event.alt or event.ctrl or event.meta { return }
    days = match event.key {
      "ArrowLeft" => -1
      "ArrowRight" => 1
      else => return
    }

    event.prevent_default()
    planner.select(grip.position())
    planner.move(if event.shift and grip is :middle(at) { :end(at) } else { grip }, days)
  }

  <button
    class="plain"
    class.selected={planner.selected is not none and planner.selected == grip.position()}
    on.pointerdown={dragging.grab(grip, event)}
    // An element needs this handler to keep hold of the pointer. The calendar follows its moves.
    on.pointermove={}
    on.focus={planner.select(grip.position())}
    on.click={planner.select(grip.position())}
    on.keydown={press(event)}
    ...
  >
    children()
  </button>
}
