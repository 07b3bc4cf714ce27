// The bar under the calendar. It has buttons for what's selected, or else a key to the drawing.
import icons { Icon }
import ./changes { Grip }
import ./commands
import ./dragging
import ./planner
import ./score
import ./season
import ./words

pub view Inspector() {
  <div
    class="inspector"
    tabindex="-1"
    on.keydown={if planner.selected is some(at) { commands.press_on_block(at, event) }}
  >
    if planner.selected is some(at) {
      <Selection at={at}/>
    } else if planner.trip.blocks.is_empty() {
      <p>"She has nowhere to go yet. Press + beside a city, or click a day in its row."</p>
    } else {
      <p>"Drag a stay, its ends or a travel day. Click an empty day to add a stay."</p>
      <ul class="key">
        <li><i class="bloom"></i>"Share of springs in full bloom"</li>
        <li><i class="caught"></i>"Springs that a stay catches"</li>
        <li><i class="extra"></i>"Best extra day"</li>
        <li><Icon name={icons.train_front}/>"Travel"</li>
      </ul>
    }
  </div>
}

view Selection(at: Size) {
  block = dragging.trip.blocks.get(at) else return

  <p class="selection">
    if block.city() is some(city) {
      caught = score.stay_score(block, planner.springs)
      <b>{planner.city_name(city)}</b>
      " {words.day_count(block.days)}, catching {words.out_of(caught, planner.springs.size)}"
    } else {
      <b>"Travel"</b>
      " {words.day_count(block.days)}, with no observing"
    }
  </p>
  if block.activity != :travel {
    <label class="booking" data-tip="A booked stay keeps its dates (B)">
      <input type="checkbox" checked={block.is_booked} on.change={planner.toggle_booked(at)}/>
      "Booked"
    </label>
  }
  <div class="controls">
    <Stepper
      label="First day"
      day={block.days.first}
      grip={:start(at)}
      is_booked={block.is_booked}
    />
    <Stepper label="Last day" day={block.days.last} grip={:end(at)} is_booked={block.is_booked}/>
    if block.activity != :travel {
      <button class="ghost small" disabled={block.is_booked} on.click={planner.remove_stay(at)}>
        <Icon name={icons.trash_2}/>"Remove stay"
      </button>
    }
  </div>
}

// A booked stay's own buttons are off, since the tick beside them already says why.
view Stepper(label: Str, day: Int, grip: Grip, is_booked: Bool) {
  <div class="stepper" role="group" aria-label={label}>
    <span class="muted">{label}</span>
    <Step label="{label} earlier" grip={grip} days={-1} is_off={is_booked}>
      <Icon name={icons.chevron_left}/>
    </Step>
    <output>{season.label(day)}</output>
    <Step label="{label} later" grip={grip} days={1} is_off={is_booked}>
      <Icon name={icons.chevron_right}/>
    </Step>
  </div>
}

view Step(label: Str, grip: Grip, days: Int, is_off: Bool, children: view()) {
  <button
    class="icon small"
    aria-label={label}
    disabled={is_off or not does_something(grip, days)}
    on.click={planner.move(grip, days)}
  >
    children()
  </button>
}

// A press either makes the move, or names the booking that stops it.
fn does_something(grip: Grip, days: Int) -> Bool {
  changes.move(planner.trip, grip, days) is not none
    or changes.booking_that_stops(planner.trip, grip, days) is not none
}
