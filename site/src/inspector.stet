// The bar under the calendar. It has buttons for what's selected, or else a key to the drawing.
import icons { Icon }
import ./changes { Grip }
import ./commands
import ./dragging
import ./planner
import ./score
import ./season
import ./words

pub view Inspector() {
  <div
    class="inspector"
    tabindex="-1"
    on.keydown={if planner.selected is some(at) { commands.press_on_block(at, event) }}
  >
    if planner.selected is some(at) {
      <Selection at={at}/>
    } else if planner.trip.blocks.is_empty() {
      <p>"She has nowhere to go yet. Press + beside a city, or click a day in its row."</p>
    } else {
      <p>"Drag a stay, its ends or a travel day. Click an empty day to add a stay."</p>
      <ul class="key">
        <li><i class="bloom"></i>"Share of springs in full bloom"</li>
        <li><i class="caught"></i>"Springs that a stay catches"</li>
        <li><i class="extra"></i>"Best extra day"</li>
        <li><Icon name={icons.train_front}/>"Travel"</li>
      </ul>
    }
  </div>
}

view Selection(at: Size) {
  block = dragging.trip.blocks.get(at) else return

  <p class="selection">
    if block.city() is some(city) {
      caught = score.stay_score(block, planner.springs)
      <b>{planner.city_name(city)}</b>
      " {words.day_count(block.days)}, catching {words.out_of(caught, planner.springs.size)}"
    } else {
      <b>"Travel"</b>
      " {words.day_count(block.days)}, with no observing"
    }
  </p>
  if block.activity != :travel {
    <label class="booking" data-tip="A booked stay keeps its dates (B)">
      <input type="checkbox" checked={block.is_booked} on.change={planner.toggle_booked(at)}/>
      "Booked"
    </label>
  }
  <div class="controls">
    <Stepper label="First day" day={block.days.first} grip={:start(at)}/>
    <Stepper label="Last day" day={block.days.last} grip={:end(at)}/>
    if block.activity != :travel {
      <button class="ghost small" disabled={block.is_booked} on.click={planner.remove_stay(at)}>
        <Icon name={icons.trash_2}/>"Remove stay"
      </button>
    }
  </div>
}

view Stepper(label: Str, day: Int, grip: Grip) {
  <div class="stepper" role="group" aria-label={label}>
    <span class="muted">{label}</span>
    <Step label="{label} earlier" grip={grip} days={-1}><Icon name={icons.chevron_left}/></Step>
    <output>{season.label(day)}</output>
    <Step label="{label} later" grip={grip} days={1}><Icon name={icons.chevron_right}/></Step>
  </div>
}

view Step(label: Str, grip: Grip, days: Int, children: view()) {
  // If another stay's booking is in the way, a press says which.
  in_way = changes.booking_in_way(planner.trip, grip, days)
  has_news =
    in_way is not none and in_way?.block() != planner.trip.blocks.get(grip.position() else 0)

  <button
    class="icon small"
    aria-label={label}
    disabled={changes.move(planner.trip, grip, days) is none and not has_news}
    on.click={planner.move(grip, days)}
  >
    children()
  </button>
}
