// Each city's name and its lane of days, either of which can add a stay there.
import icons { Icon }
import ./dragging
import ./forecast { count_in_bloom }
import ./new_stays
import ./planner
import ./score
import ./season { Span }
import ./spotlight
import ./trip { City }

const new_stay_days = 3

pub view CityLabel(city: City) {
  live name = planner.city_name(city)
  live first_stay = dragging.trip.blocks.find_where(block => block.city() == city)
  live is_on_route = @first_stay is not none

  <li class.on-route={@is_on_route}>
    if @first_stay is some(at) {
      <button
        class="plain name"
        aria-label="Go to the stay in {@name}"
        title={@name}
        on.click={planner.go_to(at)}
      >
        {@name}
      </button>
    } else {
      <span class="name" title={@name}>{@name}</span>
    }
    if @is_on_route and spotlight.spring is some(spring) {
      if score.sees(dragging.trip, city, spring) {
        <span class="chance">"seen"</span>
      } else {
        <span class="missed">"missed"</span>
      }
    } else if @is_on_route {
      <span class="chance">
        "{planner.chance(score.city_score(dragging.trip, city, planner.springs))}%"
      </span>
    } else {
      <button
        class="icon small"
        aria-label="Add a stay in {@name}"
        data-tip="Add a stay on the likeliest days"
        on.click={planner.add_stay(city, likeliest_days(city))}
      >
        <Icon name={icons.plus}/>
      </button>
    }
  </li>
}

// A day on which she's in the city stands for that stay, so that a near miss adds nothing.
fn is_there(city: City, day: Int) -> Bool { planner.trip.stay_on(city, day) is not none }

fn choose_day(city: City, day: Int) {
  match planner.trip.stay_on(city, day) {
    some(at) => planner.go_to(at)
    none => planner.add_stay(city, stay_around(day))
  }
}

// Under the pointer, it shows the stay that a click would add.
pub view Lane(city: City) {
  var pointed_at: Int? = none
  live is_over_stay = @pointed_at is some(day) and is_there(city, day)

  <div
    class="lane"
    class.over-stay={@is_over_stay}
    role="presentation"
    on.pointermove={@pointed_at = if event.touch { none } else { whole_day_under(event) }}
    on.pointerleave={@pointed_at = none}
    // A new stay can widen the calendar, so the rest of a double click would land on another day.
    on.click={
      day = whole_day_under(event)
      if event.click_count <= 1 or is_there(city, day) { choose_day(city, day) }
    }
  >
    if spotlight.spring is some(spring) and spring.blooms.get(city) is some(bloom) {
      <div class="bloom placed" style.--first={bloom.first} style.--length={bloom.length()}></div>
    }
    if @pointed_at is some(day) and not @is_over_stay { <NewStay city={city} day={day}/> }
    <DayPicker city={city}/>
  </div>
}

// The keyboard's way to point at a day. It shows only while it has the focus.
view DayPicker(city: City) {
  var picked: Int? = none
  live days = stay_around(@picked else dragging.shown_days.first)
  live middle = @days.first + new_stay_days / 2
  live label = "Pick days in {planner.city_name(city)}"

  fn pick(day: Int) {
    @picked = day.clamp(dragging.shown_days.first, dragging.shown_days.last)
    Window.scroll_into_view("picker-{city}")
  }

  <button
    class="plain picker placed"
    id="picker-{city}"
    aria-label={if @picked is none { @label } else { "{@label}, {@days.label()}" }}
    style.--first={@days.first}
    style.--length={@days.length()}
    on.focus={pick(likeliest_days(city).first + new_stay_days / 2)}
    on.blur={@picked = none}
    on.keydown.left.prevent={if @picked is some(day) { pick(day - 1) }}
    on.keydown.right.prevent={if @picked is some(day) { pick(day + 1) }}
    on.click={
      event.stop_propagation()
      choose_day(city, @middle)
    }
  ></button>
  if @picked is some(day) and not is_there(city, @middle) { <NewStay city={city} day={day}/> }
}

view NewStay(city: City, day: Int) {
  days = stay_around(day)
  in_bloom = planner.chance(count_in_bloom(planner.springs, city, day))

  <div class="new-stay placed" style.--first={days.first} style.--length={days.length()}>
    <Icon name={icons.plus}/>
    <small>"{season.label(day)}: {in_bloom}% in bloom"</small>
  </div>
}

fn likeliest_days(city: City) -> Span { new_stays.best_days(planner.springs, city, new_stay_days) }

fn whole_day_under(event: PointerEvent) -> Int {
  dragging.day_under(event)
    .floor()
    .to_int_clamped(dragging.shown_days.first, dragging.shown_days.last)
}

fn stay_around(day: Int) -> Span {
  first = (day - new_stay_days / 2).clamp(0, season.last_day + 1 - new_stay_days)
  Span { first, last: first + new_stay_days - 1 }
}
