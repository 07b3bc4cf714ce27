// The calendar: a lane for each city, with its blooms behind and the trip in front.
import page
import ./blocks { Journey, Stay, WholeTrip }
import ./chart
import ./dragging
import ./lanes { CityLabel, Lane }
import ./planner
import ./season { Month, Span }
import ./spotlight
import ./suggestions { ExtraDayMark }

// The last city to bloom is at the top, so the front climbs the page as it does the map.
live lanes = planner.forecast.cities_along_front().reversed()
live shown = dragging.shown_days

live selected_days = if planner.selected is some(at) {
  dragging.trip.blocks.get(at)?.days
} else {
  none
}

pub view Calendar() {
  // On a narrow screen, the first days of the season would show nothing but empty lanes.
  task scroll_to_trip {
    await next_draw()
    (first_stay, field) = (page.rect("#block-0") else return, page.rect("#field") else return)
    Window.scroll("calendar", (first_stay.x - field.x - 24.0).to_int_clamped(0, 10_000), 0)
  }

  <div class="calendar" id="calendar" tabindex="-1">
    <div
      class="sheet"
      class.many-lanes={@lanes.size > 9}
      style.--first-day={@shown.first}
      style.--day-count={@shown.length()}
      style.--lane-count={@lanes.size}
      on.pointermove={dragging.follow(event)}
      on.pointerup={dragging.let_go(event)}
      on.pointercancel={dragging.cancel()}
    >
      <div class="corner">"Whole trip"</div>
      <Ruler/>
      <ul class="cities">
        for city in @lanes { <CityLabel city={city}/> }
      </ul>
      <div class="field" id="field">
        <Backdrop/>
        for city in @lanes { <Lane city={city}/> }
        <ExtraDayMark lanes={@lanes}/>
        // Once a stay comes or goes, a position may belong to another. So they're all drawn anew,
        // and the focus falls to the calendar.
        for at, block in dragging.trip.blocks key (at, dragging.trip.blocks.size) {
          if block.activity == :travel {
            <Journey trip={dragging.trip} at={at} lanes={@lanes}/>
          } else {
            <Stay trip={dragging.trip} at={at} lanes={@lanes}/>
          }
        }
      </div>
    </div>
  </div>
}

view Ruler() {
  <div class="ruler">
    for month in Month.all {
      first = max(month.first_day, @shown.first)
      length = min(month.first_day + month.length - 1, @shown.last) - first + 1
      if length > 0 {
        <div class="month placed" style.--first={first} style.--length={length}>
          <span>{month.title}</span>
        </div>
      }
    }
    for day in @shown.first..=@shown.last {
      <span
        class="date placed"
        class.selected={@selected_days?.has(day) else false}
        style.--first={day}
      >
        "{season.date_of(day)}"
      </span>
    }
    <WholeTrip trip={dragging.trip}/>
  </div>
}

view Backdrop() {
  <svg
    viewBox="{@shown.first} 0 {@shown.length()} {@lanes.size}"
    preserveAspectRatio="none"
    aria-hidden="true"
  >
    for day in @shown.first + 1..=@shown.last {
      <path class="rule" class.new-month={season.date_of(day) == 1} d="M{day} 0V{@lanes.size}"/>
    }
    for lane, city in @lanes key city {
      <path
        class="cloud"
        class.faint={spotlight.spring is not none}
        d={chart.cloud_path(planner.springs, city, lane, @shown)}
      />
    }
    <path class="route" d={chart.route_path(dragging.trip, @lanes)}/>
  </svg>
}
