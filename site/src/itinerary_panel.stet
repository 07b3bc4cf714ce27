// The itinerary, to read or to copy into a message.
import icons { Icon }
import widgets/toasts
import ./itinerary
import ./planner

live lines = itinerary.lines(planner.trip, planner.forecast.cities, planner.springs)

action copy_itinerary() {
  skip if running

  text = itinerary.plain_text(planner.trip, planner.forecast.cities, planner.springs)
  if await Clipboard.write(text) {
    toasts.show("The itinerary is copied.", kind: :success)
  } else {
    toasts.show("This browser wouldn't copy it.", kind: :error)
  }
}

pub view ItineraryPanel() {
  <section class="panel itinerary">
    <header>
      <hgroup>
        <h2>"Itinerary"</h2>
        <p>
          if @lines.is_empty() {
            "Her stays will be listed here."
          } else {
            {itinerary.totals(@lines)}
          }
        </p>
      </hgroup>
      <button class="small" disabled={@lines.is_empty()} on.click={copy_itinerary()}>
        <Icon name={icons.clipboard_copy}/>"Copy"
      </button>
    </header>
    <ol>
      for i, line in @lines key i {
        <li data-kind={line.kind}>
          <span class="days">{line.days.label()}</span>
          <span class="title">
            {line.title}
            if line.is_booked { " " <span class="badge">"Booked"</span> }
          </span>
          if line.caught is some(caught) { <span class="chance">"{planner.chance(caught)}%"</span> }
        </li>
      }
    </ol>
  </section>
}
