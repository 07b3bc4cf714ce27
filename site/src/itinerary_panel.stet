// The itinerary, to read or to copy into a message, and the offer to use its free days.
import icons { Icon }
import widgets/toasts
import ./free_days
import ./itinerary
import ./planner
import ./words

live lines = itinerary.lines(planner.trip, planner.forecast.cities, planner.springs)
live offer = free_days.offer(planner.trip, planner.springs)

action copy_itinerary() {
  skip if running

  text = itinerary.plain_text(planner.trip, planner.forecast.cities, planner.springs)
  if await Clipboard.write(text) {
    toasts.show("The itinerary is copied.", kind: :success)
  } else {
    toasts.show("This browser wouldn't copy it.", kind: :error)
  }
}

fn use_free_days() {
  planner.set_trip(@offer?.trip else return)

  // The button is now disabled, so it can't keep the focus.
  Window.focus("free-days")
}

pub view ItineraryPanel() {
  <section class="panel itinerary">
    <header>
      <hgroup>
        <h2>"Itinerary"</h2>
        <p>
          if @lines.is_empty() {
            "Her stays will be listed here."
          } else {
            {itinerary.totals(@lines)}
          }
        </p>
      </hgroup>
      <button class="small" disabled={@lines.is_empty()} on.click={copy_itinerary()}>
        <Icon name={icons.clipboard_copy}/>"Copy"
      </button>
    </header>
    <FreeDays/>
    <ol>
      for i, line in @lines key i {
        <li data-kind={line.kind}>
          <span class="days">{line.days.label()}</span>
          <span class="title">
            {line.title}
            if line.is_booked { " " <span class="badge">"Booked"</span> }
          </span>
          if line.caught is some(caught) { <span class="chance">"{planner.chance(caught)}%"</span> }
        </li>
      }
    </ol>
  </section>
}

view FreeDays() {
  live unstretched = free_days.bookings_with_free_days(planner.trip)

  <div class="free-days" id="free-days" tabindex="-1">
    <button
      class="small"
      aria-describedby="free-days-offer"
      disabled={@offer is none}
      on.click={use_free_days()}
    >
      <Icon name={icons.unfold_horizontal}/>"Use free days"
    </button>
    <div id="free-days-offer">
      if @offer is some(offer) {
        <p>
          "Adds {offer.added_days.with_noun("day", "days")}: "
          <span>"{offer.before} → " <b>{words.out_of(offer.after, planner.springs.size)}</b></span>
        </p>
      } else if @unstretched.is_empty() {
        <p>{why_no_free_days(planner.trip.stay_count())}</p>
      }
      if not @unstretched.is_empty() {
        left = itinerary.count_days(@lines, :free) - (@offer?.added_days else 0)
        <p class="left-free">
          "{left.with_noun("free day", "free days")} can't be used, since {planner.bookings_text(@unstretched)}."
        </p>
      }
    </div>
  </div>
}

table why_no_free_days(stays: Size) -> Str {
  0    => "Add a stay first."
  1    => "A trip with one stay has no free days."
  else => "She has no free days left."
}
