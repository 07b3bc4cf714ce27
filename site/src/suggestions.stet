// The two cards of advice, and the mark on the calendar for the best extra day.
import ./advice { ExtraDay, Shift, Way }
import ./chart
import ./dragging
import ./planner
import ./score { Score }
import ./season
import ./side_effects { Loss, side_effects_of }
import ./trip { City }
import ./words

const extra_days_listed = 3
const shift_days_charted = 7

// An extra day as it's offered, on its card and by the mark.
data Offer { extra: ExtraDay, stays_pushed: Int, warnings: List<Warning> }
data Warning { kind: WarningKind, sentence: Text }
type WarningKind = cost | moved

// Advice is about the saved trip. It takes many scorings, so it waits for a drag to be let go.
live now = score.trip_score(planner.trip, planner.springs)
live extra_days = advice.extra_days(planner.trip, planner.springs)
live offers = @extra_days[..min(@extra_days.size, extra_days_listed)].map(offer_of)
live best_shift = advice.best_shift(planner.trip, planner.springs)
live bookings = planner.trip.booked_stays()
live is_stale = dragging.trip != planner.trip

pub view ExtraDayCard() {
  <section class="panel advice" class.stale={@is_stale} id="extra-day" tabindex="-1">
    <h2>"One extra day"</h2>
    if @offers.is_empty() {
      caveat = if @bookings.is_empty() { "" } else { " without changing a booked stay" }
      <p class="nothing">{why_not("No single extra day would catch any more{caveat}.")}</p>
    } else {
      <ol>
        for rank, offer in @offers key rank {
          <li><ExtraDayButton offer={offer}/></li>
        }
      </ol>
    }
  </section>
}

view ExtraDayButton(offer: Offer) {
  (extra, pushed) = (offer.extra, offer.stays_pushed)

  <button class="plain extra" on.click={take_extra_day(extra)}>
    <span>
      <b>{planner.city_name(extra.city)}</b>
      if extra.way == :arrive_earlier { ", arrive a day earlier" } else { ", leave a day later" }
      <small>
        "Adds {season.label(extra.day)}"
        if pushed > 0 {
          ", and moves {pushed.with_noun("other stay", "other stays")}"
        }
      </small>
      for i, warning in offer.warnings key i {
        <small class={warning.kind.name}>{warning.sentence}</small>
      }
    </span>
    <span class="gain">{gain(extra.score)}</span>
  </button>
}

pub view ExtraDayMark(lanes: [City]) {
  best = @offers.first() else return

  if @is_stale { return }

  <button
    class="plain mark placed"
    aria-label="Add the best extra day"
    data-tip={tip(best)}
    style.--first={best.extra.day}
    style.--lane={chart.lane_of(planner.trip, best.extra.at, lanes)}
    on.click={take_extra_day(best.extra)}
  >
    "+"
  </button>
}

fn take_extra_day(extra: ExtraDay) { planner.move(extra.grip(), extra.way.days) }

pub view ShiftCard() {
  <section class="panel advice" class.stale={@is_stale} id="shift" tabindex="-1">
    <h2>"Shift everything"</h2>
    if not planner.trip.blocks.is_empty() and @bookings.is_empty() { <ShiftChart/> }
    if @bookings.first() is some(stay) {
      <p class="nothing">
        "The whole trip can't be shifted while {planner.bookings_text([stay])}."
        if @bookings.size > 1 { " In all, {@bookings.size} stays are booked." }
      </p>
    } else if @best_shift is some(best) {
      <button class="plain extra best" on.click={planner.move(:whole, best.days)}>
        <span>"Go " <b>{words.shift(best.days)}</b></span>
        <span class="gain">{gain(best.score)}</span>
      </button>
    } else {
      <p class="nothing">{why_not("No earlier or later start does better.")}</p>
    }
  </section>
}

view ShiftChart() {
  live shifts = List.filled_by(
    2 * shift_days_charted + 1,
    i => advice.consider_shift(planner.trip, planner.springs, i - shift_days_charted),
  )
  live heights = @shifts.map(shift => shift?.score.complete else 0)
  live tallest = @heights.max() else 0

  <div class="shifts" role="group" aria-label="The whole trip's chance if it's shifted">
    for i, shift in @shifts key i {
      <ShiftBar days={i - shift_days_charted} shift={shift} tallest={@tallest}/>
    }
    <b class="peak" style.--bar={@heights.find(@tallest) else 0} aria-hidden="true">
      "{planner.chance(@tallest)}%"
    </b>
  </div>
}

// `tallest` is how many springs fill a bar's track.
view ShiftBar(days: Int, shift: Shift?, tallest: Int) {
  complete = shift?.score.complete else 0
  chance = planner.chance(complete)
  label = "{words.shift(days)}: {if shift is none { "outside the season" } else { "{chance}%" }}"

  <button
    class="plain"
    class.now={days == 0}
    class.best={@best_shift?.days == days}
    aria-label={label}
    data-tip={label}
    disabled={shift is none}
    on.click={planner.move(:whole, days)}
  >
    <span class="track">
      <i style.height="{100.0 * F64(complete) / F64(max(tallest, 1))}%"></i>
    </span>
    <small>
      if days < 0 { "−{-days}" } else if days > 0 { "+{days}" } else { "0" }
    </small>
  </button>
}

// A change that completes no more springs is still suggested if she'd see more cities in the rest.
fn gain(after: Score) -> Text {
  springs = after.complete - @now.complete
  if springs > 0 { return "+{springs.with_noun("spring", "springs")}" }
  "+{(after.sightings - @now.sightings).with_noun("sighting", "sightings")}"
}

fn offer_of(extra: ExtraDay) -> Offer {
  effects = side_effects_of(planner.trip, planner.springs, extra)
  var warnings = effects.losses.map(loss => Warning { kind: :cost, sentence: loss_text(loss) })
  if not effects.journeys_moved.is_empty() {
    warnings.push(Warning {
      kind: :moved,
      sentence: journeys_text(effects.journeys_moved, extra.way),
    })
  }

  Offer { extra, stays_pushed: effects.stays_pushed, warnings }
}

fn loss_text(loss: Loss) -> Text {
  left = words.out_of(loss.after, planner.springs.size)
  "{planner.city_name(loss.city)} falls from {loss.before} to {left}"
}

fn journeys_text(moved: [Size], way: Way) -> Text {
  journeys = if moved.size == 1 { "journey" } else { "journeys" }
  dates = words.listed(moved.map(at => planner.trip.blocks[at].days.label()))
  "Moves the {journeys} of {dates} a day {if way == :arrive_earlier { "earlier" } else { "later" }}"
}

fn tip(best: Offer) -> Text {
  warnings = best.warnings.map(warning => warning.sentence)
  (["The best extra day: {gain(best.extra.score)}"] + warnings).join(". ")
}

fn why_not(otherwise: Str) -> Text {
  if planner.trip.blocks.is_empty() { return "Add a stay first." }
  if @now.complete == planner.springs.size { return "She already catches every spring." }
  otherwise
}
