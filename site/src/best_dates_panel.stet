// The budget's field, and the dates that are proposed for it.
import fields
import icons { Icon }
import extra/data_table { Query }
import ./best_dates
import ./planner
import ./proposals { Budget, Rating }
import ./score { stay_score }
import ./search { Answer }
import ./trip { Trip }
import ./words

pub view BestDatesPanel() {
  <section class="panel best-dates" id="best-dates" tabindex="-1">
    <header>
      <hgroup>
        <h2>"Best dates"</h2>
        <p>"Shares out a budget of days among the same stays, around any that are booked."</p>
      </hgroup>
      <form novalidate on.submit={best_dates.ask()}>
        <label>
          "Observing days"
          <input
            inputmode="numeric"
            autocomplete="off"
            value={best_dates.budget_text}
            on.input={best_dates.type_budget(value)}
          />
        </label>
        <button disabled={planner.trip.blocks.is_empty()}>
          <Icon name={icons.sparkles}/>"Find best dates"
        </button>
      </form>
    </header>
    <div class="finding" role="status">
      match best_dates.stage {
        :idle => if planner.trip.blocks.is_empty() {
          <p class="muted">"There are no stays to find dates for."</p>
        }
        :bad_budget(reason) => <p class="danger">{reason}</p>
        :searching => <p class="muted"><span class="spinner"></span>"Searching…"</p>
        :not_loaded => <p class="danger">
          "The search couldn't be loaded. Check the connection, and try again."
        </p>
        :answered(budget, answer) => <Finding budget={budget} answer={answer}/>
      }
    </div>
    if best_dates.stage is :answered(_, answer) and answer.proposal is some(trip) {
      <Proposal trip={trip} rating={answer.rating}/>
    }
  </section>
}

view Finding(budget: Budget, answer: Answer) {
  within = "within {budget.with_noun("day", "days")}"

  <p>
    if answer.is_best_possible {
      <b class="badge success">"Best possible"</b>
    } else {
      <b class="badge warning">"Best found"</b>
    }
    " "
    match (answer.proposal is none, answer.is_best_possible) {
      (true, true) => "No dates {within} do better than the trip as it is, so nothing is proposed."
      (
        true,
        false,
      ) => "The search was cut short. It found no dates {within} that do better than the trip as it is, so nothing is proposed."
      (false, true) => "No dates {within} do better than these."
      (
        false,
        false,
      ) => "The search was cut short, so other dates {within} may do better than these."
    }
  </p>
}

view Proposal(trip: Trip, rating: Rating) {
  live now = proposals.rate(planner.trip, planner.springs)
  live journeys = trip.journeys().map(days => days.label())

  <div class="proposal">
    <div class="stack">
      <dl>
        <dt>"Whole trip"</dt>
        <dd>
          "{@now.score.complete} → "
          <b>{words.out_of(rating.score.complete, planner.springs.size)}</b>
          " ({planner.chance(@now.score.complete)}% → {planner.chance(rating.score.complete)}%)"
        </dd>
        <dt>"Sightings"</dt>
        <dd>"{@now.score.sightings} → " <b>"{rating.score.sightings}"</b></dd>
        <dt>"Days used"</dt>
        <dd>"{@now.days} → " <b>"{rating.days}"</b></dd>
      </dl>
      if not @journeys.is_empty() {
        <p class="journeys">"She travels on {words.listed(@journeys)}."</p>
      }
      <div class="row">
        <button class="primary" on.click={best_dates.take_proposal()}>"Take these dates"</button>
        <button class="ghost" on.click={best_dates.withdraw()}>"Dismiss"</button>
      </div>
    </div>
    <Stays trip={trip}/>
  </div>
}

data Entry { position: Int, city: Text, dates: Text, catches: Text }
Entry is fields.Fields

fn entries(trip: Trip) -> List<Entry> {
  stays = trip.stays()
  List.filled_by(stays.size, position => {
    stay = stays[position]
    Entry {
      position,
      city: planner.city_name(stay.city),
      dates: stay.days.label() + if stay.is_booked { ", booked" } else { "" },
      catches: "{stay_score(stay.block(), planner.springs)} of {planner.springs.size}",
    }
  })
}

view Stays(trip: Trip) {
  live rows = entries(trip)
  live columns = [
    data_table.column("city", "Stay", sortable: false),
    data_table.column("dates", "New dates", sortable: false),
    data_table.column("catches", "Catches", sortable: false),
  ]

  // The season has room for only 91 stays, so they're all on one page.
  live table =
    data_table.table(@rows, entry => "{entry.position}", @columns, Query { page_size: 100 })

  <data_table.Table table={@table} label="Proposed stays" cards={false}/>
}
