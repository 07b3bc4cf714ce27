// A table of how the trip turns out in each spring.
import fields
import extra/data_table { Query }
import ./flower { Flower }
import ./outcomes
import ./planner
import ./score
import ./spotlight
import ./words

data Entry { position: Int, name: Text, days_late: Int, seen: Int, missed: Text }
Entry is fields.Fields

live route = planner.trip.cities().map(planner.city_name)
live all_outcomes = planner.springs.map(spring => outcomes.outcome(planner.trip, spring))
live entries = List.filled_by(@all_outcomes.size, at => entry(at))

fn entry(at: Size) -> Entry {
  missed = @all_outcomes[at].missed(@route)
  Entry {
    position: at,
    name: planner.springs[at].name,
    days_late: planner.days_late[at],
    seen: @route.size - missed.size,
    missed: missed.join(", "),
  }
}

pub view SpringsTable() {
  var query = Query { page_size: 10 }
  live columns = [
    data_table.column("name", "Spring"),
    data_table.column("days_late", "Timing"),
    data_table.column("seen", "Cities seen"),
    data_table.column("missed", "Missed"),
  ]
  live table = data_table.table(
    @entries,
    entry => "{entry.position}",
    @columns,
    @query,
    on.query: @query = value,
  )

  <section class="panel springs">
    <header>
      <hgroup><h2>"Spring by spring"</h2><Comparison/></hgroup>
    </header>
    <data_table.Table table={@table} label="Spring by spring" cards={false}>
      view cell(entry, field) { <Cell entry={entry} field={field}/> }
    </data_table.Table>
    <data_table.Footer table={@table}/>
  </section>
}

view Cell(entry: Entry, field: Str) {
  fn show_on_calendar() {
    spotlight.pin(entry.position)
    Window.scroll_to("summary")
  }

  match field {
    "name" => <button class="link" on.click={show_on_calendar()}>{entry.name}</button>
    "days_late" => "{words.timing(entry.days_late)}"
    "seen" => <span class="seen-count">
      if @all_outcomes.get(entry.position) is some(outcome) { <Flower outcome={outcome}/> }
      "{entry.seen} of {@route.size}"
    </span>
    else => <span class="misses">{entry.missed}</span>
  }
}

view Comparison() {
  complete = score.trip_score(planner.trip, planner.springs).complete
  multiplied = score.percent_if_unrelated(planner.trip, planner.springs)

  <p>
    "An early year is early everywhere, so the trip is tried in one whole spring at a time."
    if @route.size > 1 and multiplied != planner.chance(complete) {
      " That gives {planner.chance(complete)}%, where multiplying the cities' chances would give about {multiplied}%."
    }
  </p>
}
