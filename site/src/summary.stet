// The score for the whole trip, and a blossom for each spring.
import icons { Icon }
import ./dragging
import ./flower { Flower }
import ./outcomes { Outcome }
import ./planner
import ./score
import ./spotlight
import ./words

live total = planner.springs.size
live result = score.trip_score(dragging.trip, planner.springs)
live route = dragging.trip.cities().map(planner.city_name)
live all_outcomes = planner.springs.map(spring => outcomes.outcome(dragging.trip, spring))

// With this many springs, petals would be too small to see and slow to draw.
live is_packed = @total > 160

pub view Summary() {
  <section class="panel summary" id="summary" aria-label="The whole trip">
    <Headline/>
    <div
      class="blossoms"
      class.few={@total <= 12}
      class.crowded={@total > 60}
      class.packed={@is_packed}
      on.pointerleave={spotlight.point_at(none)}
    >
      for at, outcome in @all_outcomes key at { <SpringButton at={at} outcome={outcome}/> }
    </div>
    <Caption/>
  </section>
}

view Headline() {
  <div class="headline" role="status">
    <strong class="odds">"{planner.chance(@result.complete)}" <small>"%"</small></strong>
    <div>
      if @route.is_empty() {
        <h2>"No stays yet"</h2>
        <p>"Add one on the calendar to see its chances."</p>
      } else {
        <h2>"Full bloom in {words.all_of(@route)}"</h2>
        <p>
          "in {words.out_of(@result.complete, @total)}."
          if @route.size > 1 {
            " On average she sees {(F64(@result.sightings) / F64(@total)).to_fixed(1)} cities."
          }
        </p>
      }
    </div>
  </div>
}

// Only one of these is a stop for the Tab key. The caption's buttons reach the rest.
view SpringButton(at: Size, outcome: Outcome) {
  <button
    class="plain"
    tabindex={if at == 0 { 0 } else { -1 }}
    aria-label="Show {planner.springs[at].name}"
    aria-pressed={spotlight.pinned == at}
    on.pointerenter={if not event.touch { spotlight.point_at(at) }}
    on.click={spotlight.toggle(at)}
  >
    if @is_packed {
      <i class="dot" class.complete={outcome.is_complete}></i>
    } else {
      <Flower outcome={outcome}/>
    }
  </button>
}

view Caption() {
  live longest_name = planner.springs.max_by(spring => spring.name.char_count())?.name else ""
  live longest = "{@longest_name}, {words.timing(-10)}. {words.verdict(@route)}"

  <div class="caption" tabindex="-1" data-longest={@longest}>
    if spotlight.position is some(at) and spotlight.spring is some(spring) {
      <p>
        <b>{spring.name}</b>
        ", {words.timing(planner.days_late[at])}. "
        if not @route.is_empty() { {words.verdict(@all_outcomes[at].missed(@route))} }
      </p>
    } else if @is_packed {
      <p>"Each dot is a spring, from early to late, in pink if it's caught. Pick one to see it."</p>
    } else {
      <p>
        "Each blossom is a spring, from early to late. Each petal is a city. Pick one to see it."
      </p>
    }
    if spotlight.pinned is not none {
      <button class="ghost icon small" aria-label="Earlier spring" on.click={spotlight.step(-1)}>
        <Icon name={icons.chevron_left}/>
      </button>
      <button class="ghost icon small" aria-label="Later spring" on.click={spotlight.step(1)}>
        <Icon name={icons.chevron_right}/>
      </button>
      <button class="ghost icon small" aria-label="Show all springs" on.click={spotlight.clear()}>
        <Icon name={icons.x}/>
      </button>
    }
  </div>
}
