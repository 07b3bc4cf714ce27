// Asking for the best dates, and the proposal that comes back.
import worker
import ./planner
import ./plan { Plan }
import ./proposals { Budget, least_budget, max_budget, observing_days }
import ./search { Answer, Search }

// The search normally ends well before this by itself. A slow device has to be stopped.
const time_limit = 8s
const effort_between_looks = 20_000_000

// An answer is due in ten seconds, download and all. The last is for the work that's under way.
const deadline = 9s

pub type Stage = idle | refused(Text) | searching | answered(Budget, Answer)

var latest: Stage = :idle
var asked_about: Plan? = none

// Until a budget is typed, it's the trip's own number of days.
var typed: Text? = none

pub live budget_text = @typed else "{observing_days(planner.trip)}"
pub live stage = if @asked_about == planner.plan { @latest } else { Stage.idle }

// Undoing a change doesn't bring the proposal back.
task withdraw_stale_proposal {
  restart on planner.plan

  withdraw()
}

pub fn withdraw() {
  ask.stop()
  (@latest, @asked_about) = (:idle, none)
}

pub fn type_budget(text: Str) {
  @typed = text
  withdraw()
}

pub action ask() {
  skip if running

  (trip, springs, asked_at) = (planner.trip, planner.springs, Clock.monotonic())
  @asked_about = planner.plan
  budget = read_budget() catch Refusal { reason } {
    @latest = :refused(reason)
    return
  }

  @latest = :searching
  var kept = await race(
    () => await worker.keep(() => Search(trip, springs, budget)),
    () => {
      await sleep(deadline)
      none
    },
  ) else return blame_connection()

  // The download takes nothing from the search's own time, since that would change the dates. If
  // there isn't time for both, nothing is proposed.
  loaded_at = Clock.monotonic()
  var is_over = false
  while not is_over and Clock.monotonic() - loaded_at < time_limit {
    if Clock.monotonic() - asked_at >= deadline { return blame_connection() }
    is_over = await kept.run((edit it) => {
      it.advance(effort_between_looks)
      it.is_over()
    })
  }

  @latest = :answered(budget, await kept.run(it => it.answer()))
}

fn blame_connection() {
  @latest = :refused("The search couldn't be loaded. Check the connection, and try again.")
}

data Refusal { reason: Text }

fn read_budget() -> Budget {
  least = least_budget(planner.trip)
  days = @budget_text.trim().to_int()
  if days is some(few) and few < least {
    fail Refusal {
      reason: "That's too few. She needs at least {least.with_noun("day", "days")}: one for each stay, and all the days of any that's booked.",
    }
  }

  Budget.of(days else -1) else fail Refusal {
    reason: "The budget has to be a whole number of days, from {least} to {max_budget}.",
  }
}

pub fn take_proposal() {
  if @stage is :answered(_, Answer { proposal: some(trip), .. }) { planner.set_trip(trip) }
}
