// Asking for the best dates, and the proposal that comes back.
import ./planner
import ./proposals { Budget, least_budget, max_budget, observing_days }
import ./search { Answer }
import ./timed_search

pub type Stage = idle | bad_budget(Text) | searching | not_loaded | answered(Budget, Answer)

pub var stage: Stage = :idle

// Until a budget is typed, it's the trip's own number of days.
var typed: Text? = none

pub live budget_text = @typed else "{observing_days(planner.trip)}"

// A file's tasks run before the page is drawn, so a proposal is never shown beside another plan.
// It's forgotten, and not just hidden, so Undo doesn't bring it back.
task withdraw_stale_proposal {
  restart on planner.plan

  withdraw()
}

pub fn withdraw() {
  ask.stop()
  @stage = :idle
}

pub fn type_budget(text: Str) {
  @typed = text
  withdraw()
}

pub action ask() {
  skip if running

  budget = read_budget() catch BadBudget { reason } {
    @stage = :bad_budget(reason)
    return
  }

  @stage = :searching
  @stage = match await timed_search.run(planner.trip, planner.springs, budget) {
    some(answer) => :answered(budget, answer)
    none => :not_loaded
  }
}

data BadBudget { reason: Text }

fn read_budget() -> Budget {
  least = least_budget(planner.trip)
  days = @budget_text.trim().to_int()
  if days is some(few) and few < least {
    fail BadBudget {
      reason: "That's too few. She needs at least {least.with_noun("day", "days")}: one for each stay, and all the days of any that's booked.",
    }
  }

  Budget.of(days else -1) else fail BadBudget {
    reason: "The budget has to be a whole number of days, from {least} to {max_budget}.",
  }
}

pub fn take_proposal() {
  if @stage is :answered(_, Answer { proposal: some(trip), .. }) { planner.set_trip(trip) }
}
