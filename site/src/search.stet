// The search for the best dates. It keeps the best trip so far, and branches that hold all the
// dates that might beat it. Each step drops a branch that can't, or else cuts it in two.
import ./cuts
import ./forecast { Spring }
import ./outlook { Outlook, merit }
import ./proposals { Budget, Rating, least_budget, observing_days, rate }
import ./question { Question, dates_of }
import ./season { Span }
import ./shares
import ./trip { Trip }
import ./windows { Window, hopeful_springs, narrowed, spare_days, whole_season }

// Work is counted and not timed, so that the same question gets the same answer. This much takes
// about four seconds, and is several times what 51 springs in six cities have been seen to need.
const max_effort = 650_000_000

// The dates in these windows that complete at least `target` springs.
data Branch { windows: List<Window>, target: Int }

pub type Search {
  trip: Trip,
  springs: List<Spring>,
  question: Question,
  best: Trip,
  rating: Rating,
  branches: List<Branch>,
  pub readonly effort: Int = 0,
}

// `proposal` is none if the trip fits the budget and nothing found beats it. The rating is then the
// trip's own.
pub data Answer { proposal: Trip?, rating: Rating, is_best_possible: Bool }

pub fn Search.new(trip: Trip, springs: [Spring], budget: Budget) -> Search {
  require not trip.blocks.is_empty() and least_budget(trip) <= budget

  best = if observing_days(trip) <= budget { trip } else { proposals.shortest(trip) }
  Search {
    trip,
    springs,
    question: Question(trip, springs, budget),
    best,
    rating: rate(best, springs),
    branches: [Branch { windows: first_windows(trip), target: 0 }],
  }
}

fn first_windows(trip: Trip) -> List<Window> {
  List.filled_by(trip.stay_count(), i => {
    stay = trip.blocks[2 * i]
    if stay.is_booked { Window.just(stay.days) } else { whole_season }
  })
}

pub fn Search.answer(self) -> Answer {
  Answer {
    proposal: if @best == @trip { none } else { @best },
    rating: @rating,
    is_best_possible: @branches.is_empty(),
  }
}

pub fn Search.is_over(self) -> Bool { @branches.is_empty() or @effort >= max_effort }

// Searches on for about this much effort.
pub fn Search.advance(edit self, effort: Int) {
  from = @effort
  while not @is_over() and @effort - from < effort { @step() }
}

fn Search.step(edit self) {
  branch = @branches.pop() else return
  target = max(branch.target, @rating.score.complete)
  @effort += effort_to_narrow(@question, branch.windows)
  windows = narrowed(@question, branch.windows, target) else return

  hopeful = hopeful_springs(@question, windows)
  (shared, others) = shares.for_springs(@question, windows, hopeful)
  @effort += effort_to_look(@question, windows)
  for_springs = Outlook(@question, windows, shared)
  if for_springs.merit < merit(max(target - others, 0), 0) { return }
  if for_springs.merit >= merit(max(@rating.score.complete + 1 - others, 0), 0) {
    @consider(for_springs.dates(@question, windows, dates_of(@trip)), @rating.score.complete + 1)
  }

  if target <= @rating.score.complete {
    @effort += effort_to_look(@question, windows)
    for_sightings = Outlook(@question, windows, shares.for_sightings(@question, windows))
    if for_sightings.merit > @merit() {
      @consider(for_sightings.dates(@question, windows, dates_of(@trip)), @rating.score.complete)
    }

    // If these dates can't win on sightings or days, they have to complete another spring.
    if for_sightings.merit <= @merit() {
      return @branches.push(Branch { windows, target: @rating.score.complete + 1 })
    }
  }

  cut = cuts.for_springs(@question, windows, hopeful) else cuts.for_twins(@question, windows)
  (shorter, longer) = cuts.halves(windows, cut)
  @branches.push(Branch { windows: shorter, target })
  @branches.push(Branch { windows: longer, target })
}

fn Search.merit(self) -> Int {
  merit(@rating.score.sightings, @question.budget - @rating.days)
}

// Keeps these dates if they're the best so far. They're only scored if they complete `needed`
// springs.
fn Search.consider(edit self, dates: [Span], needed: Int) {
  if hopeful_springs(@question, dates.map(Window.just)).size < needed { return }

  @effort += @springs.size * @trip.blocks.size * dates.size
  other = proposals.with_dates(@trip, dates) else panic("an outlook's dates make a trip")
  rating = rate(other, @springs)
  if rating.days <= @question.budget and rating.beats(@rating) {
    (@best, @rating) = (other, rating)
  }
}

// These two were fitted to the time that a browser takes.
fn effort_to_narrow(question: Question, windows: [Window]) -> Int {
  for_springs = question.route.sum(stop => 100 + question.spring_count * (4 + stop.twins.size))
  for_springs + 4 * days_to_try(windows)
}

fn effort_to_look(question: Question, windows: [Window]) -> Int {
  effort_to_narrow(question, windows)
    + 2 * days_to_try(windows) * (spare_days(question, windows) + 1)
}

fn days_to_try(windows: [Window]) -> Int {
  windows.sum(window => {
    firsts = window.latest_first - window.earliest_first + 1
    lasts = window.latest_last - window.earliest_last + 1
    max(firsts, 0) + max(lasts, 0)
  })
}
