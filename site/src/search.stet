// The search for the best dates. It keeps the best trip so far, and branches that hold all the
// dates that might beat it. Each step drops a branch that can't, or else cuts it in two.
import ./cuts
import ./forecast { Spring }
import ./outlook { Outlook, merit, per_bloom }
import ./proposals { Budget, Leader, Rating, is_choice, is_rating, moves_journeys_least }
import ./question { Question, complete, dates_of, days_in, is_allowed, sightings_from }
import ./season { Span }
import ./shares
import ./translation { dates_do_as_well }
import ./trip { Trip }
import ./windows {
  Window, are_within, hopeful_springs, is_hopeful, narrowed, spare_days, whole_season,
}

// Work is counted and not timed, so that the same question gets the same answer. This much takes
// about four seconds, and is several times what 51 springs in six cities have been seen to need.
const max_effort = 650_000_000

// The dates in these windows that complete at least `target` springs.
data Branch { windows: List<Window>, target: Int }

spec fn Branch.holds(self, question: Question, dates: [Span]) -> Bool {
  are_within(@windows, dates) and complete(question, dates) >= @target
}

// These dates are allowed, and would beat a trip with this rating.
spec fn is_rival(question: Question, dates: [Span], rating: Rating) -> Bool {
  is_allowed(question, dates)
    and (complete(question, dates), sightings_from(question, dates, 0), rating.days)
      > (rating.score.complete, rating.score.sightings, days_in(dates))
}

spec fn keeps_bookings(trip: Trip, dates: [Span]) -> Bool {
  every i, days in dates {
    if trip.blocks.get(2 * i) is some(stay) and stay.is_booked { days == stay.days }
  }
}

pub type Search {
  pub readonly leader: Leader,
  question: Question,
  branches: List<Branch>,
  effort: Int = 0,
}
  claim @question.budget == @leader.budget and @question.is_about(@leader.trip, @leader.springs)
  claim every dates: List<Span> {
    if is_rival(@question, dates, @leader.rating) and keeps_bookings(@leader.trip, dates) {
      any branch in @branches { branch.holds(@question, dates) }
    }
  }

pub fn Search.new(trip: Trip, springs: [Spring], budget: Budget) -> Search {
  require not trip.blocks.is_empty()
  claim result.leader.trip == trip
    and result.leader.springs == springs
    and result.leader.budget == budget

  windows =
    trip.stays().map(stay => if stay.is_booked { Window.just(stay.days) } else { whole_season })

  Search {
    leader: Leader(trip, springs, budget),
    question: Question(trip, springs, budget),
    branches: [Branch { windows, target: 0 }],
  }
}

// `proposal` is none if the trip fits the budget and nothing found beats it. The rating is then the
// trip's own.
pub data Answer { proposal: Trip?, rating: Rating, is_best_possible: Bool }

// This holds wherever the search has got to.
pub fn Search.answer(self) -> Answer {
  spec trip = @leader.trip
  spec springs = @leader.springs
  spec budget = @leader.budget
  spec chosen = result.proposal else trip
  claim is_choice(trip, budget, chosen) and moves_journeys_least(trip, chosen)
  claim is_rating(result.rating, chosen, springs)

  // If the trip fits the budget, only something better is proposed.
  claim if result.proposal is not none and is_choice(trip, budget, trip) {
    every own: Rating {
      if is_rating(own, trip, springs) { result.rating.beats(own) }
    }
  }

  // No dates within the budget beat those that are called the best possible.
  claim every other: Trip {
    every rating: Rating {
      if result.is_best_possible
          and is_choice(trip, budget, other)
          and is_rating(rating, other, springs) {
        not rating.beats(result.rating)
      }
    }
  }

  prove every other: Trip {
    every rating: Rating {
      if is_choice(trip, budget, other)
          and is_rating(rating, other, springs)
          and rating.beats(@leader.rating) {
        is_rival(@question, dates_of(other), @leader.rating)
          and keeps_bookings(trip, dates_of(other))
      }
    }
  } by {
    if is_choice(trip, budget, other) {
      dates_do_as_well(@question, trip, springs, other, dates_of(other))
    }
  }

  Answer {
    proposal: if @leader.best == @leader.trip { none } else { @leader.best },
    rating: @leader.rating,
    is_best_possible: @branches.is_empty(),
  }
}

pub fn Search.is_over(self) -> Bool { @branches.is_empty() or @effort >= max_effort }

// Searches on for about this much effort.
pub fn Search.advance(edit self, effort: Int) {
  claim @leader.follows(old @leader)

  from = @effort
  while not @is_over() and @effort - from < effort { @step() }
}

fn Search.step(edit self) {
  claim @leader.follows(old @leader)

  branch = @branches.pop() else return
  @branches.append(explore(@question, branch, edit @leader, edit @effort))
}

// Returns the parts of a branch that might still beat the leader.
fn explore(
  question: Question,
  branch: Branch,
  edit leader: Leader,
  edit effort: Int,
) -> List<Branch> {
  proved require question.budget == leader.budget
  claim leader.follows(old leader)
  claim every dates: List<Span> {
    if is_rival(question, dates, leader.rating) and branch.holds(question, dates) {
      any part in result { part.holds(question, dates) }
    }
  }

  target = max(branch.target, leader.rating.score.complete)
  effort += effort_to_narrow(question, branch.windows)
  windows = narrowed(question, branch.windows, target) else return []

  hopeful = hopeful_springs(question, windows)
  if not may_reach(question, windows, hopeful, target, edit leader, edit effort) { return [] }

  // If these windows can't win a tie, they have to complete another spring.
  may_tie = target <= leader.rating.score.complete
  if may_tie and not may_win_tie(question, windows, edit leader, edit effort) {
    return [Branch { windows, target: leader.rating.score.complete + 1 }]
  }

  cut = cuts.for_springs(question, windows, hopeful) else cuts.for_twins(question, windows)
  (shorter, longer) = cuts.halves(windows, cut)
  [Branch { windows: shorter, target }, Branch { windows: longer, target }]
}

// Whether dates in these windows might complete `target` springs. It tries the likeliest.
fn may_reach(
  question: Question,
  windows: [Window],
  hopeful: [Size],
  target: Int,
  edit leader: Leader,
  edit effort: Int,
) -> Bool {
  proved require is_hopeful(question, windows, hopeful)
  claim leader.follows(old leader)
  claim every dates: List<Span> {
    if is_allowed(question, dates)
        and are_within(windows, dates)
        and complete(question, dates) >= target {
      result
    }
  }

  effort += effort_to_look(question, windows)
  (shared, others) = shares.for_springs(question, windows, hopeful)
  ahead = Outlook(question, windows, shared)
  one_more = leader.rating.score.complete + 1
  if ahead.merit >= merit(max(one_more - others, 0), 0) {
    dates = ahead.dates(question, windows, dates_of(leader.trip))
    consider(question, dates, one_more, edit leader, edit effort)
  }

  ahead.merit >= merit(max(target - others, 0), 0)
}

// Whether dates in these windows might beat the leader on sightings or days. It tries the
// likeliest.
fn may_win_tie(
  question: Question,
  windows: [Window],
  edit leader: Leader,
  edit effort: Int,
) -> Bool {
  proved require question.budget == leader.budget
  claim leader.follows(old leader)
  claim every dates: List<Span> {
    if is_rival(question, dates, leader.rating) and are_within(windows, dates) {
      result or complete(question, dates) > leader.rating.score.complete
    }
  }

  effort += effort_to_look(question, windows)
  ahead = Outlook(question, windows, shares.for_sightings(question, windows))

  // The outlook is a limit on the merit of all these dates.
  prove every dates: List<Span> {
    if is_allowed(question, dates) and are_within(windows, dates) {
      days_in(dates) >= 0
        and ahead.merit
          >= per_bloom * sightings_from(question, dates, 0) + question.budget - days_in(dates)
    }
  }

  if ahead.merit > merit_of(leader) {
    dates = ahead.dates(question, windows, dates_of(leader.trip))
    consider(question, dates, leader.rating.score.complete, edit leader, edit effort)
  }

  // Spare days never make up for a sighting.
  prove 0 <= leader.rating.days <= leader.budget
  ahead.merit > merit_of(leader)
}

fn merit_of(leader: Leader) -> Int {
  merit(leader.rating.score.sightings, leader.budget - leader.rating.days)
}

// Scoring a whole trip is slow, so it's only done for dates that complete `needed` springs.
fn consider(question: Question, dates: [Span], needed: Int, edit leader: Leader, edit effort: Int) {
  claim leader.follows(old leader)

  if hopeful_springs(question, dates.map(Window.just)).size < needed { return }
  effort += leader.springs.size * leader.trip.blocks.size * dates.size
  leader.challenge(dates)
}

// These two were fitted to the time that a browser takes.
fn effort_to_narrow(question: Question, windows: [Window]) -> Int {
  for_springs = question.route.sum(stop => 100 + question.spring_count * (4 + stop.twins.size))
  for_springs + 4 * days_to_try(windows)
}

fn effort_to_look(question: Question, windows: [Window]) -> Int {
  effort_to_narrow(question, windows)
    + 2 * days_to_try(windows) * (spare_days(question, windows) + 1)
}

fn days_to_try(windows: [Window]) -> Int {
  windows.sum(window => {
    firsts = window.latest_first - window.earliest_first + 1
    lasts = window.latest_last - window.earliest_last + 1
    max(firsts, 0) + max(lasts, 0)
  })
}
