import random
import ./forecast { Forecast }
import ./helpers { Picks, Scene, SomeDay, stay, travel, trip_of }
import ./model
import ./pasted { read_forecast }
import ./proposals { least_budget }
import ./sample { sample_plan }
import ./trip { Block, City }
import ./changes

fn searched(trip: Trip, springs: [Spring], budget: Budget) -> Answer {
  var search = Search(trip, springs, budget)
  search.advance(max_effort)
  search.answer()
}

fn labels(answer: Answer) -> List<Text> {
  answer.proposal?.blocks.map(block => block.days.label()) else []
}

fn figures(answer: Answer) -> (Int, Int, Bool) {
  (answer.rating.score.complete, answer.rating.days, answer.is_best_possible)
}

fn on_sample(trip: Trip, budget: Budget) -> Answer {
  searched(trip, sample_plan.forecast.springs(), budget)
}

test "the sample's 22 days can catch 30 springs, and then no more" {
  answer = on_sample(sample_plan.trip, 22)
  expect figures(answer) == (30, 22, true)
  expect labels(answer) == [
    "28 Mar – 1 Apr", "2 Apr", "3–7 Apr", "12 Apr", "14–16 Apr", "23 Apr", "26–28 Apr", "1 May",
    "2–7 May",
  ]
  expect on_sample(answer.proposal else panic("there is one"), 22)
    == Answer { ..answer, proposal: none }
}

test "a smaller budget is kept to even if it scores less, and a larger one isn't all spent" {
  expect figures(on_sample(sample_plan.trip, 14)) == (26, 14, true)
  expect labels(on_sample(sample_plan.trip, 14)) == [
    "28–31 Mar", "2 Apr", "3–4 Apr", "12 Apr", "14–15 Apr", "23 Apr", "26–27 Apr", "1 May",
    "2–5 May",
  ]
  expect figures(on_sample(sample_plan.trip, 60)) == (32, 38, true)
  expect figures(on_sample(sample_plan.trip, 5)) == (16, 5, true)
}

test "the best dates go round a booked stay" {
  answer = on_sample(changes.set_booked(sample_plan.trip, 2, true), 22)
  expect figures(answer) == (27, 22, true)
  expect labels(answer) == [
    "28 Mar – 2 Apr", "3 Apr", "4–8 Apr", "12 Apr", "14–16 Apr", "23 Apr", "26–28 Apr", "2 May",
    "3–7 May",
  ]
}

test "the sample gets the best possible with every budget" {
  set_time_limit(2m)
  for budget in 5..=181 { expect on_sample(sample_plan.trip, budget).is_best_possible }
}

test "a journey has to fit between two blooms" {
  springs = read_forecast("Spring,Kyoto,Sendai\nA,4/1 to 4/1,4/3 to 4/3", 5).springs()
  quick = searched(trip_of([stay(0, 93, 97), travel(101, 101), stay(1, 104, 107)]), springs, 9)
  expect figures(quick) == (1, 2, true) and labels(quick) == ["1 Apr", "2 Apr", "3 Apr"]
  slow = searched(trip_of([stay(0, 93, 97), travel(101, 102), stay(1, 104, 107)]), springs, 9)
  expect figures(slow) == (0, 2, true) and slow.rating.score.sightings == 1

  // The stay that can catch nothing keeps one of its own days.
  expect labels(slow) == ["1 Apr", "12–13 Apr", "15 Apr"]
}

test "two stays in one city share its springs" {
  springs = read_forecast("Spring,Kyoto\nA,4/1\nB,4/20", 5).springs()
  trip = trip_of([stay(0, 93, 97), travel(98, 98), stay(0, 99, 101)])
  expect figures(searched(trip, springs, 2)) == (2, 2, true)
}

test "a search that's cut short doesn't claim the best possible" {
  var search = Search(sample_plan.trip, sample_plan.forecast.springs(), 14)
  search.advance(1)
  expect not search.answer().is_best_possible and search.answer().rating.days <= 14
}

// A world that's small enough for the model to try all of its dates. Its blooms and its trip lie in
// the first 12 days of the season or the last 12.
const world_days = 12

type Few = Int where 0 <= it <= 2
type WorldDay = Int where 0 <= it < world_days
type OneInFour = Int where 0 <= it <= 3
data Visit { city: Few, is_longer: Bool, is_far: Bool, booking: OneInFour }
type Visits = List<Visit> where 1 <= it.size <= 3
type Year = ((WorldDay, Few), (WorldDay, Few), (WorldDay, Few))
type Years = List<Year> where 1 <= it.size <= 6
data World { visits: Visits, years: Years, is_in_june: Bool }

fn World.span(self, from: Int, to: Int) -> Span {
  if @is_in_june {
    Span { first: 180 - to, last: 180 - from }
  } else {
    Span { first: from, last: to }
  }
}

fn World.trip(self) -> Trip {
  var blocks = List<Block>(), day = 1
  for visit in @visits {
    if not blocks.is_empty() {
      blocks.push(Block { activity: :travel, days: @span(day, day + Int(visit.is_far)) })
      day += 1 + Int(visit.is_far)
    }

    days = @span(day, day + Int(visit.is_longer))
    blocks.push(Block { activity: :stay(visit.city), days, is_booked: visit.booking == 3 })
    day += 1 + Int(visit.is_longer)
  }

  trip_of(blocks.sorted_by(block => block.days.first))
}

fn World.forecast(self) -> Forecast {
  rows = @years.map(((a, b, c)) => forecast.Row {
    name: "",
    blooms: [a, b, c].map(((day, more)) => {
      days = @span(day, min(day + more, world_days - 1))
      forecast.Bloom { first: days.first, last: days.last }
    }),
  })

  Forecast { cities: ["Kyoto", "Sendai", "Akita"], rows, bloom_days: 1 }
}

test "the best possible is what the model finds by trying all the dates" (
  world: World,
  spare: WorldDay,
) {
  set_time_limit(3m)
  (trip, table) = (world.trip(), world.forecast())
  budget = Budget(least_budget(trip) + spare % 5)
  answer = searched(trip, table.springs(), budget)
  chosen = answer.proposal else trip

  // Two stays that catch nothing, and their journeys, fit in the six days beyond the blooms.
  best = model.best_rank(trip.blocks, table, budget, world.span(0, world_days + 5))
  expect answer.is_best_possible and model.rank_of(chosen.blocks, table) == best
  expect answer.rating == Rating { score: model.score_of(chosen.blocks, table), days: -best.2 }
  expect (answer.proposal is none) == (model.rank_of(trip.blocks, table) == best)
  expect chosen.booked_stays() == trip.booked_stays()
}

// These trips are too long for the model to try all their dates, and often return to a city.
test "any trip gets an answer that the model scores the same" (
  scene: Scene,
  picks: Picks,
  spare: SomeDay,
) {
  set_time_limit(2m)
  trip = each(scene.trip(), scene.booked_trip(picks))
  if trip.blocks.is_empty() { return }
  budget = Budget(least_budget(trip) + spare)
  var search = Search(trip, scene.springs(), budget)
  search.advance(max_effort / 100)
  Answer { proposal, rating, is_best_possible } = search.answer()
  chosen = proposal else trip
  expect model.rank_of(chosen.blocks, scene.forecast())
    == (rating.score.complete, rating.score.sightings, -rating.days)
  expect rating.days <= budget and chosen.booked_stays() == trip.booked_stays()
  expect is_best_possible or trip.cities().size < trip.stay_count()
}

// Each city's blooms start within three weeks, with nothing to link one city to the next. That's
// the hardest kind of table that's been found.
fn unrelated_springs(count: Int, cities: Int, apart: Int, length: Int) -> List<Spring> {
  var rng = random.new(u64(length))
  List.filled_by(count, _ => Spring {
    name: "",
    blooms: List.filled_by(cities, city => {
      first = 10 + city * apart + rng.below(22)
      Span { first, last: first + length - 1 }
    }),
  })
}

test "51 springs in six cities get the best possible, with effort to spare" {
  set_time_limit(3m)
  (apart, length, budget) = each((25, 1, 80), (25, 5, 50), (14, 3, 40), (5, 10, 181), (0, 7, 22))
  trip = trip_of(List.filled_by(11, i => if i % 2 == 0 {
    stay(City(i / 2), i, i)
  } else {
    travel(i, i)
  }))

  var search = Search(trip, unrelated_springs(51, 6, apart, length), Budget(budget))
  search.advance(max_effort / 2)
  expect search.answer().is_best_possible
}
