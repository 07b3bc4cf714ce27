// Runs the search for the best dates in a worker, which has to be downloaded first, and sees that
// the page has something to say within ten seconds.
import worker
import ./forecast { Spring }
import ./proposals { Budget }
import ./search { Answer, Search }
import ./trip { Trip }

// The search goes in rounds of this much work, and the clock is read only between them.
const effort_per_round = 20_000_000

// This counts from the end of the download, so that a slow connection can't change the dates. The
// search normally ends well before it, but a slow device has to be stopped.
const search_limit = 8s

// This counts from the asking, download and all. It's a second short of the ten, since a round that
// begins just before it still has to finish.
const overall_limit = 9s

// It's none if the download fails, or leaves the search too little time to finish.
pub fn run(trip: Trip, springs: List<Spring>, budget: Budget) -> Answer? {
  asked_at = Clock.monotonic()
  var search = try await load(trip, springs, budget)

  loaded_at = Clock.monotonic()
  var is_over = false
  while not is_over and Clock.monotonic() - loaded_at < search_limit {
    if Clock.monotonic() - asked_at >= overall_limit { return none }
    is_over = await search.run((edit it) => {
      it.advance(effort_per_round)
      it.is_over()
    })
  }

  await search.run(it => it.answer())
}

fn load(trip: Trip, springs: List<Spring>, budget: Budget) -> worker.Kept<Search>? {
  await race(
    () => await worker.keep(() => Search(trip, springs, budget)),
    () => {
      await sleep(overall_limit)
      none
    },
  )
}
