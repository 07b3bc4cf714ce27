// Which blooms each stay's table counts, so that their sum is a limit on the trip's score.
import ./outlook { caught_from }
import ./question { Question, caught, completes, is_allowed, is_first_seen, meets, sightings_from }
import ./season { Span }
import ./windows { Window, are_within, twin_may_catch }

// For a limit on sightings, each stay counts the blooms that could be new to her. If one opens
// before an earlier stay in the city has ended, and lasts until this stay, she has seen it already.
pub fn for_sightings(question: Question, windows: [Window]) -> List<List<Span>> {
  claim every dates: List<Span> {
    if is_allowed(question, dates) and are_within(windows, dates) {
      sightings_from(question, dates, 0) <= caught_from(result, dates, 0)
    }
  }

  List.filled_by(windows.size, i => maybe_new(question, windows, i))
}

fn maybe_new(question: Question, windows: [Window], i: Size) -> List<Span> {
  claim every dates: List<Span> {
    if is_allowed(question, dates)
        and are_within(windows, dates)
        and question.route.get(i) is some(stay) {
      stay.blooms.count(bloom => is_first_seen(stay, dates, i, bloom)) <= caught(result, dates[i])
    }
  }

  prove every dates: List<Span> {
    if is_allowed(question, dates) and i < dates.size {
      every back in 0..=i { dates[i - back].first <= dates[i].first }
    }
  }

  stop = question.route[i]
  stop.blooms.filter(
    bloom => not stop.twins.any(twin => twin < i and bloom.first <= windows[twin].earliest_last)
  )
}

// For a limit on complete springs, each hopeful spring is given to one stay that has to catch it.
// Also returns how many are given to none.
pub fn for_springs(
  question: Question,
  windows: [Window],
  hopeful: [Size],
) -> (List<List<Span>>, Int) {
  claim every dates: List<Span> {
    if are_within(windows, dates) {
      hopeful.count(it => completes(question, dates, it))
        <= caught_from(result.0, dates, 0) + result.1
    }
  }

  var shares = List.filled(windows.size, List<Span>()), others = 0
  for done, spring in hopeful {
    invariant shares.size == windows.size

    // A spring that's complete is caught by the stay that it's given to.
    invariant every dates: List<Span> {
      if are_within(windows, dates) {
        hopeful[..done].count(it => completes(question, dates, it))
          <= caught_from(shares, dates, 0) + others
      }
    }

    if hardest_stay(question, windows, spring) is some(i) {
      spec before = shares
      shares[i].push(question.route[i].blooms[spring])
      prove every dates: List<Span> {
        if are_within(windows, dates) {
          caught_from(shares, dates, 0) - caught_from(before, dates, 0)
            == caught(shares[i], dates[i]) - caught(before[i], dates[i])
        }
      } by {
        one_share_differs(before, shares, i, dates, 0)
      }
    } else {
      others += 1
    }
  }

  (shares, others)
}

proof fn one_share_differs(was: [List<Span>], now: [List<Span>], at: Size, dates: [Span], i: Size) {
  require at < dates.size and was.size == dates.size and now.size == dates.size
  require every k, share in was { k == at or now[k] == share }
  claim caught_from(now, dates, i) - caught_from(was, dates, i)
    == if i > at { 0 } else { caught(now[at], dates[at]) - caught(was[at], dates[at]) }
  decreases dates.size - i

  if i < dates.size { one_share_differs(was, now, at, dates, i + 1) }
}

// Of the stays that alone could catch their city in this spring, the one that has to reach
// furthest.
fn hardest_stay(question: Question, windows: [Window], spring: Size) -> Size? {
  claim every dates: List<Span> {
    if result is some(i) and are_within(windows, dates) and completes(question, dates, spring) {
      question.route.get(i)?.blooms.get(spring) is some(bloom) and meets(bloom, dates, i)
    }
  }

  var hardest: Size? = none, furthest = 0
  for i, stop in question.route {
    bloom = stop.blooms[spring]
    reach = windows[i].reach_back(bloom) + windows[i].reach_on(bloom)
    if reach > furthest and not twin_may_catch(stop, windows, bloom) {
      (hardest, furthest) = (i, reach)
    }
  }

  hardest
}
