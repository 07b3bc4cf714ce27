// Which blooms each stay's table counts, so that their sum is a limit on the trip's score.
import ./question { Question }
import ./season { Span }
import ./windows { Window, twin_may_catch }

// For a limit on sightings, each stay counts the blooms that could be new to her. If one opens
// before an earlier stay in the city has ended, and lasts until this stay, she has seen it already.
pub fn for_sightings(question: Question, windows: [Window]) -> List<List<Span>> {
  List.filled_by(windows.size, i => {
    stop = question.route[i]
    stop.blooms.filter(
      bloom => not stop.twins.any(twin => twin < i and bloom.first <= windows[twin].earliest_last)
    )
  })
}

// For a limit on complete springs, each hopeful spring is given to one stay that has to catch it.
// Also returns how many are given to none.
pub fn for_springs(
  question: Question,
  windows: [Window],
  hopeful: [Size],
) -> (List<List<Span>>, Int) {
  var shares = List.filled(windows.size, List<Span>()), others = 0
  for spring in hopeful {
    if hardest_stay(question, windows, spring) is some(i) {
      shares[i].push(question.route[i].blooms[spring])
    } else {
      others += 1
    }
  }

  (shares, others)
}

// Of the stays that alone could catch their city in this spring, the one that has to reach
// furthest.
fn hardest_stay(question: Question, windows: [Window], spring: Size) -> Size? {
  var hardest: Size? = none, furthest = 0
  for i, stop in question.route {
    bloom = stop.blooms[spring]
    reach = windows[i].reach_back(bloom) + windows[i].reach_on(bloom)
    if reach > furthest and not twin_may_catch(stop, windows, bloom) {
      (hardest, furthest) = (i, reach)
    }
  }

  hardest
}
