// Where the search cuts some windows in two. Any cut is safe, but a good one is far quicker.
import ./question { Question }
import ./season { Span }
import ./windows { Window, are_within }

// The stay at this position either has begun by this day or hasn't, or lasts until it or doesn't.
pub type Cut = begun_by(at: Size, day: Int) | lasts_until(at: Size, day: Int)

// The windows on each side of a cut, with the shorter stays first.
pub fn halves(windows: [Window], cut: Cut) -> (List<Window>, List<Window>) {
  claim every dates: List<Span> {
    if are_within(windows, dates) { are_within(result.0, dates) or are_within(result.1, dates) }
  }

  var shorter: List<Window> = windows, longer: List<Window> = windows
  match cut {
    :begun_by(at, day) => (shorter[at].earliest_first, longer[at].latest_first) = (day + 1, day)
    :lasts_until(at, day) => (shorter[at].latest_last, longer[at].earliest_last) = (day - 1, day)
  }

  (shorter, longer)
}

// Finds the end of a stay that the hopeful springs would stretch most in all, and cuts halfway to
// the farthest of them. It's none if no choice of dates would change which are caught.
pub fn for_springs(question: Question, windows: [Window], hopeful: [Size]) -> Cut? {
  var best: Cut? = none, most = 0
  for at, window in windows {
    var early = 0, late = 0, earliest = 0, latest = 0
    for spring in hopeful {
      bloom = question.route[at].blooms[spring]
      if not window.may_catch(bloom) { continue }
      (before, after) = (window.reach_back(bloom), window.reach_on(bloom))
      (early, earliest) = (early + before, max(earliest, before))
      (late, latest) = (late + after, max(latest, after))
    }

    if early > most {
      (best, most) = (:begun_by(at, window.latest_first - (earliest + 1) / 2), early)
    }

    if late > most {
      (best, most) = (:lasts_until(at, window.earliest_last + (latest + 1) / 2), late)
    }
  }

  best
}

// Until it's known when a stay ends, the outlook may count a bloom again at a later stay in its
// city. So this halves the widest choice of last days among such stays.
pub fn for_twins(question: Question, windows: [Window]) -> Cut {
  var at = 0, widest = 0
  for i, window in windows {
    width = window.latest_last - window.earliest_last
    if width > widest and question.route[i].twins.any(twin => twin > i) {
      (at, widest) = (i, width)
    }
  }

  :lasts_until(Size(at), windows[at].earliest_last + (widest + 1) / 2)
}
