// Where one extra day, or shifting everything, would help most. Every choice is tried and scored.
import ./changes { Grip }
import ./forecast { Spring }
import ./moves { can_move }
import ./score { Score, stay_score, trip_score }
import ./season
import ./trip { City, Trip }

// Moving `grip` by `days` would give the trip this score.
pub data Suggestion { grip: Grip, days: Int, score: Score }

pub fn consider(trip: Trip, springs: [Spring], grip: Grip, days: Int) -> Suggestion? {
  claim (result is not none) == can_move(trip, grip, days)

  // Taking a suggestion is a drag, so that's what its score has to be true of.
  claim if result is some(it) {
    it.grip == grip
      and it.days == days
      and it.score == trip_score(changes.drag(trip, grip, days), springs)
  }

  Suggestion { grip, days, score: trip_score(try changes.move(trip, grip, days), springs) }
}

// The shift that scores best, or none if no shift would help. Of equals, it's the shortest.
pub fn best_shift(trip: Trip, springs: [Spring]) -> Suggestion? {
  spec best_score = result?.score else trip_score(trip, springs)
  claim every days: Int {
    if consider(trip, springs, :whole, days) is some(other) { not other.score.beats(best_score) }
  }

  claim every days: Int {
    if result is some(best) and consider(trip, springs, :whole, days)?.score == best.score {
      best.days.abs() <= days.abs()
    }
  }

  claim if result is some(best) {
    best.score.beats(trip_score(trip, springs))
      and consider(trip, springs, :whole, best.days) == best
  }

  var best: Suggestion? = none
  var to_beat = trip_score(trip, springs)
  for days in -season.last_day..=season.last_day {
    invariant to_beat == (best?.score else trip_score(trip, springs))

    // No shift that's been tried so far beats the one that's kept.
    invariant every tried in -season.last_day..days {
      if consider(trip, springs, :whole, tried) is some(other) { not other.score.beats(to_beat) }
    }

    invariant every tried in -season.last_day..days {
      if best is some(kept) and consider(trip, springs, :whole, tried)?.score == kept.score {
        kept.days.abs() <= tried.abs()
      }
    }

    shift = consider(trip, springs, :whole, days) else continue
    is_shorter =
      best is some(other) and shift.score == other.score and days.abs() < other.days.abs()
    if shift.score.beats(to_beat) or is_shorter {
      to_beat = shift.score
      best = shift
    }
  }

  best
}

// Each way of arriving a day earlier or leaving a day later that would help, with the best first.
pub fn extra_days(trip: Trip, springs: [Spring]) -> List<Suggestion> {
  claim every at, block in trip.blocks {
    if block.activity != :travel {
      is_listed(result, trip, springs, :start(at), -1)
        and is_listed(result, trip, springs, :end(at), 1)
    }
  }

  claim every extra in result { is_extra_day(trip, extra.grip, extra.days) }
  claim result.all_distinct(extra => extra.grip)

  claim every extra in result {
    extra.score.beats(trip_score(trip, springs))
      and consider(trip, springs, extra.grip, extra.days) == extra
  }

  claim every later in 0..result.size {
    every earlier in 0..later { not result[later].score.beats(result[earlier].score) }
  }

  now = trip_score(trip, springs)
  var helpful = List<Suggestion>()
  for at, block in trip.blocks {
    // Both ends of each stay so far have been tried.
    invariant every done in 0..at {
      if trip.blocks[done].activity != :travel {
        is_listed(helpful, trip, springs, :start(done), -1)
          and is_listed(helpful, trip, springs, :end(done), 1)
      }
    }

    invariant every extra in helpful {
      is_extra_day(trip, extra.grip, extra.days) and (extra.grip.position() else at) < at
    }

    // Each one that's kept helps, and has its true score. The proof is far quicker for saying so.
    invariant every extra in helpful {
      extra.score.beats(now) and consider(trip, springs, extra.grip, extra.days) == extra
    }

    invariant helpful.all_distinct(extra => extra.grip)

    if block.activity == :travel { continue }
    if consider(trip, springs, :start(at), -1) is some(extra) and extra.score.beats(now) {
      helpful.push(extra)
    }

    if consider(trip, springs, :end(at), 1) is some(extra) and extra.score.beats(now) {
      helpful.push(extra)
    }
  }

  spec unranked = helpful
  ranked = helpful.sorted_by(extra => (-extra.score.complete, -extra.score.sightings))

  // Sorting loses none of them.
  prove every extra in unranked { ranked.has(extra) }
  ranked
}

// One end of a stay goes out by a day. A longer journey is never an extra day.
pub spec fn is_extra_day(trip: Trip, grip: Grip, days: Int) -> Bool {
  grip.position() is some(at)
    and trip.blocks.get(at)?.activity is some(:stay(_))
    and ((grip == :start(at) and days == -1) or (grip == :end(at) and days == 1))
}

// Whether this move is among the suggestions, if it can be made and would help.
spec fn is_listed(
  suggestions: [Suggestion],
  trip: Trip,
  springs: [Spring],
  grip: Grip,
  days: Int,
) -> Bool {
  if consider(trip, springs, grip, days) is some(extra)
      and extra.score.beats(trip_score(trip, springs)) {
    suggestions.has(extra)
  }
}

// The day that an extra day adds to its stay.
pub fn added_day(trip: Trip, extra: Suggestion) -> Int {
  claim if is_extra_day(trip, extra.grip, extra.days)
      and can_move(trip, extra.grip, extra.days)
      and extra.grip.position() is some(at) {
    changes.drag(trip, extra.grip, extra.days).blocks[at].days.has(result)
      and not trip.blocks[at].days.has(result)
  }

  match extra.grip {
    :start(at) => trip.blocks[at].days.first - 1
    :end(at) => trip.blocks[at].days.last + 1
    else => panic("an extra day is at one end of a stay")
  }
}

// How many other stays an extra day would push along.
pub fn stays_pushed(trip: Trip, extra: Suggestion) -> Int {
  // If the page mentions no other stay, then none moves.
  claim (result == 0) == every at, block in trip.blocks {
    block.activity == :travel
      or extra.grip.position() == at
      or changes.drag(trip, extra.grip, extra.days).blocks.get(at) == block
  }

  after = changes.drag(trip, extra.grip, extra.days)
  var pushed = 0
  for at, block in trip.blocks {
    is_other_stay = block.activity != :travel and extra.grip.position() != at
    if is_other_stay and block != after.blocks[at] { pushed += 1 }
  }

  pushed
}

// The positions of the journeys that an extra day would move, in the trip's order.
pub fn journeys_moved(trip: Trip, extra: Suggestion) -> List<Size> {
  spec taken = changes.drag(trip, extra.grip, extra.days).blocks
  claim every at, block in trip.blocks {
    result.has(at) == (block.activity == :travel and taken[at].days != block.days)
  }

  claim every at in result { at < trip.blocks.size }
  claim every i in 1..result.size { result[i - 1] < result[i] }

  after = changes.drag(trip, extra.grip, extra.days)
  var moved = List<Size>()
  for at, block in trip.blocks {
    if block.activity == :travel and after.blocks[at].days != block.days { moved.push(at) }
  }

  moved
}

// The stay at this position catches `before` springs, and would catch only `after`.
pub data Loss { at: Size, city: City, before: Int, after: Int }

// The stays that would catch fewer springs if an extra day were taken, in the trip's order.
pub fn losses(trip: Trip, springs: [Spring], extra: Suggestion) -> List<Loss> {
  spec taken = changes.drag(trip, extra.grip, extra.days).blocks
  claim every at, block in trip.blocks {
    result.any(loss => loss.at == at)
      == (stay_score(taken[at], springs) < stay_score(block, springs))
  }

  claim every loss in result {
    trip.blocks.get(loss.at)?.activity == :stay(loss.city)
      and loss.before == stay_score(trip.blocks[loss.at], springs)
      and loss.after == stay_score(taken[loss.at], springs)
  }

  claim every i in 1..result.size { result[i - 1].at < result[i].at }

  longer = changes.drag(trip, extra.grip, extra.days)
  var found = List<Loss>()
  for at, block in trip.blocks {
    city = block.city() else continue
    (before, after) = (stay_score(block, springs), stay_score(longer.blocks[at], springs))
    if after < before { found.push(Loss { at, city, before, after }) }
  }

  found
}
