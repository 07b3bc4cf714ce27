// Where one extra day, or shifting everything, would help most. Every choice is tried and scored.
import ./changes { Grip }
import ./forecast { Spring }
import ./moves { can_move }
import ./score { Score, trip_score }
import ./season
import ./trip { City, Trip }

// Shifting the whole trip by `days` would give it this score.
pub data Shift { days: Int, score: Score }

pub fn consider_shift(trip: Trip, springs: [Spring], days: Int) -> Shift? {
  claim (result is not none) == can_move(trip, :whole, days)

  // Taking a suggestion is a drag, so that's what its score has to be true of.
  claim if result is some(shift) {
    shift.days == days and shift.score == trip_score(changes.drag(trip, :whole, days), springs)
  }

  Shift { days, score: trip_score(try changes.move(trip, :whole, days), springs) }
}

// The shift that scores best, or none if no shift would help. Of equals, it's the shortest.
pub fn best_shift(trip: Trip, springs: [Spring]) -> Shift? {
  spec best_score = result?.score else trip_score(trip, springs)
  claim every days: Int {
    if consider_shift(trip, springs, days) is some(other) { not other.score.beats(best_score) }
  }

  claim every days: Int {
    if result is some(best) and consider_shift(trip, springs, days)?.score == best.score {
      best.days.abs() <= days.abs()
    }
  }

  claim if result is some(best) {
    best.score.beats(trip_score(trip, springs)) and consider_shift(trip, springs, best.days) == best
  }

  var best: Shift? = none
  var to_beat = trip_score(trip, springs)
  for days in -season.last_day..=season.last_day {
    invariant to_beat == (best?.score else trip_score(trip, springs))

    // No shift that's been tried so far beats the one that's kept.
    invariant every tried in -season.last_day..days {
      if consider_shift(trip, springs, tried) is some(other) { not other.score.beats(to_beat) }
    }

    invariant every tried in -season.last_day..days {
      if best is some(kept) and consider_shift(trip, springs, tried)?.score == kept.score {
        kept.days.abs() <= tried.abs()
      }
    }

    shift = consider_shift(trip, springs, days) else continue
    is_shorter =
      best is some(other) and shift.score == other.score and days.abs() < other.days.abs()
    if shift.score.beats(to_beat) or is_shorter {
      to_beat = shift.score
      best = shift
    }
  }

  best
}

// A stay gets an extra day by having one of its ends dragged out, by `days`.
pub table Way    | days: Int {
  arrive_earlier | -1
  leave_later    | 1
}

fn Way.grip(self, at: Size) -> Grip {
  match self {
    :arrive_earlier => :start(at)
    :leave_later => :end(at)
  }
}

// The stay at position `at` would gain `day`, and the trip would then have this score.
pub data ExtraDay { at: Size, city: City, way: Way, day: Int, score: Score }

pub fn ExtraDay.grip(self) -> Grip { @way.grip(@at) }

// The trip once the extra day is taken.
pub fn ExtraDay.taken(self, trip: Trip) -> Trip { changes.drag(trip, @grip(), @way.days) }

pub fn consider_extra_day(trip: Trip, springs: [Spring], at: Size, way: Way) -> ExtraDay? {
  claim (result is not none)
    == (trip.blocks.get(at)?.activity is some(:stay(_)) and can_move(trip, way.grip(at), way.days))
  claim if result is some(extra) {
    extra.at == at
      and extra.way == way
      and trip.blocks[at].activity == :stay(extra.city)
      and extra.score == trip_score(extra.taken(trip), springs)
  }

  // The day that it names is the one that the stay gains.
  claim if result is some(extra) {
    extra.taken(trip).blocks[at].days.has(extra.day) and not trip.blocks[at].days.has(extra.day)
  }

  stay = try trip.blocks.get(at)?.stay()
  longer = try changes.move(trip, way.grip(at), way.days)
  day = if way == :arrive_earlier { stay.days.first - 1 } else { stay.days.last + 1 }
  ExtraDay { at, city: stay.city, way, day, score: trip_score(longer, springs) }
}

// Each way of arriving a day earlier or leaving a day later that would help, with the best first.
pub fn extra_days(trip: Trip, springs: [Spring]) -> List<ExtraDay> {
  claim every at in 0..trip.blocks.size {
    is_listed(result, trip, springs, at, :arrive_earlier)
      and is_listed(result, trip, springs, at, :leave_later)
  }

  claim every extra in result { is_extra_day(trip, extra.grip(), extra.way.days) }
  claim result.all_distinct(extra => extra.grip())

  claim every extra in result {
    extra.score.beats(trip_score(trip, springs))
      and consider_extra_day(trip, springs, extra.at, extra.way) == extra
  }

  claim every later in 0..result.size {
    every earlier in 0..later { not result[later].score.beats(result[earlier].score) }
  }

  now = trip_score(trip, springs)
  var helpful = List<ExtraDay>()
  for at in 0..trip.blocks.size {
    // Both ends of each stay so far have been tried.
    invariant every done in 0..at {
      is_listed(helpful, trip, springs, done, :arrive_earlier)
        and is_listed(helpful, trip, springs, done, :leave_later)
    }

    invariant every extra in helpful {
      is_extra_day(trip, extra.grip(), extra.way.days) and extra.at < at
    }

    // Each one that's kept helps, and has its true score. The proof is far quicker for saying so.
    invariant every extra in helpful {
      extra.score.beats(now) and consider_extra_day(trip, springs, extra.at, extra.way) == extra
    }

    invariant helpful.all_distinct(extra => extra.grip())

    if consider_extra_day(trip, springs, at, :arrive_earlier) is some(extra)
        and extra.score.beats(now) {
      helpful.push(extra)
    }

    if consider_extra_day(trip, springs, at, :leave_later) is some(extra)
        and extra.score.beats(now) {
      helpful.push(extra)
    }
  }

  spec unranked = helpful
  ranked = helpful.sorted_by(extra => (-extra.score.complete, -extra.score.sightings))

  // Sorting loses none of them.
  prove every extra in unranked { ranked.has(extra) }
  ranked
}

// One end of a stay goes out by a day. A longer journey is never an extra day.
pub spec fn is_extra_day(trip: Trip, grip: Grip, days: Int) -> Bool {
  grip.position() is some(at)
    and trip.blocks.get(at)?.activity is some(:stay(_))
    and ((grip == :start(at) and days == -1) or (grip == :end(at) and days == 1))
}

// Whether this extra day is among these, if it can be taken and would help.
spec fn is_listed(extras: [ExtraDay], trip: Trip, springs: [Spring], at: Size, way: Way) -> Bool {
  if consider_extra_day(trip, springs, at, way) is some(extra)
      and extra.score.beats(trip_score(trip, springs)) {
    extras.has(extra)
  }
}
