// When each move can be made, and just what it does to a trip, said apart from the code that makes
// it. Nothing here runs.
import ./changes { Grip }
import ./season
import ./trip { Block, Trip, is_possible }

// A stay or a journey can go anywhere that leaves room for the rest, and its ends can't cross.
// No move changes a booked stay.
pub spec fn can_move(trip: Trip, grip: Grip, days: Int) -> Bool {
  // This only matters for an empty trip. The season's ends stop any other sooner.
  if days.abs() > season.last_day { return false }

  blocks = trip.blocks
  match grip {
    :whole => every block in blocks {
      0 <= block.days.first + days
        and block.days.last + days <= season.last_day
        and (days == 0 or not block.is_booked)
    }
    :start(at) =>
      at < blocks.size and can_place(blocks, at, blocks[at].days.first + days, blocks[at].days.last)
    :end(at) =>
      at < blocks.size and can_place(blocks, at, blocks[at].days.first, blocks[at].days.last + days)
    :middle(at) => {
      if at >= blocks.size { return false }
      (first, last) = (blocks[at].days.first + days, blocks[at].days.last + days)
      if blocks[at].activity != :travel { return can_place(blocks, at, first, last) }

      // A journey has to leave a day of each stay at its ends, and all of one that's booked.
      (from, to) = (blocks[at - 1], blocks[at + 1])
      first > (if from.is_booked { from.days.last } else { from.days.first })
        and last < (if to.is_booked { to.days.first } else { to.days.last })
    }
  }
}

pub spec fn is_moved(before: Trip, after: Trip, grip: Grip, days: Int) -> Bool {
  (was, now) = (before.blocks, after.blocks)
  now.size == was.size and match grip {
    :whole => every i, block in was {
      is_redated(block, now[i], block.days.first + days, block.days.last + days)
    }
    :start(at) =>
      at < was.size and is_placed(was, now, at, was[at].days.first + days, was[at].days.last)
    :end(at) =>
      at < was.size and is_placed(was, now, at, was[at].days.first, was[at].days.last + days)
    :middle(at) => {
      if at >= was.size { return false }
      (first, last) = (was[at].days.first + days, was[at].days.last + days)
      if was[at].activity == :travel {
        is_traded(was, now, at, first, last)
      } else {
        is_placed(was, now, at, first, last)
      }
    }
  }
}

// Whether `gone` is as far as the grip can move on its way to `days`. It can always stay put.
pub spec fn is_farthest(trip: Trip, grip: Grip, days: Int, gone: Int) -> Bool {
  min(days, 0) <= gone <= max(days, 0)
    and (gone == 0 or can_move(trip, grip, gone))
    and every farther in min(days, gone)..=max(days, gone) {
      farther == gone or not can_move(trip, grip, farther)
    }
}

// Each booked stay has the same place in the trip, the same city and the same dates.
pub spec fn keeps_bookings(was: [Block], now: [Block]) -> Bool {
  every i, block in was {
    if block.is_booked { now.get(i) == block }
  }
}

pub spec fn can_place(blocks: [Block], at: Size, first: Int, last: Int) -> Bool {
  require at < blocks.size

  has_room(blocks, at, first, last) and every i, block in blocks {
    if block.is_booked { is_clear_of(blocks, at, first, last, i) }
  }
}

// These days for the block at `at` leave the one at `i` where it is, with room for those between.
pub spec fn is_clear_of(blocks: [Block], at: Size, first: Int, last: Int, i: Size) -> Bool {
  require at < blocks.size and i < blocks.size

  if i < at {
    return blocks[i].days.last + days_taken(blocks[i + 1..at]) < first
  }

  if i > at {
    return last + days_taken(blocks[at + 1..i]) < blocks[i].days.first
  }

  first == blocks[i].days.first and last == blocks[i].days.last
}

// With no free days between them, the other blocks would fit the season on each side of these days.
pub spec fn has_room(blocks: [Block], at: Size, first: Int, last: Int) -> Bool {
  require at < blocks.size

  days_taken(blocks[..at]) <= first
    and first <= last
    and last + days_taken(blocks[at + 1..]) <= season.last_day
}

pub spec fn days_taken(blocks: [Block]) -> Int { blocks.sum(block => length(block)) }

pub spec fn length(block: Block) -> Int { block.days.last - block.days.first + 1 }

// One block gets these days. Each other keeps its length, and its dates too, unless its neighbor
// has taken some of them. Then it's pushed just clear of that neighbor.
pub spec fn is_placed(was: [Block], now: [Block], at: Size, first: Int, last: Int) -> Bool {
  now.size == was.size and every i, block in was {
    if i == at {
      is_redated(block, now[i], first, last)
    } else if i > at {
      is_pushed_later(block, now[i], now[i - 1])
    } else {
      i + 1 < now.size and is_pushed_earlier(block, now[i], now[i + 1])
    }
  }
}

pub spec fn is_pushed_later(was: Block, now: Block, previous: Block) -> Bool {
  is_alike(was, now) and now.days.first == max(was.days.first, previous.days.last + 1)
}

pub spec fn is_pushed_earlier(was: Block, now: Block, next: Block) -> Bool {
  is_alike(was, now) and now.days.last == min(was.days.last, next.days.first - 1)
}

// Whether the old block at `i` comes before a new stay at `at`, and before that stay's travel day.
// The travel day is at `at - 1`, unless the stay is the first, and then nothing comes before it.
pub spec fn precedes_new_stay(i: Int, at: Size) -> Bool { i < at - 1 }

// Such a block keeps its position, and any other moves up past the two new ones.
pub spec fn position_after_adding(i: Int, at: Size) -> Int {
  if precedes_new_stay(i, at) { i } else { i + 2 }
}

// The stay at `at` is new, and so is one day of travel that touches it. It follows just the stays
// whose middles are before its own. Each old block is pushed only as it would be by a drag.
pub spec fn is_added(was: [Block], now: [Block], at: Size) -> Bool {
  if was.is_empty() { return now.size == 1 and at == 0 }
  if now.size != was.size + 2 or at >= now.size { return false }

  stay = now[at].days
  has_travel_day = if at == 0 {
    now[1].days.first == stay.last + 1 and length(now[1]) == 1
  } else {
    now[at - 1].days.last == stay.first - 1 and length(now[at - 1]) == 1
  }

  is_in_turn = every i, block in was {
    block.activity == :travel
      or precedes_new_stay(i, at) == (block.days.first + block.days.last < stay.first + stay.last)
  }

  has_travel_day and is_in_turn and every i, block in was {
    if precedes_new_stay(i, at) {
      is_pushed_earlier(block, now[i], now[i + 1])
    } else {
      is_pushed_later(block, now[i + 2], now[i + 1])
    }
  }
}

// A journey gets these days. A stay that it touched still touches it, unless that's booked. One
// that it runs into gives way, and nothing else changes.
pub spec fn is_traded(was: [Block], now: [Block], at: Size, first: Int, last: Int) -> Bool {
  require at < was.size

  now.size == was.size and every i, block in was {
    if i == at {
      is_redated(block, now[i], first, last)
    } else if i == at - 1 {
      follows = block.days.last + 1 == was[at].days.first and not block.is_booked
      is_redated(
        block,
        now[i],
        block.days.first,
        if follows { first - 1 } else { min(block.days.last, first - 1) },
      )
    } else if i == at + 1 {
      follows = was[at].days.last + 1 == block.days.first and not block.is_booked
      is_redated(
        block,
        now[i],
        if follows { last + 1 } else { max(block.days.first, last + 1) },
        block.days.last,
      )
    } else {
      now[i] == block
    }
  }
}

pub spec fn is_redated(was: Block, now: Block, first: Int, last: Int) -> Bool {
  now.activity == was.activity
    and now.is_booked == was.is_booked
    and now.days.first == first
    and now.days.last == last
}

// They differ only in their dates.
pub spec fn is_alike(a: Block, b: Block) -> Bool {
  a.activity == b.activity and a.is_booked == b.is_booked and length(a) == length(b)
}

// The rest are lemmas, for the proofs in changes.stet and promises.stet.

// Each block of a trip has room where it is.
pub proof fn blocks_have_room(blocks: [Block], at: Size) {
  require is_possible(blocks) and at < blocks.size
  claim has_room(blocks, at, blocks[at].days.first, blocks[at].days.last)

  room_before(blocks, at)
  room_after(blocks, at)
}

proof fn room_before(blocks: [Block], at: Size) {
  require is_possible(blocks) and at < blocks.size
  claim days_taken(blocks[..at]) <= blocks[at].days.first

  if at > 0 { room_before(blocks, at - 1) }
}

proof fn room_after(blocks: [Block], at: Size) {
  require is_possible(blocks) and at < blocks.size
  claim blocks[at].days.last + days_taken(blocks[at + 1..]) <= season.last_day
  decreases blocks.size - at

  if at + 1 < blocks.size { room_after(blocks, at + 1) }
}

// Pushing the others aside gives a possible trip just when there's room.
pub proof fn placing_needs_room(was: [Block], now: [Block], at: Size, first: Int, last: Int) {
  require is_possible(was) and at < was.size and is_placed(was, now, at, first, last)
  claim is_possible(now) == has_room(was, at, first, last)

  prove days_taken(now[..at]) == days_taken(was[..at])
  prove days_taken(now[at + 1..]) == days_taken(was[at + 1..])

  if is_possible(now) { blocks_have_room(now, at) }
  if has_room(was, at, first, last) {
    prove every i in 0..was.size { has_room(was, i, now[i].days.first, now[i].days.last) } by {
      pushed_block_has_room(was, now, at, first, last, i)
    }

    prove every i in 0..was.size { days_taken(was[..i]) >= 0 and days_taken(was[i + 1..]) >= 0 }
    prove every i in 1..now.size { now[i - 1].days.last < now[i].days.first }
    prove every later in 0..now.size {
      every earlier in 0..later { now[earlier].days.last < now[later].days.first }
    }
  }
}

proof fn pushed_block_has_room(
  was: [Block],
  now: [Block],
  at: Size,
  first: Int,
  last: Int,
  i: Size,
) {
  require is_possible(was) and at < was.size and is_placed(was, now, at, first, last)
  require has_room(was, at, first, last) and i < was.size
  claim has_room(was, i, now[i].days.first, now[i].days.last)
  decreases (i - at).abs()

  blocks_have_room(was, i)
  if i > at { pushed_block_has_room(was, now, at, first, last, i - 1) }
  if i < at { pushed_block_has_room(was, now, at, first, last, i + 1) }
}

// A block is left where it was just when the new days are clear of it.
pub proof fn pushing_spares(was: [Block], now: [Block], at: Size, first: Int, last: Int) {
  require is_possible(was) and at < was.size and is_placed(was, now, at, first, last)
  claim every i, block in was { (now[i] == block) == is_clear_of(was, at, first, last, i) }

  prove every i, block in was { (now[i] == block) == is_clear_of(was, at, first, last, i) } by {
    push_reaches(was, now, at, first, last, i)
  }
}

proof fn push_reaches(was: [Block], now: [Block], at: Size, first: Int, last: Int, i: Size) {
  require is_possible(was) and at < was.size and is_placed(was, now, at, first, last)
  require i < was.size
  claim if i > at {
    now[i].days.first == max(was[i].days.first, last + 1 + days_taken(was[at + 1..i]))
  }

  claim if i < at {
    now[i].days.last == min(was[i].days.last, first - 1 - days_taken(was[i + 1..at]))
  }

  decreases (i - at).abs()

  if i > at { push_reaches(was, now, at, first, last, i - 1) }
  if i < at { push_reaches(was, now, at, first, last, i + 1) }
}

// These days run into neither of the block's neighbors, and are within the season.
pub spec fn are_free(blocks: [Block], at: Size, first: Int, last: Int) -> Bool {
  require at < blocks.size

  first > (if at == 0 { -1 } else { blocks[at - 1].days.last })
    and last < (blocks.get(at + 1)?.days.first else (season.last_day + 1))
}

pub proof fn free_days_have_room(blocks: [Block], at: Size, first: Int, last: Int) {
  require is_possible(blocks) and at < blocks.size
  claim if first <= last and are_free(blocks, at, first, last) { has_room(blocks, at, first, last) }
  claim if are_free(blocks, at, first, last) {
    every i in 0..blocks.size { i == at or is_clear_of(blocks, at, first, last, i) }
  }

  if at > 0 { blocks_have_room(blocks, at - 1) }
  if at + 1 < blocks.size { blocks_have_room(blocks, at + 1) }
  prove every i in 0..at {
    blocks[i].days.last + days_taken(blocks[i + 1..at]) <= blocks[at - 1].days.last
  } by {
    room_between(blocks, i + 1, at)
  }

  prove every i in at + 1..blocks.size {
    blocks[at + 1].days.first + days_taken(blocks[at + 1..i]) <= blocks[i].days.first
  } by {
    room_between(blocks, at + 1, i)
  }
}

proof fn room_between(blocks: [Block], from: Size, to: Size) {
  require is_possible(blocks) and from <= to <= blocks.size
  claim from == to
    or blocks[from].days.first + days_taken(blocks[from..to]) <= blocks[to - 1].days.last + 1

  if from < to { room_between(blocks, from, to - 1) }
}

pub proof fn free_days_push_nothing(was: [Block], now: [Block], at: Size, first: Int, last: Int) {
  require is_possible(was) and at < was.size
  claim if are_free(was, at, first, last) and is_placed(was, now, at, first, last) {
    every i, block in was { i == at or now[i] == block }
  }

  if are_free(was, at, first, last) and is_placed(was, now, at, first, last) {
    prove every i, block in was { i == at or now[i] == block } by {
      block_is_left(was, now, at, first, last, i)
    }
  }
}

proof fn block_is_left(was: [Block], now: [Block], at: Size, first: Int, last: Int, i: Size) {
  require is_possible(was) and at < was.size and i < was.size
  require are_free(was, at, first, last) and is_placed(was, now, at, first, last)
  claim i == at or now[i] == was[i]
  decreases (i - at).abs()

  if i > at { block_is_left(was, now, at, first, last, i - 1) }
  if i < at { block_is_left(was, now, at, first, last, i + 1) }
}

pub proof fn no_move_changes_nothing(before: Trip, after: Trip, grip: Grip) {
  claim if is_moved(before, after, grip, 0) { after == before }

  if grip.position() is some(at) and before.blocks.get(at) is some(block) {
    free_days_push_nothing(before.blocks, after.blocks, at, block.days.first, block.days.last)
  }
}

// Each block takes a day of its own.
pub proof fn trips_are_short(blocks: [Block]) {
  require is_possible(blocks)
  claim blocks.size <= season.last_day + 1

  prove every i in 0..blocks.size { i <= blocks[i].days.first }
}

// What's pushed goes away from the end that pushes it, and no further than that end went.
pub proof fn pushes_pass_on(was: [Block], now: [Block], at: Size, first: Int, last: Int, i: Size) {
  require is_possible(was) and at < was.size and i < was.size
  require is_placed(was, now, at, first, last)
  claim if i > at {
    0 <= now[i].days.last - was[i].days.last <= max(last - was[at].days.last, 0)
  }

  claim if i < at {
    0 <= was[i].days.first - now[i].days.first <= max(was[at].days.first - first, 0)
  }

  decreases (i - at).abs()

  if i > at + 1 { pushes_pass_on(was, now, at, first, last, i - 1) }
  if i < at - 1 { pushes_pass_on(was, now, at, first, last, i + 1) }
}
