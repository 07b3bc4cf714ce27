// The calendar's geometry. Across, a unit is a day, and down, it's a city's lane.
import ./forecast { Spring, bloom_season, count_in_bloom }
import ./season { Span }
import ./trip { City, Trip }

const margin_days = 3

// A cloud stops short of its lane's edges, even on a day when every spring is in bloom.
const widest_reach = 0.46

// The days to draw: every bloom and the whole trip, with a little room to drag into.
pub fn days_to_show(springs: [Spring], trip: Trip) -> Span {
  blooms = bloom_season(springs)
  away = trip.days() else blooms
  Span {
    first: max(min(blooms.first, away.first) - margin_days, 0),
    last: min(max(blooms.last, away.last) + margin_days, season.last_day),
  }
}

// An SVG path round a lane's middle. On each day, it's as thick as the share of springs in bloom.
pub fn cloud_path(springs: [Spring], city: City, lane: Int, shown: Span) -> Text {
  counts = List.filled_by(shown.length(), i => count_in_bloom(springs, city, shown.first + i))
  from = counts.find_where(count => count > 0) else return ""
  to = counts.find_last_where(count => count > 0) else return ""

  var path = ""
  for side in [-1.0, 1.0] {
    middle = F64(lane) + 0.5
    var points: List<Point> = [Point { x: F64(shown.first + from), y: middle }]
    for i in from..=to {
      reach = widest_reach * F64(counts[i]) / F64(springs.size)
      points.push(Point { x: F64(shown.first + i) + 0.5, y: middle + side * reach })
    }

    points.push(Point { x: F64(shown.first + to + 1), y: middle })
    path.add(smooth_path(points))
  }

  path
}

data Point { x: F64, y: F64 }

fn Point.text(self) -> Text { "{@x.to_fixed(2)} {@y.to_fixed(3)}" }

// Passes through each point, heading the way that its two neighbors lie.
fn smooth_path(points: [Point]) -> Text {
  var path = "M{points[0].text()}"
  for i in 1..points.size {
    (before, to, after) = (points[i - 1], points[i], points[min(i + 1, points.size - 1)])
    control = Point { x: to.x - (after.x - before.x) / 6.0, y: to.y - (after.y - before.y) / 6.0 }
    path.add("S{control.text()} {to.text()}")
  }

  path + "Z"
}

// The lanes of the stays at the two ends of the journey at this position.
pub fn journey_lanes(trip: Trip, at: Size, lanes: [City]) -> (Int, Int) {
  (lane_of(trip, at - 1, lanes), lane_of(trip, at + 1, lanes))
}

pub fn lane_of(trip: Trip, at: Size, lanes: [City]) -> Int {
  lanes.find(trip.stay_at(at).city) else panic("every city has a lane")
}

// An SVG path from the end of each stay, through the journey, to the start of the next.
pub fn route_path(trip: Trip, lanes: [City]) -> Text {
  var path = ""
  for at, block in trip.blocks {
    if block.activity != :travel { continue }
    (from, to) = journey_lanes(trip, at, lanes)
    middle = F64(block.days.first + block.days.last + 1) / 2.0
    path.add("M{trip.blocks[at - 1].days.last + 1} {from}.5H{middle.to_fixed(1)}")
    path.add("V{to}.5H{trip.blocks[at + 1].days.first}")
  }

  path
}
