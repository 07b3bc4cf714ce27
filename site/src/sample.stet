// The plan that a first visit starts with. Its springs are made up: each runs early or late as a
// whole, and each city strays from that by a day or so. The trip is good, but could be better.
import ./pasted
import ./plan { Plan }
import ./season { Span }
import ./trip { Activity, Block, Trip }

const springs_table: Str = embed "sample.csv"

pub const sample_plan = make_plan()

fn make_plan() -> Plan {
  forecast = pasted.read_forecast(springs_table, 5) catch _ { panic("the sample can't be read") }
  blocks: List<Block> = [
    block(:stay(0), 3, 30, length: 4),  // Fukuoka
    block(:travel, 4, 3),
    block(:stay(1), 4, 4, length: 5),  // Kyoto
    block(:travel, 4, 12),
    block(:stay(3), 4, 15, length: 4),  // Sendai
    block(:travel, 4, 23),
    block(:stay(5), 4, 28, length: 4),  // Hirosaki
    block(:travel, 5, 3),
    block(:stay(6), 5, 4, length: 5),  // Hakodate
  ]

  Plan { forecast, trip: Trip.of(blocks) else panic("the sample trip is impossible") }
}

fn block(activity: Activity, month: Int, date: Int, length: Int = 1) -> Block {
  first = season.day_of(month, date) else panic("that isn't a date")
  Block { activity, days: Span { first, last: first + length - 1 } }
}
