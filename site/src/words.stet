// Phrases that several parts of the page share.
import ./season { Span }

pub fn day_count(days: Span) -> Text { days.length().with_noun("day", "days") }

pub fn out_of(count: Int, total: Int) -> Text {
  "{count} of {total.with_noun("spring", "springs")}"
}
