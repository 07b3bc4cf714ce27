// Phrases that several parts of the page share.
import ./season { Span }

pub fn day_count(days: Span) -> Text { days.length().with_noun("day", "days") }

pub fn out_of(count: Int, total: Int) -> Text {
  "{count} of {total.with_noun("spring", "springs")}"
}

pub fn all_of(cities: [Text]) -> Text {
  match cities {
    [only] => only
    [_, _] => "both cities"
    else => "all {cities.size} cities"
  }
}

pub fn listed(names: [Text]) -> Text {
  if names.size < 2 { return names.join("") }
  "{names[..names.size - 1].join(", ")} and {names[names.size - 1]}"
}

pub fn timing(days_late: Int) -> Text {
  if days_late == 0 { return "on time" }
  "{days_late.abs().with_noun("day", "days")} {if days_late < 0 { "early" } else { "late" }}"
}

pub fn verdict(missed: [Text]) -> Text {
  if missed.is_empty() { "She catches every city." } else { "She misses {listed(missed)}." }
}

pub fn shift(days: Int) -> Text {
  if days == 0 { return "As planned" }
  "{days.abs().with_noun("day", "days")} {if days < 0 { "earlier" } else { "later" }}"
}
