// The later city and the later spring come first, so that nothing is in order by luck.
fn two_springs() -> Forecast {
  Forecast {
    cities: ["Sendai", "Kyoto"],
    rows: [
      Row { name: "late", blooms: [Bloom { first: 106 }, Bloom { first: 95, last: 95 }] },
      Row { name: "early", blooms: [Bloom { first: 100 }, Bloom { first: 93 }] },
    ],
    bloom_days: 3,
  }
}

test "a bloom with no last day lasts the usual time, and early springs come first" {
  expect two_springs().springs() == [
    Spring {
      name: "early",
      blooms: [Span { first: 100, last: 102 }, Span { first: 93, last: 95 }],
    },
    Spring { name: "late", blooms: [Span { first: 106, last: 108 }, Span { first: 95, last: 95 }] },
  ]
}

expect two_springs().cities_along_front() == [1, 0]
expect bloom_season(two_springs().springs()) == Span { first: 93, last: 108 }
expect days_late(two_springs().springs()) == [-2, 2]
expect [92, 93, 95, 96].map(day => count_in_bloom(two_springs().springs(), 1, day)) == [0, 1, 2, 0]

test "a bloom that runs past the end of June doesn't stretch the season" {
  springs = [Spring { name: "cold", blooms: [Span { first: 179, last: 185 }] }]
  expect bloom_season(springs) == Span { first: 179, last: 180 }
}

test "rows that tie keep their order, and a repeated row counts twice" {
  (a, b) = (Bloom { first: 90 }, Bloom { first: 95 })
  rows: List<Row> = [
    Row { name: "one", blooms: [b, a] },
    Row { name: "two", blooms: [a, b] },
    Row { name: "one", blooms: [b, a] },
  ]
  springs = Forecast { ..two_springs(), rows }.springs()
  expect springs.map(spring => (spring.name, spring.blooms[0].first))
    == [("one", 95), ("two", 90), ("one", 95)]
}
