import ./helpers { spring_from }

test "a new stay goes where it catches the most springs" {
  springs = [10, 20, 23, 40].map(first => spring_from([0, first]))
  expect best_days(springs, 1, 2) == Span { first: 22, last: 23 }
}

test "a new stay takes the earliest of its best days, and ends by 30 June" {
  expect best_days([spring_from([40])], 0, 3) == Span { first: 38, last: 40 }
  expect best_days([spring_from([0])], 0, 3) == Span { first: 0, last: 2 }
  expect best_days([spring_from([180])], 0, 3) == Span { first: 178, last: 180 }
}
