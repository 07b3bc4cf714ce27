import ./helpers { spring_from, stay, travel, trip_of }

test "the calendar shows every bloom and the whole trip, within the season" {
  springs = [spring_from([20, 30]), spring_from([22, 28])]
  expect days_to_show(springs, Trip.empty()) == Span { first: 17, last: 35 }
  expect days_to_show(springs, trip_of([stay(0, 1, 179)])) == Span { first: 0, last: 180 }
}

test "a cloud is as thick on each day as the share of springs in bloom" {
  path =
    cloud_path([spring_from([0, 20]), spring_from([0, 22])], 1, 2, Span { first: 17, last: 35 })
  expect path.starts_with("M20.00 2.500")
  for point in ["20.50 2.270S", "22.50 2.040S", "22.50 2.960S", "24.50 2.730S", "25.00 2.500Z"] {
    expect path.contains(" {point}")
  }
}

expect route_path(trip_of([stay(0, 10, 12), travel(14, 15), stay(1, 18, 19)]), [1, 2, 0])
  == "M13 2.5H15.0V0.5H18"
