test "the usual ways to write 28 March all mean the same day" {
  cell = each(
    "3/28",
    "03-28",
    "28 Mar",
    "28-Mar",
    "MARCH 28",
    "Mar. 28, 2027",
    "2027-03-28",
    "2024/3/28",
    "3/28/2027",
    "3月28日",
    "２０２７年３月２８日",
  )
  expect read_bloom(cell) == Bloom { first: 86 }
}

test "two dates are the first and the last day of full bloom" {
  cell =
    each("3/28-4/2", "3/28..4/2", "28 Mar to 2 Apr", "2027-03-28 – 2027-04-02", "3月28日〜4月2日")
  expect read_bloom(cell) == Bloom { first: 86, last: 91 }
}

expect read_bloom("4/5") == Bloom { first: 94 }
expect read_bloom(" ") fails :blank
expect read_bloom("4/2 to 3/28") fails :backward
expect read_bloom("7/4") fails :out_of_season
expect read_bloom("4 Dec") fails :out_of_season

test "what might be misread is refused" {
  cell = each(
    "87",
    "28/3",
    "4/31",
    "4/1-5",
    "27-Mar-28",
    "4/5?",
    "soon",
    "ma 3",
    "-",
    "4/99999999999999999999",
  )
  expect read_bloom(cell) fails :not_a_date
}

test "a bloom reads back as it was written" (bloom: Bloom) {
  expect read_bloom(write_bloom(bloom)) == bloom
}

test "a cell that doesn't give the first day of a bloom isn't read as one" {
  cell = each("〜4/5", "to 4/5", "3月〜4月", "4日〜8日", "4 to 8", "1-5 Apr 27", "3/28 4/10")
  expect read_bloom(cell) fails :not_a_date
}
