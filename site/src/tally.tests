pub fn tally(successes: Size, attempts: Size) -> Tally { Tally { successes, attempts } }

expect tally(3, 4).against(tally(5, 10)) == :ahead
expect tally(5, 10).against(tally(3, 4)) == :behind
expect tally(1, 3).against(tally(7, 21)) == :tied

test "no attempts is unknown, but no successes is a real result" {
  expect tally(0, 0).against(tally(1, 2)) == :unknown
  expect tally(1, 2).against(tally(0, 0)) == :unknown
  expect tally(0, 5).against(tally(1, 2)) == :behind
}

test "rates that are too close for a float are still told apart" {
  expect tally(999_999_999_999, 1_000_000_000_000).against(tally(999_999_999_998, 999_999_999_999))
    == :ahead
}
