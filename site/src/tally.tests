import ./helpers/values { tally }

expect tally(3, 4).against(tally(5, 10)) == :ahead
expect tally(5, 10).against(tally(3, 4)) == :behind
expect tally(1, 3).against(tally(7, 21)) == :tied

test "no attempts is unknown, but no successes is a real result" {
  expect tally(0, 0).against(tally(1, 2)) == :unknown
  expect tally(1, 2).against(tally(0, 0)) == :unknown
  expect tally(0, 5).against(tally(1, 2)) == :behind
}

test "rates that are too close for a float are still told apart" {
  expect tally(999_999_999_999, 1_000_000_000_000).against(tally(999_999_999_998, 999_999_999_999))
    == :ahead
}

expect Tally.parse(" 4,840", "5255 ") == tally(4840, 5255)
expect Tally.parse("0", "0") == tally(0, 0)
expect Tally.parse("6", "5") fails Refusal.more_successes_than_attempts
expect Tally.parse("1", "1000000001") fails Refusal.too_many_attempts

test "a count is a whole number, 0 or more" {
  typed = each("", "-1", "2.5", "1,5", "lots")
  expect Tally.parse(typed, "100") fails Refusal.not_a_count(typed)
}
