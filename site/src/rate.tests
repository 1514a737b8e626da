import ./helpers/values { fraction, tally }

expect rate_of(tally(0, 0)) is none
expect fraction(2, 3).percent() == "66.7%"
expect fraction(1, 16).percent() == "6.3%"
expect fraction(0, 7).percent() == "0.0%"
expect fraction(7, 7).percent() == "100.0%"
expect fraction(1001, 100_000).percent(decimals: 3) == "1.001%"
expect fraction(1, 4).rough() == 0.25

expect [(0, 7), (7, 7), (1, 8), (1, 200), (199, 200), (1, 3000), (1, 200_000_000)].map(
  ((part, whole)) => fraction(part, whole).short_percent()
) == ["0%", "100%", "13%", "1%", "99.5%", "0.03%", "0.000001%"]

expect fraction(1, 1_000_000_000).short_percent() == "<0.000001%"
expect fraction(999_999_999, 1_000_000_000).short_percent() == ">99.999999%"
