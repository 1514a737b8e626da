import ./rate { fraction }

fn lines(rates: List<Rate?>) -> List<Text> {
  ranking(rates).map(standing => "{standing.place_text()} player {standing.who} {standing.percent}")
}

test "equal rates share a place, and an unknown rate has none" {
  expect lines([none, fraction(1, 2), fraction(0, 3), fraction(3, 4), fraction(2, 4), none]) == [
    "1 player 3 75.0%",
    "2= player 1 50.0%",
    "2= player 4 50.0%",
    "4 player 2 0.0%",
    "? player 0 unknown",
    "? player 5 unknown",
  ]
}

test "close rates get enough decimals to tell them apart" {
  expect lines([fraction(333, 1000), fraction(1, 3)]) == ["1 player 1 33.33%", "2 player 0 33.30%"]
}

test "a rate that's neither all nor nothing gets enough decimals to show it" {
  expect lines([fraction(2999, 3000), fraction(1, 3000)])
    == ["1 player 0 99.97%", "2 player 1 0.03%"]
  expect lines([fraction(5, 5), fraction(0, 5)]) == ["1 player 0 100.0%", "2 player 1 0.0%"]
}

test "and where six aren't enough, it's given a bound" {
  expect lines([fraction(999_999_999, 1_000_000_000), fraction(0, 5)])
    == ["1 player 0 >99.999999%", "2 player 1 0.000000%"]
  expect lines([fraction(1, 1_000_000_000), none])
    == ["1 player 0 <0.000001%", "? player 1 unknown"]
}
