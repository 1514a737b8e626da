import ./rate { fraction }

fn lines(rates: List<Rate?>) -> List<Text> {
  ranking(rates).map(standing => "{standing.place_text()} player {standing.who} {standing.percent}")
}

test "equal rates share a place, and an unknown rate has none" {
  expect lines([none, fraction(1, 2), fraction(0, 3), fraction(3, 4), fraction(2, 4), none]) == [
    "1 player 3 75.0%",
    "2= player 1 50.0%",
    "2= player 4 50.0%",
    "4 player 2 0.0%",
    "? player 0 unknown",
    "? player 5 unknown",
  ]
}

test "close rates get enough decimals to tell them apart" {
  expect lines([fraction(333, 1000), fraction(1, 3)]) == ["1 player 1 33.33%", "2 player 0 33.30%"]
}
