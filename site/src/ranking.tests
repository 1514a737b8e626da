import ./helpers/values { fraction }

fn lines(rates: List<Rate?>) -> List<Text> {
  ranking(rates).map(standing => "{standing.place_text()} player {standing.who} {standing.percent}")
}

test "equal rates share a place, and an unknown rate has none" {
  expect lines([none, fraction(1, 2), fraction(0, 3), fraction(3, 4), fraction(2, 4), none]) == [
    "1 player 3 75.0%",
    "2= player 1 50.0%",
    "2= player 4 50.0%",
    "4 player 2 0.0%",
    "? player 0 unknown",
    "? player 5 unknown",
  ]
}

test "close rates get enough decimals to tell them apart" {
  expect lines([fraction(333, 1000), fraction(1, 3)]) == ["1 player 1 33.33%", "2 player 0 33.30%"]
}

test "a rate that's neither all nor nothing gets enough decimals to show it" {
  expect lines([fraction(2999, 3000), fraction(1, 3000)])
    == ["1 player 0 99.97%", "2 player 1 0.03%"]
  expect lines([fraction(5, 5), fraction(0, 5)]) == ["1 player 0 100.0%", "2 player 1 0.0%"]
}

test "a rate that six decimals would round to all or nothing is given a bound" {
  expect lines([fraction(999_999_999, 1_000_000_000), fraction(0, 5)])
    == ["1 player 0 >99.999999%", "2 player 1 0.000000%"]
  expect lines([fraction(1, 1_000_000_000), none])
    == ["1 player 0 <0.000001%", "? player 1 unknown"]
}

// A rate that's a few attempts from all or from nothing, out of up to 2 billion.
type Few = Int where 0 <= it <= 9
data Extreme { is_high: Bool, few: Few, digits: Few, is_doubled: Bool }

fn Extreme.counts(self) -> (Int, Int) {
  attempts = 10.pow(max(@digits, 1)) * if @is_doubled { 2 } else { 1 }
  (if @is_high { attempts - @few } else { @few }, attempts)
}

// Rounds half up, to so many decimals of a percentage.
fn rounded(counts: (Int, Int), decimals: Int) -> Int {
  (2 * counts.0 * 10.pow(decimals + 2) + counts.1) / (2 * counts.1)
}

fn misleads(counts: (Int, Int), decimals: Int) -> Bool {
  0 < counts.0 < counts.1 and rounded(counts, decimals) % 10.pow(decimals + 2) == 0
}

fn are_confused(a: (Int, Int), b: (Int, Int), decimals: Int) -> Bool {
  a.0 * b.1 != b.0 * a.1 and rounded(a, decimals) == rounded(b, decimals)
}

test "a ranking has the fewest decimals with which no rate misleads" (
  first: Extreme,
  second: Extreme?,
  third: Extreme?,
) {
  all = [some(first), second, third].filter_map(it => it?.counts())
  decimals = [1, 2, 3, 4, 5].first_where(
    count => not all.any(a => misleads(a, count) or all.any(b => are_confused(a, b, count)))
  ) else 6

  for standing in ranking(all.map(counts => some(fraction(counts.0, counts.1)))) {
    counts = all[standing.who]
    units = rounded(counts, decimals)
    expect standing.percent == match misleads(counts, decimals) {
      true if units == 0 => "<0.000001%"
      true => ">99.999999%"
      false => "{(F64(units) / F64(10.pow(decimals))).to_fixed(decimals)}%"
    }
  }
}

fn result_lines(counts: List<(Size, Size)>, fewest: Fewest) -> List<Text> {
  tallies = counts.map(((successes, attempts)) => Tally { successes, attempts })
  ranking_of_results(tallies, fewest).map(it => "{it.place_text()} player {it.who} {it.percent}")
}

test "thin results come between the ranked and the unknown, and not in order of their rates" {
  expect result_lines([(0, 0), (0, 2), (0, 3), (1, 1), (2, 4), (1, 2)], 3) == [
    "1 player 4 50.0%",
    "2 player 2 0.0%",
    "? player 1 too few",
    "? player 3 too few",
    "? player 5 too few",
    "? player 0 unknown",
  ]
}

test "a thin result adds no decimals to a rate that's close to it" {
  expect result_lines([(333, 1000), (1, 3)], 4) == ["1 player 0 33.3%", "? player 1 too few"]
}

test "at a fewest of 1, results are ranked just as their rates are" (counts: List<(Few, Few)>) {
  tallies = counts.map(((hits, misses)) => Tally { successes: hits, attempts: hits + misses })
  expect ranking_of_results(tallies, 1) == ranking(tallies.map(tally => rate_of(tally)))
}
