import ./helpers/values { fraction, split_of, tally }

test "the same mix pools everyone's attempts, in the subgroups that all of them tried" {
  expect same_mix(split_of([[(8, 10), (1, 5), (1, 2)], [(3, 4), (9, 30), (0, 0)]])) == [14, 35, 0]
  expect same_mix(split_of([[(8, 10), (0, 0)], [(0, 0), (9, 30)]])) == [0, 0]
}

test "someone with no attempts at all doesn't empty the mix" {
  expect same_mix(split_of([[(8, 10), (1, 5)], [(0, 0), (0, 0)]])) == [10, 5]
}

test "a rate on a mix is the weighted average of the subgroups' rates" {
  // That's a quarter of 80% and three quarters of 20%.
  expect rate_on([tally(8, 10), tally(1, 5), tally(0, 0)], [1, 3, 0])?.percent() == "35.0%"
}

test "a rate on a mix is unknown if the mix is empty, or has something that wasn't tried" {
  expect rate_on([tally(8, 10), tally(0, 0)], [1, 1]) is none
  expect rate_on([tally(8, 10)], [0]) is none
}

test "a blend moves evenly from one rate to the other" {
  percents = [0, 25, 100].map(step => blend(fraction(4, 5), fraction(2, 5), step).percent())
  expect percents == ["80.0%", "70.0%", "40.0%"]
}
