import ./search { count_reversals }
import ./split { split }

fn totals(example: Example) -> List<Text> {
  split(example.original().records, 0).cards
    .map(card => "{card.name} {card.overall.successes}/{card.overall.attempts}")
}

test "the real examples add up to their published totals" {
  expect totals(:kidney) == ["Open surgery 273/350", "Keyhole surgery 289/350"]
  expect totals(:airlines) == ["Alaska 3274/3775", "America West 6438/7225"]
  expect totals(:berkeley) == ["Men 1198/2691", "Women 557/1835"]
}

test "all ten pairs of bakers reverse by loaf, and none by oven or day" {
  records = Example.bakers.original().records
  expect [0, 1, 2].map(column => count_reversals(split(records, column), 1)) == [0, 10, 0]
}
