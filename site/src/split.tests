import ./helpers/values { record, tally }

const bakes: List<Record> = [
  record("Ada", ["Bun", "Gas"], 8, 10),
  record("Bo", ["Rye", "Gas"], 3, 9),
  record("Ada", ["Bun", "Wood"], 1, 5),
  record("Ada", ["Rye", ""], 0, 2),
]

test "records of the same subgroup are pooled, and one that wasn't tried stays empty" {
  found = split(bakes, 0)
  expect found.subgroups == ["Bun", "Rye"]
  expect found.cards == [
    Scorecard { name: "Ada", overall: tally(9, 17), parts: [tally(9, 15), tally(0, 2)] },
    Scorecard { name: "Bo", overall: tally(3, 9), parts: [tally(0, 0), tally(3, 9)] },
  ]
}

test "a record with no label is still counted" {
  found = split(bakes, 1)
  expect found.subgroups == ["Gas", "Wood", "(blank)"]
  expect found.cards[0].parts == [tally(8, 10), tally(1, 5), tally(0, 2)]
}

expect split([], 0) == Split { subgroups: [], cards: [] }
