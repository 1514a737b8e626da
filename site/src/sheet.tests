import ./split { record }

fn bakery() -> Sheet {
  var sheet = Sheet.with_headings("Baker", ["Loaf", "Oven"])
  sheet.add([record("Ada", ["Rye", "Gas"], 1, 2), record("Bo", ["Bun", "Gas"], 3, 4)])
  sheet
}

test "a name or label takes the spelling that's already in its column" {
  var sheet = bakery()
  sheet.add([record(" ada", ["RYE ", "rye"], 0, 1)])
  expect sheet.records[2] == Record { ..record("Ada", ["Rye", "rye"], 0, 1), id: 3 }
}

test "a name can be respelled by changing every record that has it" {
  var sheet = bakery()
  sheet.update([Record { ..sheet.records[1], competitor: "BO" }])
  expect sheet.records.map(record => record.competitor) == ["Ada", "BO"]
}

test "a removed record's id isn't used again, and editing it does nothing" {
  var sheet = bakery()
  removed = sheet.records[1]
  sheet.remove(removed.id)
  sheet.add([record("Cy", ["Bun", "Gas"], 1, 1)])
  sheet.update([removed])
  expect sheet.records.map(record => (record.id, record.competitor)) == [(1, "Ada"), (3, "Cy")]
}

test "labels stay with their column as columns come and go" {
  var sheet = bakery()
  sheet.add_column("Day")
  sheet.remove_column("Loaf")
  sheet.rename_column("Oven", " oven ")
  expect sheet.columns == ["oven", "Day"]
  expect sheet.records[0].groups == ["Gas", ""]
}

test "a column needs a name of its own, and the last one stays" {
  var sheet = bakery()
  expect sheet.add_column(" ") fails Refusal.no_heading
  expect sheet.rename_column("Oven", "loaf") fails Refusal.heading_taken("loaf")
  sheet.remove_column("Oven")
  expect sheet.remove_column("Loaf") fails Refusal.no_column
}

test "a sheet can be filled to each limit, and no further" {
  var sheet = Sheet.blank()
  sheet.add(List.filled_by(12, at => record("player {at}", ["x"], 1, 2)))
  expect sheet.add([record("one more", ["x"], 1, 2)]) fails Refusal.too_many_competitors
  sheet.add(List.filled(988, record("player 0", ["x"], 1, 2)))
  expect sheet.add([record("player 0", ["x"], 1, 2)]) fails Refusal.too_many_records
  for at in 0..5 { sheet.add_column("column {at}") }
  expect sheet.add_column("one more") fails Refusal.too_many_columns
}

expect bakery().add([record(" ", ["Rye", "Gas"], 1, 2)]) fails Refusal.no_competitor
