import ./helpers/values { record }

fn bakery() -> Sheet {
  var sheet = Sheet.with_headings("Baker", ["Loaf", "Oven"])
  sheet.add([record("Ada", ["Rye", "Gas"], 1, 2), record("Bo", ["Bun", "Gas"], 3, 4)])
  sheet
}

fn renaming(seen: Record, competitor: Str) -> Edit {
  Edit { seen, changed: Record { ..seen, competitor } }
}

test "a name or label takes the spelling that's already in its column" {
  var sheet = bakery()
  sheet.add([record(" ada", ["RYE ", "rye"], 0, 1)])
  expect sheet.records[2] == Record { ..record("Ada", ["Rye", "rye"], 0, 1), id: 3 }
}

test "a name can be respelled by changing every record that has it" {
  var sheet = bakery()
  sheet.update([renaming(sheet.records[1], "BO")])
  expect sheet.records.map(record => record.competitor) == ["Ada", "BO"]
}

test "a removed record's id isn't used again, and it can't be edited" {
  var sheet = bakery()
  removed = sheet.records[1]
  sheet.remove(removed.id)
  sheet.add([record("Cy", ["Bun", "Gas"], 1, 1)])
  expect sheet.update([renaming(removed, "Di")]) fails Refusal.out_of_date
  expect sheet.records.map(record => (record.id, record.competitor)) == [(1, "Ada"), (3, "Cy")]
}

test "labels stay with their column as columns come and go" {
  var sheet = bakery()
  sheet.add_column("Day")
  sheet.remove_column("Loaf")
  sheet.rename_column("Oven", " oven ")
  expect sheet.columns == ["oven", "Day"]
  expect sheet.records[0].groups == ["Gas", ""]
}

test "a column needs a name of its own, and the last one stays" {
  var sheet = bakery()
  expect sheet.add_column(" ") fails Refusal.no_heading
  expect sheet.rename_column("Oven", "loaf") fails Refusal.heading_taken("loaf")
  sheet.remove_column("Oven")
  expect sheet.remove_column("Loaf") fails Refusal.no_column
}

test "a sheet can be filled to each limit, and no further" {
  var sheet = Sheet.blank()
  sheet.add(List.filled_by(12, at => record("player {at}", ["x"], 1, 2)))
  expect sheet.add([record("one more", ["x"], 1, 2)]) fails Refusal.too_many_competitors
  sheet.add(List.filled(988, record("player 0", ["x"], 1, 2)))
  expect sheet.add([record("player 0", ["x"], 1, 2)]) fails Refusal.too_many_records
  for at in 0..5 { sheet.add_column("column {at}") }
  expect sheet.add_column("one more") fails Refusal.too_many_columns
}

expect bakery().add([record(" ", ["Rye", "Gas"], 1, 2)]) fails Refusal.no_competitor

test "an edit can't bring in one competitor too many" {
  var sheet = Sheet.blank()
  sheet.add(List.filled_by(13, at => record("player {at % 12}", ["x"], 1, 2)))
  expect sheet.update([renaming(sheet.records[12], "one more")]) fails Refusal.too_many_competitors
  sheet.update([renaming(sheet.records[11], "a stand-in")])
  expect sheet.records[11].competitor == "a stand-in"
}

table Typed | text: Str | meaning: Str {
  ada       | "Ada"     | "ada"
  padded    | " ada "   | "ada"
  shouted   | "ADA"     | "ada"
  bo        | "Bo"      | "bo"
  blank     | " "       | ""
}

type Id = Int where 1 <= it <= 4
type Change = add(List<(Typed, Typed)>) | update(Id, Typed, Typed) | remove(Id)
type Changes = List<Change> where it.size <= 12

test "only a blank name is refused, and nobody ends up with two spellings" (changes: Changes) {
  var sheet = Sheet.blank(), model = List<(Int, Text, Text)>(), next_id = 1
  for change in changes {
    match change {
      :add(typed) => {
        pairs = typed[..min(typed.size, 3)]
        records = pairs.map(((name, label)) => record(name.text, [label.text], 1, 2))
        if pairs.any(pair => pair.0 == :blank) {
          expect sheet.add(records) fails Refusal.no_competitor
        } else {
          sheet.add(records)
          for (name, label) in pairs {
            model.push((next_id, name.meaning, label.meaning))
            next_id += 1
          }
        }
      }
      :update(id, name, label) => {
        changed = Record { ..record(name.text, [label.text], 1, 2), id }
        at = model.find_where(row => row.0 == id) else continue
        made = Edit { seen: sheet.records[at], changed }
        if name == :blank {
          expect sheet.update([made]) fails Refusal.no_competitor
        } else {
          sheet.update([made])
          model[at] = (id, name.meaning, label.meaning)
        }
      }
      :remove(id) => {
        sheet.remove(id)
        model.retain(row => row.0 != id)
      }
    }

    expect sheet.records.map(r => (r.id, r.competitor.lower_ascii(), r.groups[0].lower_ascii()))
      == model
    expect Set.of(sheet.records.map(r => r.competitor)).size == Set.of(model.map(row => row.1)).size
    expect Set.of(sheet.records.map(r => r.groups[0])).size == Set.of(model.map(row => row.2)).size
  }
}
