import ./helpers/imports { lines }
import ./sheet { Record, Sheet }
import ./sheet_csv { read, write }
import ./tally { Tally }

test "semicolons in a label aren't taken for separators" {
  var sheet = Sheet.with_headings("Who", ["Shot; or throw"])
  sheet.add([Record { competitor: "=Al", groups: [";\n;"], tally: Tally {} }])
  expect read(write(sheet)) == sheet
}

table Mark   | text: Str {
  comma      | ", b"
  commas     | ",b,c,d,e"
  semicolons | ";b;c;d;e"
  bars       | "|b|c|d|e"
  inches     | " 5\" b"
  tab        | "\tb"
  line_break | "\nb"
}

type Marks = List<Mark> where it.size <= 3

fn marked(word: Str, marks: [Mark]) -> Text { word + marks.map(mark => Text(mark.text)).join("") }

// A sheet with one record. The marks are in its two headings, its name and its label.
fn marked_sheet(marks: [Marks; 4]) -> Sheet {
  var sheet = Sheet.with_headings(marked("Who", marks[0]), [marked("Shot", marks[1])])
  tally = Tally { successes: 4, attempts: 8 }
  sheet.add([
    Record { competitor: marked("Al", marks[2]), groups: [marked("Near", marks[3])], tally },
  ])
  sheet
}

// Like a spreadsheet, this quotes only the cells that it has to.
fn cells_of(sheet: Sheet, separator: Str) -> Text {
  record = sheet.records[0]
  rows: List<List<Text>> = [
    [sheet.role, sheet.columns[0], "Hits", "Tries"],
    [record.competitor, record.groups[0], "4", "8"],
  ]
  rows.map(row => row.map(cell => quoted_if_needed(cell, separator)).join(separator)).join("\r\n")
}

fn quoted_if_needed(cell: Str, separator: Str) -> Text {
  if not (cell.contains(separator) or cell.has('\t') or cell.has('\n')) { return cell }
  "\"" + cell.replace("\"", "\"\"") + "\""
}

test "tabs between the headings separate the cells, whatever is in them" (marks: [Marks; 4]) {
  sheet = marked_sheet(marks)
  for blank_rows in ["", "\n \t\t\t\r\n"] {
    expect read(blank_rows + cells_of(sheet, "\t")) == sheet
  }
}

test "a download reads back the same, whatever is in its headings" (marks: [Marks; 4]) {
  sheet = marked_sheet(marks)
  expect read(write(sheet)) == sheet
}

test "a tab that's in quotes or in a record separates nothing" {
  text = each(
    "\"W\tho\",Shot,Hits,Tries\nAl,Near,2,5",
    "Who,\"\"\"Shot\"\"\tby\",Hits,Tries\nAl,Near,2,5",
    "Who,\"Shot\n\tby\",Hits,Tries\nAl,Near,2,5",
    "Who 5\",\"Sh\tot\",Hits,Tries\nAl,Near,2,5",
    "Who,Shot,Hits,Tries\nAl,Near\t,2,5",
    "Who,Shot,Hits,Tries\rAl,Near\t,2,5\r",
  )
  for separator in [",", ";", "|"] {
    expect lines(text.replace(",", separator)) == ["Al Near 2/5"]
  }
}

test "a tab in a blank row above the headings separates nothing" {
  blank_row = each(" \t", ",\t,\"\",")
  expect lines("{blank_row}\nWho,Shot,Hits,Tries\nAl,Near,2,5") == ["Al Near 2/5"]
}
