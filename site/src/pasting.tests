// Lines of pasted text are never joined into one row without the page saying so.
import test_tabs { BrowserTab, css, role }
import ./choices { Choices }
import ./helpers/driving {
  cell_at, cell_editor, cell_with, dismiss, open_example, open_imported, open_with, paste_in_grid,
  retype, set_roles,
}
import ./helpers/reading { news, preview, rows, verdict, warnings }
import ./import_preview { warnings_for }
import ./sheet_csv { read_table }

fn open_notes(notes: [Str; 3], separator: Str) -> BrowserTab {
  tab = open_with(
    [
      "Baker|Loaf|Successes|Attempts|Notes",
      "Al|Buns|80|100|{notes[0]}",
      "Al|Rye|2|10|{notes[1]}",
      "Bo|Buns|5|10|{notes[2]}",
      "Bo|Rye|30|100|wood",
    ].join("\n").replace("|", separator)
  )
  set_roles(tab, ["Successes: Successes", "Attempts: Attempts", "Notes: Ignore"])
  tab
}

fn warning_of(row: Int) -> Text {
  "A quoted cell in row {row} runs over more than one line, so ditto marks may have joined rows together. Replace any ditto marks with what they stand for."
}

test "the preview warns of ditto marks in an ignored column, and allows the import" with test_tabs {
  tab = open_notes(["gas", "\"", "\""], each("\t", ","))
  expect warnings(tab) == [warning_of(3)]
  tab.click("Look for a reversal")
  expect rows(tab).size == 3
}

test "a quoted note gets a warning only if it has two lines, and loses no row" with test_tabs {
  note = each("gas", "\"gas\nmark 4\"", "\"gas, mark 4\"")
  tab = open_notes([note, "gas", "gas"], each("\t", ","))
  expect warnings(tab) == if note.has('\n') { [warning_of(2)] } else { [] }
  expect preview(tab) == [
    "4 rows counted, 0 with no attempts, and 0 left out.",
    "Al 82 of 110 (74.5%)",
    "Bo 35 of 110 (31.8%)",
  ]

  tab.click("Look for a reversal")
  expect verdict(tab) == "Partly reversed"
}

const refusal = "Nothing was pasted, since a cell runs over more than one line. Ditto marks may have joined rows together."

test "the grid refuses a paste whose ditto marks join rows" with test_tabs {
  block = "A\tx\t1\t2\nB\t\"\t3\t4\nC\t\"\t5\t6"
  tab = open_example("kidney")
  before = rows(tab)
  tab.click(cell_at(1, 1))
  paste_in_grid(tab, block)
  expect rows(tab) == before and tab.is_disabled("Undo")
  expect tab.is_visible(refusal) and news(tab) == ""

  paste_in_grid(tab, block.replace("\"", "x"))
  expect rows(tab) == ["A x 1 2", "B x 3 4", "C x 5 6", before[3]]
  expect news(tab) == "Changed 12 cells"
}

test "a record with a label of two lines can have its counts typed or pasted" with test_tabs {
  tab = open_imported("Baker,Loaf,Successes,Attempts\nAl,\"Rye\nbread\",3,7")
  retype(tab, cell_with("7"), "9")
  tab.click(cell_with("3"))
  paste_in_grid(tab, "4\n")
  expect rows(tab) == ["Al Rye bread 4 9"]
}

table Cell | text: Str {
  word     | "gas"
  blank    | ""
  ditto    | "\""
  inches   | "tin 9\""
  opening  | "\"gas"
  quoted   | "\"gas, mark 4\""
}

table Separator | text: Str {
  tab           | "\t"
  comma         | ","
  semicolon     | ";"
}

table Ending | text: Str {
  unix       | "\n"
  windows    | "\r\n"
  old_mac    | "\r"
}

type Line = List<Cell> where it.size <= 3
type Lines = List<Line> where it.size <= 5

// Whether a line ends inside a quoted cell, and so runs on into the next.
fn runs_on(line: [Cell]) -> Bool {
  var is_open = false
  for cell in line {
    is_open = if is_open { cell is :word | :blank } else { cell is :ditto | :opening }
  }

  is_open
}

// The marks can be anywhere, even among the headings, beyond the last one, or in a row that then
// looks blank. Drawn marks seldom pair up, so each table is also tried with a pair in it.
test "an import has a row for each line, or else warns of the first that runs on" (
  more_headings: Line,
  before: Lines,
  after: Lines,
  separator: Separator,
  ending: Ending,
) {
  headings: List<Cell> = [:word, :word, :word]
  middles: List<Lines> = [[], [[:ditto], [:ditto]]]
  for middle in middles {
    lines: List<List<Cell>> = [headings + more_headings] + before + middle + after
    text =
      lines.map(line => line.map(cell => Text(cell.text)).join(separator.text)).join(ending.text)
    source = read_table(text) catch _ { continue }
    said = warnings_for(source, [], Choices.guess(source))
    for at, line in lines {
      if said.is_empty() and at > 0 and line.has(:word) {
        expect source.rows.any(row => row.number == at + 1)
      }
    }

    // Where a cell starts, and so which marks are quotes, depends on the separator that's guessed.
    if source.columns[0].heading == "gas" {
      expect said.first() == lines.find_where(line => runs_on(line)).map(at => warning_of(at + 1))
    }
  }
}

// The fifth column lies over Remove, where the grid drops what's pasted.
test "the grid refuses a cell of several lines, whichever column it lands in" with test_tabs {
  set_time_limit(120s)
  tab = open_example("kidney")
  before = rows(tab)
  for column in 0..5 {
    for cell in ["\"\n\"", "\"5\r\n\"", "5\r6"] {
      var cells: List<Text> = ["A", "x", "1", "9", "note"]
      cells[column] = cell
      tab.click(cell_at(1, 1))
      paste_in_grid(tab, cells.join("\t") + "\nB\ty\t1\t2\tnote")
      expect rows(tab) == before and tab.is_disabled("Undo")
      dismiss(tab, refusal)
    }
  }
}

test "a field of one line says so when it joins the lines that are pasted into it" with test_tabs {
  set_time_limit(120s)
  tab = open_example("kidney")
  tab.double_click(cell_at(1, 1))
  for field in [cell_editor(), role(:field, "Treatment"), role(:field, "Attempts")] {
    // A spreadsheet ends even a single cell with a line break.
    tab.paste(field, "A\r\n")
    expect tab.count(css(".toast")) == 0
    tab.paste(field, "B\tx\t3\t4\nC\tx\t5\t6")
    dismiss(tab, "The lines that you pasted were joined into one.")
  }
}
