// Lines of pasted text are never joined into one row without the page saying so.
import test_tabs { BrowserTab, css, open_tab }
import ./import_choices { open_with, preview, set_roles, verdict }
import ./import_dialog { import_text }
import ./import_ticks { warnings }
import ./record_grid { news, retype, rows, whole_grid }
import ./records { open_mine }

fn open_notes(notes: [Str; 3], separator: Str) -> BrowserTab {
  tab = open_with(
    [
      "Baker|Loaf|Successes|Attempts|Notes",
      "Al|Buns|80|100|{notes[0]}",
      "Al|Rye|2|10|{notes[1]}",
      "Bo|Buns|5|10|{notes[2]}",
      "Bo|Rye|30|100|wood",
    ].join("\n").replace("|", separator)
  )
  set_roles(tab, ["Successes: Successes", "Attempts: Attempts", "Notes: Ignore"])
  tab
}

fn warning_of(row: Int) -> Text {
  "A quoted cell in row {row} runs over more than one line, so ditto marks may have joined rows together. Replace any ditto marks with what they stand for."
}

test "the preview warns of ditto marks in an ignored column, and allows the import" with test_tabs {
  tab = open_notes(["gas", "\"", "\""], each("\t", ","))
  expect warnings(tab) == [warning_of(3)]
  tab.click("Look for a reversal")
  expect rows(tab).size == 3
}

test "a quoted note gets a warning only if it has two lines, and loses no row" with test_tabs {
  note = each("gas", "\"gas\nmark 4\"", "\"gas, mark 4\"")
  tab = open_notes([note, "gas", "gas"], each("\t", ","))
  expect warnings(tab) == if note.has('\n') { [warning_of(2)] } else { [] }
  expect preview(tab) == [
    "4 rows counted, 0 with no attempts, and 0 left out.",
    "Al 82 of 110 (74.5%)",
    "Bo 35 of 110 (31.8%)",
  ]

  tab.click("Look for a reversal")
  expect verdict(tab) == "Partly reversed"
}

const refusal = "Nothing was pasted, since a cell runs over more than one line. Ditto marks may have joined rows together."

const first_cell = ".record-grid tr:has([aria-label='Remove record 1']) td:first-child"

test "the grid refuses a paste whose ditto marks join rows" with test_tabs {
  block = "A\tx\t1\t2\nB\t\"\t3\t4\nC\t\"\t5\t6"
  tab = open_tab("/?records=kidney")
  before = rows(tab)
  tab.click(css(first_cell))
  tab.paste(css(whole_grid), block)
  expect rows(tab) == before and tab.is_disabled("Undo")
  expect tab.is_visible(refusal) and news(tab) == ""

  tab.paste(css(whole_grid), block.replace("\"", "x"))
  expect rows(tab) == ["A x 1 2", "B x 3 4", "C x 5 6", before[3]]
  expect news(tab) == "Changed 12 cells"
}

test "a record with a label of two lines can have its counts typed or pasted" with test_tabs {
  tab = open_mine()
  import_text(tab, "Baker,Loaf,Successes,Attempts\nAl,\"Rye\nbread\",3,7")
  retype(tab, "7", "9")
  tab.click(css(".record-grid td", text: "3"))
  tab.paste(css(whole_grid), "4\n")
  expect rows(tab) == ["Al Rye bread 4 9"]
}
