import test_tabs { css, open_tab }
import ./helpers/driving {
  add, begin_edit, cell_at, cell_with, import_text, open_example, open_imported, open_mine,
  open_mine_elsewhere, paste_in_grid, retype, sort_grid_by,
}
import ./helpers/reading {
  headline, ledger_column, news, out_of_date, recorded, rows, totals, verdict,
}
import ./refusal { max_columns }

with test_tabs

test "editing one count can undo the reversal, and the source is no longer credited" {
  tab = open_example("kidney")
  retype(tab, cell_with("55"), "70")
  expect recorded(tab) == ["1 Keyhole surgery 86.9%", "2 Open surgery 78.0%"]
  expect verdict(tab) == "Partly reversed"
  expect tab.has_text(css(".so-far"), "Open surgery did better in 1 of the 2 subgroups")
  expect tab.texts(css(".about")) == ["Your edited copy of “Kidney stones”."]

  tab.click("Restore the example")
  expect verdict(tab) == "Full reversal"
  expect tab.has_text(css(".about"), "Charig")
}

test "an edit that makes no sense is refused" {
  tab = open_example("kidney")
  retype(tab, cell_with("81"), "88")
  expect tab.is_visible("There can’t be more successes than attempts.")
  tab.press("escape")

  tab.click(cell_at(1, 1))
  tab.press("delete")
  expect tab.has_text(css("body"), "Each record needs a competitor’s name.")
  expect tab.is_disabled("Undo")
}

test "a block that's pasted is one step to undo" {
  tab = open_example("kidney")
  tab.click(cell_with("81"))
  paste_in_grid(tab, "100\t100\n50\t100")
  expect recorded(tab)[1] == "2 Open surgery 75.0%"
  tab.click("Undo")
  expect recorded(tab)[1] == "2 Open surgery 78.0%" and tab.is_disabled("Undo")
}

test "removing a record leaves its subgroup unknown, even when the grid is sorted" {
  tab = open_example("kidney")
  sort_grid_by(tab, "Attempts")
  tab.click("Remove record 1")
  expect ledger_column(tab, 2) == ["192 of 263", "unknown (0 tried)", "192 of 263"]
  expect headline(tab)
    == "Keyhole surgery did better overall, yet Open surgery did better for the only stone size that both tried."
}

test "a click doesn't move the cell from under the pointer" {
  tab = open_tab("/")
  tab.scroll_by(css(".record-grid"), 0, each(0, 100))
  cell = cell_at(7, 5)
  tab.hover(cell)
  before = tab.bounding_box(cell)
  tab.pointer_down()
  tab.pointer_up()
  expect tab.bounding_box(cell) == before
}

test "a row has room for every column that a sheet can have" {
  groups = List.filled_by(max_columns, at => "label {at}")
  record = Record { id: 7, competitor: "Al", groups, tally: Tally { successes: 1, attempts: 2 } }
  expect row_of(record).record(max_columns) == record
}

test "an edit that's under way doesn't put back a count that another tab has changed" {
  (slow, quick) = (open_example("kidney"), open_example("kidney"))
  begin_edit(slow, cell_with("81"), "70")
  retype(quick, cell_with("87"), "99")
  slow.press("enter")
  expect rows(slow)[0] == "Open surgery Small 81 99" and slow.is_visible(out_of_date)
}

test "an edit that's under way doesn't overwrite a record that another tab has imported" {
  (slow, quick) = (open_mine(), open_mine())
  add(slow, "Al", "Easy", "1", "2")
  begin_edit(slow, cell_with("2"), "70")
  import_text(quick, "Who,Day,Hits,Tries\nCy,Monday,80,100")
  slow.press("enter")
  expect rows(slow) == ["Cy Monday 80 100"]
}

test "an edit that's under way doesn't shift the labels when another tab has removed a column" {
  (slow, quick) = (open_tab("/"), open_tab("/"))
  begin_edit(slow, cell_at(1, 1), "Zed")
  quick.click("Columns")
  quick.click("Remove the column Oven")
  slow.press("enter")
  expect rows(slow)[0] == "Ada Buns Sunday 42 55"
}

test "a paste that's refused isn't said to have changed anything" {
  tab = open_example("kidney")
  tab.click(cell_at(1, 1))
  paste_in_grid(tab, "Pills\tSmall\n\tLarge")
  expect tab.is_disabled("Undo") and news(tab) == ""
}

test "the grid says that cells changed just when the records did" {
  set_time_limit(120s)
  tab = open_imported(
    "Who,Task,Hits,Tries\n" + List.filled_by(13, at => "p{at % 12},a,1,2").join("\n")
  )
  tab.click(cell_at(1, 1))
  for name in [" ", "p1", "p0", "one too many", "p2", " "] {
    before = rows(tab)
    paste_in_grid(tab, name)
    expect news(tab) == if rows(tab) == before { "" } else { "Changed 1 cell" }
  }

  // Other news still shows.
  paste_in_grid(tab, "p1\n".repeat(14))
  expect news(tab) == "Nothing was pasted, since it doesn't fit here."
}

test "counts can be pasted with their commas, but a stray comma is refused" {
  tab = open_example("kidney")
  tab.click(cell_with("81"))
  paste_in_grid(tab, "1,100\t1,200")
  expect recorded(tab)[0] == "1 Open surgery 88.3%"
  expect verdict(tab) == "No reversal"

  before = rows(tab)
  retype(tab, cell_with("192"), "1,20")
  expect tab.count(css(".record-grid [aria-invalid=true]")) == 1
  tab.press("escape")
  expect rows(tab) == before
}

const typed_counts: List<Text> = [
  "1200", "1,200", " 12,000 ", "\u{a0}1,200\u{a0}", "1,000,000,000", "+7", "007", "-0", "1,20",
  "1,2000", ",200", "1 200", "+1,200", "12.0", "1e3", "-1", "1,000,000,001", "lots", " ",
]

test "typed or pasted, the grid takes just the counts that the form does" {
  set_time_limit(120s)
  is_pasted = each(false, true)
  (form, tab) = (open_mine_elsewhere(), open_mine())
  add(tab, "Al", "Easy", "0", "3")
  attempts = cell_at(1, 4)
  for typed in typed_counts {
    add(form, "Al", "Easy", "0", typed)
    if is_pasted {
      tab.click(attempts)
      paste_in_grid(tab, typed)
    } else {
      retype(tab, attempts, typed)
      tab.press("escape")
    }

    if form.is_enabled("Undo") {
      expect (typed, totals(tab)) == (typed, totals(form))
      for it in [form, tab] { it.click("Undo") }
    } else {
      expect (typed, totals(tab)) == (typed, ["Overall", "0 of 3"])
    }
  }
}

test "counts sort by their size" {
  tab = open_imported("Who,Task,Hits,Tries\nAl,a,1000,1200\nBo,a,9,20000\nCy,a,85,90")
  sort_grid_by(tab, "Attempts")
  expect rows(tab) == ["Cy a 85 90", "Al a 1000 1200", "Bo a 9 20000"]
  sort_grid_by(tab, "Successes")
  expect rows(tab) == ["Bo a 9 20000", "Cy a 85 90", "Al a 1000 1200"]
}
